// What an app may already do with its reminders, which has to go on building and working.

import bytes { Bytes }
import codec
import jadwal { Alarm, Reminder, Town }
import ./helpers { usual_day, wib }

const usual = [Reminder { prayer: :subuh }, Reminder { prayer: :isya, before: 5m }]

data Settings { reminders: List<Reminder> }

Settings is Bytes

test "reminders can be constants and keys, and can be printed" {
  alarms =
    Town("Jakarta", :wib, [usual_day(1)]).alarms(usual, wib(1, "00:00:00"), wib(1, "23:00:00"))
  expect Set.of(alarms.map(alarm => alarm.reminder)) == Set.of(usual)
  expect Set<Alarm>.of(alarms).size == 2
  expect "{alarms[0]}".contains("Reminder \{ prayer: subuh, before: 0s }")
}

test "reminders that an app saved with the first version still load" {
  saved = codec.from_hex("818dd6a2027bc7f6ff00c075f91b00a3e111c09b72") else panic("that's hex")
  expect bytes.try_decode<Settings>(saved) == Settings { reminders: usual }
}
