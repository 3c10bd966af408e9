import jadwal { Adjustments, Reminder, Schedule, Town }
import ./helpers { clock, january, ordinary_day, wib }

fn jakarta() -> Town {
  second = Schedule { ..ordinary_day(2), imsak: none, subuh: clock("04:24") }
  Town("Jakarta", :wib, [ordinary_day(1), second, ordinary_day(3)])
}

test "a reminder in the evening uses the next day's time" {
  [alarm] = jakarta().next_alarms([Reminder { prayer: :subuh, before: 6h }], wib(1, "12:00:00"))
    else panic("there's one alarm")
  expect alarm.at == wib(1, "22:24:00") and alarm.event.date == january(2)
}

test "a reminder after midnight uses the last day's time" {
  alarms = jakarta()
    .alarms([Reminder { prayer: :isya, before: -5h }], wib(4, "00:00:00"), wib(4, "03:00:00"))
  expect alarms.map(alarm => (alarm.at, alarm.event.date)) == [(wib(4, "00:31:00"), january(3))]
}

test "a reminder follows an adjustment across midnight" {
  var town = jakarta()
  town.adjust(Adjustments { isya: 279 })
  alarms = town.next_alarms([Reminder { prayer: :isya, before: 90s }], wib(2, "00:01:00"))
  expect alarms.map(alarm => alarm.at) == [wib(2, "00:08:30")]
}

test "an alarm on the edge between two windows is in the second" {
  reminders = [Reminder { prayer: :maghrib }]
  edge = wib(3, "18:17:00")
  expect jakarta().alarms(reminders, wib(3, "00:00:00"), edge).size == 0
  expect jakarta().alarms(reminders, edge, wib(4, "00:00:00")).size == 1
  expect jakarta().alarms(reminders, edge + 1us, edge - 1us).size == 0
}

test "reminders at the same moment come together, in the order given" {
  reminders = [Reminder { prayer: :subuh, before: 10m }, Reminder { prayer: :imsak }]
  expect jakarta().next_alarms(reminders, wib(1, "00:00:00")).map(alarm => alarm.reminder)
    == reminders
}

test "a day with no imsak has no alarm for it" {
  alarms = jakarta().next_alarms([Reminder { prayer: :imsak }], wib(1, "04:13:00"))
  expect alarms.map(alarm => alarm.at) == [wib(3, "04:13:00")]
}

test "the last day's alarms all come, and then the missing date is reported" {
  reminders = [Reminder { prayer: :subuh }, Reminder { prayer: :isya }]
  isya = wib(3, "19:31:00")
  expect jakarta().next_alarms(reminders, wib(3, "12:00:00")).map(alarm => alarm.at) == [isya]
  expect jakarta().next_alarms(reminders, isya) fails :date(date) and date == january(4)
  expect jakarta().alarms(reminders, isya, isya + 24h) fails :date(date) and date == january(4)
}

test "no reminders make no alarms, and an absurd one is reported" {
  now = wib(1, "12:00:00")
  expect jakarta().next_alarms([], now).is_empty()
  absurd = [
    Reminder {
      prayer: :isya,
      before: Duration.from_seconds(each(Int.min_value(), Int.max_value())),
    },
  ]
  expect jakarta().next_alarms(absurd, now) fails :outside_calendar
  expect jakarta().alarms(absurd, now, now + 24h) fails :outside_calendar
}

test "an alarm that would be after the last Moment is reported, and not moved" {
  now = Moment.from_seconds(576_460_752_303)
  reminders = [Reminder { prayer: :isya, before: wib(1, "12:00:00") - now }]
  expect jakarta().next_alarms(reminders, now) fails :outside_calendar
}

test "a reminder that's listed twice gets an alarm for each, with or without a gap" {
  town = Town("Jakarta", :wib, [ordinary_day(1), ordinary_day(2), ordinary_day(each(3, 9))])
  (isya, subuh) = (Reminder { prayer: :isya }, Reminder { prayer: :subuh })
  alarms = town.next_alarms([isya, subuh, isya], wib(1, "12:00:00"))
  expect alarms.map(alarm => (alarm.reminder, alarm.at)) == [(isya, wib(1, "19:31:00")); 2]
}
