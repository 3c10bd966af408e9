// Which date is reported, when several reminders each need a missing one.

import jadwal { Batch, ChosenDays, Missing, Reminder }
import ./fortnight { jakarta }
import ./helpers { january, wib }

const maghrib = Reminder { prayer: :maghrib }
const thursdays = Reminder { prayer: :subuh, days: ChosenDays(weekdays: [:thursday]) }

fn in_either_order(a: Reminder, b: Reminder) -> [Reminder; 2] { each([a, b], [b, a]) }

test "a window reports the earliest date that any of its reminders needs" {
  reminders = in_either_order(thursdays, maghrib)
  (from, until) = (wib(10, "00:00:00"), wib(25, "00:00:00"))
  expect jakarta().alarms(reminders, from, until) fails :date(date) and date == january(15)
  expect jakarta().alarms([thursdays], from, until) fails :date(date) and date == january(21)
}

test "a window reports the earliest of its gaps" {
  reminders = in_either_order(thursdays, maghrib)
  (town, from, until) = (jakarta(missing: [5, 7]), wib(2, "00:00:00"), wib(10, "00:00:00"))
  expect town.alarms(reminders, from, until) fails :date(date) and date == january(5)
}

test "of two dates that the next alarms need at once, they report the earlier" {
  reminders = in_either_order(Reminder { prayer: :subuh, before: 5h }, maghrib)
  expect jakarta().next_alarms(reminders, wib(15, "20:00:00")) fails :date(date)
    and date == january(15)
}

test "of two dates that a batch needs at once, it reports the earlier" {
  reminders = in_either_order(Reminder { prayer: :subuh, before: 5h }, maghrib)
  expect jakarta().batch(reminders, wib(15, "20:00:00"), 5)
    == Batch { alarms: [], missing: :date(january(15)) }
}

test "a later date is still reported if it's needed sooner" {
  reminders = in_either_order(Reminder { prayer: :dzuhur, before: 72h }, maghrib)
  now = wib(14, "20:00:00")
  expect jakarta().next_alarms(reminders, now) fails :date(date) and date == january(17)
  expect jakarta().batch(reminders, now, 5) == Batch { alarms: [], missing: :date(january(17)) }
}

test "a day before the calendar is earlier than any date, and one after it is later" {
  (now, ages) = (wib(15, "20:00:00"), 24h * 4_000_000)
  before = each(ages, -ages)
  expected: Missing = if before == ages { :date(january(15)) } else { :outside_calendar }
  reminders = in_either_order(Reminder { prayer: :subuh, before }, maghrib)
  expect jakarta().alarms(reminders, now, now + 1h) fails missing and missing == expected
  expect jakarta().next_alarms(reminders, now) fails missing and missing == expected
  expect jakarta().batch(reminders, now, 5).missing == expected
}

test "a missing date is reported before an alarm that would be after the last Moment" {
  now = Moment.from_seconds(576_460_752_303)
  reminders = in_either_order(
    Reminder { prayer: :dzuhur, before: wib(1, "11:00:00") - now },
    Reminder { prayer: :dzuhur, before: wib(14, "23:00:00") - now },
  )

  expect jakarta().next_alarms(reminders, now) fails :date(date) and date == january(15)
  expect jakarta().batch(reminders, now, 5).missing == :date(january(15))
}
