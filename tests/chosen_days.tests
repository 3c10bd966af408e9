// Reminders that only ring on chosen days.

import jadwal { Adjustments, ChosenDays, Reminder, ReminderCheck, Schedule, Town }
import time { Date }
import ./fortnight { jakarta, rings }
import ./helpers { january, usual_day, wib }

fn date_in_2027(month: Int, day: Int) -> Date {
  Date.of(2027, month, day) else panic("that's a date")
}

const jumat = Reminder { prayer: :dzuhur, before: 45m, days: ChosenDays(weekdays: [:friday]) }

fn sahur_in_ramadan() -> Reminder {
  days = ChosenDays(first: date_in_2027(2, 8), last: date_in_2027(3, 9))
  Reminder { prayer: :subuh, before: 1h, days }
}

test "a Friday reminder rings on Fridays, and reports the first Friday that's missing" {
  alarms = jakarta().alarms([jumat], wib(1, "00:00:00"), wib(14, "00:00:00"))
  expect rings(alarms) == [(wib(1, "11:15:00"), january(1)), (wib(8, "11:15:00"), january(8))]
  expect alarms.all(alarm => alarm.reminder == jumat)
  expect jakarta().next_alarms([jumat], wib(8, "11:15:00")) fails :date(date)
    and date == january(15)
}

test "a Monday reminder can ring on Sunday night" {
  fast = Reminder { prayer: :subuh, before: 5h, days: ChosenDays(weekdays: [:monday, :thursday]) }
  expect rings(jakarta().alarms([fast], wib(1, "00:00:00"), wib(8, "00:00:00")))
    == [(wib(3, "23:19:00"), january(4)), (wib(6, "23:19:00"), january(7))]
}

test "Friday's isya is still Friday's after midnight, even on a reminder's last date" {
  var town = jakarta()
  town.adjust(Adjustments { isya: 300 })
  reminders = [Reminder { prayer: :isya, days: ChosenDays(weekdays: [:friday], last: january(8)) }]
  expect rings(town.next_alarms(reminders, wib(9, "00:00:00")))
    == [(wib(9, "00:29:00"), january(8))]
  expect town.next_alarms(reminders, wib(9, "00:29:00")).is_empty()
}

test "dates before a reminder's first, after its last or left out aren't needed" {
  except = [january(20), january(6), january(6)]
  days = ChosenDays(first: january(4), last: january(8), except: except)
  reminders = [Reminder { prayer: :subuh, before: 1h, days }]
  (december, march) = (wib(-30, "00:00:00"), wib(60, "00:00:00"))
  alarms = jakarta().alarms(reminders, december, march)
  expect rings(alarms) == [4, 5, 7, 8].map(day => (wib(day, "03:19:00"), january(day)))
  expect jakarta().next_alarms(reminders, december) == [alarms[0]]
}

test "a missing date is only reported to a reminder that has it among its days" {
  (town, now) = (jakarta(missing: [6]), wib(1, "12:00:00"))
  friday = [(wib(8, "11:15:00"), january(8))]
  expect rings(town.next_alarms([jumat], now)) == friday

  both = Reminder { ..jumat, days: ChosenDays(weekdays: [:wednesday, :friday]) }
  expect town.next_alarms([both], now) fails :date(date) and date == january(6)

  days = ChosenDays(weekdays: [:wednesday, :friday], except: [january(6)])
  expect rings(town.next_alarms([Reminder { ..jumat, days }], now)) == friday
}

test "reminders that share a day both ring, and those with no days never do" {
  reminders = [
    Reminder { prayer: :subuh, before: 1h, days: ChosenDays(weekdays: [:monday, :thursday]) },
    Reminder { prayer: :imsak, before: 50m, days: ChosenDays(first: january(4), last: january(8)) },
    Reminder { prayer: :maghrib, days: ChosenDays(weekdays: []) },
    Reminder { prayer: :maghrib, days: ChosenDays(first: january(8), last: january(4)) },
  ]

  (monday, tuesday) = (wib(4, "03:19:00"), wib(5, "03:19:00"))
  expect jakarta().next_alarms(reminders, wib(1, "00:00:00")).map(each => (each.reminder, each.at))
    == [(reminders[0], monday), (reminders[1], monday)]
  expect jakarta().next_alarms(reminders, monday).map(each => (each.reminder, each.at))
    == [(reminders[1], tuesday)]
  expect jakarta().next_alarms(reminders[2..], wib(1, "00:00:00")).is_empty()
  expect jakarta().alarms(reminders[2..], wib(-9000, "00:00:00"), wib(9000, "00:00:00")).is_empty()
}

fn imsak_for_fasts() -> Reminder {
  days = ChosenDays(weekdays: [:monday, :thursday], except: [january(21)])
  Reminder { prayer: :imsak, days }
}

test "one of a reminder's days that doesn't publish its time is skipped" {
  expect rings(jakarta(without_imsak: [6, 7]).next_alarms([imsak_for_fasts()], wib(4, "12:00:00")))
    == [(wib(11, "04:09:00"), january(11))]
}

test "a reminder that hasn't begun, or is over, doesn't hide another's alarms" {
  now = wib(10, "12:00:00")
  other = each(sahur_in_ramadan(), Reminder { prayer: :ashar, days: ChosenDays(last: january(9)) })
  expect rings(jakarta().next_alarms([Reminder { prayer: :maghrib }, other], now))
    == [(wib(10, "18:14:00"), january(10))]
  expect jakarta().next_alarms([sahur_in_ramadan()], now) fails :date(date)
    and date == date_in_2027(2, 8)
}

test "with only Ramadan's timetable, sahur rings from the evening before until it's over" {
  town = Town("Jakarta", :wib, List.filled_by(30, day => usual_day(39 + day)))
  var now = wib(38, "20:00:00")
  for day in 39..69 {
    expect rings(town.next_alarms([sahur_in_ramadan()], now))
      == [(wib(day, "03:19:00"), january(day))]
    now = wib(day, "03:19:00")
  }

  expect town.next_alarms([sahur_in_ramadan()], now).is_empty()
}

test "a reminder with no last date isn't over when the calendar is" {
  last = Date { year: 9999, month: 12, day: 31 }
  town = Town("Jakarta", :wib, [Schedule { ..usual_day(1), date: last }])
  [alarm] = town.next_alarms([jumat], last.start_of_day()) else panic("that's a Friday")
  expect town.next_alarms([jumat], alarm.at) fails :outside_calendar
  expect town.next_alarms([Reminder { ..jumat, days: ChosenDays(last: last) }], alarm.at).is_empty()
}

test "the check lists a reminder's days that are missing, and those without its time" {
  expect jakarta(without_imsak: [6, 7]).check_reminder(imsak_for_fasts(), january(1), january(25))
    == ReminderCheck { missing: [january(18), january(25)], unpublished: [january(7)] }

  ramadan = date_in_2027(2, 8).through(date_in_2027(3, 9))
  expect ramadan.size == 30
  expect jakarta().check_reminder(sahur_in_ramadan(), january(1), date_in_2027(12, 31))
    == ReminderCheck { missing: ramadan, unpublished: [] }
}

test "the check includes both of its dates, and lists nothing if they're backward" {
  (town, daily) = (jakarta(missing: [5], without_imsak: [7]), Reminder { prayer: :imsak })
  expect town.check_reminder(daily, january(5), january(7))
    == ReminderCheck { missing: [january(5)], unpublished: [january(7)] }
  expect town.check_reminder(daily, january(7), january(5))
    == ReminderCheck { missing: [], unpublished: [] }
}

test "the check doesn't fail at the calendar's ends, for an absurd reminder or in an empty town" {
  date = each(Date { year: 0, month: 1, day: 1 }, Date { year: 9999, month: 12, day: 31 })
  before = Duration.from_seconds(each(Int.min_value(), 0, Int.max_value()))
  expect Town("Jakarta", :wib, []).check_reminder(Reminder { prayer: :isya, before }, date, date)
    == ReminderCheck { missing: [date], unpublished: [] }
}

// This is the exception in NOTES.md's rule 11.
test "after a clean check, an alarm past midnight can still need the next of its days" {
  var town = jakarta()
  town.adjust(Adjustments { isya: 300 })
  (daily, now) = (Reminder { prayer: :isya }, wib(14, "12:00:00"))
  expect town.check_reminder(daily, january(1), january(14))
    == ReminderCheck { missing: [], unpublished: [] }
  expect town.next_alarms([daily], now) fails :date(date) and date == january(15)

  bounded = Reminder { ..daily, days: ChosenDays(first: january(1), last: january(14)) }
  expect rings(town.next_alarms([bounded], now)) == [(wib(15, "00:29:00"), january(14))]
}
