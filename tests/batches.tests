// Asking for as many alarms as a phone can hold.

import jadwal { Adjustments, Batch, ChosenDays, LimitTooSmall, Prayer, Reminder, Schedule, Town }
import time { Date }
import ./fortnight { jakarta, rings }
import ./helpers { january, usual_day, wib }

const maghrib = Reminder { prayer: :maghrib }

// These two share 04:09.
const imsak = Reminder { prayer: :imsak }
const before_subuh = Reminder { prayer: :subuh, before: 10m }

fn empty() -> Batch { Batch { alarms: [], missing: none } }

fn moments(batch: Batch) -> List<Moment> { batch.alarms.map(alarm => alarm.at) }

test "a batch has the soonest alarms, and the next goes on from its last" {
  reminders = [Reminder { prayer: :subuh }, Reminder { prayer: :maghrib, before: 10m }]
  first = jakarta().batch(reminders, wib(1, "12:00:00"), 3)
  expect moments(first) == [wib(1, "18:04:00"), wib(2, "04:19:00"), wib(2, "18:04:00")]
  second = jakarta().batch(reminders, wib(2, "18:04:00"), 1)
  expect moments(second) == [wib(3, "04:19:00")]
  expect first.missing is none and second.missing is none
}

test "the timetable's last alarms come with the date that's missing" {
  prayers: [Prayer; 5] = [:subuh, :dzuhur, :ashar, :maghrib, :isya]
  reminders = prayers.map(prayer => Reminder { prayer })
  full = jakarta().batch(reminders, wib(1, "00:00:00"), 64)
  expect full.alarms.size == 64 and moments(full).last() == wib(13, "18:14:00")
  expect full.missing is none

  rest = jakarta().batch(reminders, wib(13, "18:14:00"), 64)
  expect rest.alarms.size == 6 and moments(rest).last() == wib(14, "19:29:00")
  expect rest.missing == :date(january(15))
  expect jakarta().batch(reminders, wib(14, "19:29:00"), 64)
    == Batch { alarms: [], missing: :date(january(15)) }
}

test "a batch that has reached its limit reports nothing" {
  jumat = Reminder { prayer: :dzuhur, before: 45m, days: ChosenDays(weekdays: [:friday]) }
  two = jakarta().batch([jumat], wib(1, "00:00:00"), 2)
  expect moments(two) == [wib(1, "11:15:00"), wib(8, "11:15:00")] and two.missing is none
  expect jakarta().batch([jumat], wib(1, "00:00:00"), 3)
    == Batch { alarms: two.alarms, missing: :date(january(15)) }
}

test "a very large limit gives the alarms that there are, and then none" {
  days = ChosenDays(first: january(4), last: january(8), except: [january(6)])
  reminders = [Reminder { prayer: :subuh, before: 1h, days }]
  limit = each(1_000_000_000, Int.max_value())
  batch = jakarta().batch(reminders, wib(-30, "00:00:00"), limit)
  expect moments(batch) == [4, 5, 7, 8].map(day => wib(day, "03:19:00")) and batch.missing is none
  expect jakarta().batch(reminders, wib(8, "03:19:00"), limit) == empty()
}

test "a batch stops at a gap" {
  batch = jakarta(missing: [6]).batch([maghrib], wib(4, "00:00:00"), 10)
  expect moments(batch) == [wib(4, "18:14:00"), wib(5, "18:14:00")]
  expect batch.missing == :date(january(6))
}

test "a batch is in order of when its alarms ring, and not of their dates" {
  fast = Reminder { prayer: :subuh, before: 5h, days: ChosenDays(weekdays: [:monday, :thursday]) }
  batch = jakarta().batch([fast, Reminder { prayer: :isya }], wib(3, "12:00:00"), 3)
  expect batch.missing is none
  expect rings(batch.alarms) == [
    (wib(3, "19:29:00"), january(3)),
    (wib(3, "23:19:00"), january(4)),
    (wib(4, "19:29:00"), january(4)),
  ]
}

test "a batch with no room or no reminders is empty, and needs no date" {
  february = wib(32, "00:00:00")
  expect jakarta().batch([maghrib], february, each(0, -1, Int.min_value())) == empty()
  expect jakarta().batch([maghrib], february, 1)
    == Batch { alarms: [], missing: :date(january(32)) }
  expect jakarta().batch([], february, 5) == empty()
}

test "alarms that share a moment wait for the next batch if they don't all fit" {
  reminders = [before_subuh, maghrib, imsak]
  first = jakarta().batch(reminders, wib(1, "12:00:00"), 2)
  expect moments(first) == [wib(1, "18:14:00")] and first.missing is none

  second = jakarta().batch(reminders, wib(1, "18:14:00"), 2)
  expect second.alarms.map(alarm => (alarm.reminder, alarm.at))
    == [(before_subuh, wib(2, "04:09:00")), (imsak, wib(2, "04:09:00"))]
}

test "a limit that can't hold the first moment's alarms is reported" {
  expect jakarta()
      .batch([imsak, before_subuh, imsak], wib(1, "00:00:00"), each(1, 2)) fails LimitTooSmall {
        at,
        count: 3,
      }
    and at == wib(1, "04:09:00")
}

test "a missing date holds back other reminders' alarms, once a time past midnight could need it" {
  var town = jakarta()
  town.adjust(Adjustments { isya: 300 })

  // The 14th's isya is at 00:29, but the 15th could have one from midnight on.
  late = Reminder { prayer: :maghrib, before: -6h }
  batch = town.batch([late, Reminder { prayer: :isya }], wib(14, "00:00:00"), 64)
  expect moments(batch) == [wib(14, "00:14:00"), wib(14, "00:29:00")]
  expect batch.missing == :date(january(15))
}

test "a batch says so when it runs off the calendar" {
  last = Date { year: 9999, month: 12, day: 31 }
  town = Town("Jakarta", :wib, [Schedule { ..usual_day(1), date: last }])
  batch = town.batch([maghrib], last.start_of_day(), 64)
  expect batch.alarms.size == 1 and batch.missing == :outside_calendar

  before = Duration.from_seconds(each(Int.min_value(), Int.max_value()))
  expect jakarta().batch([Reminder { prayer: :isya, before }], wib(1, "00:00:00"), 64)
    == Batch { alarms: [], missing: :outside_calendar }
}

test "a batch stops before an alarm that would be after the last Moment" {
  end = Moment.from_seconds(576_460_752_303)
  reminders = [Reminder { prayer: :isya, before: wib(3, "12:00:00") - end }]
  batch = jakarta().batch(reminders, end - 48h, 64)
  expect batch.alarms.map(alarm => alarm.event.date) == [january(1), january(2)]
  expect batch.missing == :outside_calendar
}
