// The rule that each of a town's times is later than the one before, even on another day.

must not panic

import time { DayNumber }
import ./calendar { Calendar }
import ./lanes { Lane }
import ./packed { Days, Shifts }
import ./schedule { Prayer, minutes_per_day }

// Whether, once `shifts` are added, each time is before those of later prayers and of later dates.
pub spec fn is_kept(calendar: Calendar, days: Days, shifts: Shifts) -> Bool {
  every day: Int {
    every prayer: Prayer {
      every later_day: Int {
        every later: Prayer {
          if (day < later_day or (day == later_day and Int(prayer) < Int(later)))
              and days.on(calendar, day, prayer) is some(a)
              and days.on(calendar, later_day, later) is some(b) {
            1440 * day + a + shifts[Int(prayer)] < 1440 * later_day + b + shifts[Int(later)]
          }
        }
      }
    }
  }
}

// Returns the first time that isn't later than the one before it, once `shifts` are added.
pub fn first_misplaced(calendar: Calendar, days: Days, shifts: Shifts) -> (DayNumber, Lane)? {
  require calendar.size == days.size()
  claim (result is none) == is_kept(calendar, days, shifts)

  dates = calendar.days()
  proof is_same_by_position(calendar, dates, days, shifts)

  var latest: Int? = none
  spec var latest_at = 0
  for at in 0..dates.size * lanes.count {
    invariant is_ordered_before(dates, days, shifts, at)
    invariant if latest is some(minute) {
      0 <= latest_at < at and nth(dates, days, shifts, latest_at) == minute
    }

    invariant every earlier in 0..at {
      if nth(dates, days, shifts, earlier) is some(minute) {
        latest is some(most) and minute <= most
      }
    }

    (index, lane) = (at / lanes.count, at % lanes.count)
    published = days.published(index, lane) else continue
    minute = dates[index] * minutes_per_day + published + shifts[lane]
    if latest is some(previous) and minute <= previous { return (dates[index], lane) }
    latest = minute
    spec latest_at = at
  }

  none
}

// Days that are each in order, and keep to their own dates, are in order as a whole.
pub proof fn follows_from_each_day(calendar: Calendar, days: Days, shifts: Shifts) {
  require days.stay_in_order(shifts)
  claim is_kept(calendar, days, shifts)
}

proof fn is_same_by_position(index: Calendar, dates: [DayNumber], days: Days, shifts: Shifts) {
  require index.indexes(dates), calendar.is_rising(dates), dates.size == days.size()
  claim is_kept(index, days, shifts) == is_ordered_before(dates, days, shifts, 8 * dates.size)

  prove every day: Int {
    every prayer: Prayer {
      if days.on(index, day, prayer) is some(minute) {
        index.position(day) is some(position)
          and nth(dates, days, shifts, 8 * position + Int(prayer))
            == 1440 * day + minute + shifts[Int(prayer)]
      }
    }
  }

  prove every at in 0..8 * dates.size {
    if nth(dates, days, shifts, at) is some(minute) {
      days.on(index, dates[at / 8], Prayer.all[at % 8])
        == minute - 1440 * dates[at / 8] - shifts[at % 8]
    }
  }
}

spec fn is_ordered_before(dates: [DayNumber], days: Days, shifts: Shifts, end: Int) -> Bool {
  every later in 0..end {
    every earlier in 0..later {
      if nth(dates, days, shifts, earlier) is some(a)
          and nth(dates, days, shifts, later) is some(b) {
        a < b
      }
    }
  }
}

// The time at a place in the whole timetable, which has eight for each day, in minutes since 1970.
spec fn nth(dates: [DayNumber], days: Days, shifts: Shifts, at: Int) -> Int? {
  if at < 0 or at / 8 >= dates.size or at / 8 >= days.size() { return none }
  1440 * dates[at / 8] + (try days.published(at / 8, at % 8)) + shifts[at % 8]
}
