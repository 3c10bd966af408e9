// The days on which a reminder rings. A `day` is a date's number, and may be outside the years 0 to
// 9999, so that a reminder with no last date never runs out of days.

import bytes { Bytes }
import time { Date, DayNumber }

// The number of the day after 9999-12-31. From there on, no day can be stored or left out, so any
// search for one ends within a week.
pub const calendar_end = 2_932_897

// A search starts at a day or a minute that's less than this far from 1970. Any Moment that's been
// moved by any Duration is far nearer, and a day this far off still has a minute that fits an Int.
pub const search_limit = 1 << 40

pub type Weekday = monday | tuesday | wednesday | thursday | friday | saturday | sunday

pub type ChosenDays {
  // Monday's comes first.
  weekdays: [Bool; 7],
  first: DayNumber?,
  last: DayNumber?,
  // Every alarm carries its reminder, so these are shared and not copied. They're none if there
  // aren't any, since a constant can't hold a Frozen.
  except: Frozen<List<DayNumber>>?,
}
  claim if @except is some(days) {
    every i in 1..days.size { days[i - 1] < days[i] }
  }

// Apps compare, save and print their reminders, so they can do the same with these.
ChosenDays is Equal

pub ChosenDays is Bytes

pub ChosenDays is Shown {
  fn text(self) -> Text {
    var text = "{Weekday.all.filter(weekday => @weekdays[Int(weekday)])}"
    if @first is some(day) { text.add(" from {Date.from_day_number(day)}") }
    if @last is some(day) { text.add(" to {Date.from_day_number(day)}") }
    if @except is some(days) {
      text.add(" except {days.map(day => Date.from_day_number(day))}")
    }

    text
  }
}

// Chooses the dates that meet all that's given. `first` and `last` are both included, and `except`
// may come in any order. It isn't an error if no date is left.
pub fn ChosenDays.new(
  weekdays: [Weekday] = Weekday.all,
  first: Date? = none,
  last: Date? = none,
  except: [Date] = [],
) -> ChosenDays {
  claim every date: Date {
    result.has_day(date.day_number())
      == (weekdays.any(weekday => Int(weekday) + 1 == date.weekday())
        and not (first is some(start) and date.is_before(start))
        and not (last is some(end) and date.is_after(end))
        and not except.has(date))
  }

  var is_chosen = [false; 7]
  for weekday in Weekday.all { is_chosen[Int(weekday)] = weekdays.has(weekday) }

  var left_out = except.map(date => date.day_number())
  left_out.sort()
  left_out.dedup()
  ChosenDays {
    weekdays: is_chosen,
    first: first?.day_number(),
    last: last?.day_number(),
    except: if left_out.is_empty() { none } else { Frozen.of(left_out) },
  }
}

pub fn ChosenDays.has(self, date: Date) -> Bool {
  claim result == @has_day(date.day_number())

  day = date.day_number()
  @weekdays[place_in_week(day)]
    and day >= (@first else day)
    and day <= (@last else day)
    and not @leaves_out(day)
}

internal spec fn ChosenDays.has_day(self, day: Int) -> Bool {
  @weekdays[(day + 3).floor_mod(7)]
    and not (@first is some(first) and day < first)
    and not (@last is some(last) and day > last)
    and not (@except is some(days) and any each in days { each == day })
}

// Returns the first of these days that's `start` or later, or none if they're over by then.
internal fn ChosenDays.first_from(self, start: Int) -> Int? {
  require start.abs() < search_limit
  claim if result is some(day) {
    @has_day(day) and start <= day <= max(start, calendar_end) + 6
  }

  claim every day: Int {
    if day >= start and @has_day(day) { result is some(first) and first <= day }
  }

  var day = max(start, @first else start)
  loop {
    invariant start <= day <= max(start, calendar_end) and day >= (@first else day)
    invariant every earlier: Int { not (start <= earlier < day and @has_day(earlier)) }
    decreases calendar_end - day

    day += try @wait_for_weekday(day)
    if @last is some(last) and day > last { return none }
    if not @leaves_out(day) { return day }
    day += 1
  }
}

// Returns how many days there are from this one to a chosen weekday, unless none is chosen.
fn ChosenDays.wait_for_weekday(self, day: Int) -> Int? {
  claim if result is some(wait) { 0 <= wait < 7 and @weekdays[(day + wait + 3).floor_mod(7)] }
  claim every later: Int {
    if later >= day and @weekdays[(later + 3).floor_mod(7)] {
      result is some(wait) and day + wait <= later
    }
  }

  for wait in 0..7 {
    if @weekdays[(place_in_week(day) + wait) % 7] { return wait }
  }

  none
}

fn ChosenDays.leaves_out(self, day: Int) -> Bool {
  claim result == (@except is some(days) and any each in days { each == day })

  days = @except else return false
  days.get(days.partition_point(each => each < day)) == day
}

// Counts from 0 for Monday. Day 0 was a Thursday.
fn place_in_week(day: Int) -> Int { (day.floor_mod(7) + 3) % 7 }
