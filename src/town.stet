// One town's timetable, by date.

part town_clock, upcoming, reminders, next_alarms, batch, reminder_check, stretch, town_bytes

// What the claims are stated in, and the lemmas for their proofs.
part terms/times, terms/changes, terms/countdown, terms/windows, terms/next_alarms, terms/batches
part terms/check, terms/search, town_lemmas

import bytes { Bytes }
import time { Date, DayNumber }
import ./almanac { date_of }
import ./calendar { Calendar }
import ./chosen_days { ChosenDays, calendar_end, search_limit }
import ./edition { Edition }
import ./lanes
import ./order
import ./packed { Adjusted, Days, Shifts }
import ./problems { LimitTooSmall, Missing, Refused }
import ./schedule { Adjustment, Adjustments, ClockTime, Minute, Prayer, Schedule, minutes_per_day }
import ./survey { Survey }
import ./wire

const unadjusted: Shifts = [0; lanes.count]

// Indonesia's time zones, none of which has daylight saving.
pub table Zone | hours_from_utc: u8 {
  wib          | 7
  wita         | 8
  wit          | 9
}

pub Zone is Shown, FromText {
  misfit = "must be WIB, WITA or WIT"

  fn text(self) -> Text { @name.upper_ascii() }

  fn read(text: Str) -> Zone? { Zone.from_name(text.lower_ascii()) }
}

pub type Town {
  pub readonly name: Text,
  pub readonly zone: Zone,
  calendar: Calendar,
  times: Adjusted,
  reach: Reach,
  stretch: Stretch,
}
  claim @calendar.size == @times.days.size()
  // Its times are in order, with and without its adjustments, however it was made or changed.
  claim order.is_kept(@calendar, @times.days, unadjusted)
  claim order.is_kept(@calendar, @times.days, @times.shifts)
  claim @reach.covers(@times) and @reach.is_reached_by(@times)
  claim if @stretch.minutes > 0 {
    @stretch.is_of(@calendar, @zone) and @times.days.are_all_packed() and @reach == Reach {}
  }

// The minutes around a date's midnight in which that date matters. That's the date itself, and more
// if any of the town's times cross midnight. It says when a missing date has to be reported.
data Reach { first: Minute = 0, last: Minute = minutes_per_day - 1 }
  where first <= 0 and last >= minutes_per_day - 1

// Returns how many minutes one date's reach shares with the next's.
fn Reach.overlap(self) -> Int { Int(@last) - @first + 1 - minutes_per_day }

spec fn Reach.covers(self, times: Adjusted) -> Bool {
  every index in 0..times.days.size() { @covers_day(times, index, 8) }
}

spec fn Reach.covers_day(self, times: Adjusted, index: Size, end: Int) -> Bool {
  every lane in 0..8 {
    if lane < end and times.minute(index, lane) is some(minute) { @first <= minute <= @last }
  }
}

// Whether it goes no further past either midnight than one of the times does.
spec fn Reach.is_reached_by(self, times: Adjusted) -> Bool {
  (@first == 0 or times.has_minute(@first)) and (@last == 1439 or times.has_minute(@last))
}

// Packs a town's published schedules, which may come in any order and have gaps.
pub fn Town.new(name: Str, zone: Zone, schedules: [Schedule]) -> Town fails Refused {
  claim if succeeds { result.is_new(name, zone, schedules) }

  // It's only refused if no town could hold those schedules.
  claim if fails {
    every town: Town { not town.is_new(name, zone, schedules) }
  }

  Town.publish(name, zone, Edition(name, schedules))
}

internal fn Town.publish(name: Str, zone: Zone, take edition: Edition) -> Town fails Refused {
  claim if succeeds {
    result.is_unadjusted(name, zone) and result.holds(old edition)
  }

  claim if fails {
    every town: Town { not town.holds(old edition) }
  }

  Edition { calendar, days } = take edition
  survey = days.survey()
  assemble(name, zone, calendar, days, survey, unadjusted)
}

// Returns this town with a later edition's days, which replace any that it has for the same dates.
internal fn Town.updated(self, edition: Edition) -> Town {
  claim if succeeds {
    result.has_settings_of(self) and result.holds_over(edition, self)
  }

  claim if fails {
    every town: Town {
      not (town.has_settings_of(self) and town.holds_over(edition, self))
    }
  }

  // The adjustments are blamed exactly when a town with others could hold those times.
  claim if fails refused {
    (refused.reason is :conflicting_adjustments(_, _))
      == any town: Town { town.holds_over(edition, self) }
  }

  var town = Town.publish(@name, @zone, edition.laid_over(@calendar, @times.days))
  prove every other: Town {
    if other.has_settings_of(self) and other.holds_over(edition, self) {
      town.stays_in_order_with(@adjustments())
    }
  } by {
    keeps_same_order(town, other)
  }

  if @times.shifts == unadjusted { return town }

  // All the published times are in order, so only the adjustments can be at fault.
  town.adjust(@adjustments()) catch Refused { reason: :out_of_order(date, prayer), .. } {
    fail Refused { town: @name, reason: :conflicting_adjustments(date, prayer) }
  }

  town
}

fn assemble(
  take name: Text,
  zone: Zone,
  take calendar: Calendar,
  take days: Days,
  survey: Survey?,
  shifts: Shifts,
) -> Town {
  require calendar.size == days.size()
  proved require days.has_survey(survey)
  proved require shifts == unadjusted or order.is_kept(calendar, days, unadjusted)
  claim succeeds == order.is_kept(old calendar, old days, shifts)
  claim if succeeds {
    result.name == old name
      and result.zone == zone
      and result.times.shifts == shifts
      and result.calendar == old calendar
      and result.times.days == old days
  }

  if survey is some(summary) and days.shows_order(summary, shifts) {
    // No time leaves its date, so the days can't overlap and the reach is just the date.
    proof order.follows_from_each_day(calendar, days, shifts)
    stretch = Stretch.of(calendar, zone)
    return Town { name, zone, calendar, reach: Reach {}, stretch, times: Adjusted(days, shifts) }
  }

  if order.first_misplaced(calendar, days, shifts) is some((day, lane)) {
    fail Refused { town: name, reason: :out_of_order(Date.from_day_number(day), Prayer.all[lane]) }
  }

  times = Adjusted(days, shifts)
  Town { name, zone, calendar, reach: reach_of(times), stretch: Stretch {}, times }
}

fn reach_of(times: Adjusted) -> Reach {
  claim result.covers(times) and result.is_reached_by(times)

  var reach = Reach {}
  for index in 0..times.days.size() {
    for lane, stored in times.minutes(index) {
      invariant every earlier in 0..index { reach.covers_day(times, earlier, 8) }
      invariant reach.covers_day(times, index, lane)

      minute = stored else continue
      reach = Reach { first: min(reach.first, minute), last: max(reach.last, minute) }
    }
  }

  reach
}

// Replaces the town's adjustments, which always count from the published times. They're refused if
// they would put the times out of order on any stored date.
pub fn Town.adjust(edit self, adjustments: Adjustments) fails Refused {
  claim succeeds == (old self).stays_in_order_with(adjustments)
  claim if succeeds { @adjustments() == adjustments } else { identical(self, old self) }
  claim @differs_only_in_adjustments(old self)
  claim if fails refused { refused.reason is :out_of_order(_, _) }

  survey = @times.days.survey()
  self = assemble(@name, @zone, copy @calendar, copy @times.days, survey, to_shifts(adjustments))
}

pub fn Town.adjustments(self) -> Adjustments {
  [imsak, subuh, terbit, dhuha, dzuhur, ashar, maghrib, isya] = @times.shifts
  Adjustments { imsak, subuh, terbit, dhuha, dzuhur, ashar, maghrib, isya }
}

// Returns a date's times with the town's adjustments.
pub inline fn Town.schedule(self, date: Date) -> Schedule fails Missing {
  claim succeeds == @has(date.day_number())
  claim if fails missing { missing == :date(date) }
  claim if succeeds {
    result.date == date
      and every prayer: Prayer { result.minute(prayer) == @minute(date.day_number(), prayer) }
  }

  index = @calendar.position(date.day_number()) else fail :date(date)
  minutes = @times.minutes(index)
  to_schedule(date, lane => minutes[lane])
}

// Returns a date's times as the authority published them.
pub fn Town.published(self, date: Date) -> Schedule fails Missing {
  claim succeeds == @has(date.day_number())
  claim if fails missing { missing == :date(date) }
  claim if succeeds { result.date == date and @publishes(result) }

  index = @calendar.position(date.day_number()) else fail :date(date)
  to_schedule(date, lane => @times.days.published(index, lane))
}

// How many days the town has.
internal fn Town.size(self) -> Size { @calendar.size }

// Lists the dates that the town has, in order.
pub fn Town.dates(self) -> List<Date> {
  claim every date: Date { result.has(date) == @has(date.day_number()) }
  claim every i in 1..result.size { result[i - 1].day_number() < result[i].day_number() }

  @calendar.days().map(day => Date.from_day_number(day))
}

fn to_shifts(adjustments: Adjustments) -> Shifts {
  Adjustments { imsak, subuh, terbit, dhuha, dzuhur, ashar, maghrib, isya } = adjustments
  [imsak, subuh, terbit, dhuha, dzuhur, ashar, maghrib, isya]
}

inline fn to_schedule(date: Date, minute_in: fn(lanes.Lane) -> Minute?) -> Schedule {
  Schedule {
    date,
    imsak: optional(minute_in(0)),
    subuh: required(minute_in(1)),
    terbit: optional(minute_in(2)),
    dhuha: optional(minute_in(3)),
    dzuhur: required(minute_in(4)),
    ashar: required(minute_in(5)),
    maghrib: required(minute_in(6)),
    isya: required(minute_in(7)),
  }
}

fn optional(minute: Minute?) -> ClockTime? { ClockTime { since_midnight: try minute } }

fn required(minute: Minute?) -> ClockTime {
  optional(minute) else panic("every stored day has the five prayers")
}
