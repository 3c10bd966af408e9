// One town's days, at one word each.
//
// A day's word has a lane for each time, which holds how many minutes it is after the town's
// earliest for that lane. A time that wasn't published leaves its lane unused, and all zeros.
//
// A day with a time that doesn't fit its lane is *wide*. Its minutes are kept in full in a second
// list, and its word is `wide_tag` in the lowest byte, with its place in that list above.

must not panic

part adjusted, packed_bytes, packed_rows

import bytes { Bytes }
import ./calendar { Calendar }
import ./lanes { Lane }
import ./schedule { Adjustment, Minute, Prayer, minutes_per_day }
import ./survey { Survey }
import ./wire

// Indonesian times move by up to about 70 minutes in a year. The rest of a lane is left empty, so
// that an adjustment can be added without reaching the guard.
const max_offset = 96

// An unused lane with a value, which no packed day has.
const wide_tag = 0x7f

// Minutes since midnight, on a schedule's own date or the next.
pub type Published = i16 where 0 <= it < 2 * minutes_per_day
pub type Day = [Published?; lanes.count]

type Earliest = [Published; lanes.count]

pub type Days { earliest: Earliest, words: List<u64>, wide: List<Day> }
  claim every word in @words { is_sound(word, @earliest, @wide.size) }

pub Days is Bytes

pub fn Days.pack(days: [Day]) -> Days {
  claim result.size() == days.size
  claim every index, day in days {
    every lane in 0..8 { result.published(index, lane) == day[lane] }
  }

  earliest = earliest_times(days)
  var words = List<u64>(), wide = List<Day>()
  words.reserve(days.size)
  for done, day in days {
    invariant words.size == done and wide.size <= done
    invariant every index in 0..done { holds(words[index], days[index], earliest, wide) }

    if pack_day(day, earliest) is some(word) {
      words.push(word)
    } else {
      words.push(wide_word(wide.size))
      wide.push(day)
    }
  }

  Days { earliest, words, wide }
}

pub fn Days.size(self) -> Size { @words.size }

pub fn Days.published(self, index: Size, lane: Lane) -> Minute? {
  require index < @size()
  claim if result is some(minute) { 0 <= minute < 2 * minutes_per_day }

  word = @words[index]
  if is_wide(word) { return Int(try @wide[wide_index(word)][lane]) }
  if lanes.is_used(word, lane) { Int(@earliest[lane]) + lanes.value(word, lane) } else { none }
}

// The published time of a prayer on a date, if `calendar` has these days' dates.
pub spec fn Days.on(self, calendar: Calendar, day: Int, prayer: Prayer) -> Int? {
  index = try calendar.position(day)
  if index < @size() { try @published(index, Int(prayer)) } else { none }
}

// A wide day's word doesn't hold its times, so there's no survey of days that include one.
pub fn Days.survey(self) -> Survey? {
  claim @has_survey(result)

  if @wide.is_empty() { Survey.of(@words) } else { none }
}

pub spec fn Days.has_survey(self, survey: Survey?) -> Bool {
  if survey is some(summary) {
    @are_all_packed() and every word in @words { summary.covers(word) }
  }
}

pub spec fn Days.is_packed(self, index: Int) -> Bool {
  0 <= index < @words.size and not is_wide(@words[index])
}

pub spec fn Days.are_all_packed(self) -> Bool { @wide.size == 0 }

// Whether each time is on its own date and later than the one before it, once `shifts` are added.
pub spec fn Days.stay_in_order(self, shifts: Shifts) -> Bool {
  every index in 0..@size() {
    every later in 0..8 {
      if @published(index, later) is some(b) {
        0 <= b + shifts[later] < 1440 and every earlier in 0..later {
          if @published(index, earlier) is some(a) { a + shifts[earlier] < b + shifts[later] }
        }
      }
    }
  }
}

// A false answer only means that the survey can't tell.
pub fn Days.shows_order(self, survey: Survey, shifts: Shifts) -> Bool {
  claim if result and @has_survey(survey) { @stay_in_order(shifts) }

  var origins = [i16(0); lanes.count]
  for lane in 0..lanes.count { origins[lane] = @earliest[lane] + i16(shifts[lane]) }
  survey.shows_order(origins)
}

// Returns none if the day is wide.
fn pack_day(day: Day, earliest: Earliest) -> u64? {
  claim if result is some(word) {
    not is_wide(word) and fits(word, earliest) and packs(word, day, earliest)
  }

  var bytes = [u8(0); lanes.count]
  for lane in 0..lanes.count {
    minute = day[lane] else continue
    offset = minute - earliest[lane]
    if not (0 <= offset <= max_offset) { return none }
    bytes[lane] = u8(lanes.guard + offset)
  }

  lanes.from_bytes(bytes)
}

fn earliest_times(days: [Day]) -> Earliest {
  var earliest: Earliest = [0; lanes.count]
  for lane in 0..lanes.count {
    earliest[lane] = best_start(days.filter_map(day => day[lane]))
  }

  earliest
}

// Returns the minute that a lane should count from. That's the earliest, unless a later one lets
// more days fit. Otherwise one stray early time would make all the other days wide.
fn best_start(take minutes: List<Published>) -> Published {
  var best = minutes.min() else return 0  // No day uses this lane.
  if minutes.all(minute => minute - best <= max_offset) { return best }

  minutes.sort()
  var most_days = 0
  for first, start in minutes {
    days = minutes.partition_point(minute => minute - start <= max_offset) - first
    if days > most_days { (best, most_days) = (start, days) }
  }

  best
}

fn wide_word(index: Size) -> u64 {
  require index < 1 << 56
  claim is_wide(result) and wide_index(result) == index

  (u64(index) << 8) | wide_tag
}

inline fn is_wide(word: u64) -> Bool { lanes.byte(word, 0) == wide_tag }

inline fn wide_index(word: u64) -> Size { Int(word >> 8) }

// Whether a word is a wide day that exists, or a packed day that fits.
fn is_sound(word: u64, earliest: Earliest, wide_days: Size) -> Bool {
  if is_wide(word) { wide_index(word) < wide_days } else { fits(word, earliest) }
}

// Whether each lane holds a time that could be published, and has room for an adjustment.
fn fits(word: u64, earliest: Earliest) -> Bool {
  every lane in 0..8 {
    lanes.value(word, lane) <= max_offset
      and Int(earliest[lane]) + lanes.value(word, lane) < 2 * minutes_per_day
  }
}

spec fn holds(word: u64, day: Day, earliest: Earliest, wide: [Day]) -> Bool {
  if is_wide(word) { wide.get(wide_index(word)) == day } else { packs(word, day, earliest) }
}

spec fn packs(word: u64, day: Day, earliest: Earliest) -> Bool {
  every lane in 0..8 {
    if day[lane] is some(minute) {
      lanes.is_used(word, lane) and minute == earliest[lane] + lanes.value(word, lane)
    } else {
      not lanes.is_used(word, lane)
    }
  }
}
