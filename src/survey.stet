// Sums up all of a town's words in one pass, four words at a time.
//
// The summary is enough to show that an ordinary town's times are in order, whatever its
// adjustments, so they needn't be unpacked and compared one by one.

must not panic

import ./lanes { Lane }
import ./schedule { minutes_per_day }

const block_words = 4
const block_lanes = block_words * lanes.count

// A rise is stored with this added to it, so that a fall fits in a byte too.
const level = lanes.max_value

// A lane's *rise* on a day is the next lane's value less its own, where both are in use.
pub type Survey {
  // The words, joined by `|` and by `&`.
  ever: u64,
  always: u64,
  highest: [u8; lanes.count],
  // No day's rise is less than this.
  least_rise: [u8; lanes.count],
}

pub simd fn Survey.of(words: [u64]) -> Survey {
  var ever = [u64(0); block_words], always = [u64.max_value(); block_words]
  var highest = [u8(0); block_lanes], least_rise = [u8.max_value(); block_lanes]
  each_block(words, block => {
    var here = [u8(0); block_lanes], next = [u8(0); block_lanes]
    for k in 0..block_words { ever[k] |= block[k] }
    for k in 0..block_words { always[k] &= block[k] }
    for k in 0..block_words { here.store_le64(8 * k, block[k]) }
    for k in 0..block_words { next.store_le64(8 * k, block[k] >> 8) }
    for k in 0..block_lanes { highest[k] = max(highest[k], here[k] & lanes.max_value) }
    for k in 0..block_lanes { least_rise[k] = min(least_rise[k], rise(here[k], next[k])) }
  })

  var survey = Survey {
    ever: ever[0] | ever[1] | ever[2] | ever[3],
    always: always[0] & always[1] & always[2] & always[3],
    highest: [0; lanes.count],
    least_rise: [0; lanes.count],
  }

  for k in 0..lanes.count {
    survey.highest[k] = max(max(highest[k], highest[k + 8]), max(highest[k + 16], highest[k + 24]))
  }

  for k in 0..lanes.count {
    survey.least_rise[k] =
      min(min(least_rise[k], least_rise[k + 8]), min(least_rise[k + 16], least_rise[k + 24]))
  }

  survey
}

// The last block is filled out with copies of the last word, which don't change a survey.
inline fn each_block(words: [u64], visit: fn([u64; block_words])) {
  var at: Size = 0
  while at + block_words <= words.size {
    visit([words[at], words[at + 1], words[at + 2], words[at + 3]])
    at += block_words
  }

  if at < words.size {
    last = words.size - 1
    visit([words[at], words[min(at + 1, last)], words[last], words[last]])
  }
}

// A lane that isn't in use adds 128 to the sum, so it seldom gives the least.
inline fn rise(here: u8, next: u8) -> u8 { (next ^ lanes.guard).saturating_add(~here) }

pub fn Survey.highest_in(self, lane: Lane) -> u8 { @highest[lane] }

pub fn Survey.always_has(self, lane: Lane) -> Bool { lanes.is_used(@always, lane) }

// Whether every time is sure to be on its own date, and later than the one before it, if the lanes
// count from these minutes. A false answer only means that the survey can't tell.
pub inline fn Survey.shows_order(self, origin_of: fn(Lane) -> i16) -> Bool {
  // The latest that the previous lane can be, and that a time can be if it's followed by unused
  // lanes as far as this one. They're -1 if there is no such time.
  var previous = -1, skipping = -1
  var earliest_allowed = 0
  for lane in 0..lanes.count {
    if not lanes.is_used(@ever, lane) {
      (previous, skipping, earliest_allowed) = (-1, max(previous, skipping), 0)
      continue
    }

    origin = Int(origin_of(lane))
    latest = origin + @highest[lane]
    if origin < earliest_allowed or origin <= skipping or latest >= minutes_per_day { return false }

    skipping = if @always_has(lane) { -1 } else { max(previous, skipping) }
    previous = latest
    earliest_allowed = origin + level - @least_rise[lane] + 1
  }

  true
}
