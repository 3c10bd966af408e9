// Sums up all of a town's words in one pass, eight words at a time.
//
// The summary is enough to show that an ordinary town's times are in order, whatever its
// adjustments, so they needn't be unpacked and compared one by one.

must not panic

import arrays
import ./lanes { Lane }
import ./schedule { minutes_per_day }

const block_words = 8
const block_lanes = block_words * lanes.count

// Each field has the greatest of something over all the days, for each lane.
pub type Survey {
  // The byte, which is that of a lane in use if there is one.
  used: [u8; lanes.count],
  // The byte as a signed number, which is that of a lane that isn't in use if there is one.
  unused: [i8; lanes.count],
  // What `fall` returns.
  fall: [u8; lanes.count],
}

pub simd fn Survey.of(words: [u64]) -> Survey {
  var used = [u8(0); block_lanes], unused = [i8.min_value(); block_lanes]
  var falls = [u8(0); block_lanes]
  each_block(words, block => {
    var here = [u8(0); block_lanes], next = [u8(0); block_lanes]
    for k in 0..block_words { here.store_le64(8 * k, block[k]) }
    for k in 0..block_words { next.store_le64(8 * k, block[k] >> 8) }
    for k in 0..block_lanes { used[k] = max(used[k], here[k]) }
    for k in 0..block_lanes { unused[k] = max(unused[k], i8.wrap(here[k])) }
    for k in 0..block_lanes { falls[k] = max(falls[k], fall(here[k], next[k])) }
  })

  Survey { used: fold(used), unused: fold(unused), fall: fold(falls) }
}

// Some words are visited more than once, which doesn't change a survey.
inline fn each_block(words: [u64], visit: fn([u64; block_words])) {
  if words.size < block_words {
    for word in words { visit([word; block_words]) }
    return
  }

  var at: Size = 0
  while at + block_words < words.size {
    visit(arrays.filled_by(k => words[at + k]))
    at += block_words
  }

  visit(arrays.filled_by(k => words[words.size - block_words + k]))
}

// Returns the greatest in each lane of a block's words.
inline fn fold<T: Ordered + Plain>(block: [T; block_lanes]) -> [T; lanes.count] {
  half: [T; 32] = arrays.filled_by(k => max(block[k], block[k + 32]))
  quarter: [T; 16] = arrays.filled_by(k => max(half[k], half[k + 16]))
  arrays.filled_by(k => max(quarter[k], quarter[k + 8]))
}

// Returns 128 and how much lower the next lane's value is, if both are in use. If either isn't,
// it's 128 less, so that it's seldom the greatest.
inline fn fall(here: u8, next: u8) -> u8 { here.saturating_sub(next ^ lanes.guard) }

// No day has a higher value in this lane, whether or not it's in use.
pub fn Survey.highest_in(self, lane: Lane) -> Int {
  max(Int(@used[lane] & lanes.max_value), Int(@unused[lane]))
}

pub fn Survey.always_has(self, lane: Lane) -> Bool { @unused[lane] < 0 }

// Whether every time is sure to be on its own date, and later than the one before it, if the lanes
// count from these minutes. A false answer only means that the survey can't tell.
pub inline fn Survey.shows_order(self, origin_of: fn(Lane) -> i16) -> Bool {
  // The latest that the previous lane can be, and that a time can be if it's followed by unused
  // lanes as far as this one. They're -1 if there is no such time.
  var previous = -1, skipping = -1
  var earliest_allowed = 0
  for lane in 0..lanes.count {
    if @used[lane] < lanes.guard {
      (previous, skipping, earliest_allowed) = (-1, max(previous, skipping), 0)
      continue
    }

    origin = Int(origin_of(lane))
    latest = origin + @used[lane] - lanes.guard
    if origin < earliest_allowed or origin <= skipping or latest >= minutes_per_day { return false }

    skipping = if @always_has(lane) { -1 } else { max(previous, skipping) }
    previous = latest
    earliest_allowed = origin + @fall[lane] - lanes.guard + 1
  }

  true
}
