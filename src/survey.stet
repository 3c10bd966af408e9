// Sums up all of a town's words in one pass, eight words at a time.
//
// The summary is enough to show that an ordinary town's times are in order, whatever its
// adjustments, so they needn't be unpacked and compared one by one.

must not panic

import ./lanes { Lane }
import ./schedule { minutes_per_day }

const block_words = 8
const block_lanes = block_words * lanes.count

// Each field has the greatest of something over all the days, for each lane.
pub type Survey {
  // The byte, which is that of a lane in use if there is one.
  used: [u8; lanes.count],
  // The byte as a signed number, which is that of a lane that isn't in use if there is one.
  unused: [i8; lanes.count],
  // What `fall` returns.
  fall: [u8; lanes.count],
}

// Whether a word could be one of those that were surveyed.
pub spec fn Survey.covers(self, word: u64) -> Bool {
  every lane in 0..8 {
    is_within(word, lane, @used[lane], @unused[lane], @fall[lane])
  }
}

spec fn is_within(word: u64, lane: Lane, used: u8, unused: i8, most_fall: u8) -> Bool {
  here = lanes.byte(word, lane)
  here <= used
    and i8.wrap(here) <= unused
    and (lane == 7 or fall(here, lanes.byte(word, lane + 1)) <= most_fall)
}

pub simd fn Survey.of(words: [u64]) -> Survey {
  claim every word in words { result.covers(word) }

  var tally = Tally {}
  if words.size < block_words {
    for done, word in words {
      invariant every i in 0..done { tally.covers(words[i], 0) }

      tally.add([word; block_words])
    }

    return tally.survey()
  }

  // The last block overlaps the one before it, since counting a word twice changes nothing.
  var at: Size = 0
  while at + block_words < words.size {
    invariant at % 8 == 0 and at < words.size

    // Each word so far is counted at its own place in its block.
    invariant every i in 0..at { tally.covers(words[i], i % 8) }

    tally.add(block_at(words, at))
    at += block_words
  }

  last = words.size - block_words
  tally.add(block_at(words, last))
  prove every i in 0..words.size {
    tally.covers(words[i], if i < at { i % 8 } else { i - last })
  }

  tally.survey()
}

inline fn block_at(words: [u64], at: Size) -> [u64; block_words] {
  require at + block_words <= words.size
  claim every slot in 0..8 { result[slot] == words[at + slot] }

  var block = [u64(0); block_words]
  for slot in 0..block_words { block[slot] = words[at + slot] }
  block
}

// A survey for each place in a block.
data Tally {
  used: [u8; block_lanes] = [0; block_lanes],
  unused: [i8; block_lanes] = [-128; block_lanes],
  fall: [u8; block_lanes] = [0; block_lanes],
}

spec fn Tally.covers(self, word: u64, slot: Int) -> Bool {
  0 <= slot < 8 and every lane in 0..8 {
    is_within(word, lane, @used[8 * slot + lane], @unused[8 * slot + lane], @fall[8 * slot + lane])
  }
}

inline fn Tally.add(edit self, block: [u64; block_words]) {
  claim every slot in 0..8 { @covers(block[slot], slot) }
  claim every k in 0..64 {
    @used[k] >= (old @used)[k] and @unused[k] >= (old @unused)[k] and @fall[k] >= (old @fall)[k]
  }

  var shifted = block
  for slot in 0..block_words { shifted[slot] >>= 8 }
  (here, next) = (bytes_of(block), bytes_of(shifted))
  for k in 0..block_lanes { @used[k] = max(@used[k], here[k]) }
  for k in 0..block_lanes { @unused[k] = max(@unused[k], i8.wrap(here[k])) }
  for k in 0..block_lanes { @fall[k] = max(@fall[k], fall(here[k], next[k])) }
}

inline fn bytes_of(block: [u64; block_words]) -> [u8; block_lanes] {
  claim every slot in 0..8 {
    every lane in 0..8 { result[8 * slot + lane] == lanes.byte(block[slot], lane) }
  }

  var bytes = [u8(0); block_lanes]
  for slot in 0..block_words { bytes.store_le64(8 * slot, block[slot]) }
  bytes
}

inline fn Tally.survey(self) -> Survey {
  claim every word: u64 {
    every slot in 0..8 {
      if @covers(word, slot) { result.covers(word) }
    }
  }

  Survey { used: fold(@used), unused: fold(@unused), fall: fold(@fall) }
}

// Returns the greatest in each lane of a block's words.
inline fn fold<T: Ordered + Plain>(block: [T; block_lanes]) -> [T; lanes.count] {
  claim every slot in 0..8 {
    every lane in 0..8 { block[8 * slot + lane] <= result[lane] }
  }

  var half = [block[0]; 32], quarter = [block[0]; 16], eighth = [block[0]; lanes.count]
  for k in 0..32 { half[k] = max(block[k], block[k + 32]) }
  for k in 0..16 { quarter[k] = max(half[k], half[k + 16]) }
  for k in 0..8 { eighth[k] = max(quarter[k], quarter[k + 8]) }
  eighth
}

// Returns 128 and how much lower the next lane's value is, if both are in use. If either isn't,
// it's 128 less, so that it's seldom the greatest.
inline fn fall(here: u8, next: u8) -> u8 { here.saturating_sub(next ^ lanes.guard) }

// No day has a higher value in this lane, whether or not it's in use.
pub fn Survey.highest_in(self, lane: Lane) -> Int {
  claim every word: u64 {
    if @covers(word) { lanes.value(word, lane) <= result }
  }

  max(Int(@used[lane] & lanes.max_value), Int(@unused[lane]))
}

pub fn Survey.always_has(self, lane: Lane) -> Bool { @unused[lane] < 0 }

// Whether every time is sure to be on its own date, and later than the one before it, if the lanes
// count from these minutes. A false answer only means that the survey can't tell.
pub fn Survey.shows_order(self, origins: [i16; lanes.count]) -> Bool {
  claim if result {
    every word: u64 {
      if @covers(word) { is_in_order(word, origins, 8) }
    }
  }

  // The latest that the previous lane can be, and that a time can be if it's followed by unused
  // lanes as far as this one. They're -1 if there is no such time.
  var previous = -1, skipping = -1
  var earliest_allowed = 0
  for lane in 0..lanes.count {
    invariant skipping >= -1
    invariant every word: u64 {
      if @covers(word) {
        is_in_order(word, origins, lane)
          and if lane > 0 and lanes.is_used(word, lane - 1) {
            minute_in(word, origins, lane - 1) <= previous
              and earliest_allowed == origins[lane - 1] + @fall[lane - 1] - 127
          } else {
            every earlier in 0..lane {
              if lanes.is_used(word, earlier) { minute_in(word, origins, earlier) <= skipping }
            }
          }
      }
    }

    if @used[lane] < lanes.guard {
      (previous, skipping, earliest_allowed) = (-1, max(previous, skipping), 0)
      continue
    }

    origin = Int(origins[lane])
    latest = origin + @used[lane] - lanes.guard
    if origin < earliest_allowed or origin <= skipping or latest >= minutes_per_day { return false }

    prove every word: u64 {
      if @covers(word)
          and lane > 0
          and lanes.is_used(word, lane - 1)
          and lanes.is_used(word, lane) {
        lanes.value(word, lane - 1) - lanes.value(word, lane) <= @fall[lane - 1] - 128
      }
    }

    skipping = if @always_has(lane) { -1 } else { max(previous, skipping) }
    previous = latest
    earliest_allowed = origin + @fall[lane] - lanes.guard + 1
  }

  true
}

// Whether the times in a word's lanes before `end` are on their own date, and in order.
pub spec fn is_in_order(word: u64, origins: [i16; lanes.count], end: Int) -> Bool {
  every later in 0..8 {
    if later < end and lanes.is_used(word, later) {
      0 <= minute_in(word, origins, later) < minutes_per_day and every earlier in 0..later {
        if lanes.is_used(word, earlier) {
          minute_in(word, origins, earlier) < minute_in(word, origins, later)
        }
      }
    }
  }
}

spec fn minute_in(word: u64, origins: [i16; lanes.count], lane: Lane) -> Int {
  origins[lane] + lanes.value(word, lane)
}
