// Arithmetic on eight small numbers at once, in one 64-bit word.
//
// Each byte is a lane, and lane 0 is the lowest. A lane's low seven bits hold its value. Its top
// bit is the guard, which stops a subtraction's borrow from reaching the next lane. Between
// operations, the guard says whether the lane is in use.

must not panic

pub const count = 8
pub const max_value = 127
pub const guard = 128

const guards: u64 = 0x8080_8080_8080_8080

pub type Lane = Int where 0 <= it < count

// Returns all eight bits of a lane.
pub inline fn byte(word: u64, lane: Lane) -> u8 { u8.wrap(word >> (8 * lane)) }

pub inline fn value(word: u64, lane: Lane) -> u8 { byte(word, lane) & max_value }

pub inline fn is_used(word: u64, lane: Lane) -> Bool { byte(word, lane) >= guard }

pub inline fn from_bytes(bytes: [u8; count]) -> u64 {
  claim every lane in 0..8 { byte(result, lane) == bytes[lane] }

  bytes.load_le64(0)
}

// Adds each byte of `amounts` to its lane.
pub inline fn add(word: u64, amounts: u64) -> u64 {
  proved require every lane in 0..8 { value(word, lane) + byte(amounts, lane) <= max_value }

  claim every lane in 0..8 {
    value(result, lane) == value(word, lane) + byte(amounts, lane)
      and is_used(result, lane) == is_used(word, lane)
  } by bits

  word + amounts
}

// Returns the first lane in use whose value is at least its byte of `thresholds`.
pub inline fn first_at_least(word: u64, thresholds: u64) -> Lane? {
  proved require every lane in 0..8 { byte(thresholds, lane) <= guard }

  claim if result is some(lane) { reaches(word, thresholds, lane) } by bits
  claim every lane in 0..8 {
    if reaches(word, thresholds, lane) { result is some(first) and first <= lane }
  } by bits

  // A lane that's below its threshold borrows its own guard, and the others keep theirs.
  reached = ((word | guards) - thresholds) & word & guards
  if reached == 0 { none } else { reached.trailing_zeros() / 8 }
}

pub spec fn reaches(word: u64, thresholds: u64, lane: Lane) -> Bool {
  is_used(word, lane) and value(word, lane) >= byte(thresholds, lane)
}
