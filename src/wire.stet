// The few pieces of Stet's binary format that an ordinary town is made of
// (`stet doc BYTES.binary`).
//
// std/bytes reads any spelling of any value, and tests each day's word by itself. These read just
// the spelling that it writes, and return none for any other, so that the caller can fall back on
// it.

must not panic

import bytes { Bytes }

// A value starts with a byte that has three bits for its kind, and five for a number.
pub table Kind | bits: u8 {
  natural      | 0x00
  negative     | 0x20
  bytes        | 0x40
  list         | 0x60
  record       | 0x80
  records      | 0xa0
}

// From here up, those five bits only say how many bytes the number has.
const long_number = 24

// These start a list of numbers of one width.
const packed_u16 = 0xe9
const packed_u64 = 0xeb
const packed_i8 = 0xec
const packed_i16 = 0xed

// Returns a count and then the names of a record's fields. The values have to follow in the order
// of those names' hashes.
pub fn heading(kind: Kind, fields: [Str]) -> List<u8> {
  var output = List<u8>()
  put_number(edit output, kind, fields.size)
  for hash in fields.map(field => hash_of(field)).sorted() { output.put_le16(hash) }
  output
}

pub fn text_of(text: Str) -> List<u8> {
  var output = List<u8>()
  put_text(edit output, text)
  output
}

fn hash_of(word: Str) -> u16 {
  var hash: u32 = 0x811c_9dc5
  for byte in word.bytes { hash = (hash ^ byte) *% 0x0100_0193 }
  u16.wrap(hash ^ (hash >> 16))
}

pub inline fn put_number(edit output: List<u8>, kind: Kind, number: Int) {
  require number >= 0

  if number < long_number {
    output.push(kind.bits | u8(number))
    return
  }

  size = (u64(number).bit_width() + 7) / 8
  output.push(kind.bits | u8(long_number - 1 + size))
  output.extend(u64(number).le_bytes()[..size])
}

pub inline fn put_int(edit output: List<u8>, number: Int) {
  if number >= 0 {
    put_number(edit output, :natural, number)
  } else {
    put_number(edit output, :negative, -1 - number)
  }
}

pub fn put_text(edit output: List<u8>, text: Str) {
  put_number(edit output, :bytes, text.size)
  output.extend(text)
}

// Writes the numbers at the smallest width that holds them all.
pub inline fn put_eight(edit output: List<u8>, number_at: fn(Int) -> i16) {
  var narrow = [u8(0); 8], wide = [u8(0); 16], low = i16(0), high = i16(0)
  for k in 0..8 {
    number = number_at(k)
    narrow[k] = u8.wrap(number)
    wide.store_le16(2 * k, u16.wrap(number))
    (low, high) = (min(low, number), max(high, number))
  }

  if low == 0 and high < 256 {
    put_number(edit output, :bytes, 8)
    output.extend(narrow)
  } else if low >= -128 and high < 128 {
    output.extend([packed_i8, 8])
    output.extend(narrow)
  } else {
    output.extend([if low == 0 { packed_u16 } else { packed_i16 }, 8])
    output.extend(wide)
  }
}

// std/bytes would write the same, unless all the words fit in 32 bits.
pub fn put_words(edit output: List<u8>, words: [u64]) {
  output.push(packed_u64)
  put_number(edit output, :natural, words.size)
  output.put_le64s(words, word => word)
}

// After a method has returned none, `rest` may start anywhere.
pub data Reader { rest: [u8] }

// Passes over these bytes, if they come next.
pub inline fn Reader.skip(edit self, expected: [u8]) -> Bool {
  @rest = @rest.strip_prefix(expected) else return false
  true
}

// Reads any value, by std/bytes.
pub fn Reader.decode<T: Bytes<bytes.Anywhere> + Owned>(edit self) -> T? {
  var size = 0
  value = try bytes.try_decode_at<T>(@rest, edit size)
  @rest = try @rest.slice(size, @rest.size)
  value
}

inline fn Reader.bytes(edit self, size: Size) -> [u8]? {
  claim if result is some(taken) { taken.size == size }

  if size > @rest.size { return none }
  taken = @rest[..size]
  @rest = @rest[size..]
  taken
}

// Only reads a number of up to four bytes.
pub inline fn Reader.number(edit self, kind: Kind) -> u32? {
  small = (try @bytes(1))[0] ^ kind.bits
  if small < long_number { return u32(small) }
  if small >= long_number + 4 { return none }

  size = Int(small) - long_number + 1
  var number: u32 = 0
  for byte in reverse (try @bytes(size)) { number = (number <<% 8) | byte }
  if number < long_number or number >> (8 * size - 8) == 0 { none } else { number }
}

pub inline fn Reader.text(edit self) -> Str? { (try @bytes(try @number(:bytes))).utf8() }

pub inline fn Reader.eight(edit self) -> [i16; 8]? {
  var numbers = [i16(0); 8]
  if @skip([packed_u16, 8]) {
    wide = try @bytes(16)
    for k in 0..8 { numbers[k] = i16.wrap(wide.load_le16(2 * k)) }
    if numbers.any(number => number < 0) { return none }
  } else if @skip([packed_i8, 8]) {
    narrow = try @bytes(8)
    for k in 0..8 { numbers[k] = i8.wrap(narrow[k]) }
  } else if @skip([packed_i16, 8]) {
    wide = try @bytes(16)
    for k in 0..8 { numbers[k] = i16.wrap(wide.load_le16(2 * k)) }
  } else {
    if try @number(:bytes) != 8 { return none }
    narrow = try @bytes(8)
    for k in 0..8 { numbers[k] = narrow[k] }
  }

  numbers
}

pub inline fn Reader.words(edit self) -> List<u64>? {
  if not @skip([packed_u64]) { return none }
  (try @bytes(8 * Int(try @number(:natural)))).load_le64s(word => word)
}
