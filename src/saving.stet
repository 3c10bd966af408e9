// A timetable as bytes, for an app to ship or keep on the phone. The days stay packed. The format
// is Stet's own encoding of SavedTimetable, and then the CRC-32 of that, least significant byte
// first.

part of timetable

data SavedTimetable is Bytes { towns: List<SavedTown> }

const saved_heading = wire.heading(:record, ["towns"])

// What a town takes apart from its name and its words, unless it has gaps or wide days.
const town_bytes = 96

// Returns the towns with their published times and adjustments.
pub fn Timetable.to_bytes(self) -> List<u8> {
  var size: Size = town_bytes
  for _, each in @towns {
    size = Size.of(size + town_bytes + each.name.size + 8 * each.size())
      else panic("the towns fit in memory")
  }

  var output = List<u8>(), checksum = Checksum {}
  output.reserve_exact(size)
  output.extend(saved_heading)
  if @towns.is_empty() {
    wire.put_number(edit output, :list, 0)
  } else {
    wire.put_number(edit output, :records, @towns.size)
    output.extend(town.saved_fields)
  }

  for _, each in @towns {
    each.write(edit output)
    checksum.keep_up(output)
  }

  output.put_le32(checksum.finish(output))
  output
}

// Reads what `to_bytes` wrote. Most flipped bits would still make a plausible time, hence the
// checksum.
pub fn Timetable.from_bytes(input: [u8]) -> Timetable fails Damaged {
  read_as_written(input) else decode(input)
}

// Returns none if anything is wrong or unusual, and leaves it to `decode` to say which.
fn read_as_written(input: [u8]) -> Timetable? {
  body = try input.slice(0, input.size - 4)
  var reader = wire.Reader { rest: body }, checksum = Checksum {}
  if not reader.skip(saved_heading) { return none }
  count = Int(try reader.number(:records))
  if count == 0 or not reader.skip(town.saved_fields) { return none }

  var timetable = Timetable()
  timetable.towns.reserve(min(count, body.size / town_bytes))
  for _ in 0..count {
    timetable.put(try Town.read(edit reader))
    checksum.keep_up(try body.slice(0, body.size - reader.rest.size))
  }

  is_whole = reader.rest.is_empty() and timetable.towns.size == count
  if is_whole and input.le32(body.size) == checksum.finish(body) { timetable } else { none }
}

fn decode(input: [u8]) -> Timetable fails Damaged {
  body = input.slice(0, input.size - 4) else fail :wrong_checksum
  if input.le32(body.size) != crc.crc32(0, body) { fail :wrong_checksum }

  saved = bytes.try_decode<SavedTimetable>(body) else fail :invalid_contents
  count = saved.towns.size
  var timetable = Timetable()
  for town in take saved.towns {
    timetable.put(Town.from_saved(town) else fail :invalid_contents)
  }

  if timetable.towns.size != count { fail :invalid_contents }  // Two towns had one name.
  timetable
}

// A CRC that follows the reading or the writing, so that the bytes are still in the cache.
type Checksum { value: u32 = 0, done: Size = 0 }

const checksum_stride = 8192

inline fn Checksum.keep_up(edit self, so_far: [u8]) {
  while @done + checksum_stride <= so_far.size {
    @value = crc.crc32(@value, so_far[@done..@done + checksum_stride])
    @done += checksum_stride
  }
}

fn Checksum.finish(self, all: [u8]) -> u32 {
  crc.crc32(@value, all.slice(@done, all.size) else panic("the bytes only grow"))
}
