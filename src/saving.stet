// A timetable as bytes, for an app to ship or keep on the phone. The days stay packed. The format
// is Stet's own encoding of SavedTimetable, and then the CRC-32 of that, least significant byte
// first.

part of timetable

data SavedTimetable is Bytes { towns: List<SavedTown> }

// Returns the towns with their published times and adjustments.
pub fn Timetable.to_bytes(self) -> List<u8> {
  var output = bytes.encode(SavedTimetable { towns: @towns.map((_, town) => town.to_saved()) })
  output.put_le32(crc.crc32(0, output))
  output
}

// Reads what `to_bytes` wrote. Most flipped bits would still make a plausible time, hence the
// checksum.
pub fn Timetable.from_bytes(input: [u8]) -> Timetable fails Damaged {
  body = input.slice(0, input.size - 4) else fail :wrong_checksum
  if input.le32(body.size) != crc.crc32(0, body) { fail :wrong_checksum }

  saved = bytes.try_decode<SavedTimetable>(body) else fail :invalid_contents
  count = saved.towns.size
  var timetable = Timetable()
  for town in take saved.towns {
    timetable.put(Town.from_saved(town) else fail :invalid_contents)
  }

  if timetable.towns.size != count { fail :invalid_contents }  // Two towns had one name.
  timetable
}
