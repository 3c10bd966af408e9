// Packs and unpacks many days at once, a whole day to a vector.

part of packed

pub const unpublished = -1

// A Day without optionals, which a vector can hold. Each number is Published, or `unpublished`.
pub type Row = [i16; lanes.count]

// Returns what `pack` would for the same days.
pub fn Days.pack_rows(rows: [Row]) -> Days {
  claim result.size() == rows.size and result.holds_rows(rows)

  pack_if_none_is_wide(rows) else Days.pack(rows.map(row => to_day(row)))
}

fn to_day(row: Row) -> Day {
  claim every lane in 0..8 { result[lane] == Published.of(row[lane]) }

  var day: Day = [none; lanes.count]
  for lane in 0..lanes.count { day[lane] = Published.of(row[lane]) }
  day
}

fn to_row(day: Day) -> Row {
  claim every lane in 0..8 { result[lane] == (day[lane] else unpublished) }

  var row: Row = [0; lanes.count]
  for lane in 0..lanes.count { row[lane] = day[lane] else unpublished }
  row
}

pub spec fn Days.holds_rows(self, rows: [Row]) -> Bool {
  @size() == rows.size and every index, row in rows {
    every lane in 0..8 {
      if 0 <= row[lane] < 2 * minutes_per_day {
        @published(index, lane) is some(minute) and minute == row[lane]
      } else {
        @published(index, lane) is none
      }
    }
  }
}

simd fn pack_if_none_is_wide(rows: [Row]) -> Days? {
  claim if result is some(days) { days.size() == rows.size and days.holds_rows(rows) }

  // As a u16, an unpublished time is later than any other.
  var lowest = [u16.max_value(); lanes.count], highest = [i16(unpublished); lanes.count]
  for done, row in rows {
    invariant every i in 0..done { is_between(rows[i], lowest, highest) }

    for lane in 0..lanes.count { lowest[lane] = min(lowest[lane], u16.wrap(row[lane])) }
    for lane in 0..lanes.count { highest[lane] = max(highest[lane], row[lane]) }
  }

  var earliest: Earliest = [0; lanes.count]
  for lane in 0..lanes.count {
    earliest[lane] = Published.of(i16.wrap(lowest[lane])) else 0
    if highest[lane] > min(earliest[lane] + max_offset, 2 * minutes_per_day - 1) { return none }
  }

  prove every row in rows { has_room(row, earliest) }
  Days { earliest, words: rows.map(row => pack_row(row, earliest)), wide: [] }
}

spec fn is_between(row: Row, lowest: [u16; lanes.count], highest: Row) -> Bool {
  every lane in 0..8 { row[lane] < 0 or lowest[lane] <= row[lane] <= highest[lane] }
}

spec fn has_room(row: Row, earliest: Earliest) -> Bool {
  every lane in 0..8 {
    row[lane] < 0
      or (0 <= row[lane] - earliest[lane] <= max_offset and row[lane] < 2 * minutes_per_day)
  }
}

inline fn pack_row(row: Row, earliest: Earliest) -> u64 {
  proved require has_room(row, earliest)
  claim not is_wide(result) and fits(result, earliest)
  claim every lane in 0..8 {
    if row[lane] < 0 {
      not lanes.is_used(result, lane)
    } else {
      lanes.is_used(result, lane) and row[lane] == earliest[lane] + lanes.value(result, lane)
    }
  }

  var bytes = [u8(0); lanes.count]
  for lane in 0..lanes.count {
    bytes[lane] = u8.wrap(if row[lane] < 0 { 0 } else { row[lane] - earliest[lane] + lanes.guard })
  }

  lanes.from_bytes(bytes)
}

// Returns every day's published times.
pub simd fn Days.rows(self) -> List<Row> {
  claim result.size == @size() and @holds_rows(result)

  earliest = @earliest
  var rows = List<Row>.filled(@size(), [0; lanes.count])
  for index, word in @words {
    if is_wide(word) {
      rows[index] = to_row(@wide[wide_index(word)])
    } else {
      rows[index] = unpack_row(word, earliest)
    }
  }

  rows
}

inline fn unpack_row(word: u64, earliest: Earliest) -> Row {
  var bytes = [u8(0); lanes.count], minutes = [i16(0); lanes.count]
  bytes.store_le64(0, word)
  for lane in 0..lanes.count {
    minutes[lane] = earliest[lane] + i16(bytes[lane] & lanes.max_value)
  }

  var row: Row = [0; lanes.count]
  for lane in 0..lanes.count {
    row[lane] = if bytes[lane] < lanes.guard { unpublished } else { minutes[lane] }
  }

  row
}
