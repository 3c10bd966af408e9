// Reads the rows that look just like one that has been scanned.
//
// A town's rows nearly always differ only in their digits. So a row is checked by comparing it with
// a pattern, 32 bytes at a time, and its numbers are then taken from where the first row had them.

part of sheet

const block = 32

// A longer row is scanned like any other. This lets an offset be a byte.
const longest = 256

// How much text has to be left to read a row, so that no load needs a test of its own.
const margin = longest + 16

type Pattern {
  // With the line's ending.
  size: Int where 1 <= it <= longest,
  // Each byte may be up to its `range` above its `lowest`.
  lowest: [u8; longest] = [0; longest],
  range: [u8; longest] = [u8.max_value(); longest],
  date_at: u8,
  // Where each time's HH:MM starts, and which bits of its two pairs of bytes are digits.
  time_at: [u8; lanes.count] = [0; lanes.count],
  hour_bits: [u16; lanes.count] = [0; lanes.count],
  minute_bits: [u16; lanes.count] = [0; lanes.count],
}

// `line` includes its ending, and `row` is what was read from its cells. Returns none if the line
// is too long, or has a time on the next day.
fn Pattern.of(line: [u8], cells: [Cell], columns: Columns, row: packed.Row) -> Pattern? {
  if not (1 <= line.size <= longest) or row.any(minute => minute >= minutes_per_day) { return none }

  var pattern = Pattern { size: line.size, date_at: try u8.of((try cells.get(columns.date)).start) }
  pattern.lowest[..line.size].copy_from(line)
  pattern.range[..line.size].fill(0)
  for column in columns.others { pattern.free_digits(try cells.get(column)) }
  pattern.free_digits(try cells.get(columns.date))

  for lane in 0..lanes.count {
    cell = try cells.get(columns.times[lane])
    colon = cell.text.find_in(colons) else continue
    at = try u8.of(cell.start + colon - 2)
    if at > longest - 5 { return none }

    if colon == 2 { pattern.free_digit(at, '9') }
    pattern.free_digit(at + 1, '9')
    pattern.free_digit(at + 3, '5')
    pattern.free_digit(at + 4, '9')
    pattern.time_at[lane] = at
    pattern.hour_bits[lane] = if colon == 2 { 0x0f0f } else { 0x0f00 }
    pattern.minute_bits[lane] = 0x0f0f
  }

  pattern
}

const colons = ascii_set(":.")

inline fn Pattern.free_digit(edit self, at: u8, highest: u8) {
  (@lowest[at], @range[at]) = ('0', highest - '0')
}

fn Pattern.free_digits(edit self, cell: Cell) {
  for offset, byte in cell.text.bytes {
    if byte.is_digit() and u8.of(cell.start + offset) is some(at) { @free_digit(at, '9') }
  }
}

// Adds each row at the start of `text` that fits, and returns how many bytes those took.
simd fn Pattern.read_rows(self, text: [u8], edit rows: Rows) -> Size {
  var at: Size = 0, month = Month {}
  while at + margin <= text.size {
    line = text[at..at + margin]
    if not @fits(line) { break }
    row = @times_in(line) else break
    rows.push(month.day_in(line[@date_at..Int(@date_at) + 10]) else break, row)
    at += @size
  }

  at
}

inline fn Pattern.fits(self, line: [u8]) -> Bool {
  require line.size == margin

  var excess = [u8(0); block]
  for start in 0..longest by block {
    if start >= @size { break }
    for k in 0..block {
      excess[k] |= (line[start + k] -% @lowest[start + k]).saturating_sub(@range[start + k])
    }
  }

  masks.bitmask_x32(k => excess[k] == 0) == u32.max_value()
}

// Returns none if an hour is over 23.
inline fn Pattern.times_in(self, line: [u8]) -> packed.Row? {
  require line.size == margin

  var hours = [u16(0); lanes.count], minutes = [u16(0); lanes.count]
  for lane in 0..lanes.count {
    hours[lane] = line.load_le16(@time_at[lane])
    minutes[lane] = line.load_le16(Int(@time_at[lane]) + 3)
  }

  var times = [u16(0); lanes.count], latest: u16 = 0
  for lane in 0..lanes.count {
    times[lane] = 60 * two_digits(hours[lane] & @hour_bits[lane])
      + two_digits(minutes[lane] & @minute_bits[lane])
  }

  var row: packed.Row = [0; lanes.count]
  for lane in 0..lanes.count { latest = max(latest, times[lane]) }
  if latest >= minutes_per_day { return none }
  for lane in 0..lanes.count {
    row[lane] = if @minute_bits[lane] == 0 { packed.unpublished } else { i16(times[lane]) }
  }

  row
}

// The tens are in the low byte.
inline fn two_digits(pair: u16) -> u16 { 10 * (pair & 0xf) + ((pair >> 8) & 0xf) }

// The month of the last date that was read. Its text is that date's first eight bytes.
data Month { text: u64 = 0, first_day: DayNumber = 0, days: u8 = 0 }

// Reads a date whose last two bytes are known to be digits.
inline fn Month.day_in(edit self, date: [u8]) -> DayNumber? {
  require date.size == 10

  if date.load_le64(0) != @text { self = try Month.of(date) }
  day = two_digits(date.load_le16(8))
  if 1 <= day <= @days { DayNumber.of(@first_day + day - 1) } else { none }
}

fn Month.of(text: [u8]) -> Month? {
  date = try Date.parse(text)
  Month {
    text: try text.le64(0),
    first_day: date.with_day(1).day_number(),
    days: u8(time.days_in_month(date.year, date.month)),
  }
}
