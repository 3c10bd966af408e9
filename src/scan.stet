// Reads a sheet in place, without making a text of each cell or a Schedule of each row.
//
// It gives up on anything that's wrong, and on a quoted cell that holds a separator, a quote or a
// line break. `read_listings` then reads the sheet, and is the one that says what's wrong with it.

part of sheet

const padding = ascii_set(" \t")
const unusual = ascii_set("\"\r")

pub data PackedListing { name: Text, zone: Zone, edition: Edition }

// Returns what `read_listings` would, with each town's days packed.
pub fn scan_listings(text: Str) -> List<PackedListing>? {
  heading = Heading.read(text) catch _ { return none }
  columns = try Columns.find(heading.names)

  var rest = heading.rest, cells = List<Cell>(), drafts = Drafts()
  while not rest.is_empty() {
    (line, after) = cut_line(rest)
    whole_line = rest.bytes.first_items(rest.size - after.size)
    rest = after
    if line.is_empty() { continue }
    if not split(line, heading.separator, edit cells) or cells.size != heading.names.size {
      return none
    }

    if cells.all(cell => cell.text.is_blank()) { continue }

    record = try columns.read(cells)
    if not drafts.turn_to(record.town, record.zone) { return none }
    drafts.pending.push(record.date.day_number(), record.row)

    // A pattern isn't worth making unless the next row is for the same town.
    town = try cells.get(columns.town)
    if rest.bytes.slice(town.start, town.start + town.text.size) == town.text.bytes
        and Pattern.of(whole_line, cells, columns, record.row) is some(pattern) {
      rest = try rest.slice(pattern.read_rows(rest, edit drafts.pending), rest.size)
    }
  }

  drafts.finish()
}

// Returns the first line without its ending, and what follows that.
fn cut_line(text: Str) -> (Str, Str) {
  (line, after) = text.cut('\n')
  if after is some(rest) { (line.trim_suffix("\r"), rest) } else { (line, "") }
}

// A cell without its quotes or padding, and where that starts in its line.
data Cell { text: Str, start: Size }

// Returns false if the line has a carriage return, or a quote that isn't one of a pair around a
// cell.
fn split(line: Str, separator: csv.Separator, edit cells: List<Cell>) -> Bool {
  from line

  cells.clear()
  var start: Size = 0
  for whole in line.split(separator) {
    quoted = whole.strip_prefix("\"")?.strip_suffix("\"")
    inner = quoted else whole
    if inner.find_in(unusual) is not none { return false }

    left = inner.trim_start_chars(padding)
    skipped = Int(quoted is not none) + inner.size - left.size
    cells.push(Cell { text: left.trim_end_chars(padding), start: start + skipped })
    start += whole.size + 1
  }

  true
}

// Where each field is among a row's cells.
data Columns { town: Size, zone: Size, date: Size, times: [Size; lanes.count], others: List<Size> }

data Record { town: Str, zone: Zone, date: Date, row: packed.Row }

fn Columns.find(names: [Text]) -> Columns? {
  var times: [Size; lanes.count] = [0; lanes.count]
  for lane, prayer in Prayer.all { times[lane] = try names.find(prayer.name) }
  (town, zone, date) = (try names.find("town"), try names.find("zone"), try names.find("date"))

  var others = List<Size>()
  for column in 0..names.size {
    if not [town, zone, date].has(column) and not times.has(column) { others.push(column) }
  }

  Columns { town, zone, date, times, others }
}

fn Columns.read(self, cells: [Cell]) -> Record? {
  var row: packed.Row = [packed.unpublished; lanes.count]
  for lane, prayer in Prayer.all {
    text = (try cells.get(@times[lane])).text
    if text.is_empty() and prayer is :imsak | :terbit | :dhuha { continue }
    row[lane] = try packed.Published.of(i16((try ClockTime.read(text)).since_midnight))
  }

  town = (try cells.get(@town)).text
  if names.is_blank(town) { return none }
  zone = try Zone.read((try cells.get(@zone)).text)
  Record { town, zone, date: try Date.parse((try cells.get(@date)).text), row }
}

// A town's first group of rows is packed as soon as it ends, since it's usually the only one.
data Draft { name: Text, zone: Zone, first: Edition? = none, others: Rows = Rows() }

// `pending` has the rows that have been read since the town last changed.
type Drafts { by_key: Map<NameKey, Draft> = Map(), current: Size? = none, pending: Rows = Rows() }
  where (current else -1) < by_key.size

fn Drafts.new() -> Drafts { Drafts {} }

// Makes `pending` the place for this town's rows. Returns false if the town has another zone, or
// the last town's rows conflict.
fn Drafts.turn_to(edit self, name: Str, zone: Zone) -> Bool {
  position = @by_key.position_or_insert(NameKey(name), Draft { name, zone })
  if @current != position and not @file_pending() { return false }
  @current = position
  @by_key.value_at(position).zone == zone
}

fn Drafts.file_pending(edit self) -> Bool {
  edit draft = @by_key.value_at(@current else return true)
  if draft.first is none {
    draft.first = @pending.pack() else return false
  } else {
    draft.others.extend(@pending)
  }

  @pending.clear()
  true
}

fn Drafts.finish(take self) -> List<PackedListing>? {
  if not @file_pending() { return none }

  var listings = List<PackedListing>()
  for (_, draft) in take @by_key.into_list() {
    Draft { name, zone, first, others } = take draft
    var edition = try first
    if not others.is_empty() {
      var all = edition.rows()
      all.extend(others)
      edition = try all.pack()
    }

    listings.push(PackedListing { name, zone, edition })
  }

  listings
}
