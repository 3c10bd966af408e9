// Writes known schedules as sheets, laid out in any way that README.md allows, and checks what an
// import makes of them. The answers come from those schedules, so this also covers the code that
// the two readers share.

import csv
import jadwal { ClockTime, Prayer, Schedule, Timetable }
import random
import ../src/test_basics { pick }
import ./helpers { usual_day }

data Column { heading: Text, cells: List<Text> }

// One town's days, and the columns that say so.
data Sheet { town: Text, days: List<Schedule>, columns: List<Column>, separator: csv.Separator }

// It has just the eleven columns, in any order.
fn random_sheet(edit rng: random.Rng) -> Sheet {
  town = pick(edit rng, ["Jakarta", "Bogor, Kota"])
  days = List.filled_by(pick(edit rng, [0, 0, 1, 1, 2, 30]), day => Schedule {
    ..usual_day(day),
    dhuha: if day % 7 == 1 { none } else { usual_day(day).dhuha },
    isya: ClockTime { since_midnight: 1169 + rng.below(60) },
  })

  var columns: List<Column> = [
    Column { heading: "Town", cells: days.map(_ => "{town}") },
    Column { heading: " zone", cells: days.map(_ => "WITA") },
    Column { heading: "DATE", cells: days.map(day => "{day.date}") },
  ]

  for prayer in Prayer.all {
    cells = days.map(day => day.get(prayer)?.text() else "")
    columns.push(Column { heading: prayer.name, cells })
  }

  rng.shuffle(edit columns)
  separator = pick<csv.Separator>(edit rng, [',', ';', '\t', '|'])
  Sheet { town, days, columns, separator }
}

// Row 0 is the heading.
fn Sheet.row(self, number: Int) -> List<Text> {
  @columns.map(each => if number == 0 { each.heading } else { each.cells[number - 1] })
}

// Returns the heading and then each row, with their endings.
fn Sheet.lines(self, edit rng: random.Rng) -> List<Text> {
  var writer = csv.Writer.for_programs(@separator, pick(edit rng, [csv.LineEnding.lf, :crlf]))
  List.filled_by(1 + @days.size, line => {
    writer.write_row(@row(line))
    writer.take_text()
  })
}

fn expect_is_imported(sheet: Sheet, edit rng: random.Rng) {
  var timetable = Timetable()
  timetable.add_csv(pick(edit rng, ["", "\u{feff}", "\n"]) + sheet.lines(edit rng).join(""))
  expect timetable.town_names() == if sheet.days.is_empty() { [] } else { [sheet.town] }
  for name in timetable.town_names() {
    town = timetable.town(name)
    expect town.zone == :wita and town.dates().map(date => town.published(date)) == sheet.days
  }
}

test "a sheet with the eleven columns is imported, however few rows it has" (seed: u32) {
  var rng = random.new(seed)
  expect_is_imported(random_sheet(edit rng), edit rng)
}

test "a sheet that lacks any of them is refused, however few rows it has" (seed: u32) {
  var rng = random.new(seed)
  var sheet = random_sheet(edit rng)
  lines = sheet.lines(edit rng)
  text = match rng.below(4) {
    0 => lines[1..].join("")
    1 => "{lines[0][..rng.below(lines[0].trim_end().size)]}"
    2 => {
      _ = sheet.columns.pop()
      sheet.lines(edit rng).join("")
    }
    else => {
      sheet.columns[rng.below(11)].heading += "2"
      sheet.lines(edit rng).join("")
    }
  }

  var timetable = Timetable()
  expect timetable.add_csv(text) fails _
}

// Any mix of the characters that mean something in CSV.
fn random_note(edit rng: random.Rng) -> Text {
  pieces: List<Text> = ["a", "7", " ", ", ", ";", "\t", "|", "\"", "\n", "\r\n"]
  size = if rng.below(20) == 0 { 100 } else { pick(edit rng, [0, 2, 40]) }
  List.filled_by(size, _ => pick(edit rng, pieces)).join("")
}

// There are few headings, so that they're often the same.
fn Sheet.add_others(edit self, edit rng: random.Rng) {
  for _ in 0..rng.below(5) {
    heading = pick(edit rng, [
      "No",
      "no ",
      "Ket",
      "",
      " ",
      "Iqamah\nsubuh",
      "subuh 2",
      random_note(edit rng),
    ])
    has_notes = rng.below(2) == 0
    cells = @days.map(_ => if has_notes { random_note(edit rng) } else { "{rng.below(100)}" })
    @columns.insert(rng.below(@columns.size + 1), Column { heading, cells })
  }
}

// The first row with a cell that has a line break and ten or more separators.
fn Sheet.first_joined_row(self) -> Size? {
  List.filled_by(1 + @days.size, number => @row(number)).find_where(row => row.any(cell => {
    cell.bytes.any(byte => byte is '\n' | '\r') and cell.split(@separator).count() > 10
  }))
}

fn expect_is_joined(sheet: Sheet, row: Size, edit rng: random.Rng) {
  lines = sheet.lines(edit rng)
  line = 1 + lines[..row].join("").count("\n")
  var timetable = Timetable()
  expect timetable.add_csv(lines.join("")) fails csv.RecordError(refusal)
    and refusal.text() == "a quote may have joined rows, on line {line}"
}

test "other columns change nothing, unless a cell could be joined rows" (seed: u32) {
  var rng = random.new(seed)
  var sheet = random_sheet(edit rng)
  sheet.add_others(edit rng)
  match sheet.first_joined_row() {
    some(row) => expect_is_joined(sheet, row, edit rng)
    none => expect_is_imported(sheet, edit rng)
  }
}

test "a sheet with two of any of the eleven is refused" (seed: u32) {
  var rng = random.new(seed)
  var sheet = random_sheet(edit rng)
  first = pick(edit rng, sheet.columns)
  sheet.columns.push(Column {
    ..first,
    heading: pick(edit rng, [first.heading, " {first.heading}"]),
  })

  sheet.add_others(edit rng)
  if sheet.first_joined_row() == 0 { return expect_is_joined(sheet, 0, edit rng) }

  var timetable = Timetable()
  text = sheet.lines(edit rng).join("")
  expect timetable.add_csv(text) fails csv.ParseError { kind: :duplicate_column, line: 1 }
}
