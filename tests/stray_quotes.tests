// Two stray quotes make one cell of all that's between them, even if that's several rows.

import csv
import jadwal { ClockTime, Prayer, Timetable }
import random
import ../src/test_basics { heading }
import ./fortnight { jakarta, stored }
import ./helpers { clock, january, usual_day }

// The usual times, and a minute later on each day after the first.
fn times_on(day: Int) -> List<Text> {
  Prayer.all
    .filter_map(prayer => usual_day(day).get(prayer))
    .map(usual => ClockTime { since_midnight: usual.since_midnight + day - 1 }.text())
}

// The cells as they're typed, with the heading and then a row for each of January's first days.
data Typed { rows: List<List<Text>> }

fn noted_sheet(note_column: Size = 3) -> Typed {
  var names = heading.trim_end().split(',').map(name => "{name}")
  names.insert(note_column, "note")
  var rows: List<List<Text>> = [names]
  for day in 1..=4 {
    var row: List<Text> = ["Jakarta", "WIB", "{january(day)}"] + times_on(day)
    row.insert(note_column, "x")
    rows.push(row)
  }

  Typed { rows }
}

fn Typed.text(self, separator: Str = ",", ending: Str = "\n") -> Text {
  @rows.map(row => row.join(separator) + ending).join("")
}

fn expect_joined_at(line: Int, before: Timetable, text: Str) {
  var timetable = copy before
  expect timetable.add_csv(text) fails csv.RecordError(refusal)
    and refusal.line == line
    and refusal.text() == "a quote may have joined rows, on line {line}"
  expect timetable.to_bytes() == before.to_bytes()
}

test "ditto marks for a note or a town don't give a date another's times" {
  var sheet = noted_sheet()
  column = each(3, 0)
  for day in 2..=3 { sheet.rows[day][column] = "\"" }
  expect_joined_at(3, Timetable(), each(sheet.text(), sheet.text(";", "\r\n")))
}

test "a correction doesn't silently skip the rows between two quotes" {
  var sheet = noted_sheet(note_column: 11)
  sheet.rows[2][11] = "\"awal"
  sheet.rows[4][11] = "Rajab\""
  expect_joined_at(3, stored(jakarta()), sheet.text())
}

test "quotes in two different columns are refused in the same way" {
  var sheet = noted_sheet()
  sheet.rows[2][3] = "\""
  sheet.rows[3][each(2, 5)] += "\""
  expect_joined_at(3, Timetable(), sheet.text())
}

test "a quote in the heading doesn't swallow the first row" {
  column = each(11, 3, 0)
  var sheet = noted_sheet(column)
  for row in 0..=1 { sheet.rows[row][column] = "\"" }
  expect_joined_at(1, stored(jakarta()), sheet.text(each(",", ";", "\t", "|")))
}

test "a quoted note is read unless it has both a line break and ten of the sheet's separator" {
  var sheet = noted_sheet(), timetable = Timetable()
  note = each("a,b,c,d,e\nf,g,h,i,j,k", "a,".repeat(12), "{"a;".repeat(12)}\n")
  sheet.rows[2][3] = "\"{note}\""
  timetable.add_csv(sheet.text())
  town = timetable.town("Jakarta")
  expect town.dates().map(date => town.published(date).maghrib)
    == ["18:14", "18:15", "18:16", "18:17"].map(text => clock(text))
}

test "a note that has both is refused, though its quotes were meant" {
  var sheet = noted_sheet()
  sheet.rows[2][3] = "\"a,b,c,d,e{each("\n", "\r\n", "\r")}f,g,h,i,j,k,l\""
  expect_joined_at(3, Timetable(), sheet.text())
}

test "such a cell is refused even in a row that's blank, or beyond the last column" {
  var sheet = noted_sheet()
  sheet.rows[2] = List.filled(each(11, 12), "")
  sheet.rows[2].push("\"\n{"\t".repeat(10)}\"")
  expect_joined_at(3, Timetable(), sheet.text("\t"))
}

test "the line is where the cell's row begins, whatever line breaks come before the cell" {
  var sheet = noted_sheet()
  sheet.rows[0][3] = "\"a\nnote\""
  sheet.rows[1][3] = "\"Tahun\nBaru\""
  sheet.rows[2][0] = "\"Jakarta\n\""
  for day in 2..=3 { sheet.rows[day][3] = "\"" }
  expect_joined_at(6, Timetable(), "\n{sheet.text()}")
}

test "a lone quote or a row of the wrong length is still refused for that" {
  (note, fault) =
    each(("\"", csv.ErrorKind.unclosed_quote), ("a,b", csv.ErrorKind.wrong_cell_count))
  var sheet = noted_sheet(), timetable = Timetable()
  sheet.rows[2][3] = note
  expect timetable.add_csv(sheet.text()) fails csv.ParseError { kind, .. } and kind == fault
}

test "a row of the wrong length isn't blamed for a joined row that follows it" {
  var sheet = noted_sheet(), timetable = Timetable()
  sheet.rows[1] = [each("x", "\u{feff}")]
  for day in 2..=3 { sheet.rows[day][3] = "\"" }
  expect timetable.add_csv(sheet.text()) fails csv.ParseError { kind: :wrong_cell_count, line: 2 }
}

// This doesn't go by the rule about cells. It only asks that what's imported is what was typed.
test "stray quotes anywhere never cost a row, or give a date another's times" (seed: u32) {
  var rng = random.new(seed)
  for _ in 0..20 {
    note_column = rng.below(12)
    var sheet = noted_sheet(note_column)

    // Quotes that are under each other are the likeliest to leave a row of the right length.
    for _ in 0..1 + rng.below(2) {
      column = [note_column, rng.below(12)][rng.below(2)]
      for _ in 0..1 + rng.below(3) {
        edit cell = sheet.rows[rng.below(5)][column]
        if column == note_column and rng.below(2) == 0 { cell.clear() }
        cell.insert([0, cell.size][rng.below(2)], "\"")
      }
    }

    var timetable = Timetable()
    separator = Char([u8(','), ';', '\t', '|'][rng.below(4)])
    ending = if rng.below(2) == 0 { "\n" } else { "\r\n" }
    timetable.add_csv(sheet.text("{separator}", ending)) catch _ { continue }

    expect timetable.town_names() == ["Jakarta"]
    for day in 1..=4 {
      schedule = timetable.town("Jakarta").published(january(day))
      expect Prayer.all.filter_map(prayer => schedule.get(prayer)?.text()) == times_on(day)
    }
  }
}
