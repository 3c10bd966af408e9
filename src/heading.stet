// Reads a sheet's first row, which says what its columns are.

part of sheet

const column_names = csv.column_names<Row>()
const separators: List<csv.Separator> = [',', ';', '\t', '|']

data Heading {
  separator: csv.Separator,
  // Each column's name in Row. It's empty for a column that's ignored.
  names: List<Text>,
  // How many lines the heading takes, with any blank ones before it, and the text after those.
  lines: Int,
  rest: Str,
}

// Every column has to be there, even if its cells are empty or there are no rows. Otherwise a
// misspelled heading would silently lose a published time, and any one line would pass for a sheet.
fn Heading.read(text: Str) -> Heading {
  separator = separator_of(text)
  var reader = csv.reader(text, separator)
  _ = reader.next()
  refuse_if_joined(reader, separator)
  names = reader.row.map(cell => name_of(cell))
  for column in column_names {
    count = names.count(name => name == column)
    if count > 1 {
      fail csv.ParseError { line: reader.line, kind: :duplicate_column }
    }

    if count == 0 {
      fail csv.RecordError {
        column,
        line: reader.line,
        message: "there's no column with this name",
      }
    }
  }

  lines = reader.line + reader.row.join("").count("\n")
  var rest = text
  for _ in 0..lines { rest = cut_line(rest).1 }
  Heading { separator, names, lines, rest }
}

// Returns the separator with which the heading has the most of our columns. The rows have no say,
// since an ignored cell may hold anything.
fn separator_of(text: Str) -> csv.Separator {
  var best: csv.Separator = ',', most = 0
  for separator in separators {
    var reader = csv.reader(text, separator)
    _ = reader.next() catch _ { continue }
    found = column_names.count(column => reader.row.any(cell => name_of(cell) == column))
    if found > most { (best, most) = (separator, found) }

    // A quote may have swallowed every name, which leaves only the joined cell to go by.
    if most == 0 and may_be_joined(reader.row, separator) { best = separator }
  }

  best
}

// Spells the heading as lib/csv needs it, since that refuses any repeated name but an empty one. It
// takes as many lines as it did, so that a bad row is reported on its own line.
fn Heading.text(self) -> Text { @names.join("{Char(@separator)}") + "\n".repeat(@lines) }

fn name_of(cell: Str) -> Text {
  name = respell(cell.trim().lower_ascii())
  if column_names.has(name) { name } else { "" }
}

// Indonesian timetables use both the traditional spellings and the dictionary's.
table respell(name: Str) -> Text {
  "duha"   => "dhuha"
  "zuhur"  => "dzuhur"
  "asar"   => "ashar"
  "magrib" => "maghrib"
  else     => name
}
