// Reads a sheet's first row, which says what its columns are.

part of sheet

const column_names = csv.column_names<Row>()
const separators: List<csv.Separator> = [',', ';', '\t', '|']

data Heading {
  separator: csv.Separator,
  // Each column's name in Row. It's empty for a column that's ignored.
  names: List<Text>,
  // How many lines the heading takes, with any blank ones before it, and the text after those.
  lines: Int,
  rest: Str,
}

// Every column has to be there, even if its cells are empty or there are no rows. Otherwise a
// misspelled heading would silently lose a published time, and any one line would pass for a sheet.
fn Heading.read(text: Str) -> Heading {
  separator = separator_of(text)
  var reader = csv.reader(text, separator)
  _ = next_row(edit reader, text, separator)
  names = reader.row.map(cell => name_of(cell))
  for column in column_names {
    count = names.count(name => name == column)
    if count > 1 {
      fail csv.ParseError { line: reader.line, kind: :duplicate_column }
    }

    if count == 0 {
      fail csv.RecordError {
        column,
        line: reader.line,
        message: "there's no column with this name",
      }
    }
  }

  lines = reader.line + reader.row.join("").count("\n")
  Heading { separator, names, lines, rest: skip_lines(text, lines) }
}

fn skip_lines(text: Str, count: Int) -> Str {
  var rest = text
  for _ in 0..count { rest = cut_line(rest).1 }
  rest
}

// Returns the separator that fits the heading best, or the first of several. The rows have no say,
// since an ignored cell may hold anything.
fn separator_of(text: Str) -> csv.Separator {
  separators.max_by(separator => fit_of(separator, text)) else ','
}

// Returns how many of our columns the heading has with this separator, and to settle a tie at none,
// whether a quote may have swallowed them all.
fn fit_of(separator: csv.Separator, text: Str) -> (Int, Bool) {
  var reader = csv.reader(text, separator)
  _ = reader.next() catch _ { return (0, false) }
  found = column_names.count(column => reader.row.any(cell => name_of(cell) == column))
  (found, found == 0 and may_be_joined(reader.row, separator))
}

// Spells the heading as lib/csv needs it, since that refuses any repeated name but an empty one. It
// takes as many lines as it did, so that a bad row is reported on its own line.
fn Heading.text(self) -> Text { @names.join("{Char(@separator)}") + "\n".repeat(@lines) }

fn name_of(cell: Str) -> Text {
  name = respell(cell.trim().lower_ascii())
  if column_names.has(name) { name } else { "" }
}

// Indonesian timetables use both the traditional spellings and the dictionary's.
table respell(name: Str) -> Text {
  "duha"   => "dhuha"
  "zuhur"  => "dzuhur"
  "asar"   => "ashar"
  "magrib" => "maghrib"
  else     => name
}
