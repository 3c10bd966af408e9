// Two stray quotes, such as ditto marks, make one cell of all that's between them, and the sheet is
// still valid CSV. Such a cell can't be told from one that was meant, so both are refused.

part of sheet

// A whole row has at least this many.
const separators_in_a_row = column_names.size - 1

// Does what `reader.next()` does, for a reader of this text, but refuses a row that may be several.
// The heading and the rows below it are all read by this.
fn next_row(edit reader: csv.Reader, text: Str, separator: csv.Separator) -> Bool {
  has_row = reader.next() catch problem {
    // Quotes in two different columns join rows into one of the wrong length.
    if problem.kind is :wrong_cell_count
        and may_be_joined(whole_row(text, problem.line, separator), separator) {
      fail joined_at(problem.line)
    }

    fail problem
  }

  if has_row and may_be_joined(reader.row, separator) { fail joined_at(reader.line) }
  has_row
}

fn may_be_joined(row: [Text], separator: csv.Separator) -> Bool {
  row.any(cell => {
    (cell.has('\n') or cell.has('\r'))
      and cell.bytes.count(byte => byte == separator) >= separators_in_a_row
  })
}

fn joined_at(line: Int) -> csv.RecordError {
  csv.RecordError { column: "", line, message: "a quote may have joined rows" }
}

// Returns all the cells of the row that begins on this line, or no cells if it isn't valid CSV.
// lib/csv stops reading a row once it's too long, and the joined cell may come after that.
fn whole_row(text: Str, line: Size, separator: csv.Separator) -> List<Text> {
  // The usual reader would skip a byte-order mark, which is part of a cell in any row but the
  // first.
  var reader = csv.reader_with_blank_lines(skip_lines(text, line - 1), separator)
  _ = reader.next() catch _ { return [] }
  reader.row
}
