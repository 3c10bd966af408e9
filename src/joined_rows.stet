// Two stray quotes, such as ditto marks, make one cell of all that's between them, and the sheet is
// still valid CSV. Such a cell can't be told from one that was meant, so both are refused.

part of sheet

// A whole row has at least this many.
const separators_in_a_row = column_names.size - 1

fn may_be_joined(row: [Text], separator: csv.Separator) -> Bool {
  row.any(cell => {
    (cell.has('\n') or cell.has('\r'))
      and cell.bytes.count(byte => byte == separator) >= separators_in_a_row
  })
}

// Checks the row that a reader has just read.
fn refuse_if_joined(reader: csv.Reader, separator: csv.Separator) fails csv.RecordError {
  if may_be_joined(reader.row, separator) {
    fail csv.RecordError { column: "", line: reader.line, message: "a quote may have joined rows" }
  }
}

// Checks the rows up to the one that begins on `line`, whatever their lengths.
fn refuse_if_joined_by(line: Int, text: Str, separator: csv.Separator) fails csv.RecordError {
  var reader = csv.reader(text, separator)
  while (reader.next() catch _ { false }) and reader.line <= line {
    refuse_if_joined(reader, separator)
  }
}
