// Reads the CSV that adjusters keep, by the same rules whatever it lists.
import csv
import system
import ./slip { Slip }

// A list whose header has been read.
internal type Sheet {
  text: Str,
  header: csv.Reader,  // This stays at the header. A copy of it goes on to the rows.
}

internal fn Sheet.new(text: Str) -> Sheet {
  var header = csv.reader(text, ',')
  _ = header.next()  // An empty text has no headings, so `read_rows` finds its columns missing.
  Sheet { text, header }
}

// Finds each field's column by its name in the header, and ignores the other columns.
internal fn Sheet.read_rows<Row: csv.Csv + Owned>(
  self,
  number_columns: [Str],
  optional_columns: [Str] = [],
) -> List<Row> {
  @check_joined_rows()
  @check_repeated_headings(csv.column_names<Row>())
  @check_optional_headings(optional_columns)
  options = csv.Options {
    header_rules: csv.HeaderRules { duplicate_names: :first },
    max_row_bytes: system.no_limit,
  }

  records = csv.RecordOptions { allow_missing: optional_columns, trim_cells: true }
  rows = csv.decode_with<Row>(@text, options, records: records)
  @check_places(number_columns)
  rows
}

// The line on which `read_rows()[at]` starts. That list leaves out any row of blank cells.
internal fn Sheet.line_of_row(self, at: Int) -> Int {
  var rows = copy @header, seen = 0
  while seen <= at and rows.next() {
    if not rows.row.all(cell => cell.is_blank()) { seen += 1 }
  }

  rows.line
}

// Two stray quotes in one column are valid CSV, in which all that's between them is one cell. That
// cell has the end of one row and the start of another, so it has a whole row's commas.
fn Sheet.check_joined_rows(self) {
  if not @text.has('"') { return }  // Only a quoted cell can have a line break.

  commas = @header.row.size - 1
  var rows = copy @header
  loop {
    if rows.row.any(cell => (cell.has('\n') or cell.has('\r')) and cell.count(",") >= commas) {
      fail Slip { line: rows.line, kind: :joined_rows }
    }

    if not rows.next() { return }
  }
}

// Ignored columns may share a name. One that's read may not, since either of the two could be
// meant. `trim` takes off more than `as_read` does, so a name with a line break beside it is a
// repeat too. It wouldn't be read, but it looks the same in a spreadsheet.
fn Sheet.check_repeated_headings(self, names: [Text]) {
  for name in names {
    if @header.row.count(heading => heading.trim() == name) > 1 {
      fail csv.ParseError { line: @header.line, kind: :duplicate_column }
    }
  }
}

// A slip in a needed column's heading leaves that column missing. An optional one would just be
// ignored. So only a heading that will really be read may have its name, and one with a line break
// beside the name won't be.
fn Sheet.check_optional_headings(self, names: [Str]) {
  for name in names {
    if @header.row.any(
      heading => heading.lower_ascii().contains(name) and as_read(heading) != name
    ) {
      fail Slip { line: @header.line, kind: :misheaded(name) }
    }
  }
}

// A Decimal is read by its value, so 2.000 would be two dollars. It probably means two thousand.
// The rows have to have been decoded, so that each cell is known to have a heading.
fn Sheet.check_places(self, number_columns: [Str]) {
  if not has_third_place(@text) { return }  // This saves reading most lists again.

  names = @header.row.map(heading => Text(as_read(heading)))
  var rows = copy @header
  while rows.next() {
    for at, cell in rows.row {
      if has_third_place(cell) and number_columns.has(names[at]) {
        fail Slip { line: rows.line, kind: :third_place(names[at]) }
      }
    }
  }
}

fn has_third_place(text: Str) -> Bool {
  for at in 0..text.size - 3 {
    if text[at] == '.' and text.bytes[at + 1..at + 4].all(byte => byte.is_digit()) { return true }
  }

  false
}

// A heading as `trim_cells` reads it, without the plain spaces and tabs around it.
fn as_read(heading: Str) -> Str { heading.trim_chars(padding) }

const padding = ascii_set(" \t")
