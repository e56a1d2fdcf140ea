// Reads the CSV that adjusters keep, by the same rules whatever it lists.
import csv
import system

// Finds each field's column by its name in the header, and ignores the other columns.
internal fn read_rows<Row: csv.Csv + Owned>(
  text: Str,
  number_columns: [Str],
  optional_columns: [Str] = [],
) -> List<Row> {
  check_joined_rows(text)
  check_header(text, csv.column_names<Row>(), optional_columns)
  options = csv.Options {
    header_rules: csv.HeaderRules { duplicate_names: :first },
    max_row_bytes: system.no_limit,
  }

  records = csv.RecordOptions { allow_missing: optional_columns, trim_cells: true }
  rows = csv.decode_with<Row>(text, options, records: records)
  check_places(text, number_columns)
  rows
}

// The line on which one of the rows from `read_rows` starts. Those are numbered from 1, and leave
// out the header and any row of blank cells.
internal fn line_of_row(text: Str, number: Int) -> Int {
  var rows = csv.reader(text, ','), seen = 0
  _ = rows.next()
  while seen < number and rows.next() {
    if not rows.row.all(cell => cell.is_blank()) { seen += 1 }
  }

  rows.line
}

// Two stray quotes in one column are valid CSV, in which all that's between them is one cell. That
// cell has the end of one row and the start of another, so it has a whole row's commas.
fn check_joined_rows(text: Str) {
  if not text.has('"') { return }  // Only a quoted cell can have a line break.

  var rows = csv.reader(text, ',')
  if not rows.next() { return }
  commas = rows.row.size - 1
  loop {
    if rows.row.any(cell => (cell.has('\n') or cell.has('\r')) and cell.count(",") >= commas) {
      fail csv.RecordError {
        column: "",
        line: rows.line,
        message: "a stray quote may have joined rows, since a cell has a line break and a row's worth of commas",
      }
    }

    if not rows.next() { return }
  }
}

fn check_header(text: Str, names: [Text], optional_columns: [Str]) {
  var header = csv.reader(text, ',')
  _ = header.next()

  // Ignored columns may share a name. One that's read may not, since either of the two could be
  // meant.
  for name in names {
    if header.row.count(heading => heading.trim() == name) > 1 {
      fail csv.ParseError { line: header.line, kind: :duplicate_column }
    }
  }

  // A slip in a needed column's heading leaves that column missing. An optional one would just be
  // ignored.
  for name in optional_columns {
    if header.row.any(
      heading => heading.lower_ascii().contains(name) and trimmed(heading) != name
    ) {
      fail csv.RecordError {
        column: "",
        line: header.line,
        message: "a heading has an optional column's name in it",
        hint: "head the column `{name}`, or avoid that word",
      }
    }
  }
}

// A Decimal is read by its value, so 2.000 would be two dollars. It probably means two thousand.
// The rows have to have been decoded, so that each cell is known to have a heading.
fn check_places(text: Str, number_columns: [Str]) {
  if not has_third_place(text) { return }  // This saves reading most lists again.

  var rows = csv.reader(text, ',')
  _ = rows.next()
  names = rows.row.map(heading => Text(trimmed(heading)))
  while rows.next() {
    for at, cell in rows.row {
      if has_third_place(cell) and number_columns.has(names[at]) {
        fail csv.RecordError {
          column: names[at],
          line: rows.line,
          message: "has more than two digits after its point, so leave out any mark for thousands",
        }
      }
    }
  }
}

fn has_third_place(text: Str) -> Bool {
  for at in 0..text.size - 3 {
    if text[at] == '.' and text.bytes[at + 1..at + 4].all(byte => byte.is_digit()) { return true }
  }

  false
}

// A heading or a cell as `trim_cells` reads it. `trim` would take off line breaks too.
fn trimmed(cell: Str) -> Str { cell.trim_chars(padding) }

const padding = ascii_set(" \t")
