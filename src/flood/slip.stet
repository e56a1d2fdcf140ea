// The mistakes for which a list is refused, though it may be valid CSV. Each could otherwise give a
// tidy statement with the wrong amount.
pub module

// `line` is the one on which the row at fault starts.
pub data Slip { line: Int, kind: SlipKind }

pub type SlipKind =
  | joined_rows
  | misheaded(column: Text)
  | third_place(column: Text)
  | copied_row(earlier_line: Int)
  | repeated_payment

Slip is Shown {
  fn text(self) -> Text { "{describe(@kind)}, on line {@line}" }
}

fn describe(kind: SlipKind) -> Text {
  match kind {
    :joined_rows => "a stray quote may have joined rows, since a cell has a line break and a row's worth of commas"
    :misheaded(column) => "a heading has an optional column's name in it "
      + "(head the column `{column}`, or avoid that word)"
    :third_place(column) =>
      "{column}: has more than two digits after its point, so leave out any mark for thousands"
    :copied_row(earlier_line) =>
      "this row and line {earlier_line} are alike, but only one is finished, so delete the old row "
        + "or tell the two apart in the description"
    :repeated_payment => "an earlier row has the same reference, coverage and kind"
  }
}
