// The words of the refusals that more than one test expects. They're written out here, and not
// taken from the library, so that a change to its wording fails a test.

pub const repeated_column = "two columns have the same name, on line 1"

pub const misheaded = "a heading has an optional column's name in it "
  + "(head the column `spent`, or avoid that word), on line 1"

pub fn joined_rows(line: Int) -> Text {
  "a stray quote may have joined rows, since a cell has a line break and a row's worth of commas, "
    + "on line {line}"
}

pub fn third_place(column: Str, line: Int) -> Text {
  "{column}: has more than two digits after its point, so leave out any mark for thousands, "
    + "on line {line}"
}

pub const zero_beside_cost =
  "one cost is zero and the other isn't, so leave a cost empty if that can't be done, on line 2"

pub const spent_unfinished = "an item that isn't finished can't have an amount spent, on line 2"

pub fn year_for_age(line: Int) -> Text {
  "the age is above 1000, so give the age and not the year, on line {line}"
}

pub fn copied_row(earlier: Int, later: Int) -> Text {
  "this row and line {earlier} are alike, but only one is finished, so delete the old row "
    + "or tell the two apart in the description, on line {later}"
}

pub const empty_reference = "reference: can't be empty, on line 2"
pub const amount_not_positive = "amount: must be above zero, on line 2"
pub const payments_too_large = "the payments add up to more than can be counted"

pub fn repeated_payment(line: Int) -> Text {
  "an earlier row has the same reference, coverage and kind, on line {line}"
}

pub fn over_refunded(coverage: Str) -> Text { "more was refunded than paid for the {coverage}" }
