// The adjuster's list of damaged items, and the choice between repairing and replacing each one.
pub module

import csv
import system
import ./money { Amount }

pub type Years = Decimal(2) where it >= 0, "can't be negative"
pub type Location = basement | ground_floor | upper_floor
pub type Remedy = repair | replace

pub data Item {
  description: Text,
  category: Text,  // One of the categories in the pool's tables.
  location: Location,
  age_years: Years,
  repair_cost: Amount? = none,       // None if it can't be repaired.
  replacement_cost: Amount? = none,  // None for work such as cleaning, which replaces nothing.
  is_finished: Bool = false,         // Whether the repair or the replacement has been done.
  spent: Amount? = none,             // What that really cost. None means as claimed.
}
  where repair_cost is not none or replacement_cost is not none,
    "an item needs a repair cost or a replacement cost",
    is_finished or spent is none, "an item that isn't finished can't have an amount spent"

pub Item is csv.Csv { is_finished as "finished" }

// An item as the list may give it. A zero beside a real cost would always be chosen, though it was
// probably written for "can't be done".
type ListedItem = Item
  where not it.has_zero_beside_cost(),
    "one cost is zero and the other isn't, so leave a cost empty if that can't be done"

fn Item.has_zero_beside_cost(self) -> Bool {
  @repair_cost is some(repair)
    and @replacement_cost is some(replacement)
    and (repair == 0) != (replacement == 0)
}

// Reads CSV that has a header row, and a column for each of an item's fields. It may lack `spent`.
pub fn read_items(text: Str) -> List<Item> fails csv.ParseError | csv.RecordError {
  // A row that has a cost above zero is never claimed at zero.
  claim if succeeds {
    every item in result {
      if (item.repair_cost else 0) > 0 or (item.replacement_cost else 0) > 0 { item.cost() > 0 }
    }
  }

  check_joined_rows(text)
  check_header(text)
  options = csv.Options {
    header_rules: csv.HeaderRules { duplicate_names: :first },
    max_row_bytes: system.no_limit,
  }

  records = csv.RecordOptions { allow_missing: ["spent"], trim_cells: true }
  csv.decode_with<ListedItem>(text, options, records: records)
}

// Two stray quotes in one column are valid CSV, in which all that's between them is one cell. That
// cell has the end of one row and the start of another, so it has a whole row's commas.
fn check_joined_rows(text: Str) {
  if not text.has('"') { return }  // Only a quoted cell can have a line break.

  var rows = csv.reader(text, ',')
  if not rows.next() { return }
  commas = rows.row.size - 1
  loop {
    if rows.row.any(cell => (cell.has('\n') or cell.has('\r')) and cell.count(",") >= commas) {
      fail csv.RecordError {
        column: "",
        line: rows.line,
        message: "a stray quote may have joined rows, since a cell has a line break and a row's worth of commas",
      }
    }

    if not rows.next() { return }
  }
}

// Ignored columns may share a name. One that's read may not, since either of the two could be
// meant.
fn check_header(text: Str) {
  var header = csv.reader(text, ',')
  _ = header.next()
  for name in csv.column_names<Item>() {
    if header.row.count(heading => heading.trim() == name) > 1 {
      fail csv.ParseError { line: header.line, kind: :duplicate_column }
    }
  }
}

pub fn Item.remedy(self) -> Remedy {
  claim (result is :repair)
    == (@repair_cost is some(cost) and cost <= (@replacement_cost else cost))

  repair = @repair_cost else return :replace
  replacement = @replacement_cost else return :repair
  if repair <= replacement { :repair } else { :replace }
}

// The amount claimed, which is the cost of the remedy.
pub fn Item.cost(self) -> Amount {
  claim result == if @remedy() is :repair { @repair_cost } else { @replacement_cost }

  // The pool is never asked for more than either estimate.
  claim if @repair_cost is some(repair) { result <= repair }
  claim if @replacement_cost is some(replacement) { result <= replacement }

  estimate = match @remedy() {
    :repair => @repair_cost
    :replace => @replacement_cost
  }

  estimate else panic("a remedy is only chosen if it has a cost")
}
