// The adjuster's list of damaged items, and the choice between repairing and replacing each one.
pub module

import csv
import ./money { Amount }
import ./slip { Slip }
import ./spreadsheet { Sheet }

pub type Years = Decimal(2) where it >= 0, "can't be negative"
pub type Location = basement | ground_floor | upper_floor
pub type Remedy = repair | replace

pub data Item {
  description: Text,
  category: Text,  // One of the categories in the pool's tables.
  location: Location,
  age_years: Years,
  repair_cost: Amount? = none,       // None if it can't be repaired.
  replacement_cost: Amount? = none,  // None for work such as cleaning, which replaces nothing.
  is_finished: Bool = false,         // Whether the repair or the replacement has been done.
  spent: Amount? = none,             // What that really cost. None means as claimed.
}
  where repair_cost is not none or replacement_cost is not none,
    "an item needs a repair cost or a replacement cost",
    is_finished or spent is none, "an item that isn't finished can't have an amount spent"

pub Item is csv.Csv { is_finished as "finished" }

// An item as the list may give it. A zero beside a real cost would always be chosen, though it was
// probably written for "can't be done".
type ListedItem = Item
  where not it.has_zero_beside_cost(),
    "one cost is zero and the other isn't, so leave a cost empty if that can't be done",
    it.age_years <= 1000, "the age is above 1000, so give the age and not the year"

fn Item.has_zero_beside_cost(self) -> Bool {
  @repair_cost is some(repair)
    and @replacement_cost is some(replacement)
    and (repair == 0) != (replacement == 0)
}

// Reads CSV that has a header row, and a column for each of an item's fields. It may lack `spent`.
pub fn read_items(text: Str) -> List<Item> fails csv.ParseError | csv.RecordError | Slip {
  // A row that has a cost above zero is never claimed at zero.
  claim if succeeds {
    every item in result {
      if (item.repair_cost else 0) > 0 or (item.replacement_cost else 0) > 0 { item.cost() > 0 }
    }
  }

  // No age is a recent year.
  claim if succeeds {
    every item in result { item.age_years <= 1000 }
  }

  // No item is listed as both finished and unfinished.
  claim if succeeds { not has_copied_row(result) }

  number_columns: List<Str> = ["age_years", "repair_cost", "replacement_cost", "spent"]
  sheet = Sheet.new(text)
  items = sheet.read_rows<ListedItem>(number_columns, optional_columns: ["spent"])
  if find_copied_row(items) is some((earlier, later)) {
    fail Slip { line: sheet.line_of_row(later), kind: :copied_row(sheet.line_of_row(earlier)) }
  }

  items
}

// The positions of two alike items, of which only one is finished. That's probably one item, whose
// row was copied to mark it finished.
fn find_copied_row(items: [Item]) -> (Int, Int)? {
  claim (result is not none) == has_copied_row(items)

  var first_of = Map<Likeness, Int>()
  for at, item in items {
    invariant every likeness, seen in first_of {
      0 <= seen < at and items[seen].likeness() == likeness
    }

    invariant every done in items[..at] {
      first_of.get(done.likeness()) is some(seen) and items[seen].is_finished == done.is_finished
    }

    first = first_of.get_or_insert(item.likeness(), at)
    if items[first].is_finished != item.is_finished { return (first, at) }
  }

  none
}

type Likeness = (Str, Str, Location, Years, Amount?, Amount?)

fn Item.likeness(self) -> Likeness {
  (@description, @category, @location, @age_years, @repair_cost, @replacement_cost)
}

pub spec fn has_copied_row(items: [Item]) -> Bool {
  any done in items, undone in items {
    done.is_finished
      and not undone.is_finished
      and done.description == undone.description
      and done.category == undone.category
      and done.location == undone.location
      and done.age_years == undone.age_years
      and done.repair_cost == undone.repair_cost
      and done.replacement_cost == undone.replacement_cost
  }
}

pub fn Item.remedy(self) -> Remedy {
  claim (result is :repair)
    == (@repair_cost is some(cost) and cost <= (@replacement_cost else cost))

  repair = @repair_cost else return :replace
  replacement = @replacement_cost else return :repair
  if repair <= replacement { :repair } else { :replace }
}

// The amount claimed, which is the cost of the remedy.
pub fn Item.cost(self) -> Amount {
  claim result == if @remedy() is :repair { @repair_cost } else { @replacement_cost }

  // The pool is never asked for more than either estimate.
  claim if @repair_cost is some(repair) { result <= repair }
  claim if @replacement_cost is some(replacement) { result <= replacement }

  estimate = match @remedy() {
    :repair => @repair_cost
    :replace => @replacement_cost
  }

  estimate else panic("a remedy is only chosen if it has a cost")
}

// How much less was spent than was claimed.
internal fn Item.shortfall(self) -> Amount {
  spent = @spent else return 0
  max(@cost() - spent, 0)
}
