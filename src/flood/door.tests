// A door, as an item and as a list, for the tests of damage.stet and spreadsheet.stet.
import csv
import ./damage { Item, read_items }
import ./money { Amount }

pub const header = "description,category,location,age_years,repair_cost,replacement_cost,finished\n"

pub fn door(repair_cost: Amount?, replacement_cost: Amount?) -> Item {
  Item {
    description: "Door",
    category: "doors",
    location: :ground_floor,
    age_years: 2.5,
    repair_cost,
    replacement_cost,
  }
}

// Why a list of items is refused.
pub fn refusal(text: Str) -> Text {
  _ = read_items(text) catch e { return "{e}" }
  "accepted"
}

pub data Column { name: Text, cell: Text }

// The columns of `door(40, 100)`.
pub fn door_columns() -> List<Column> {
  cells = "Door,doors,ground_floor,2.5,40,100,no".split(',').list()
  names = header.trim().split(',').list()
  List.filled_by(names.size, at => Column { name: names[at], cell: cells[at] })
}

// A header and one row.
pub fn sheet(columns: [Column]) -> Text {
  var writer = csv.Writer.for_programs(',')
  writer.write_row(columns.map(column => column.name))
  writer.write_row(columns.map(column => column.cell))
  writer.take_text()
}

pub fn door_spending(finished: Str, spent: Str) -> Text {
  "{header.trim()},spent\nDoor,doors,ground_floor,2.5,40,100,{finished},{spent}\n"
}
