// The rules for any list, tried on the items. ledger.tests tries them on the payments.
import random
import ./damage { Item, read_items }
import ./door { Column, door, door_columns, door_spending, header, refusal, sheet }
import ./refusals

// Finding the columns.

test "columns may be in any order, and others are ignored" {
  text = "finished,replacement_cost,room,repair_cost,age_years,location,category,description\n"
    + "no,100,Hall,40,2.5,ground_floor,doors,Door\n"
  expect read_items(text) == [door(40, 100)]
}

test "ignored columns may have the same name" {
  text = header.trim() + ",photo,photo\nDoor,doors,ground_floor,2.5,40,100,no,1.jpg,2.jpg\n"
  expect read_items(text) == [door(40, 100)]
}

fn looks_like_rows(cell: Str, column_count: Int) -> Bool {
  cell.bytes.any(byte => byte is '\n' | '\r') and cell.split(',').count() >= column_count
}

// Each other column is added twice, since drawn names would seldom be alike.
test "no other columns change what's read, unless they look like joined rows" (
  others: List<Column>,
  seed: u64,
) {
  var columns = door_columns(), rng = random.new(seed)
  for other in others {
    name = other.name.trim()
    if name.lower_ascii().contains("spent") { continue }
    if door_columns().any(needed => needed.name == name) { continue }
    columns.extend([other, other])
  }

  // Drawn text seldom has enough commas to look like joined rows.
  joined = "\n" + ",".repeat(columns.size)
  extra: Column? = each(none, Column { name: joined, cell: "" }, Column { name: "", cell: joined })
  if extra is some(column) { columns.push(column) }

  rng.shuffle(edit columns)
  if columns.any(column => looks_like_rows(column.name, columns.size)) {
    expect refusal(sheet(columns)) == refusals.joined_rows(1)
  } else if columns.any(column => looks_like_rows(column.cell, columns.size)) {
    header_lines = 1 + columns.sum(column => column.name.count("\n"))
    expect refusal(sheet(columns)) == refusals.joined_rows(header_lines + 1)
  } else {
    expect read_items(sheet(columns)) == [door(40, 100)]
  }
}

test "each of the seven columns is needed" {
  var names = header.trim().split(',').list()
  _ = names.remove(each(0..7))
  expect read_items(names.join(",") + "\n") fails csv.RecordError { .. }
}

test "a misspelled column isn't taken to mean that nothing can be repaired" {
  expect read_items(header.replace("repair_cost", "repair")) fails csv.RecordError { .. }
}

// Repeated headings.

test "one of the seven columns is refused if it's there twice, since either could be meant" {
  var columns = door_columns()
  repeated = columns[each(0..7)]
  columns.insert(each(0, 7), Column { ..repeated, name: each("", " ") + repeated.name })
  expect refusal(sheet(columns)) == refusals.repeated_column
}

test "the spent column is refused if it's there twice" {
  expect refusal("spent,{door_spending("yes", "35")}") == refusals.repeated_column
}

// A heading that's almost an optional column's.

test "what was spent is read or refused, whatever capitals and words its heading has" (
  words: Text,
  seed: u64,
) {
  var rng = random.new(seed), word = "", columns = door_columns()
  has_capitals = each(false, true)
  for letter in "spent".bytes {
    small = "{Char(letter)}"
    word.add(if has_capitals and rng.below(2) == 0 { small.upper_ascii() } else { small })
  }

  // Commas are left out, since with a line break they'd be refused as joined rows.
  extras: List<Text> = ["", " \t", "\n", "\u{a0}", "un", words.replace(",", "")]
  name = extras[rng.below(extras.size)] + word + extras[rng.below(extras.size)]
  columns[6].cell = "yes"
  columns.insert(rng.below(8), Column { name, cell: "35" })
  if name.replace(" ", "").replace("\t", "") == "spent" {
    expect read_items(sheet(columns))[0].spent == 35
  } else {
    expect refusal(sheet(columns)) == refusals.misheaded
  }
}

// Rows that stray quotes have joined.

test "wherever two stray quotes fall among the rows, no item is lost" {
  ending = each("\n", "\r\n")
  heading = "room,{header.trim()},notes{ending}"
  rows = "Hall,Door,doors,basement,1,5,9,no,wet{ending}".repeat(3)
  for open in 0..=rows.size {
    for close in open..=rows.size {
      text = "{heading}{rows[..open]}\"{rows[open..close]}\"{rows[close..]}"
      items = read_items(text) catch _ { continue }
      expect items.size == 3
    }
  }
}

type ColumnCount = Int where 0 <= it <= 4

test "quotes that join rows, or the header, are reported where they begin, in any column" (
  other_columns: ColumnCount,
  seed: u64,
) {
  var columns = door_columns(), rng = random.new(seed)
  columns.grow_by(other_columns, Column { name: "room", cell: "" })
  rng.shuffle(edit columns)
  var rows = List.filled(4, columns.map(column => column.cell))
  rows[0] = columns.map(column => column.name)

  at = rng.below(columns.size)
  (first, last) = each((0, 1), (0, 3), (1, 2), (1, 3), (2, 3))
  rows[first][at].insert(0, `"`)
  rows[last][at].add(`"`)
  expect refusal(rows.map(row => row.join(",")).join("\n")) == refusals.joined_rows(first + 1)
}

test "a cell of several lines is refused just if it has as many commas as the header" {
  other_columns = each(0..3)
  commas = each(0..10)
  description = "Door" + each("\n", "\r\n", "\r") + "oak" + ", oak".repeat(commas)
  var columns = door_columns()
  columns[0].cell = description
  columns.grow_by(other_columns, Column { name: "", cell: "" })
  if commas >= 6 + other_columns {
    expect refusal(sheet(columns)) == refusals.joined_rows(2)
  } else {
    expect read_items(sheet(columns)) == [Item { ..door(40, 100), description }]
  }
}

// A third digit after the point.

type Whole = Int where 1 <= it <= 999
type Places = Int where 0 <= it <= 6

test "in every column of numbers, a third digit after the point is refused" (
  whole: Whole,
  places: Places,
  seed: u64,
) {
  name = each(csv.column_names<Item>())
  if name is "location" | "finished" { return }

  var rng = random.new(seed), columns = door_columns()
  spellings: List<(Str, Str)> = [("", ""), (" ", "\t"), ("+", ""), ("0", "e-0")]
  (before, after) = spellings[rng.below(spellings.size)]
  number = "{before}{whole}.{"0".repeat(places)}{after}"
  columns[6].cell = "yes"
  columns.retain(column => column.name != name)
  columns.push(Column { name: before.trim_chars(ascii_set("+0")) + name, cell: number })
  rng.shuffle(edit columns)
  if places <= 2 or name is "description" | "category" {
    expect refusal(sheet(columns)) == "accepted"
  } else {
    expect refusal(sheet(columns)) == refusals.third_place(name, 2)
  }
}

// The line that a refusal names.

test "a refusal's line counts blank lines, and the lines of earlier cells" {
  before = "\n{header}\"Oak\ndoor\",doors,basement,1,5,9,no\n\n"
  expect refusal(before + "Door,doors,basement,1,0,9,no\n").ends_with("can't be done, on line 6")
  expect refusal(before + "\"Two\nlines\",\"doors,,,,,,\n\",basement,1,5,9,no\n")
    == refusals.joined_rows(6)
}
