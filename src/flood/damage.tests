import csv
import random
import ./refusals

const header = "description,category,location,age_years,repair_cost,replacement_cost,finished\n"

fn door(repair_cost: Amount?, replacement_cost: Amount?) -> Item {
  Item {
    description: "Door",
    category: "doors",
    location: :ground_floor,
    age_years: 2.5,
    repair_cost,
    replacement_cost,
  }
}

fn choice(item: Item) -> Text { "{item.remedy().name} for {item.cost()}" }

test "repair is chosen when it's possible and costs no more" {
  expect choice(door(99.99, 100)) == "repair for 99.99"
  expect choice(door(100, 100)) == "repair for 100.00"
  expect choice(door(0, 100)) == "repair for 0.00"
  expect choice(door(100, none)) == "repair for 100.00"
}

test "otherwise the item is replaced" {
  expect choice(door(100.01, 100)) == "replace for 100.00"
  expect choice(door(none, 100)) == "replace for 100.00"
}

test "items are read from CSV, where an empty cost means that it can't be done" {
  expect read_items(header) == []
  expect read_items(header + "Door,doors,ground_floor,2.5,,100,no\n") == [door(none, 100)]
  expect read_items(header + "Door, doors, ground_floor, 2.5, 40.10, , yes\n")
    == [Item { ..door(40.10, none), is_finished: true }]
}

fn refusal(text: Str) -> Text {
  _ = read_items(text) catch e { return "{e}" }
  "accepted"
}

test "a bad row is refused, with its line and column" {
  expect refusal(header + "Door,doors,ground_floor,1,,,no\n")
    == "an item needs a repair cost or a replacement cost, on line 2"
  expect refusal(header + "Door,doors,ground_floor,1,-5,9,no\n")
    == "repair_cost: can't be negative, on line 2"
  expect refusal(header + "Door,doors,ground_floor,1,5.001,9,no\n")
    == "repair_cost: must be a number with at most 2 decimal places, on line 2"
  expect refusal(header + "Door,doors,ground_floor,-1,5,9,no\n")
    == "age_years: can't be negative, on line 2"
  expect refusal(header + "Door,doors,cellar,1,5,9,no\n")
    == "location: must be one of the allowed values (basement, ground_floor, upper_floor), on line 2"
}

test "an age is read as written up to 1000, and any more is refused" (drawn: Years) {
  age = each(drawn, 1000, 1000.01)
  text = header + "Door,doors,ground_floor,{age},40,100,no\n"
  if age <= 1000 {
    expect read_items(text) == [Item { ..door(40, 100), age_years: age }]
  } else {
    expect refusal(text) == refusals.year_for_age(2)
  }
}

const zeros: List<Text> = ["0", "0.0", "0.00", "00", "+0", "-0", "-0.00", " 0 ", `"0"`]

fn door_costing(repair: Str, replacement: Str) -> Text {
  header + "Door,doors,ground_floor,2.5,{repair},{replacement},no\n"
}

test "a zero is refused beside any real cost, however it's written" (cost: Amount) {
  if cost == 0 { return }
  zero = each(zeros)
  for text in [door_costing(zero, "{cost}"), door_costing("{cost}", zero)] {
    expect refusal(text) == refusals.zero_beside_cost
  }
}

test "a zero beside an empty cell or another zero is a free item" {
  zero = each(zeros)
  expect read_items(door_costing(zero, "")) == [door(0, none)]
  expect read_items(door_costing(" ", zero)) == [door(none, 0)]
  expect read_items(door_costing(zero, each(zeros))) == [door(0, 0)]
}

test "a misspelled column isn't taken to mean that nothing can be repaired" {
  expect read_items(header.replace("repair_cost", "repair")) fails csv.RecordError { .. }
}

test "each of the seven columns is needed" {
  var names = header.trim().split(',').list()
  _ = names.remove(each(0..7))
  expect read_items(names.join(",") + "\n") fails csv.RecordError { .. }
}

test "columns may be in any order, and others are ignored" {
  text = "finished,replacement_cost,room,repair_cost,age_years,location,category,description\n"
    + "no,100,Hall,40,2.5,ground_floor,doors,Door\n"
  expect read_items(text) == [door(40, 100)]
}

test "ignored columns may have the same name" {
  text = header.trim() + ",photo,photo\nDoor,doors,ground_floor,2.5,40,100,no,1.jpg,2.jpg\n"
  expect read_items(text) == [door(40, 100)]
}

type Column { name: Text, cell: Text }

fn door_columns() -> List<Column> {
  cells = "Door,doors,ground_floor,2.5,40,100,no".split(',').list()
  names = header.trim().split(',').list()
  List.filled_by(names.size, at => Column { name: names[at], cell: cells[at] })
}

fn sheet(columns: [Column]) -> Text {
  var writer = csv.Writer.for_programs(',')
  writer.write_row(columns.map(column => column.name))
  writer.write_row(columns.map(column => column.cell))
  writer.take_text()
}

fn looks_like_rows(cell: Str, column_count: Int) -> Bool {
  cell.bytes.any(byte => byte is '\n' | '\r') and cell.split(',').count() >= column_count
}

// Each other column is added twice, since drawn names would seldom be alike.
test "no other columns change what's read, unless they look like joined rows" (
  others: List<Column>,
  seed: u64,
) {
  var columns = door_columns(), rng = random.new(seed)
  for other in others {
    name = other.name.trim()
    if name.lower_ascii().contains("spent") { continue }
    if door_columns().any(needed => needed.name == name) { continue }
    columns.extend([other, other])
  }

  rng.shuffle(edit columns)
  if columns.any(column => looks_like_rows(column.name, columns.size)) {
    expect refusal(sheet(columns)) == refusals.joined_rows(1)
  } else if columns.any(column => looks_like_rows(column.cell, columns.size)) {
    header_lines = 1 + columns.sum(column => column.name.count("\n"))
    expect refusal(sheet(columns)) == refusals.joined_rows(header_lines + 1)
  } else {
    expect read_items(sheet(columns)) == [door(40, 100)]
  }
}

test "one of the seven columns is refused if it's there twice, since either could be meant" {
  var columns = door_columns()
  repeated = columns[each(0..7)]
  columns.insert(each(0, 7), Column { ..repeated, name: each("", " ") + repeated.name })
  expect refusal(sheet(columns)) == refusals.repeated_column
}

test "an item isn't taken to be finished, or unfinished, without a plain answer" {
  answer = each("", "partly")
  expect read_items(header + "Door,doors,ground_floor,1,5,9,{answer}\n") fails csv.RecordError {
    ..,
  }
}

fn door_spending(finished: Str, spent: Str) -> Text {
  "{header.trim()},spent\nDoor,doors,ground_floor,2.5,40,100,{finished},{spent}\n"
}

test "what was spent is an amount, or an empty cell" {
  done = Item { ..door(40, 100), is_finished: true }
  expect read_items(door_spending("yes", " 35.10 ")) == [Item { ..done, spent: 35.10 }]
  expect read_items(door_spending("yes", each(zeros))) == [Item { ..done, spent: 0 }]
  expect read_items(door_spending("yes", "35").replace("spent", " spent "))[0].spent == 35
  empty = each("", " ")
  expect read_items(door_spending("yes", empty)) == [done]
  expect read_items(door_spending("no", empty)) == [door(40, 100)]
  expect refusal(door_spending("yes", "n/a"))
    == "spent: must be a number with at most 2 decimal places, on line 2"
}

test "an unfinished item can't have any amount spent" (spent: Amount) {
  expect refusal(door_spending("no", each("0", "{spent}"))) == refusals.spent_unfinished
}

test "the spent column is refused if it's there twice" {
  expect refusal("spent,{door_spending("yes", "35")}") == refusals.repeated_column
}

type Whole = Int where 1 <= it <= 999
type Places = Int where 0 <= it <= 6

test "in every column of numbers, a third digit after the point is refused" (
  whole: Whole,
  places: Places,
  seed: u64,
) {
  name = each(csv.column_names<Item>())
  if name is "location" | "finished" { return }

  var rng = random.new(seed), columns = door_columns()
  spellings: List<(Str, Str)> = [("", ""), (" ", "\t"), ("+", ""), ("0", "e-0")]
  (before, after) = spellings[rng.below(spellings.size)]
  number = "{before}{whole}.{"0".repeat(places)}{after}"
  columns[6].cell = "yes"
  columns.retain(column => column.name != name)
  columns.push(Column { name: before.trim_chars(ascii_set("+0")) + name, cell: number })
  rng.shuffle(edit columns)
  if places <= 2 or name is "description" | "category" {
    expect refusal(sheet(columns)) == "accepted"
  } else {
    expect refusal(sheet(columns)) == refusals.third_place(name, 2)
  }
}

test "what was spent is read or refused, whatever capitals and words its heading has" (
  words: Text,
  seed: u64,
) {
  var rng = random.new(seed), word = "", columns = door_columns()
  has_capitals = each(false, true)
  for letter in "spent".bytes {
    small = "{Char(letter)}"
    word.add(if has_capitals and rng.below(2) == 0 { small.upper_ascii() } else { small })
  }

  // Commas are left out, since with a line break they'd be refused as joined rows.
  extras: List<Text> = ["", " \t", "\n", "\u{a0}", "un", words.replace(",", "")]
  name = extras[rng.below(extras.size)] + word + extras[rng.below(extras.size)]
  columns[6].cell = "yes"
  columns.insert(rng.below(8), Column { name, cell: "35" })
  if name.replace(" ", "").replace("\t", "") == "spent" {
    expect read_items(sheet(columns))[0].spent == 35
  } else {
    expect refusal(sheet(columns)) == refusals.misheaded
  }
}

test "wherever two stray quotes fall among the rows, no item is lost" {
  ending = each("\n", "\r\n")
  heading = "room,{header.trim()},notes{ending}"
  rows = "Hall,Door,doors,basement,1,5,9,no,wet{ending}".repeat(3)
  for open in 0..=rows.size {
    for close in open..=rows.size {
      text = "{heading}{rows[..open]}\"{rows[open..close]}\"{rows[close..]}"
      items = read_items(text) catch _ { continue }
      expect items.size == 3
    }
  }
}

type ColumnCount = Int where 0 <= it <= 4

test "quotes that join rows, or the header, are reported where they begin, in any column" (
  other_columns: ColumnCount,
  seed: u64,
) {
  var columns = door_columns(), rng = random.new(seed)
  columns.grow_by(other_columns, Column { name: "room", cell: "" })
  rng.shuffle(edit columns)
  var rows = List.filled(4, columns.map(column => column.cell))
  rows[0] = columns.map(column => column.name)

  at = rng.below(columns.size)
  (first, last) = each((0, 1), (0, 3), (1, 2), (1, 3), (2, 3))
  rows[first][at].insert(0, `"`)
  rows[last][at].add(`"`)
  expect refusal(rows.map(row => row.join(",")).join("\n")) == refusals.joined_rows(first + 1)
}

test "a cell of several lines is refused just if it has as many commas as the header" {
  other_columns = each(0..3)
  commas = each(0..10)
  description = "Door" + each("\n", "\r\n", "\r") + "oak" + ", oak".repeat(commas)
  var columns = door_columns()
  columns[0].cell = description
  columns.grow_by(other_columns, Column { name: "", cell: "" })
  if commas >= 6 + other_columns {
    expect refusal(sheet(columns)) == refusals.joined_rows(2)
  } else {
    expect read_items(sheet(columns)) == [Item { ..door(40, 100), description }]
  }
}

test "a refusal's line counts blank lines, and the lines of earlier cells" {
  before = "\n{header}\"Oak\ndoor\",doors,basement,1,5,9,no\n\n"
  expect refusal(before + "Door,doors,basement,1,0,9,no\n").ends_with("can't be done, on line 6")
  expect refusal(before + "\"Two\nlines\",\"doors,,,,,,\n\",basement,1,5,9,no\n")
    == refusals.joined_rows(6)
}

// Each is a different item, and differs from the first in one cell. Beside it is another way to
// write the same item.
const things: List<(Text, Text)> = [
  ("Door,doors,basement,1,5,9", `"Door", doors ,basement,1.0,05,9.00`),
  ("door,doors,basement,1,5,9", " door\t,doors,basement,1,5,9"),
  ("Door,trim,basement,1,5,9", "Door,trim, basement,1,5,9"),
  ("Door,doors,upper_floor,1,5,9", "Door,doors,upper_floor,+1,5,9"),
  ("Door,doors,basement,1.01,5,9", "Door,doors,basement,01.01,5,9"),
  ("Door,doors,basement,1,,9", "Door,doors,basement,1, ,9"),
  ("Door,doors,basement,1,5,10", "Door,doors,basement,1,5.0,10."),
]

type Thing = Int where 0 <= it < 7
type Listing { thing: Thing, is_respelled: Bool, is_finished: Bool, spent: u8?, has_gap: Bool }

test "a list is refused just if an item is both finished and unfinished, with both lines" (
  rows: List<Listing>,
) {
  var text = "{header.trim()},spent,room\n", lines = List<Int>()
  for at, row in rows {
    if row.has_gap { text.add(",,,,,,,,\n\n") }
    lines.push(text.count("\n") + 1)
    cells = if row.is_respelled { things[row.thing].1 } else { things[row.thing].0 }
    spent: Text = if row.is_finished and row.spent is some(amount) { "{amount}" } else { "" }
    text.add("{cells},{row.is_finished},{spent},\"Room\n{at}\"\n")
  }

  for later, row in rows {
    earlier = rows[..later].find_where(
      other => other.thing == row.thing and other.is_finished != row.is_finished
    ) else continue
    expect refusal(text) == refusals.copied_row(lines[earlier], lines[later])
    return
  }

  expect read_items(text).size == rows.size
}
