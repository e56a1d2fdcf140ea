import ./door { door, door_spending, header, refusal }
import ./refusals

// Repair or replacement.

fn choice(item: Item) -> Text { "{item.remedy().name} for {item.cost()}" }

test "repair is chosen when it's possible and costs no more" {
  expect choice(door(99.99, 100)) == "repair for 99.99"
  expect choice(door(100, 100)) == "repair for 100.00"
  expect choice(door(0, 100)) == "repair for 0.00"
  expect choice(door(100, none)) == "repair for 100.00"
}

test "otherwise the item is replaced" {
  expect choice(door(100.01, 100)) == "replace for 100.00"
  expect choice(door(none, 100)) == "replace for 100.00"
}

// Reading an item's cells.

test "items are read from CSV, where an empty cost means that it can't be done" {
  expect read_items(header) == []
  expect read_items(header + "Door,doors,ground_floor,2.5,,100,no\n") == [door(none, 100)]
  expect read_items(header + "Door, doors, ground_floor, 2.5, 40.10, , yes\n")
    == [Item { ..door(40.10, none), is_finished: true }]
}

test "a bad row is refused, with its line and column" {
  expect refusal(header + "Door,doors,ground_floor,1,,,no\n")
    == "an item needs a repair cost or a replacement cost, on line 2"
  expect refusal(header + "Door,doors,ground_floor,1,-5,9,no\n")
    == "repair_cost: can't be negative, on line 2"
  expect refusal(header + "Door,doors,ground_floor,1,5.001,9,no\n")
    == "repair_cost: must be a number with at most 2 decimal places, on line 2"
  expect refusal(header + "Door,doors,ground_floor,-1,5,9,no\n")
    == "age_years: can't be negative, on line 2"
  expect refusal(header + "Door,doors,cellar,1,5,9,no\n")
    == "location: must be one of the allowed values (basement, ground_floor, upper_floor), on line 2"
}

test "an age is read as written up to 1000, and any more is refused" (drawn: Years) {
  age = each(drawn, 1000, 1000.01)
  text = header + "Door,doors,ground_floor,{age},40,100,no\n"
  if age <= 1000 {
    expect read_items(text) == [Item { ..door(40, 100), age_years: age }]
  } else {
    expect refusal(text) == refusals.year_for_age(2)
  }
}

test "an item isn't taken to be finished, or unfinished, without a plain answer" {
  answer = each("", "partly")
  expect read_items(header + "Door,doors,ground_floor,1,5,9,{answer}\n") fails csv.RecordError {
    ..,
  }
}

// A cost of zero.

const zeros: List<Text> = ["0", "0.0", "0.00", "00", "+0", "-0", "-0.00", " 0 ", `"0"`]

fn door_costing(repair: Str, replacement: Str) -> Text {
  header + "Door,doors,ground_floor,2.5,{repair},{replacement},no\n"
}

test "a zero is refused beside any real cost, however it's written" (cost: Amount) {
  if cost == 0 { return }
  zero = each(zeros)
  for text in [door_costing(zero, "{cost}"), door_costing("{cost}", zero)] {
    expect refusal(text) == refusals.zero_beside_cost
  }
}

test "a zero beside an empty cell or another zero is a free item" {
  zero = each(zeros)
  expect read_items(door_costing(zero, "")) == [door(0, none)]
  expect read_items(door_costing(" ", zero)) == [door(none, 0)]
  expect read_items(door_costing(zero, each(zeros))) == [door(0, 0)]
}

// What was spent.

test "what was spent is an amount, or an empty cell" {
  done = Item { ..door(40, 100), is_finished: true }
  expect read_items(door_spending("yes", " 35.10 ")) == [Item { ..done, spent: 35.10 }]
  expect read_items(door_spending("yes", each(zeros))) == [Item { ..done, spent: 0 }]
  expect read_items(door_spending("yes", "35").replace("spent", " spent "))[0].spent == 35
  empty = each("", " ")
  expect read_items(door_spending("yes", empty)) == [done]
  expect read_items(door_spending("no", empty)) == [door(40, 100)]
  expect refusal(door_spending("yes", "n/a"))
    == "spent: must be a number with at most 2 decimal places, on line 2"
}

test "an unfinished item can't have any amount spent" (spent: Amount) {
  expect refusal(door_spending("no", each("0", "{spent}"))) == refusals.spent_unfinished
}

// A row that's copied to mark it finished.

// Each is a different item, and differs from the first in one cell. Beside it is another way to
// write the same item.
const things: List<(Text, Text)> = [
  ("Door,doors,basement,1,5,9", `"Door", doors ,basement,1.0,05,9.00`),
  ("door,doors,basement,1,5,9", " door\t,doors,basement,1,5,9"),
  ("Door,trim,basement,1,5,9", "Door,trim, basement,1,5,9"),
  ("Door,doors,upper_floor,1,5,9", "Door,doors,upper_floor,+1,5,9"),
  ("Door,doors,basement,1.01,5,9", "Door,doors,basement,01.01,5,9"),
  ("Door,doors,basement,1,,9", "Door,doors,basement,1, ,9"),
  ("Door,doors,basement,1,5,10", "Door,doors,basement,1,5.0,10."),
]

type Thing = Int where 0 <= it < 7
type Listing { thing: Thing, is_respelled: Bool, is_finished: Bool, spent: u8?, has_gap: Bool }

test "a list is refused just if an item is both finished and unfinished, with both lines" (
  rows: List<Listing>,
) {
  var text = "{header.trim()},spent,room\n", lines = List<Int>()
  for at, row in rows {
    if row.has_gap { text.add(",,,,,,,,\n\n") }
    lines.push(text.count("\n") + 1)
    cells = if row.is_respelled { things[row.thing].1 } else { things[row.thing].0 }
    spent: Text = if row.is_finished and row.spent is some(amount) { "{amount}" } else { "" }
    text.add("{cells},{row.is_finished},{spent},\"Room\n{at}\"\n")
  }

  for later, row in rows {
    earlier = rows[..later].find_where(
      other => other.thing == row.thing and other.is_finished != row.is_finished
    ) else continue
    expect refusal(text) == refusals.copied_row(lines[earlier], lines[later])
    return
  }

  expect read_items(text).size == rows.size
}
