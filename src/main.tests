// These tests run the real main on a simulated machine, which starts with the example's tables,
// policy and items. The helpers come first. Then come the tests, by rule: how a claim is settled,
// what each file may hold, and the command line.
import server/scenarios { CommandResult, run_command, write_file }
import ./flood/refusals

const tables_json: Str = embed "../example/tables.json"
const policy_json: Str = embed "../example/policy.json"
const items_csv: Str = embed "../example/items.csv"
const payments_csv: Str = embed "../example/payments.csv"
const expected_statement: Str = embed "../example/statement.txt"

const header = "description,category,location,age_years,repair_cost,replacement_cost,finished"
const finished_walls = "Hall walls,drywall,ground_floor,20,10000,14000,yes"
const byte_order_mark = "\u{feff}"
const with_payments = "--payments payments"

// Writing the files.

fn with_example(scene: fn()) {
  scenarios.run(main, autostart: false, () => {
    write_file("tables", tables_json)
    write_file("policy", policy_json)
    write_file("items", items_csv)
    scene()
  })
}

fn write_items(rows: [Str], more_columns: Str = "") {
  write_file("items", "{header}{more_columns}\n{rows.join("\n")}\n")
}

fn write_payments(rows: [Str]) {
  write_file("payments", "reference,coverage,kind,amount\n{rows.join("\n")}\n")
}

fn write_waiver(amount: Str) {
  field = "\"holdback_waived_up_to\": {amount}, "
  write_file("tables", tables_json.replace(`"limits"`, field + `"limits"`))
}

fn write_contents_at_replacement_cost(rows: [Str], more_columns: Str = "") {
  write_file("policy", policy_json.replace("actual_cash_value", "replacement_cost"))
  write_items(rows, more_columns)
}

// The example's policy on a house that's worth 1,000,000, with one loss of 800,000.
fn write_house_claim(building_limit: Str) {
  write_file("policy", policy_json.replace("250000", "1000000").replace("150000", building_limit))
  write_file("items", "{header}\nHouse,cleanup,ground_floor,0,800000,,yes\n")
}

// Running the command, and reading what it says.

fn settle_files(options: Str = "") -> CommandResult {
  run_command("tables policy items {options}".trim())
}

fn refused(file: Str, problem: Str) -> CommandResult {
  CommandResult { exit_code: 1, stderr: "flood: {file}: {problem}\n" }
}

// The parts of a statement. Its rows have single spaces between their words.
type Printed {
  rows: List<Text>,    // The headings come first, so item 1 is rows[1].
  totals: List<Text>,  // Building, Contents and Total.

  // It ends with these two if there are no payments,
  payable_now: Text? = none,
  held: Text? = none,

  // and otherwise with these.
  balances: List<Text> = [],  // Building, Contents and Total.
  due_now: Text? = none,
}

// Settles the files, which mustn't be refused, and reads the statement.
fn printed(options: Str = "") -> Printed {
  result = settle_files(options)
  expect (result.exit_code, result.stderr) == (0, "")
  paragraphs = result.stdout.split_text("\n\n")
    .map(paragraph => paragraph.lines().map(line => line.words().list().join(" ")))
  match paragraphs {
    [rows, totals, [payable_now, held]] => Printed {
      rows,
      totals,
      payable_now: amount_after("Payable now: ", payable_now),
      held: amount_after("Held until repairs are finished: ", held),
    }
    [rows, totals, balances, [due_now]] => Printed {
      rows,
      totals,
      balances: balances[1..],
      due_now: amount_after("Due now: ", due_now),
    }
    else => panic("this isn't laid out as a statement")
  }
}

fn amount_after(label: Str, line: Str) -> Text {
  expect line.starts_with(label)
  line.trim_prefix(label)
}

// The statement.

test "the example's statement" with scenarios {
  with_example(() => {
    expect settle_files() == CommandResult { stdout: expected_statement }
  })
}

test "a description can't forge a line of the statement" with scenarios {
  with_example(() => {
    write_file("items", items_csv.replace("Sofa", "\"Sofa\nPayable now: 1\""))
    expect settle_files().stdout.lines().count(line => line.starts_with("Payable now")) == 1
  })
}

// Finishing repairs, and what was spent.

test "finishing the example's repairs releases what was held" with scenarios {
  with_example(() => {
    write_file("items", items_csv.replace(",no\n", ",yes\n"))
    expect printed() is Printed { payable_now: "15,000.00", held: "0.00", .. }
  })
}

test "what wasn't spent is disallowed, up to the item's wear" with scenarios {
  part_of_wear =
    "3,750.00 0.00 6,250.00 not spent 3,000.00; underinsurance 1,750.00; deductible 1,500.00"
  all_of_wear =
    "3,000.00 0.00 7,000.00 not spent 4,000.00; underinsurance 1,500.00; deductible 1,500.00"
  no_cut = "6,000.00 0.00 4,000.00 underinsurance 2,500.00; deductible 1,500.00"
  with_example(() => {
    for (spent, outcome) in [
      ("7000", part_of_wear),
      ("6000", all_of_wear),
      ("0", all_of_wear),
      ("10000", no_cut),
      ("12000", no_cut),
      ("", no_cut),
    ] {
      write_items(["{finished_walls},{spent}"], ",spent")
      expect printed().rows[1] == "1 Hall walls repair 10,000.00 {outcome}"
    }
  })
}

test "what wasn't spent comes before the basement rule, and only at replacement cost"
    with scenarios {
  with_example(() => {
    write_items(
      ["Washer,appliances,basement,5,,900,yes,600", "Sofa,furniture,ground_floor,5,,4000,yes,3000"],
      ",spent",
    )
    expect printed().payable_now == "1,950.00"
    expect not printed().rows.any(row => row.contains("not spent"))

    write_file("policy", policy_json.replace("actual_cash_value", "replacement_cost"))
    expect printed().rows[1..3] == [
      "1 Washer replace 900.00 428.57 0.00 471.43 not spent 300.00; basement 100.00; deductible 71.43",
      "2 Sofa replace 4,000.00 2,571.43 0.00 1,428.57 not spent 1,000.00; deductible 428.57",
    ]
  })
}

// The waiver.

test "a waiver of just the furnace's wear pays it now, and none at cash value" with scenarios {
  with_example(() => {
    without = printed()
    write_waiver("2000")
    waived = printed()
    expect waived.rows[1..5] == [
      "1 Pumping out repair 2,000.00 1,250.00 0.00 750.00 underinsurance 500.00; deductible 250.00",
      "2 Furnace replace 4,000.00 2,500.00 0.00 1,500.00 underinsurance 1,000.00; deductible 500.00",
      "3 Hall walls repair 10,000.00 3,750.00 3,000.00 3,250.00 underinsurance 2,500.00; deductible 750.00",
      "4 Den walls replace 3,000.00 0.00 0.00 3,000.00 basement 3,000.00",
    ]
    expect waived.rows[5..] == without.rows[5..]
    expect waived is Printed { payable_now: "12,000.00", held: "3,000.00", .. }
  })
}

test "a waiver of 0, or of a cent less than the furnace's wear, changes nothing" with scenarios {
  amount = each("1999.99", "0")
  with_example(() => {
    write_waiver(amount)
    expect settle_files() == CommandResult { stdout: expected_statement }
  })
}

test "each item's wear is compared with the waiver alone" with scenarios {
  with_example(() => {
    write_contents_at_replacement_cost([
      "Lamp,furniture,ground_floor,5,,200,no",
      "Chair,furniture,ground_floor,5,,200.02,no",
      "Rug,furniture,ground_floor,1,,1000,no",
    ])
    expect printed() is Printed { payable_now: "600.01", held: "300.01", .. }
    write_waiver("100")
    expect printed().rows[1..4] == [
      "1 Lamp replace 200.00 123.08 0.00 76.92 deductible 76.92",
      "2 Chair replace 200.02 61.54 100.01 38.47 deductible 38.47",
      "3 Rug replace 1,000.00 615.39 0.00 384.61 deductible 384.61",
    ]
    expect printed() is Printed { payable_now: "800.01", held: "100.01", .. }
  })
}

test "wear is compared with the waiver before the basement rule" with scenarios {
  with_example(() => {
    write_contents_at_replacement_cost([
      "Freezer,appliances,basement,2,,550,no",
      "Sofa,furniture,ground_floor,0,,1500,no",
    ])
    write_waiver("100")
    expect printed().rows[1]
      == "1 Freezer replace 550.00 326.60 60.00 163.40 basement 50.00; deductible 113.40"
    write_waiver("110")
    expect printed().rows[1]
      == "1 Freezer replace 550.00 375.00 0.00 175.00 basement 50.00; deductible 125.00"
    expect printed() is Printed { payable_now: "1,500.00", held: "0.00", .. }
  })
}

test "waived wear helps to meet the deductible" with scenarios {
  with_example(() => {
    write_contents_at_replacement_cost([
      "Lamp,furniture,ground_floor,5,,200,no",
      "Shelf,furniture,ground_floor,5,,700,no",
    ])
    expect printed() is Printed { payable_now: "0.00", held: "400.00", .. }
    write_waiver("100")
    expect printed().rows[1..3] == [
      "1 Lamp replace 200.00 18.18 0.00 181.82 deductible 181.82",
      "2 Shelf replace 700.00 31.82 350.00 318.18 deductible 318.18",
    ]
    expect printed() is Printed { payable_now: "50.00", held: "350.00", .. }
  })
}

test "waived wear doesn't lapse, and is due on top of earlier payments" with scenarios {
  with_example(() => {
    write_waiver("2000")
    expect printed("--close").rows.filter(row => row.contains("lapsed")) == [
      "3 Hall walls repair 10,000.00 3,750.00 0.00 6,250.00 underinsurance 2,500.00; deductible 750.00; lapsed 3,000.00",
    ]
    expect printed("--close") is Printed { payable_now: "12,000.00", held: "0.00", .. }
    write_payments(["1001,building,payment,6000", "1001,contents,payment,4500"])
    expect printed(with_payments).balances[2] == "Total 10,500.00 1,500.00 3,000.00 0.00"
    expect printed(with_payments).due_now == "1,500.00"
  })
}

test "a waived item that's paid, and then finished for less, isn't overpaid" with scenarios {
  progress = each("no,", "yes,1200", "yes,0")
  with_example(() => {
    write_waiver("1000")
    write_contents_at_replacement_cost(["Sofa,furniture,ground_floor,5,,2000,{progress}"], ",spent")
    write_payments(["1001,contents,payment,1500"])
    expect printed(with_payments).balances[2] == "Total 1,500.00 0.00 0.00 0.00"
    expect printed(with_payments).due_now == "0.00"
  })
}

// Limits.

test "two limits may have the same name, and each makes its own cut" with scenarios {
  with_example(() => {
    write_file("tables", tables_json.replace(`"name": "jewelry"`, `"name": "valuables"`))
    expect printed().payable_now == "10,500.00"
    expect printed().rows[7]
      == "7 Ring replace 1,800.00 562.50 0.00 1,237.50 valuables limit 800.00; valuables limit 375.00; deductible 62.50"
  })
}

test "a coverage with a limit of 0 pays nothing" with scenarios {
  with_example(() => {
    write_file("policy", policy_json.replace("40000", "0"))
    expect printed() is Printed { payable_now: "6,000.00", held: "4,500.00", .. }
    expect printed().rows[6]
      == "6 Sofa replace 4,000.00 0.00 0.00 4,000.00 wear 2,000.00; deductible 200.00; policy limit 1,800.00"

    write_file("policy", policy_json.replace("150000", "0"))
    expect printed() is Printed { payable_now: "4,500.00", held: "0.00", .. }
    expect printed().rows[2]
      == "2 Furnace replace 4,000.00 0.00 0.00 4,000.00 underinsurance 4,000.00"
  })
}

// Closing.

test "closing lapses what's held, and changes no other item" with scenarios {
  with_example(() => {
    open = printed()
    closed = printed("--close")
    expect closed.rows[2..4] == [
      "2 Furnace replace 4,000.00 1,200.00 0.00 2,800.00 underinsurance 1,000.00; deductible 300.00; lapsed 1,500.00",
      "3 Hall walls repair 10,000.00 3,600.00 0.00 6,400.00 underinsurance 2,500.00; deductible 900.00; lapsed 3,000.00",
    ]
    expect closed.rows[..2] == open.rows[..2] and closed.rows[4..] == open.rows[4..]
    expect closed.totals == [
      "Building 19,000.00 6,000.00 0.00 13,000.00",
      "Contents 9,700.00 4,500.00 0.00 5,200.00",
      "Total 28,700.00 10,500.00 0.00 18,200.00",
    ]
    expect closed is Printed { payable_now: "10,500.00", held: "0.00", .. }
  })
}

// Earlier payments.

test "too much for the contents doesn't lower the building's check" with scenarios {
  with_example(() => {
    write_file("payments", payments_csv)
    (items_table, _) = expected_statement.cut_text("Payable now")
    ending = """
                Already paid   Due now  Still held  Overpaid
      Building      2,000.00  4,000.00    4,500.00      0.00
      Contents      5,000.00      0.00        0.00    500.00
      Total         7,000.00  4,000.00    4,500.00    500.00

      Due now: 4,000.00

      """
    expect settle_files(with_payments) == CommandResult { stdout: items_table + ending }
  })
}

test "an advance runs into what's held, and is overpaid if that lapses" with scenarios {
  with_example(() => {
    write_payments([
      "1001,building,payment,8000", "1002,contents,refund,1000", "1002,contents,payment,1000",
    ])
    open = printed(with_payments)
    expect open.balances == [
      "Building 8,000.00 0.00 2,500.00 0.00",
      "Contents 0.00 4,500.00 0.00 0.00",
      "Total 8,000.00 4,500.00 2,500.00 0.00",
    ]
    expect open.due_now == "4,500.00"
    closed = printed("{with_payments} --close")
    expect closed.balances == [
      "Building 8,000.00 0.00 0.00 2,000.00",
      "Contents 0.00 4,500.00 0.00 0.00",
      "Total 8,000.00 4,500.00 0.00 2,000.00",
    ]
    expect closed.due_now == "4,500.00"
  })
}

test "with no payments listed, all that's payable is due" with scenarios {
  with_example(() => {
    write_payments([])
    expect printed(with_payments).balances[2] == "Total 0.00 10,500.00 4,500.00 0.00"
    expect printed(with_payments).due_now == "10,500.00"
  })
}

test "a claim is carried from its advance to its last check" with scenarios {
  with_example(() => {
    finished = items_csv
      .replace("finished\n", "finished,spent\n")
      .replace(",yes\n", ",yes,\n")
      .replace("5200,4000,no", "5200,4000,yes,4100")
      .replace("14000,no", "14000,yes,7000")
      .replace(",no\n", ",yes,\n")
    write_file("items", finished)
    so_far = "{payments_csv}1002,building,payment,4000\nR1,contents,refund,500\n"
    write_file("payments", so_far)
    expect printed(with_payments).balances[..2]
      == ["Building 6,000.00 2,250.00 0.00 0.00", "Contents 4,500.00 0.00 0.00 0.00"]

    write_file("payments", "{so_far}1003,building,payment,2250\n")
    expect printed(with_payments).balances[2] == "Total 12,750.00 0.00 0.00 0.00"
    expect printed(with_payments).due_now == "0.00"
  })
}

test "a waiver, spending, closing and payments work together, with the options first"
    with scenarios {
  with_example(() => {
    write_waiver("2000")
    finished = items_csv
      .replace("\n", ",\n")
      .replace("finished,", "finished,spent")
      .replace("5200,4000,no,", "5200,4000,yes,1000")
      .replace("14000,no,", "14000,yes,7000")
    write_file("items", finished)
    write_file("payments", payments_csv)
    expect run_command("--close --payments=payments tables policy items")
      == settle_files("{with_payments} --close")
    closed = printed("{with_payments} --close")
    expect closed.rows[2..4] == [
      "2 Furnace replace 4,000.00 2,538.46 0.00 1,461.54 underinsurance 1,000.00; deductible 461.54",
      "3 Hall walls repair 10,000.00 4,442.31 0.00 5,557.69 not spent 3,000.00; underinsurance 1,750.00; deductible 807.69",
    ]
    expect closed.balances == [
      "Building 2,000.00 6,250.00 0.00 0.00",
      "Contents 5,000.00 0.00 0.00 500.00",
      "Total 7,000.00 6,250.00 0.00 500.00",
    ]
    expect closed.due_now == "6,250.00"
  })
}

// Any file: its encoding.

test "any file may begin with a byte order mark, and a list's lines may end in CR LF"
    with scenarios {
  with_example(() => {
    write_file("payments", payments_csv)
    plain = settle_files(with_payments)
    write_file("tables", "{byte_order_mark}{tables_json}")
    write_file("policy", "{byte_order_mark}{policy_json}")
    write_file("items", "{byte_order_mark}{items_csv.replace("\n", "\r\n")}")
    write_file("payments", "{byte_order_mark}{payments_csv.replace("\n", "\r\n")}")
    expect settle_files(with_payments) == plain
    expect printed(with_payments).due_now == "4,000.00"
  })
}

test "a file that isn't UTF-8 exits with 2" with scenarios {
  with_example(() => {
    (before, after) = items_csv.cut_text("Sofa")
    latin_1: List<u8> = ['C', 'a', 'n', 'a', 'p', 0xe9]
    write_file("items", concat([before, latin_1, after else ""]))
    expect settle_files()
      == CommandResult { exit_code: 2, stderr: "flood: items: it isn't UTF-8 text\n" }
  })
}

// The tables.

test "bad tables are refused" with scenarios {
  with_example(() => {
    write_file("tables", tables_json.replace(`["jewelry"]`, `["jewelry", "furniture"]`))
    expect settle_files() == refused(
      "tables",
      `the limits "valuables" and "jewelry" share a category, ` + "but neither is inside the other",
    )
  })
}

test "a limit with no categories is refused by name" with scenarios {
  with_example(() => {
    write_file("tables", tables_json.replace(`["jewelry", "art"]`, "[]"))
    expect settle_files() == refused("tables", `the limit "valuables" has no categories`)
  })
}

test "a waiver that's negative, or has a fraction of a cent, is refused" with scenarios {
  with_example(() => {
    write_waiver("-1")
    expect settle_files() == refused("tables", `"holdback_waived_up_to": can't be negative`)
    write_waiver("100.005")
    expect settle_files()
      == refused("tables", `"holdback_waived_up_to": must have at most 2 digits after the point`)
  })
}

// The policy.

test "a bad policy is refused" with scenarios {
  with_example(() => {
    write_file("policy", policy_json.replace("1500,", "-1500,"))
    expect settle_files() == refused("policy", `"building.deductible": can't be negative`)
  })
}

test "a building value of 0 is refused, unless its limit is 0 too" with scenarios {
  worthless = policy_json.replace("250000", "0")
  refusal = refused("policy", "the building_value can't be 0 unless the building's limit is 0 too")
  with_example(() => {
    write_file("policy", worthless.replace("150000", "0"))
    expect printed() is Printed { payable_now: "4,500.00", held: "0.00", .. }
    write_file("policy", worthless)
    expect settle_files() == refusal
    write_items([])
    expect settle_files() == refusal
  })
}

test "a building limit above the pool's maximum is refused, even with no items" with scenarios {
  above = "is above 250,000.00, which is the most that the pool sells"
  with_example(() => {
    write_house_claim("900000")
    expect settle_files() == refused("policy", "the building limit of 900,000.00 {above}")
    write_house_claim("250000.01")
    write_file("items", "{header}\n")
    expect settle_files() == refused("policy", "the building limit of 250,000.01 {above}")
  })
}

test "a building limit may be the maximum, or anything if there's no maximum" with scenarios {
  with_example(() => {
    write_house_claim("250000")
    expect printed().payable_now == "250,000.00"
    write_house_claim("900000")
    write_file("tables", tables_json.replace(`"max_building_limit": 250000,`, ""))
    expect printed().payable_now == "798,500.00"
  })
}

// Either list: headings and rows.

test "a heading with other capitals is ignored, but one with a line break is a repeat"
    with scenarios {
  row = "Sofa,furniture,ground_floor,0,,4000,no,art"
  with_example(() => {
    write_items([row], ",Category")
    expect printed().payable_now == "3,500.00"
    write_items([row], ",\"category\n\"")
    expect settle_files() == refused("items", refusals.repeated_column)
  })
}

test "a row that's a cell short, or a cell too long, is refused" with scenarios {
  row = each("Bed,furniture,ground_floor,0,,1000", "Bed,furniture,ground_floor,0,,1,000,no")
  with_example(() => {
    write_file("items", "{items_csv}{row}\n")
    expect settle_files()
      == refused("items", "a row has a different number of cells than the header, on line 10")
  })
}

// Either list: stray quotes.

test "ditto marks that join two rows are refused" with scenarios {
  with_example(() => {
    write_items(
      [
        "Sofa,furniture,ground_floor,0,,4000,no,Den",
        `Bed,furniture,ground_floor,0,,1000,no,"`,
        `Desk,furniture,ground_floor,0,,5000,no,"`,
      ],
      ",room",
    )
    expect settle_files() == refused("items", refusals.joined_rows(3))
  })
}

test "an unclosed quote and a later inch mark are refused" with scenarios {
  with_example(() => {
    write_items([
      `"Oak table,furniture,ground_floor,0,,5000,no`,
      `TV 55",appliances,ground_floor,0,,1000,no`,
    ])
    expect settle_files() == refused("items", refusals.joined_rows(2))
  })
}

test "a note of several lines is refused once it has as many commas as the header" with scenarios {
  first_line = `Sofa,furniture,ground_floor,0,,4000,no,"Soaked, torn, stained, moldy.`
  with_example(() => {
    write_items([first_line, `See arms, back, seat, legs"`], ",notes")
    expect printed().payable_now == "3,500.00"
    write_items([first_line, `See arms, back, seat, legs, frame"`], ",notes")
    expect settle_files() == refused("items", refusals.joined_rows(2))
  })
}

test "a cell of one line may have any number of commas" with scenarios {
  with_example(() => {
    write_items([
      `"Pots, pans, cups, plates, bowls, forks, knives, spoons",furniture,ground_floor,0,,4000,no`,
    ])
    expect printed().payable_now == "3,500.00"
  })
}

// Either list: a point for thousands.

test "an item's number with three digits after its point is refused" with scenarios {
  with_example(() => {
    for (column, cells) in [
      ("repair_cost", ",5,1.500,4000"),
      ("replacement_cost", ",5,,4000.000"),
      ("age_years", ",5.000,,4000"),
    ] {
      write_file("items", items_csv.replace(",5,,4000", cells))
      expect settle_files() == refused("items", refusals.third_place(column, 7))
    }

    write_items(["{finished_walls},9000", "{finished_walls},9.000"], ",spent")
    expect settle_files() == refused("items", refusals.third_place("spent", 3))
  })
}

test "a payment with a point for thousands is refused" with scenarios {
  with_example(() => {
    write_payments(["1001,building,payment,2.000"])
    expect settle_files(with_payments) == refused("payments", refusals.third_place("amount", 2))
    write_payments(["1001,building,payment,2000.00"])
    expect printed(with_payments).due_now == "8,500.00"
  })
}

test "any other cell, and the tables and the policy, may have more digits after a point"
    with scenarios {
  with_example(() => {
    write_file("tables", tables_json.replace("2500,", "2500.000,"))
    write_file("policy", policy_json.replace("1500,", "1500.000,"))
    expect settle_files() == CommandResult { stdout: expected_statement }

    write_items(["1.500,furniture,ground_floor,0,,4000,no,1.500"], ",size")
    write_file("payments", "reference,coverage,kind,amount,fee\n1.500,contents,payment,500,1.500\n")
    expect printed().rows[1].starts_with("1 1.500 replace 4,000.00")
    expect printed(with_payments).due_now == "3,000.00"
  })
}

// The items: their cells.

test "bad items are refused, and nothing is printed" with scenarios {
  with_example(() => {
    write_file("items", items_csv.replace("5200", "-5200"))
    expect settle_files() == refused("items", "repair_cost: can't be negative, on line 3")
    write_file("items", items_csv.replace("heating", "boats"))
    expect settle_files()
      == refused("items", `item 2 has the category "boats", which isn't in the tables`)
  })
}

test "`finished` may be any plain yes or no, and nothing else" with scenarios {
  with_example(() => {
    for answer in ["YES", "y", "TRUE", "1"] {
      write_file("items", items_csv.replace("14000,no", "14000,{answer}"))
      expect printed() is Printed { payable_now: "13,500.00", held: "1,500.00", .. }
    }

    for answer in ["No", "n", "FALSE", "0"] {
      write_file("items", items_csv.replace("14000,no", "14000,{answer}"))
      expect settle_files() == CommandResult { stdout: expected_statement }
    }

    write_file("items", items_csv.replace("14000,no", "14000,done"))
    expect settle_files() == refused("items", "finished: must be true or false, on line 4")
  })
}

test "an age above 1000 is refused" with scenarios {
  with_example(() => {
    write_file("items", items_csv.replace(",5,,4000", ",1000,,4000"))
    expect printed().payable_now == "9,300.00"
    for age in ["2022", "1000.01"] {
      write_file("items", items_csv.replace(",5,,4000", ",{age},,4000"))
      expect settle_files() == refused("items", refusals.year_for_age(7))
    }
  })
}

test "a cost of zero beside a real cost is refused" with scenarios {
  row = each(
    "Sofa,furniture,ground_floor,0,0,4000,no",
    "Pumping out,cleanup,basement,0,4000,0.00,yes",
  )
  with_example(() => {
    write_items([row])
    expect settle_files() == refused("items", refusals.zero_beside_cost)
  })
}

test "a free item, and a repair for a cent, are settled" with scenarios {
  with_example(() => {
    write_items([
      "Sofa,furniture,ground_floor,0,0,,no",
      "Chair,furniture,ground_floor,0,0,0.00,no",
      "Bed,furniture,ground_floor,0,0.01,4000,no",
    ])
    free = printed()
    expect free.rows[1..] == [
      "1 Sofa repair 0.00 0.00 0.00 0.00",
      "2 Chair repair 0.00 0.00 0.00 0.00",
      "3 Bed repair 0.01 0.00 0.00 0.01 deductible 0.01",
    ]
    expect free.totals[2] == "Total 0.01 0.00 0.00 0.01"
    expect free.payable_now == "0.00"
  })
}

test "costs that are too large to count are blamed on the items" with scenarios {
  with_example(() => {
    write_items(["A,art,ground_floor,0,,92233720368547758.07,no", "B,art,ground_floor,0,,0.01,no"])
    expect settle_files() == refused("items", "the items' costs add up to more than can be counted")
  })
}

test "an amount spent is refused if it's negative, or the item isn't finished" with scenarios {
  with_example(() => {
    write_items(["Sofa,furniture,ground_floor,5,,4000,no,0"], ",spent")
    expect settle_files() == refused("items", refusals.spent_unfinished)
    write_items(["Sofa,furniture,ground_floor,5,,4000,yes,-1"], ",spent")
    expect settle_files() == refused("items", "spent: can't be negative, on line 2")
  })
}

// The items: the heading `spent`.

test "a heading that's almost `spent` is refused, even beside it or with no rows" with scenarios {
  heading = each("Spent", "SPENT", "amount_spent", "Spent ($)", "spent\u{a0}")
  with_example(() => {
    write_items(["{finished_walls},7000"], ",{heading}")
    expect settle_files() == refused("items", refusals.misheaded)
    write_items([], ",spent,{heading}")
    expect settle_files() == refused("items", refusals.misheaded)
  })
}

test "`spent` is read, but not another heading, or `Spent` in the payments" with scenarios {
  with_example(() => {
    for heading in ["spent", " spent "] {
      write_items(["{finished_walls},7000"], ",{heading}")
      expect printed().payable_now == "3,750.00"
    }

    write_items(["{finished_walls},7000"], ",invoice")
    expect printed().payable_now == "6,000.00"
    write_file("payments", "reference,coverage,kind,amount,Spent\n1001,building,payment,2000,5\n")
    expect printed(with_payments).due_now == "4,000.00"
  })
}

test "`spent` is read as the first heading, after a byte order mark" with scenarios {
  with_example(() => {
    write_file("items", "{byte_order_mark}spent,{header}\n7000,{finished_walls}\n")
    expect printed().payable_now == "3,750.00"
  })
}

// The items: a copied row.

test "a row that's copied to mark it finished is refused, until the old row goes" with scenarios {
  row = each(finished_walls, "Hall walls,drywall,ground_floor,20.0,10000.00,14000,yes")
  with_example(() => {
    write_file("items", "{items_csv}{row}\n")
    expect settle_files() == refused("items", refusals.copied_row(4, 10))
    write_file("items", "{items_csv}{row}\n".replace("{items_csv.lines()[3]}\n", ""))
    expect printed() is Printed { payable_now: "13,500.00", held: "1,500.00", .. }
  })
}

test "alike rows are separate items, unless only some are finished" with scenarios {
  chair = "Chair,furniture,ground_floor,0,,1000"
  with_example(() => {
    for finished in ["no", "yes"] {
      write_items(["{chair},{finished}", "{chair},{finished}"])
      expect printed().payable_now == "1,500.00"
    }

    write_items(["{chair},yes", "{chair},no"])
    expect settle_files() == refused("items", refusals.copied_row(2, 3))
    write_items(["{chair},yes,Den", "{chair},no,Hall"], ",room")
    expect settle_files() == refused("items", refusals.copied_row(2, 3))

    for other in [chair.replace("Chair", "Chair 1"), chair.replace("ground", "upper")] {
      write_items(["{other},yes", "{chair},no"])
      expect printed().payable_now == "1,500.00"
    }
  })
}

// The payments: their cells and totals.

test "bad payments are refused, with the line if one row is at fault" with scenarios {
  cases: List<(List<Str>, Text)> = [
    (["1001,building,payment,2000", "1001,building,payment,300"], refusals.repeated_payment(3)),
    (["1001,building,payment,0"], refusals.amount_not_positive),
    ([",building,payment,5"], refusals.empty_reference),
    (
      ["1001,garage,payment,5"],
      "coverage: must be one of the allowed values (building, contents), on line 2",
    ),
    (["1001,building,payment,2000", "R1,contents,refund,0.01"], refusals.over_refunded("contents")),
    (
      ["A,building,payment,92233720368547758.07", "B,contents,payment,0.01"],
      refusals.payments_too_large,
    ),
    ([`"1001,building,payment,2000`, `1002",building,payment,300`], refusals.joined_rows(2)),
  ]
  with_example(() => {
    for (rows, problem) in cases {
      write_payments(rows)
      expect settle_files(with_payments) == refused("payments", problem)
    }
  })
}

test "a reference that's just a no-break space is empty" with scenarios {
  with_example(() => {
    write_payments(["\u{a0},building,payment,2000"])
    expect settle_files(with_payments) == refused("payments", refusals.empty_reference)
  })
}

// The payments: a repeated check.

test "a repeated check is refused, though its reference is written differently" with scenarios {
  (first, second) =
    each(("001001", "1001"), ("EFT-7", "eft-7"), ("0", "00"), ("1001\u{a0}", "1001"))
  with_example(() => {
    write_payments(["{first},building,payment,2000", "{second},building,payment,2000"])
    expect settle_files(with_payments) == refused("payments", refusals.repeated_payment(3))
  })
}

test "other zeros tell two checks apart, and so do their coverages and kinds" with scenarios {
  with_example(() => {
    for (first, second) in [("1001", "10010"), ("A01", "A1")] {
      write_payments(["{first},building,payment,2000", "{second},building,payment,2000"])
      expect printed(with_payments).due_now == "6,500.00"
    }

    write_payments([
      "001001,building,payment,2000", "1001,contents,payment,4500", "01001,building,refund,500",
    ])
    expect printed(with_payments).balances[2] == "Total 6,000.00 4,500.00 4,500.00 0.00"
    expect printed(with_payments).due_now == "4,500.00"
  })
}

// The command line.

test "a missing file or operand exits with 2" with scenarios {
  with_example(() => {
    expect run_command("tables policy x")
      == CommandResult { exit_code: 2, stderr: "flood: x: no such file or folder\n" }
    expect run_command("tables policy").exit_code == 2
  })
}

test "a payments file that can't be read, or a second one, exits with 2" with scenarios {
  with_example(() => {
    expect settle_files(with_payments)
      == CommandResult { exit_code: 2, stderr: "flood: payments: no such file or folder\n" }
    write_file("payments", payments_csv)
    expect settle_files("{with_payments} {with_payments}").exit_code == 2
  })
}

test "--close may be given twice" with scenarios {
  with_example(() => { expect printed("--close --close") == printed("--close") })
}
