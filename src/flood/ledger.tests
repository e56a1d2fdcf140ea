import random
import ./refusals

const header = "reference,coverage,kind,amount\n"
const largest = "92233720368547758.07"

// What each coverage has already paid, or else why the text is refused.
fn outcome(text: Str) -> Text {
  ledger = read_payments(text) catch e { return "{e}" }
  "{ledger.building} and {ledger.contents}"
}

fn listed(rows: [Str]) -> Text { outcome(header + rows.join("\n")) }

test "each coverage has paid its payments less its refunds" {
  expect listed([]) == "0.00 and 0.00"
  expect listed(["1,building,payment,20", "2,building,payment,0.50", "1,contents,payment,7"])
    == "20.50 and 7.00"
  expect listed(["R,contents,refund,2", "1,contents,payment,7"]) == "0.00 and 5.00"
  expect listed(["1,building,refund,7", "1,building,payment,7"]) == "0.00 and 0.00"
}

test "columns may be in any order, and others are ignored" {
  expect outcome("note,amount, kind,note,coverage,reference\nx, 5 , payment,y, contents ,1\n")
    == "0.00 and 5.00"
}

test "each of the four columns is needed once, even with no rows" {
  var names = header.trim().split(',').list()
  name = names.remove(each(0..4))
  expect read_payments(names.join(",")) fails csv.RecordError { .. }
  expect outcome("{name},{header}") == refusals.repeated_column
  expect read_payments("") fails csv.RecordError { .. }
}

test "a bad row is refused, with its line and column" {
  expect listed([each("", " ", "\"\t\"") + ",building,payment,5"]) == refusals.empty_reference
  expect listed(["1,building,refund," + each("0", "-0.01")]) == refusals.amount_not_positive
  expect listed([" , , , "]) == refusals.empty_reference
  expect listed(["1,building,payment,"])
    == "amount: is empty, but must be a number with at most 2 decimal places, on line 2"
  expect listed(["1,building,payment,5.001"])
    == "amount: must be a number with at most 2 decimal places, on line 2"
  expect listed(["1,building,advance,5"])
    == "kind: must be one of the allowed values (payment, refund), on line 2"
}

type Thousands = Int where 1 <= it <= 999
type Remainder = Int where 0 <= it <= 999

test "an amount with a point for thousands is never counted" (
  thousands: Thousands,
  rest: Remainder,
) {
  digits = each(rest, rest / 10 * 10)
  row = "2,building,{each(Kind.all).name},{thousands}.{digits.zero_pad(3)}"
  text = "{header}1,building,payment,1000\n\n,,,\n{row}"
  if digits % 10 == 0 {
    expect read_payments(text) fails Slip { line: 5, kind: :third_place("amount") }
  } else {
    expect read_payments(text) fails csv.RecordError { column: "amount", line: 5, .. }
  }
}

test "references are the same apart from surrounding spaces, leading zeros and A to Z" {
  first = "a1,building,payment,5"
  expect listed([first, each("a1", " a1\t", `" a1 "`, "A1", "0a1") + ",building,payment,3"])
    == refusals.repeated_payment(3)
  expect listed([first, each("a01", "a 1", "a10") + ",building,payment,3"]) == "8.00 and 0.00"
  expect listed(["é1,building,payment,5", "É1,building,payment,3"]) == "8.00 and 0.00"
}

test "a repeated row's line counts blank rows, and the lines of earlier cells" {
  blank = each("", ",,,,", `"",,,,`)
  text = "\nnote,{header}\"Two\nlines\",1,building,payment,5\n{blank}\n,1,building,payment,5\n"
  expect outcome(text.replace("\n", each("\n", "\r\n"))) == refusals.repeated_payment(6)
}

test "one coverage's payments don't cover the other's refunds" {
  expect listed(["1,contents,payment,9", "1,building,payment,5", "R,building,refund,5.01"])
    == refusals.over_refunded("building")
}

test "the payments of both coverages have to be countable together, before any refund" {
  most = "A,building,payment,{largest}"
  expect listed([most]) == "{largest} and 0.00"
  expect listed([most, "A,building,refund,{largest}"]) == "0.00 and 0.00"
  expect listed([most, "R,building,refund,1", "B,{each(Coverage.all).name},payment,0.01"])
    == refusals.payments_too_large
  expect listed([most, "R,building,refund,{largest}", "S,building,refund,{largest}"])
    == refusals.over_refunded("building")
}

test "wherever two stray quotes fall among the rows, no payment is lost" {
  ending = each("\n", "\r\n")
  heading = "payee,{header.trim()},notes{ending}"
  rows =
    ["1", "2", "3"].map(reference => "Ann,{reference},building,payment,5,sent{ending}").join("")
  for open in 0..=rows.size {
    for close in open..=rows.size {
      text = "{heading}{rows[..open]}\"{rows[open..close]}\"{rows[close..]}"
      ledger = read_payments(text) catch _ { continue }
      expect ledger.building == 15
    }
  }
}

// Unicode's white space, and then the two spaces that have no width.
const every_space = " \t\n\u{b}\u{c}\r\u{85}\u{a0}\u{1680}\u{2000}\u{2001}\u{2002}\u{2003}\u{2004}"
  + "\u{2005}\u{2006}\u{2007}\u{2008}\u{2009}\u{200a}\u{2028}\u{2029}\u{202f}\u{205f}\u{3000}"
  + "\u{200b}\u{feff}"

// One of the ways to write a reference, with any spaces, leading zeros and capitals.
fn respelled(reference: Str, seed: u64) -> Text {
  var rng = random.new(seed), written = "0".repeat(rng.below(3))
  for letter in reference.chars {
    small = "{letter}"
    written.add(if rng.below(2) == 0 { small } else { small.upper_ascii() })
  }

  kinds = every_space.char_list()
  for _ in 0..rng.below(4) {
    space = kinds[rng.below(kinds.size)]
    written = if rng.below(2) == 0 { "{space}{written}" } else { "{written}{space}" }
  }

  written
}

test "no check counts twice, however its reference is written" (middle: Text, seeds: (u64, u64)) {
  reference = "{each("7", "a")}{middle}z"
  checks = [seeds.0, seeds.1].map(seed => Payment {
    reference: respelled(reference, seed),
    coverage: :building,
    kind: :payment,
    amount: 5,
  })

  expect Ledger.new(checks) fails Discrepancy.repeated(2)
}

test "any kind of space is left out around a reference, and is no reference by itself" {
  space = each(every_space.char_list())
  expect listed(["1,building,payment,5", "\"{space}1{space}\",building,payment,3"])
    == refusals.repeated_payment(3)
  expect listed(["\"{space} {space}\",building,payment,5"]) == refusals.empty_reference
}

// These are all different checks.
const references: List<Text> = ["0", "1", "10", "a1", "a01", "a 1"]

// Few enough references and cents that repeats, and refunds of all that was paid, are common.
type Small = Int where 1 <= it <= 6
type Row { number: Small, spelling: u64, coverage: Coverage, kind: Kind, cents: Small }

fn Row.payment(self) -> Payment {
  reference = respelled(references[@number - 1], @spelling)
  Payment { reference, coverage: @coverage, kind: @kind, amount: Usd.units(@cents) }
}

fn net(rows: [Row], coverage: Coverage) -> Int {
  rows
    .filter(row => row.coverage == coverage)
    .sum(row => if row.kind is :refund { -row.cents } else { row.cents })
}

test "payments that are built by hand match a plain model, in any order" (
  rows: List<Row>,
  seed: u64,
) {
  var payments = rows.map(row => row.payment()), rng = random.new(seed)
  rng.shuffle(edit payments)
  keys = rows.map(row => (row.number, row.coverage, row.kind))
  if keys.any(key => keys.count(other => other == key) > 1) {
    expect Ledger.new(payments) fails Discrepancy.repeated(_)
  } else if Coverage.all.first_where(coverage => net(rows, coverage) < 0) is some(coverage) {
    expect Ledger.new(payments) fails Discrepancy.over_refunded(coverage)
  } else {
    for coverage in Coverage.all {
      expect Ledger.new(payments).already_paid(coverage).units == net(rows, coverage)
    }
  }
}
