// The checks that have already been written for a claim, and the money that came back.
pub module

import csv
import unicode
import ./money { Amount, Usd, max_cents }
import ./policy { Coverage }
import ./slip { Slip }
import ./spreadsheet { Sheet }

pub type Kind = payment | refund  // An advance is a payment.
pub type Reference = Text where not without_spaces(it).is_empty(), "can't be empty"
pub type PositiveAmount = Usd where it > 0, "must be above zero"

pub data Payment { reference: Reference, coverage: Coverage, kind: Kind, amount: PositiveAmount }

pub Payment is csv.Csv

// What each coverage has already paid, less its refunds.
pub type Ledger { pub readonly building: Amount, pub readonly contents: Amount }
  claim @building.units + @contents.units <= Int.max_value()

// Why a list of payments can't be used. Its rows are numbered from 1.
pub type Discrepancy = repeated(number: Int) | too_large | over_refunded(coverage: Coverage)

Discrepancy is Shown {
  fn text(self) -> Text {
    match self {
      :repeated(number) =>
        "payment {number} has the same reference, coverage and kind as an earlier one"
      :too_large => "the payments add up to more than can be counted"
      :over_refunded(coverage) => "more was refunded than paid for the {coverage.name}"
    }
  }
}

// Reads CSV that has a header row, and a column for each of a payment's fields.
pub fn read_payments(text: Str) -> Ledger
    fails csv.ParseError | csv.RecordError | Slip | Discrepancy {
  sheet = Sheet.new(text)
  payments = sheet.read_rows<Payment>(number_columns: ["amount"])
  Ledger.new(payments) catch Discrepancy.repeated(number) {
    fail Slip { line: sheet.line_of_row(number - 1), kind: :repeated_payment }
  }
}

pub fn Ledger.new(payments: [Payment]) -> Ledger fails Discrepancy {
  claim never panics
  claim succeeds == (are_distinct(payments) and has_sound_totals(payments))
  claim if succeeds {
    every coverage: Coverage {
      result.already_paid(coverage).units == net_paid(payments, coverage)
    }
  }

  check_repeats(payments)

  // Only whole totals are compared, so a refund may be listed before its payment.
  building = total(payments, :building, :payment)
  contents = total(payments, :contents, :payment)
  if building + contents > Int.max_value() { fail Discrepancy.too_large }
  building_left = building - total(payments, :building, :refund)
  contents_left = contents - total(payments, :contents, :refund)
  if building_left < 0 { fail Discrepancy.over_refunded(:building) }
  if contents_left < 0 { fail Discrepancy.over_refunded(:contents) }

  Ledger { building: Usd.units(Int(building_left)), contents: Usd.units(Int(contents_left)) }
}

pub fn Ledger.already_paid(self, coverage: Coverage) -> Amount {
  match coverage {
    :building => @building
    :contents => @contents
  }
}

fn check_repeats(payments: [Payment]) {
  claim succeeds == are_distinct(payments)

  var seen = Set<(Text, Coverage, Kind)>()
  for at, payment in payments {
    invariant every done in payments[..at] { seen.has(done.key()) }
    invariant every key in seen {
      any done in 0..at { payments[done].key() == key }
    }

    key = payment.key()
    if seen.has(key) { fail Discrepancy.repeated(at + 1) }
    seen.add(key)
  }
}

// One check may cover both coverages, and a refund may have its payment's reference.
fn Payment.key(self) -> (Text, Coverage, Kind) { (normalized(@reference), @coverage, @kind) }

// What all the ways of writing one reference have in common. It's empty for one of just zeros.
fn normalized(reference: Str) -> Text {
  without_spaces(reference).trim_start_chars("0").lower_ascii()
}

// `is_space` has the no-break spaces, but not the two that have no width.
fn without_spaces(reference: Str) -> Str {
  unicode.trim_where(reference, c => c.is_space() or c is '\u{200b}' | '\u{feff}')
}

// In cents, and wide enough for any list.
fn total(payments: [Payment], coverage: Coverage, kind: Kind) -> i128 {
  claim result == cents_of(payments, coverage, kind)

  var cents: i128 = 0
  for payment in payments {
    if payment.coverage == coverage and payment.kind == kind { cents += payment.amount.units }
  }

  cents
}

// The definitions that claims use. Amounts are in cents.

pub spec fn cents_of(payments: [Payment], coverage: Coverage, kind: Kind) -> Int {
  payments.sum(row => if row.coverage == coverage and row.kind == kind {
    row.amount.units
  } else {
    0
  })
}

pub spec fn net_paid(payments: [Payment], coverage: Coverage) -> Int {
  cents_of(payments, coverage, :payment) - cents_of(payments, coverage, :refund)
}

// The payments can be counted, and neither coverage had more refunded than paid.
pub spec fn has_sound_totals(payments: [Payment]) -> Bool {
  cents_of(payments, :building, :payment) + cents_of(payments, :contents, :payment) <= max_cents
    and net_paid(payments, :building) >= 0
    and net_paid(payments, :contents) >= 0
}

pub spec fn are_distinct(payments: [Payment]) -> Bool {
  every later in 0..payments.size, at in 0..later {
    normalized(payments[at].reference) != normalized(payments[later].reference)
      or payments[at].coverage != payments[later].coverage
      or payments[at].kind != payments[later].kind
  }
}
