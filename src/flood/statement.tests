import ./damage { Item }
import ./policy { Policy, Terms }
import ./settlement { settle }
import ./tables { Category, Limit, Tables }

const worn = Category {
  coverage: :building,
  wear_percent_per_year: 10,
  max_wear_percent: 100,
  in_basement: :covered,
}

fn printed(items: [Item], limit_name: Str = "art") -> Text {
  tables = Tables {
    insurance_to_value_percent: 0,
    categories: Map.of_pairs([("walls", worn), ("art", Category { ..worn, coverage: :contents })]),
    limits: [Limit { name: limit_name, amount: 900, categories: Set.of(["art"]) }],
  }

  policy = Policy {
    building_value: 0,
    building: Terms { limit: 1_500_000, deductible: 0.01, basis: :replacement_cost },
    contents: Terms { limit: 800, deductible: 50, basis: :replacement_cost },
  }

  statement(settle(items, policy, tables))
}

const wall = Item {
  description: "Wall",
  category: "walls",
  location: :ground_floor,
  age_years: 5,
  repair_cost: 2_000_000,
}

const print = Item {
  description: "Print",
  category: "art",
  location: :upper_floor,
  age_years: 3,
  replacement_cost: 1000,
}

// The example has nothing held for its contents, and reaches neither of its policy's limits.
test "the last lines add up both coverages, and a policy's limit is named" {
  expect printed([wall, print]) == """
    #  Item      Remedy        Claimed          Paid        Held  Disallowed  Why
    1  Wall      repair   2,000,000.00    999,999.99  500,000.01  500,000.00  deductible 0.01; policy limit 499,999.99
    2  Print     replace      1,000.00        650.00      150.00      200.00  art limit 100.00; deductible 50.00; policy limit 50.00

       Building           2,000,000.00    999,999.99  500,000.01  500,000.00
       Contents               1,000.00        650.00      150.00      200.00
       Total              2,001,000.00  1,000,649.99  500,150.01  500,200.00

    Payable now: 1,000,649.99
    Held until repairs are finished: 500,150.01

    """
}

test "a claim with no items has a statement too" {
  expect printed([]).ends_with("\nPayable now: 0.00\nHeld until repairs are finished: 0.00\n")
}

test "no description or limit's name adds a line or a control character" (text: Text) {
  name = each("", "\n", "\r", "\u{1b}[2K") + text
  output = printed([Item { ..print, description: name }], name)
  expect output.lines().size == printed([print]).lines().size
  expect output.chars.all(c => c == '\n' or not c.is_unsafe_to_print())
}
