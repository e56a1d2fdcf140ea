import json

const carpet = Category {
  coverage: :contents,
  wear_percent_per_year: 7.5,
  max_wear_percent: 80,
  in_basement: :up_to(250),
}

test "wear grows with age, up to the category's maximum" {
  expect carpet.wear(1000, 0) == 0
  expect carpet.wear(1000, 0.5) == 37.50
  expect carpet.wear(1000, 10) == 750
  expect carpet.wear(1000, 11) == 800
  expect carpet.wear(1000, 90_000_000_000_000_000) == 800
}

test "wear is rounded to the nearest cent" {
  expect carpet.wear(0.19, 1) == 0.01
  expect carpet.wear(0.20, 1) == 0.02
}

const carpet_json = `"carpet":{"coverage":"contents","in_basement":{"up_to":250},`
  + `"wear_percent_per_year":7.5,"max_wear_percent":80}`

test "tables are read from JSON, strictly" {
  source = `{"insurance_to_value_percent":75,"categories":{` + carpet_json + "}}"
  expect read_tables(source).categories.get("carpet") == carpet
  expect read_tables(source.replace("80", "101")) fails json.Error { .. }
  expect read_tables(source.replace("80", `80,"limt":5`)) fails json.Error { .. }
  expect read_tables(source.replace(carpet_json, "{carpet_json},{carpet_json}")) fails json.Error {
    ..,
  }
}

fn with_limits(lists: [List<Text>]) -> Tables {
  walls = Category { ..carpet, coverage: :building }
  Tables {
    insurance_to_value_percent: 80,
    categories: Map.of_pairs([("a", carpet), ("b", carpet), ("c", carpet), ("walls", walls)]),
    limits: lists.map(names => Limit {
      name: names.join("+"),
      amount: 1,
      categories: Set.of(names),
    }),
  }
}

test "limits may be apart, nested or alike" {
  tables = with_limits([["a"], ["a", "b", "c"], ["b", "a"], ["a", "b"], ["c"], ["walls"]])
  expect read_tables(json.encode(tables)) == tables
}

test "limits that don't nest are refused" {
  expect with_limits([["a", "b"], ["c"], ["b", "c"]]).check_limits() fails Flaw.not_nested(
    "a+b",
    "b+c",
  )
  expect with_limits([["a", "walls"]]).check_limits() fails Flaw.mixed_coverages("a+walls")
}

test "a misspelled category doesn't escape its limit" {
  expect read_tables(json.encode(with_limits([["a", "B"]]))) fails Flaw.unknown_category("a+B", "B")
}

test "a limit with no categories is refused when it's read, wherever it's listed" {
  var tables = with_limits([["a"], ["a", "b"]])
  tables.limits.insert(each(0..3), Limit { name: "art", amount: 1, categories: Set() })
  expect read_tables(json.encode(tables)) fails Flaw.no_categories("art")
}
