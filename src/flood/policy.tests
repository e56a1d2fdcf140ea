const source = `{"building_value":250000.01,`
  + `"building":{"limit":150000,"deductible":1500.5,"basis":"replacement_cost"},`
  + `"contents":{"limit":40000,"deductible":0,"basis":"actual_cash_value"}}`

test "a policy is read to the cent" {
  expect read_policy(source) == Policy {
    building_value: 250_000.01,
    building: Terms { limit: 150_000, deductible: 1500.50, basis: :replacement_cost },
    contents: Terms { limit: 40_000, deductible: 0, basis: :actual_cash_value },
  }
}

test "a field that's unknown, missing or repeated is refused, and so is part of a cent" {
  (good, bad) = each(
    (`"limit":40000`, `"limit":40000,"coinsurance":20`),
    (`{"building_value"`, `{"flood_zone":"A","building_value"`),
    (`"deductible":0,`, ""),
    (`,"basis":"actual_cash_value"`, ""),
    (`"building_value":250000.01,`, ""),
    (`"deductible":0`, `"deductible":0,"deductible":500`),
    ("1500.5", "1500.505"),
  )
  expect read_policy(source.replace(good, bad)) fails json.Error { .. }
}

test "a policy is read as written, unless it insures a building that has no value" (drawn: Policy) {
  policy = Policy {
    ..drawn,
    building_value: each(drawn.building_value, 0, 0.01),
    building: Terms { ..drawn.building, limit: each(drawn.building.limit, 0, 0.01) },
  }

  if policy.building_value == 0 and policy.building.limit > 0 {
    expect read_policy(json.encode(policy)) fails json.Error { .. }
  } else {
    expect read_policy(json.encode(policy)) == policy
  }
}
