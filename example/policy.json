{
  "building_value": 250000,
  "building": {"limit": 150000, "deductible": 1500, "basis": "replacement_cost"},
  "contents": {"limit": 40000, "deductible": 500, "basis": "actual_cash_value"}
}
