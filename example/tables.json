{
  "insurance_to_value_percent": 80,
  "max_building_limit": 250000,
  "categories": {
    "cleanup":    {"coverage": "building", "wear_percent_per_year": 0,  "max_wear_percent": 0,  "in_basement": "covered"},
    "drywall":    {"coverage": "building", "wear_percent_per_year": 2,  "max_wear_percent": 50, "in_basement": "excluded"},
    "heating":    {"coverage": "building", "wear_percent_per_year": 5,  "max_wear_percent": 70, "in_basement": "covered"},
    "appliances": {"coverage": "contents", "wear_percent_per_year": 10, "max_wear_percent": 80, "in_basement": {"up_to": 500}},
    "furniture":  {"coverage": "contents", "wear_percent_per_year": 10, "max_wear_percent": 80, "in_basement": "excluded"},
    "jewelry":    {"coverage": "contents", "wear_percent_per_year": 0,  "max_wear_percent": 0,  "in_basement": "excluded"},
    "art":        {"coverage": "contents", "wear_percent_per_year": 0,  "max_wear_percent": 0,  "in_basement": "excluded"}
  },
  "limits": [
    {"name": "valuables", "amount": 2500, "categories": ["jewelry", "art"]},
    {"name": "jewelry", "amount": 1000, "categories": ["jewelry"]}
  ]
}
