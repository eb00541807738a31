{
  "rules": {
    "rounding": {"places": 0, "direction": "up"},
    "threshold": 10,
    "periods": {"equipment": 5, "building": 10}
  },
  "years": [
    {"year": 2024, "estimate": 80, "sales": {"taxable": 695000, "exempt": 305000}},
    {"year": 2025, "sales": {"taxable": 550000, "exempt": 450000}},
    {"year": 2026, "sales": {"taxable": 780000, "exempt": 220000}},
    {"year": 2027}
  ],
  "purchases": [
    {"id": "stock", "year": 2024, "tax": 42000, "use": "taxable"},
    {"id": "audit", "year": 2024, "tax": 1250.50, "use": "mixed"},
    {"id": "forklift", "year": 2024, "tax": 6000, "use": "mixed", "asset": "equipment",
     "sold": {"year": 2026, "treatment": "taxable"}},
    {"id": "warehouse", "year": 2024, "tax": 200000, "use": {"measured": 90}, "asset": "building",
     "use_changes": [{"year": 2026, "use": {"measured": 60}}]},
    {"id": "software", "year": 2027, "tax": 900, "use": "mixed"}
  ]
}
