{
  "year": "2026-27",
  "calendar": {
    "first_day": "2026-08-31",
    "last_day": "2027-06-11",
    "holidays": ["2026-09-07", "2026-11-26", "2026-11-27", "2027-01-18", "2027-05-31"]
  },
  "rates": {"daily": 120.00, "long_term": 165.00, "long_term_days": 5},
  "periods": [
    {"name": "september", "last_day": "2026-09-30", "cutoff": "2026-10-02T17:00:00-04:00"},
    {"name": "rest", "last_day": "2027-06-30", "cutoff": "2099-07-02T17:00:00-04:00"}
  ]
}
