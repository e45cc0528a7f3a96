{
  "days_per_year": 172,
  "option_years": 3,
  "option_days": 20,
  "credits_short_options": true,
  "waiver_days": 7,
  "consent_days": 7,
  "rights": {
    "arbitration": {"years": 3},
    "free_agency": {"years": 6},
    "refuse_outright": {"years": 3},
    "refuse_demotion": {"years": 5},
    "refuse_trade": {"years": 10},
    "refuse_trade_with_club": {"years": 5}
  },
  "clubs": ["Herons", "Owls", "Pilots"],
  "seasons": [
    {"first": "2015-04-05", "last": "2015-10-04"},
    {"first": "2016-04-03", "last": "2016-10-02"},
    {"first": "2017-04-02", "last": "2017-10-01"},
    {"first": "2018-03-29", "last": "2018-10-01"},
    {"first": "2019-03-28", "last": "2019-09-29"},
    {"first": "2020-03-26", "last": "2020-09-27"},
    {"first": "2021-04-01", "last": "2021-10-03"},
    {"first": "2022-04-07", "last": "2022-10-05"},
    {"first": "2023-03-30", "last": "2023-10-01"},
    {"first": "2024-03-28", "last": "2024-09-30"},
    {"first": "2025-03-27", "last": "2025-09-28"},
    {"first": "2026-03-26", "last": "2026-09-27"},
    {"first": "2027-03-25", "last": "2027-09-26"}
  ]
}
