{
  "first_month": "2027-04",
  "last_month": "2029-03",
  "fiscal_year_starts": 4,
  "caps": [
    {"fiscal_year": 2028, "amount": 30000},
    {"fiscal_year": 2029, "amount": 24000},
    {"fiscal_year": 2030, "amount": 0}
  ],
  "scenarios": [
    {"name": "steady", "probability": 0.7},
    {"name": "growth", "probability": 0.3}
  ],
  "services": [
    {
      "name": "portal",
      "hourly_rate": 0.192,
      "offers": [
        {"name": "1-year", "term_months": 12, "monthly": 88.33},
        {"name": "2-year", "term_months": 24, "upfront": 840, "monthly": 35.04}
      ],
      "commitments": [
        {"name": "2025 order", "servers": 4, "start": "2025-10", "term_months": 24, "monthly": 79.50}
      ]
    },
    {
      "name": "archive",
      "hourly_rate": 0.34,
      "retires": "2028-06",
      "offers": [
        {"name": "1-year", "term_months": 12, "upfront": 1751},
        {"name": "2-year", "term_months": 24, "upfront": 2800}
      ]
    }
  ]
}
