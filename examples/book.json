{
  "indexes": {
    "cheddar": [
      {"published": "2026-01-01", "levels": {"2025-11-01": 1.78, "2025-12-01": 1.82}},
      {"published": "2026-02-01", "levels": {"2026-01-01": 1.80}},
      {"published": "2026-03-01", "levels": {"2026-02-01": 2.16}},
      {"published": "2026-04-01", "levels": {"2026-03-01": 1.80}},
      {"published": "2026-05-12", "levels": {"2026-01-01": 1.888}},
      {"published": "2026-08-03", "levels": {"2026-02-01": 1.50}}
    ],
    "soy-oil": [
      {"published": "2026-01-01", "levels": {"2025-12-01": 250}},
      {"published": "2026-02-01", "levels": {"2026-01-01": 245}}
    ],
    "vegetable-oil": [
      {"published": "2026-04-20", "levels": {"2026-01-01": 100, "2026-02-01": 96, "2026-03-01": 85}}
    ]
  },
  "contracts": [
    {
      "id": "cheese-2026",
      "supplier": "Valley Dairy",
      "index": "cheddar",
      "cutoff": "2026-06-30",
      "formula": {
        "start": "2026-01-01",
        "opening_price": 2.50,
        "schedule": {"unit": "month", "average_over": 2},
        "steps": {"min_move": {"percent": 2}, "max_rise": {"percent": 4}, "max_fall": {"percent": 4}}
      },
      "deliveries": [
        {"id": "V-101", "date": "2026-01-14", "quantity": 1200, "charged": 3000.00},
        {"id": "V-102", "date": "2026-02-11", "quantity": 1150.5, "charged": 2876.25},
        {"id": "V-103", "date": "2026-03-11", "quantity": 1300, "charged": 3380.00},
        {"id": "V-104", "date": "2026-04-15", "quantity": 1250, "charged": 3380.00}
      ]
    },
    {
      "id": "oil-2026",
      "supplier": "Prairie Mills",
      "index": "soy-oil",
      "replacements": [{"index": "vegetable-oil", "overlap": "2026-01-01"}],
      "cutoff": "2026-06-30",
      "formula": {
        "start": "2026-01-01",
        "opening_price": 40,
        "schedule": {"unit": "month"},
        "steps": {"min_move": {"amount": 1}, "max_rise": {"amount": 3}, "max_fall": {"amount": 3}}
      },
      "deliveries": [
        {"id": "P-7", "date": "2026-02-03", "quantity": 80, "charged": 3200.00},
        {"id": "P-8", "date": "2026-03-03", "quantity": 75, "charged": 3000.00, "adjustments": [-100.00]},
        {"id": "P-9", "date": "2026-04-07", "quantity": 90, "charged": 3600.00}
      ]
    }
  ]
}
