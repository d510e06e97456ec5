{
  "threshold": "49%",
  "group_threshold": "66%",
  "final_owners": ["Ann", "Ben", "Cy", "Di"],
  "companies": [
    { "name": "Holdings", "shares": { "Ann": 200, "Ben": 100 } },
    { "name": "Mill", "shares": { "Holdings": 90, "Cy": 10 } },
    { "name": "Shop", "shares": { "Holdings": 100 } }
  ],
  "results": [
    { "company": "Mill", "year": 2021, "income": -100000 },
    { "company": "Mill", "year": 2022, "income": 30000 },
    { "company": "Mill", "year": 2023, "income": -50000 },
    { "company": "Mill", "year": 2025, "income": 12000.50 },
    { "company": "Shop", "year": 2022, "income": 25000 }
  ],
  "sales": [
    { "date": "2022-07-01", "company": "Holdings", "seller": "Ann", "buyer": "Di", "shares": 100 },
    { "date": "2024-03-15", "company": "Holdings", "seller": "Ben", "buyer": "Di", "shares": 80 },
    { "date": "2024-09-01", "company": "Holdings", "seller": "Di", "buyer": "Ben", "shares": 80 }
  ],
  "group_transfers": [
    { "year": 2022, "giver": "Mill", "taker": "Shop", "amount": 40000 }
  ]
}
