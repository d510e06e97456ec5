{
  "threshold": "49%",
  "split_years": true,
  "final_owners": ["Ann", "Ben"],
  "companies": [{ "name": "Mill", "shares": { "Ann": 100 } }],
  "results": [
    { "company": "Mill", "year": 2021, "income": -400000 },
    { "company": "Mill", "year": 2022, "income": 365000 }
  ],
  "sales": [
    { "date": "2022-12-31", "company": "Mill", "seller": "Ann", "buyer": "Ben", "shares": 100 }
  ]
}
