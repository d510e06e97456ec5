{
  "threshold": "49%",
  "split_years": true,
  "final_owners": ["Ann", "Ben", "Cy"],
  "companies": [{ "name": "Mill", "shares": { "Ann": 100 } }],
  "results": [
    { "company": "Mill", "year": 2021, "income": -365000 },
    { "company": "Mill", "year": 2022, "income": 100000 }
  ],
  "sales": [
    { "date": "2021-07-01", "company": "Mill", "seller": "Ann", "buyer": "Ben", "shares": 100 }
  ]
}
