{
  "threshold": "49%",
  "final_owners": ["Ann", "Ben", "Cy"],
  "companies": [{ "name": "Mill", "shares": { "Ann": 60, "Ben": 40 } }],
  "results": [
    { "company": "Mill", "year": 2021, "income": -100000 },
    { "company": "Mill", "year": 2022, "income": 30000 },
    { "company": "Mill", "year": 2024, "income": -20000 }
  ],
  "sales": [
    { "date": "2023-07-01", "company": "Mill", "seller": "Ann", "buyer": "Cy", "shares": 60 }
  ]
}
