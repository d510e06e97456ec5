{
  "threshold": "49%",
  "final_owners": ["Ann", "Ben", "Cy"],
  "companies": [{ "name": "Mill", "shares": { "Ann": 100 } }],
  "results": [{ "company": "Mill", "year": 2021, "income": -100000 }],
  "sales": [
    { "date": "2022-01-10", "company": "Mill", "seller": "Ann", "buyer": "Ben", "shares": 20 },
    { "date": "2023-05-01", "company": "Mill", "seller": "Ann", "buyer": "Cy", "shares": 30 },
    { "date": "2024-06-01", "company": "Mill", "seller": "Ann", "buyer": "Ben", "shares": 3 }
  ],
  "share_splits": [
    { "date": "2024-01-01", "company": "Mill", "old_shares": 5, "new_shares": 1 },
    { "date": "2022-03-01", "company": "Mill", "old_shares": 2, "new_shares": 3 }
  ]
}
