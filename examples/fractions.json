{
  "threshold": "49%",
  "final_owners": ["Ann", "Ben", "Cy"],
  "companies": [{ "name": "Mill", "shares": { "Ann": 15, "Ben": 5 } }],
  "results": [{ "company": "Mill", "year": 2021, "income": -100000 }],
  "share_splits": [
    { "date": "2022-01-01", "company": "Mill", "old_shares": 10, "new_shares": 1 },
    { "date": "2022-07-01", "company": "Mill", "old_shares": 1, "new_shares": 10 },
    { "date": "2022-07-02", "company": "Mill", "old_shares": 10, "new_shares": 1 }
  ],
  "sales": [
    { "deal": "Takeover", "date": "2022-07-01", "company": "Mill", "seller": "Ann", "buyer": "Cy", "shares": 15 },
    { "deal": "Takeover", "date": "2022-07-01", "company": "Mill", "seller": "Ben", "buyer": "Cy", "shares": 5 }
  ]
}
