{
  "threshold": "75%",
  "final_owners": ["Ann", "Ben", "Cy", "Di"],
  "companies": [{ "name": "Mill", "shares": { "Ann": 30, "Ben": 30, "Cy": 40 } }],
  "results": [{ "company": "Mill", "year": 2021, "income": -100000 }],
  "sales": [
    { "deal": "Takeover", "date": "2022-07-01", "company": "Mill", "seller": "Ann", "buyer": "Di", "shares": 30 },
    { "deal": "Takeover", "date": "2022-07-01", "company": "Mill", "seller": "Ben", "buyer": "Di", "shares": 30 }
  ]
}
