{
  "threshold": "49%",
  "final_owners": ["Ann", "Cy"],
  "companies": [
    { "name": "Mill", "shares": { "Ann": 100 } },
    { "name": "Shop", "shares": { "Ann": 100 } }
  ],
  "results": [
    { "company": "Mill", "year": 2021, "income": -100000 },
    { "company": "Shop", "year": 2022, "income": 100000 }
  ],
  "group_transfers": [{ "year": 2022, "giver": "Mill", "taker": "Shop", "amount": 100000 }]
}
