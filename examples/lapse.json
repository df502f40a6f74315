{
  "license": {
    "products": {
      "probe": {"patent": {"percent": 5, "floor": 3}, "know_how": {"percent": 2, "floor": 1}}
    },
    "minimums": [{"from_year": 2026, "amount": 15000}]
  },
  "patents": [
    {"id": "US-1", "country": "US", "products": ["probe"],
     "filed_on": "2015-01-01", "expires_on": "2035-01-01",
     "history": [{"on": "2018-01-01", "status": "granted"}]}
  ],
  "changes": [{"patent": "US-1", "on": "2026-01-01", "status": "lapsed"}],
  "sales": [
    {"id": "sold-26", "product": "probe", "made_in": "US", "sold_in": "US",
     "sold_on": "2026-06-30", "net_sales": 1000000},
    {"id": "forecast-27", "product": "probe", "made_in": "US", "sold_in": "US",
     "sold_on": "2027-06-30", "net_sales": 2000000}
  ],
  "paid_through": 2026
}
