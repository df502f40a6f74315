{
  "license": {
    "products": {
      "probe": {
        "patent": {"percent": 5, "floor": 5},
        "know_how": {"percent": 2, "floor": 2}
      }
    },
    "minimums": [{"from_year": 2025, "amount": 90000}],
    "payments": "quarterly"
  },
  "patents": [
    {"id": "US-1", "country": "US", "products": ["probe"],
     "filed_on": "2015-01-01", "expires_on": "2035-01-01",
     "history": [{"on": "2018-01-01", "status": "granted"}]}
  ],
  "changes": [{"patent": "US-1", "on": "2026-01-01", "status": "lapsed"}],
  "sales": [
    {"id": "26-Q1", "product": "probe", "made_in": "US", "sold_in": "US", "sold_on": "2026-03-31", "net_sales": 1000000},
    {"id": "26-Q2", "product": "probe", "made_in": "US", "sold_in": "US", "sold_on": "2026-06-30", "net_sales": 1000000},
    {"id": "26-Q3", "product": "probe", "made_in": "US", "sold_in": "US", "sold_on": "2026-09-30", "net_sales": 1000000},
    {"id": "26-Q4", "product": "probe", "made_in": "US", "sold_in": "US", "sold_on": "2026-12-31", "net_sales": 1000000},
    {"id": "27-Q1", "product": "probe", "made_in": "US", "sold_in": "US", "sold_on": "2027-03-31", "net_sales": 1500000},
    {"id": "27-Q2", "product": "probe", "made_in": "US", "sold_in": "US", "sold_on": "2027-06-30", "net_sales": 1500000},
    {"id": "27-Q3", "product": "probe", "made_in": "US", "sold_in": "US", "sold_on": "2027-09-30", "net_sales": 1500000},
    {"id": "27-Q4", "product": "probe", "made_in": "US", "sold_in": "US", "sold_on": "2027-12-31", "net_sales": 1500000}
  ],
  "paid_through": "2026-06-30"
}
