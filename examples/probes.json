{
  "license": {
    "products": {
      "probe": {
        "patent": {"percent": 5, "floor": 3},
        "know_how": {"percent": 2, "floor": 1}
      },
      "sensor": {
        "patent": {"percent": 4, "floor": 2},
        "know_how": {"percent": 1.5, "floor": 1.5}
      }
    },
    "deductible_percent": 50,
    "minimums": [{"from_year": 2024, "amount": 40000}, {"from_year": 2026, "amount": 60000}],
    "patents_count_where": "made_or_sold",
    "patent_terms": {
      "before_grant": "back_royalties",
      "reach_back": {"revocation": {"months": 12}}
    }
  },
  "patents": [
    {"id": "US-1", "country": "US", "products": ["probe", "sensor"],
     "filed_on": "2012-03-01", "expires_on": "2032-03-01",
     "history": [{"on": "2015-06-02", "status": "granted"}]},
    {"id": "US-2", "country": "US", "products": ["probe", "sensor"],
     "filed_on": "2014-09-15", "expires_on": "2034-09-15",
     "history": [{"on": "2017-01-10", "status": "granted"}]},
    {"id": "DE-1", "country": "DE", "products": ["probe"],
     "filed_on": "2013-02-20", "expires_on": "2033-02-20",
     "history": [{"on": "2018-05-09", "status": "granted"}]},
    {"id": "JP-1", "country": "JP", "products": ["sensor"],
     "filed_on": "2019-11-05", "expires_on": "2039-11-05"}
  ],
  "changes": [
    {"patent": "US-1", "on": "2025-01-15", "status": "lapsed"},
    {"patent": "US-2", "on": "2026-02-01", "status": {"narrowed_to_exclude": ["probe"]}},
    {"patent": "DE-1", "on": "2026-04-01", "status": "revoked"},
    {"patent": "JP-1", "on": "2026-08-20", "status": "granted"}
  ],
  "sales": [
    {"id": "24-1", "product": "probe", "made_in": "US", "sold_in": "DE", "sold_on": "2024-06-30", "net_sales": 1000000},
    {"id": "24-2", "product": "sensor", "made_in": "MX", "sold_in": "JP", "sold_on": "2024-06-30", "net_sales": 200000},
    {"id": "25-1", "product": "probe", "made_in": "US", "sold_in": "US", "sold_on": "2025-06-30", "net_sales": 900000, "paid_to_others": 50000},
    {"id": "25-2", "product": "probe", "made_in": "MX", "sold_in": "DE", "sold_on": "2025-06-30", "net_sales": 800000, "paid_to_others": 20000},
    {"id": "26-1", "product": "probe", "made_in": "US", "sold_in": "US", "sold_on": "2026-06-30", "net_sales": 1200000},
    {"id": "26-2", "product": "sensor", "made_in": "US", "sold_in": "US", "sold_on": "2026-06-30", "net_sales": 500000},
    {"id": "forecast-27", "product": "sensor", "made_in": "US", "sold_in": "US", "sold_on": "2027-06-30", "net_sales": 2000000},
    {"id": "forecast-28", "product": "probe", "made_in": "US", "sold_in": "US", "sold_on": "2028-06-30", "net_sales": 2500000},
    {"id": "forecast-29", "product": "sensor", "made_in": "US", "sold_in": "JP", "sold_on": "2029-06-30", "net_sales": 2500000}
  ],
  "paid_through": 2026
}
