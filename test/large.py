#!/usr/bin/env python3
# Runs the built program on a large license: 200,000 sales under 200 patents that all lapse.
import json
import os
import subprocess
import tempfile

SALES = 200_000
COUNTRIES = ["US", "DE", "JP", "CN", "GB", "FR", "KR", "IN", "BR", "CA"]
PRODUCTS = [f"product-{n}" for n in range(20)]
RATES = {"patent": {"percent": 5, "floor": 3}, "know_how": {"percent": 2, "floor": 1}}

patents = [
    {"id": f"P{n}", "country": COUNTRIES[n % 10], "products": PRODUCTS,
     "filed_on": "2005-01-01", "expires_on": "2030-01-01",
     "history": [{"on": "2006-01-01", "status": "granted"}]}
    for n in range(200)
]
sales = [
    {"id": f"S{n}", "product": PRODUCTS[n // 7 % 20], "made_in": COUNTRIES[n // 3 % 10],
     "sold_in": COUNTRIES[n // 11 % 10], "sold_on": f"{2010 + n % 20}-06-01", "net_sales": 100,
     "paid_to_others": 8}
    for n in range(SALES)
]


def report_for(paid_through, rates=RATES, **terms):
    with tempfile.NamedTemporaryFile("w") as file:
        json.dump({
            "license": {"products": {product: rates for product in PRODUCTS}, **terms},
            "patents": patents,
            "changes": [{"patent": p["id"], "on": "2020-01-01", "status": "lapsed"}
                        for p in patents],
            "sales": sales,
            "paid_through": paid_through,
        }, file)
        file.flush()
        return subprocess.run([os.environ["PROGRAM"], "--sales", file.name],
                              check=True, capture_output=True, text=True).stdout


# A quarter of the sales were overbilled by 3 each, and another quarter will each earn 2.
report = report_for(2024, payments="yearly")
assert f"Difference: {SALES // 4 * 3:,}.00 overpaid\n" in report
assert report.endswith(f"Unused credit: {SALES // 4:,}.00\n")
assert report.count("(know-how)") == SALES // 2

# By the quarter, 2024's share of the difference is an excess instead, and as much credit is left.
report = report_for("2024-06-30", payments="quarterly")
assert f"Difference: {SALES // 5 * 3:,}.00 overpaid\n" in report
assert f"2024 so far: {SALES // 20 * 3:,}.00 overpaid\n" in report
assert report.endswith(f"Unused credit: {SALES // 4:,}.00\n")

# Deducting half of the 8 leaves 1 under a patent. The lapses mustn't raise that to know-how's 2.
low_floor = {**RATES, "patent": {"percent": 5, "floor": 1}}
report = report_for(2024, low_floor, deductible_percent=50, know_how_deductible_percent=0)
assert "Difference: none\n" in report
assert report.count("(know-how)") == SALES // 2
