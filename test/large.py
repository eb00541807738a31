#!/usr/bin/env python3
"""Runs the built program on large books, and checks its JSON against the rules."""
import json
import os
import random
import subprocess
import sys
import tempfile
from collections import Counter
from decimal import Decimal
from fractions import Fraction

PERIODS = {"equipment": 5, "building": 20, "monument": 9999}
RULES = {"rounding": {"places": 0, "direction": "up"}, "threshold": 10, "periods": PERIODS}
rng = random.Random(1)


def some_use():
    return rng.choice(["taxable", "exempt", "mixed", {"measured": rng.randint(0, 100)}])


def years_from(first, last):
    years = [
        {"year": year, "sales": {"taxable": rng.randint(0, 10**9), "exempt": rng.randint(0, 10**9)}}
        for year in range(first, last + 1)
    ]
    years[0]["estimate"] = 80
    return years


def many_purchases(count):
    purchases = []
    for number in range(count):
        year = rng.randint(2000, 2029)
        purchase = {"id": f"p{number}", "year": year, "tax": rng.randint(0, 10**6), "use": some_use()}
        if number % 10 == 0:
            last = rng.randint(year, 2029)
            purchase["asset"] = rng.choice(["equipment", "building"])
            purchase["use_changes"] = [{"year": rng.randint(year, last), "use": some_use()}]
            purchase["sold"] = {"year": last, "treatment": rng.choice(["taxable", "exempt"])}
        purchases.append(purchase)
    return {"rules": RULES, "years": years_from(2000, 2029), "purchases": purchases}


def longest_life():
    """Every year of the calendar, the longest period, the most tax, and a new use each year."""
    monument = {
        "id": "monument",
        "year": 0,
        "tax": (2**63 - 1) // 100,
        "use": "mixed",
        "asset": "monument",
        "use_changes": [{"year": year, "use": some_use()} for year in range(10000)],
    }
    return {"rules": RULES, "years": years_from(0, 9999), "purchases": [monument]}


def exact_amount(line, tax, period):
    """The formula for a line, from nothing but its own trace, and with no rounding."""
    change = Fraction(line["new_share"] - line["old_share"])
    if line["reason"] in ("yearly_use", "sale") and abs(change) <= RULES["threshold"]:
        return 0
    return tax * change / 100 * line["years"] / period


def check(books):
    with tempfile.NamedTemporaryFile("w", suffix=".json") as file:
        json.dump(books, file)
        file.flush()
        output = subprocess.check_output([os.environ["PROGRAM"], file.name, "--json"])

    purchases = {purchase["id"]: purchase for purchase in books["purchases"]}
    reclaimed, exact, sold = Counter(), Counter(), set()
    for year in json.loads(output, parse_float=Decimal):
        assert year["provisional"] + year["correction"] == sum(l["amount"] for l in year["lines"])
        for line in year["lines"]:
            name = line["purchase"]
            purchase = purchases[name]
            period = PERIODS.get(purchase.get("asset"), 1)
            reclaimed[name] += line["amount"]
            exact[name] += exact_amount(line, purchase["tax"], period)
            assert line["total"] == reclaimed[name], line
            assert -1 < 200 * (Fraction(line["total"]) - exact[name]) <= 1, line
            assert 0 <= reclaimed[name] <= purchase["tax"], line
            assert 0 <= year["year"] - purchase["year"] < period, line
            assert name not in sold, line
            if line["reason"] == "sale":
                sold.add(name)
    assert reclaimed.keys() == purchases.keys()


check(many_purchases(int(sys.argv[1]) if len(sys.argv) > 1 else 100_000))
check(longest_life())
