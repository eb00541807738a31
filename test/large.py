#!/usr/bin/env python3
"""Runs the built program on large books, and checks its JSON against the rules."""
import json
import os
import random
import subprocess
import sys
import tempfile
from collections import Counter

PERIODS = {"equipment": 5, "building": 20, "monument": 9999}
RULES = {"rounding": {"places": 0, "direction": "up"}, "threshold": 10, "periods": PERIODS}
TOTALS = {
    "provisional": ["provisional"],
    "correction": ["settlement", "yearly_use", "sale"],
    "amendments": ["late_invoice", "credit_note", "debit_note"],
}
rng = random.Random(1)


def some_use():
    return rng.choice(["taxable", "exempt", "mixed", {"measured": rng.randint(0, 100)}])


def years_from(first, last):
    years = [
        {"year": year, "sales": {"taxable": rng.randint(0, 10**9), "exempt": rng.randint(0, 10**9)}}
        for year in range(first, last + 1)
    ]
    years[0]["estimate"] = 80
    return years


def some_notes(purchase, last, count):
    """Valid notes, listed with their latest year first."""
    first = purchase.get("booked", purchase["year"])
    notes, tax = [], purchase["tax"]
    for number, year in enumerate(sorted(rng.randint(first, last) for _ in range(count))):
        change = rng.randint(-min(tax, 10**6), 10**6) or 1
        notes.append({"ref": f"n{number}", "year": year, "tax": change})
        tax += change
    return sorted(notes, key=lambda note: -note["year"])


def many_purchases(count):
    purchases = []
    for number in range(count):
        year = rng.randint(2000, 2029)
        purchase = {"id": f"p{number}", "year": year, "tax": rng.randint(0, 10**6), "use": some_use()}
        if number % 10 == 0:
            last = rng.randint(year, 2029)
            purchase["asset"] = rng.choice(["equipment", "building"])
            purchase["use_changes"] = [{"year": rng.randint(year, last), "use": some_use()}]
            purchase["sold"] = {"year": last, "treatment": rng.choice(["taxable", "exempt"])}
            if purchase["sold"]["treatment"] == "taxable" and number % 40 != 0:
                purchase["sold"]["tax_charged"] = rng.randint(0, purchase["tax"] // 4)
        if number % 7 == 0:
            purchase["booked"] = rng.randint(year, 2029)
        if number % 3 == 0:
            purchase["tax_notes"] = some_notes(purchase, 2029, rng.randint(1, 3))
        purchases.append(purchase)
    return {"rules": RULES, "years": years_from(2000, 2029), "purchases": purchases}


def longest_life():
    """Every year of the calendar, the longest period, the most tax, and a new use each year."""
    monument = {
        "id": "monument",
        "year": 0,
        "tax": (2**63 - 1) // 100,
        "use": "mixed",
        "asset": "monument",
        "use_changes": [{"year": year, "use": some_use()} for year in range(10000)],
    }
    return {"rules": RULES, "years": years_from(0, 9999), "purchases": [monument]}


def most_notes():
    """The longest period, booked halfway through it, with 200,000 notes."""
    monument = {"id": "monument", "year": 0, "tax": 10**16, "use": "mixed", "asset": "monument"}
    monument["booked"] = 5000
    monument["tax_notes"] = some_notes(monument, 9999, 200_000)
    return {"rules": RULES, "years": years_from(0, 9999), "purchases": [monument]}


def most_notes_after_a_cap():
    """The same notes, on a monument that's sold with a cap soon after it's booked."""
    books = most_notes()
    books["purchases"][0]["use"] = {"measured": 50}
    books["purchases"][0]["sold"] = {"year": 5001, "treatment": "taxable", "tax_charged": 10**15}
    return books


def change_of_shares(line):
    """What a line adds to the sum of the period's shares, from nothing but its own trace."""
    change = line["new_share"] - line["old_share"]
    if line["reason"] in ("yearly_use", "sale") and abs(change) <= 100 * RULES["threshold"]:
        return 0
    return change * line["years"]


def is_nearest(rounded, numerator, divisor):
    return -divisor < 2 * (rounded * divisor - numerator) <= divisor


def share_of(tax, shares, period):
    divisor = period * 10_000
    return (2 * tax * shares + divisor) // (2 * divisor)


def returns_of(books):
    """Amounts are read in cents, and shares in hundredths of a point, so that the sums are exact."""
    with tempfile.NamedTemporaryFile("w", suffix=".json") as file:
        json.dump(books, file)
        file.flush()
        output = subprocess.check_output([os.environ["PROGRAM"], file.name, "--json"])
    return json.loads(output, parse_float=lambda number: int(number.replace(".", "")))


def check(books):
    """Checks the books as if all had been on time, and then as they are."""
    on_time = [
        {**each, "tax": corrected_tax(each), "booked": None, "tax_notes": []} for each in books["purchases"]
    ]
    last_totals, missed = check_lines({**books, "purchases": on_time}, {}, books)
    if any("booked" in each or "tax_notes" in each for each in books["purchases"]):
        assert check_lines(books, missed, books)[0] == last_totals


def corrected_tax(purchase):
    return purchase["tax"] + sum(note["tax"] for note in purchase.get("tax_notes", []))


def check_lines(books, missed, real_books):
    """Returns each purchase's last total, and its shares at the end of the year before it's really booked.

    `shares` is the sum of a period's shares, and `unsold` is that sum without the sale.
    """
    purchases = {purchase["id"]: purchase for purchase in books["purchases"]}
    booked = {each["id"]: each.get("booked", each["year"]) for each in real_books["purchases"]}
    tax = {name: 100 * purchase["tax"] for name, purchase in purchases.items()}
    reclaimed, shares, before_booking, sold, notes = Counter(), Counter(), {}, set(), {}
    unsold, without_cap = Counter(), Counter()
    for year in returns_of(books):
        for total, reasons in TOTALS.items():
            assert year[total] == sum(l["amount"] for l in year["lines"] if l["reason"] in reasons)
        for line in year["lines"]:
            name, reason = line["purchase"], line["reason"]
            purchase = purchases[name]
            period = PERIODS.get(purchase.get("asset"), 1)
            assert year["year"] >= (purchase.get("booked") or purchase["year"]), line
            if reason in TOTALS["amendments"]:
                if reason == "late_invoice":
                    shares[name], unsold[name] = missed[name]
                else:
                    tax[name] += line["tax"]
                    notes.setdefault(name, []).append((line["year"], line["ref"], line["tax"]))
                assert is_nearest(line["new_share"], shares[name], period), line
            else:
                shares[name] += change_of_shares(line)
                if reason != "sale":
                    unsold[name] = shares[name]
                assert 0 <= year["year"] - purchase["year"] < period, line
                assert name not in sold, line
            reclaimed[name] += line["amount"]
            assert line["total"] == reclaimed[name], line
            expected = in_full = share_of(tax[name], shares[name], period)
            charged = purchase.get("sold", {}).get("tax_charged")
            if charged is not None:
                expected = min(in_full, share_of(tax[name], unsold[name], period) + 100 * charged)
                assert reason != "sale" or line["amount"] <= 100 * charged, line
            assert line["total"] == expected, line
            usual, without_cap[name] = in_full - without_cap[name], in_full
            if line["amount"] != usual:
                assert line["uncapped"] == usual, line
            else:
                assert "uncapped" not in line, line
            assert 0 <= reclaimed[name] <= tax[name], line
            if reason == "sale":
                sold.add(name)
            if year["year"] < booked[name]:
                before_booking[name] = shares[name], unsold[name]
    assert reclaimed.keys() == purchases.keys()
    for name, purchase in purchases.items():
        listed = [(note["year"], note["ref"], 100 * note["tax"]) for note in purchase.get("tax_notes", [])]
        assert notes.get(name, []) == sorted(listed, key=lambda note: note[0])
    return dict(reclaimed), before_booking


check(many_purchases(int(sys.argv[1]) if len(sys.argv) > 1 else 100_000))
check(longest_life())
check(most_notes())
check(most_notes_after_a_cap())
