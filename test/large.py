#!/usr/bin/env python3
"""Runs the built program on large books, and checks its JSON against the rules."""
import gc
import json
import os
import random
import subprocess
import sys
import tempfile
from collections import namedtuple
from itertools import accumulate

PERIODS = {"equipment": 5, "building": 20, "monument": 9999}
RULES = {"rounding": {"places": 0, "direction": "up"}, "threshold": 10, "periods": PERIODS}
TOTALS = {
    "provisional": ["provisional"],
    "correction": ["settlement", "yearly_use", "sale"],
    "amendments": ["late_invoice", "credit_note", "debit_note"],
}
rng = random.Random(1)


def some_use():
    return rng.choice(["taxable", "exempt", "mixed", {"measured": rng.randint(0, 100)}])


def years_from(first, last):
    years = [
        {"year": year, "sales": {"taxable": rng.randint(0, 10**9), "exempt": rng.randint(0, 10**9)}}
        for year in range(first, last + 1)
    ]
    years[0]["estimate"] = 80
    return years


def some_notes(purchase, last, count):
    """Valid notes, listed with their latest year first."""
    first = booked_year(purchase)
    notes, tax = [], purchase["tax"]
    for number, year in enumerate(sorted(rng.randint(first, last) for _ in range(count))):
        change = rng.randint(-min(tax, 10**6), 10**6) or 1
        notes.append({"ref": f"n{number}", "year": year, "tax": change})
        tax += change
    return sorted(notes, key=lambda note: -note["year"])


def many_purchases(count):
    purchases = []
    for number in range(count):
        year = rng.randint(2000, 2029)
        purchase = {"id": f"p{number}", "year": year, "tax": rng.randint(0, 10**6), "use": some_use()}
        if number % 10 == 0:
            last = rng.randint(year, 2029)
            purchase["asset"] = rng.choice(["equipment", "building"])
            purchase["use_changes"] = [{"year": rng.randint(year, last), "use": some_use()}]
            purchase["sold"] = {"year": last, "treatment": rng.choice(["taxable", "exempt"])}
            if purchase["sold"]["treatment"] == "taxable" and number % 40 != 0:
                purchase["sold"]["tax_charged"] = rng.randint(0, purchase["tax"] // 4)
        if number % 7 == 0:
            purchase["booked"] = rng.randint(year, 2029)
        if number % 3 == 0:
            purchase["tax_notes"] = some_notes(purchase, 2029, rng.randint(1, 3))
        purchases.append(purchase)
    return {"rules": RULES, "years": years_from(2000, 2029), "purchases": purchases}


def longest_life():
    """Every year of the calendar, the longest period, the most tax, and a new use each year."""
    monument = {
        "id": "monument",
        "year": 0,
        "tax": (2**63 - 1) // 100,
        "use": "mixed",
        "asset": "monument",
        "use_changes": [{"year": year, "use": some_use()} for year in range(10000)],
    }
    return {"rules": RULES, "years": years_from(0, 9999), "purchases": [monument]}


def most_notes():
    """The longest period, booked halfway through it, with 200,000 notes."""
    monument = {"id": "monument", "year": 0, "tax": 10**16, "use": "mixed", "asset": "monument"}
    monument["booked"] = 5000
    monument["tax_notes"] = some_notes(monument, 9999, 200_000)
    return {"rules": RULES, "years": years_from(0, 9999), "purchases": [monument]}


def most_notes_after_a_cap():
    """The same notes, on a monument that's sold with a cap soon after it's booked."""
    books = most_notes()
    books["purchases"][0]["use"] = {"measured": 50}
    books["purchases"][0]["sold"] = {"year": 5001, "treatment": "taxable", "tax_charged": 10**15}
    return books


def returns_of(books):
    """Amounts are read in cents, and shares in hundredths of a point, so that the sums are exact."""
    with tempfile.NamedTemporaryFile("w", suffix=".json") as file:
        json.dump(books, file)
        file.flush()
        output = subprocess.check_output([os.environ["PROGRAM"], file.name, "--json"])
    return json.loads(output, parse_float=lambda number: int(number.replace(".", "")))


def check_return(year):
    assert all(line["year"] == year["year"] for line in year["lines"])
    for total, reasons in TOTALS.items():
        assert year[total] == sum(line["amount"] for line in year["lines"] if line["reason"] in reasons)


def checked_histories(books):
    """Checks each year's return, and gives a list of lines for each purchase, in their order."""
    histories = {purchase["id"]: [] for purchase in books["purchases"]}
    for year in returns_of(books):
        check_return(year)
        for line in year["lines"]:
            histories[line["purchase"]].append(line)
    assert all(histories.values())
    return list(histories.values())


def period_of(purchase):
    return PERIODS.get(purchase.get("asset"), 1)


def booked_year(purchase):
    return purchase.get("booked") or purchase["year"]


def is_amendment(line):
    return line["reason"] in TOTALS["amendments"]


def is_note(line):
    return line["reason"] in ("credit_note", "debit_note")


def is_nearest(rounded, numerator, divisor):
    return -divisor < 2 * (rounded * divisor - numerator) <= divisor


def share_of(tax, shares, period):
    divisor = period * 10_000
    return (2 * tax * shares + divisor) // (2 * divisor)


def change_of_shares(line):
    """What a line adds to the sum of the period's shares, from nothing but its own trace."""
    change = line["new_share"] - line["old_share"]
    if line["reason"] in ("yearly_use", "sale") and abs(change) <= 100 * RULES["threshold"]:
        return 0
    return change * line["years"]


# Where a purchase stands after a line: its tax after the notes so far, the sum of its period's shares,
# and that sum without the sale.
Standing = namedtuple("Standing", "line tax shares unsold_shares")


def standings_of(purchase, lines, before_booking=None):
    """A late invoice's line doesn't show its exact shares, so it takes them from `before_booking`."""
    standings, tax, shares, unsold_shares = [], 100 * purchase["tax"], 0, 0
    for line in lines:
        if line["reason"] == "late_invoice":
            shares, unsold_shares = before_booking.shares, before_booking.unsold_shares
        elif is_note(line):
            tax += line["tax"]
        else:
            shares += change_of_shares(line)
            if line["reason"] != "sale":
                unsold_shares = shares
        standings.append(Standing(line, tax, shares, unsold_shares))
    return standings


def check_dates(purchase, lines):
    """No line comes before the booked year, and only an amendment after the period or the sale."""
    assert min(line["year"] for line in lines) >= booked_year(purchase), purchase["id"]
    adjustments = [line for line in lines if not is_amendment(line)]
    for line in adjustments:
        assert 0 <= line["year"] - purchase["year"] < period_of(purchase), line
        assert line["reason"] != "sale" or line is adjustments[-1], line


def check_notes(purchase, lines):
    """Each note has one line, by year and then as listed."""
    listed = [(note["year"], note["ref"], 100 * note["tax"]) for note in purchase.get("tax_notes", [])]
    shown = [(line["year"], line["ref"], line["tax"]) for line in lines if is_note(line)]
    assert shown == sorted(listed, key=lambda note: note[0]), purchase["id"]


def check_standing_shares(purchase, standings):
    for line, _, shares, _ in standings:
        assert not is_amendment(line) or is_nearest(line["new_share"], shares, period_of(purchase)), line


def check_sums(standings):
    """Each total is the sum of the amounts so far, and is between zero and the tax so far."""
    sums = accumulate(each.line["amount"] for each in standings)
    for (line, tax, _, _), reclaimed in zip(standings, sums):
        assert 0 <= line["total"] == reclaimed <= tax, line


def check_totals(purchase, standings):
    """Each total is the tax at the standing share, or the limit that the tax charged sets."""
    period, charged = period_of(purchase), purchase.get("sold", {}).get("tax_charged")
    for line, tax, shares, unsold_shares in standings:
        expected = share_of(tax, shares, period)
        if charged is not None:
            expected = min(expected, share_of(tax, unsold_shares, period) + 100 * charged)
            assert line["reason"] != "sale" or line["amount"] <= 100 * charged, line
        assert line["total"] == expected, line


def check_uncapped(purchase, standings):
    """A line gives its amount without the cap, just when that differs."""
    period = period_of(purchase)
    totals = [share_of(each.tax, each.shares, period) for each in standings]
    for (line, _, _, _), before, after in zip(standings, [0] + totals, totals):
        if line["amount"] == after - before:
            assert "uncapped" not in line, line
        else:
            assert line["uncapped"] == after - before, line


def check_history(purchase, standings):
    lines = [each.line for each in standings]
    check_dates(purchase, lines)
    check_notes(purchase, lines)
    check_standing_shares(purchase, standings)
    check_sums(standings)
    check_totals(purchase, standings)
    check_uncapped(purchase, standings)


def entered_on_time(purchase):
    corrected_tax = purchase["tax"] + sum(note["tax"] for note in purchase.get("tax_notes", []))
    return {**purchase, "tax": corrected_tax, "booked": None, "tax_notes": []}


def check_purchase(purchase, lines, on_time_lines):
    """Checks it as if it had been entered on time, and then as it is. Both have to end alike."""
    on_time = entered_on_time(purchase)
    on_time_standings = standings_of(on_time, on_time_lines)
    check_history(on_time, on_time_standings)

    missed = [each for each in on_time_standings if each.line["year"] < booked_year(purchase)]
    check_history(purchase, standings_of(purchase, lines, missed[-1] if missed else None))
    assert lines[-1]["total"] == on_time_lines[-1]["total"], purchase["id"]


def check(books):
    purchases = books["purchases"]
    on_time_books = {**books, "purchases": [entered_on_time(each) for each in purchases]}
    histories, on_time_histories = checked_histories(books), checked_histories(on_time_books)
    for purchase, lines, on_time_lines in zip(purchases, histories, on_time_histories):
        check_purchase(purchase, lines, on_time_lines)


gc.disable()  # Nothing here makes a cycle, and looking for them among so many lines takes seconds.
check(many_purchases(int(sys.argv[1]) if len(sys.argv) > 1 else 100_000))
check(longest_life())
check(most_notes())
check(most_notes_after_a_cap())
