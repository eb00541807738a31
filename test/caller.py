#!/usr/bin/env python3
"""Builds examples/corrections.stet in a project of its own, and checks that it reads books as $PROGRAM does."""
import json
import os
import re
import subprocess
import tempfile
from pathlib import Path

LIBRARY = Path(__file__).resolve().parent.parent
EXAMPLE = (LIBRARY / "examples/wholesaler.json").read_text()


def build_caller(work):
    project = work / "user"
    subprocess.check_call(["stet", "new", "user", "tool", "empty"], cwd=work)
    subprocess.check_call(["stet", "add", LIBRARY, "acme/reclaim"], cwd=project)
    source = (LIBRARY / "examples/corrections.stet").read_text()
    (project / "src/main.stet").write_text(source.replace("import reclaim", "import acme/reclaim"))
    subprocess.check_call(["stet", "build", "--dev", "-o", "caller"], cwd=project)
    return project / "caller"


def run(command, books):
    return subprocess.run(command, input=books, capture_output=True, text=True)


def check_slips(caller):
    assert "2026: -5280.00" in run([caller], EXAMPLE).stdout.splitlines()
    for right, wrong, named in [
        ('"treatment": "taxable"', '"treatment": "taxable", "tax_charge": 500', "tax_charge"),
        ('"sold"', '"sale"', '"purchases[2]": line 17'),
        ('"tax": 6000', '"tax": 6.000', "purchases[2].tax"),
    ]:
        result = run([caller], EXAMPLE.replace(right, wrong))
        assert (result.returncode, result.stdout) == (1, "") and named in result.stderr, (wrong, result)


def with_every_field():
    books = json.loads(EXAMPLE)
    forklift = books["purchases"][2]
    forklift["sold"]["tax_charged"] = 500
    forklift["booked"] = 2025
    forklift["tax_notes"] = [{"ref": "CN-1", "year": 2026, "tax": -1000}]
    return json.dumps(books)


# Each pattern, and what's put in its place.
CHANGES = [
    (r'"(\w+)":', [r'"\1x":', r'"extra": 1, "\1":', r'"\1": null, "\1":']),
    (r": (-?[\d.]+)", [r": \1.0", r": \1.000", r": \1e0", r': "\1"', r": -\1", ": null"]),
    (r': "(\w+)"', [r': "\1\\ud800"', ': "stock"', ": null"]),
    (r": \[[^][]*\]", [": null", ": []"]),
    (r"^", ["\ufeff"]),
    (r"$", [" x"]),
]


def changed_once(books):
    for pattern, replacements in CHANGES:
        for found in re.finditer(pattern, books):
            for replacement in replacements:
                yield books[: found.start()] + found.expand(replacement) + books[found.end() :]


def check_against_command(caller):
    """Both refuse the books, or both give the same corrections."""
    exit_codes = set()
    for books in changed_once(with_every_field()):
        command = run([os.environ["PROGRAM"], "-", "--json"], books)
        years = json.loads(command.stdout or "[]", parse_float=str)
        expected = "".join(f"{each['year']}: {each['correction']}\n" for each in years)
        result = run([caller], books)
        assert (result.returncode, result.stdout) == (command.returncode, expected), (command.stderr, books)
        exit_codes.add(result.returncode)
    assert exit_codes == {0, 1}


with tempfile.TemporaryDirectory() as work:
    caller = build_caller(Path(work))
    check_against_command(caller)
    check_slips(caller)
