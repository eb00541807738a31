#!/usr/bin/env python3
"""Adds the library to a new project, as its users do, and runs the two example programs there.

One of them reads books from JSON, and has to accept and refuse the same books as $PROGRAM.
"""
import json
import os
import re
import subprocess
import tempfile
from pathlib import Path

LIBRARY = Path(__file__).resolve().parent.parent
EXAMPLE = (LIBRARY / "examples/wholesaler.json").read_text()


def new_project(work):
    project = work / "user"
    subprocess.check_call(["stet", "new", "user", "tool", "empty"], cwd=work)
    subprocess.check_call(["stet", "add", LIBRARY, "acme/reclaim"], cwd=project)
    return project


def build_example(project, name):
    """Makes the example the project's main file, and returns the built program."""
    source = (LIBRARY / f"examples/{name}.stet").read_text()
    (project / "src/main.stet").write_text(source.replace("import reclaim", "import acme/reclaim"))
    subprocess.check_call(["stet", "build", "--dev", "-o", name], cwd=project)
    return project / name


def check_van(van):
    assert subprocess.check_output([van], text=True) == (
        "2024: -500.00\n"
        "  van provisional 4000.00\n"
        "  van settlement -500.00\n"
        "2025: 700.00\n"
        "  van yearly_use -200.00\n"
        "  van sale 900.00\n"
    )


def run(command, books):
    return subprocess.run(command, input=books, capture_output=True, text=True)


def check_slips(caller):
    assert "2026: -5280.00" in run([caller], EXAMPLE).stdout.splitlines()
    for right, wrong, named in [
        ('"treatment": "taxable"', '"treatment": "taxable", "tax_charge": 500', "tax_charge"),
        ('"sold"', '"sale"', '"purchases[2]": line 17'),
        ('"tax": 6000', '"tax": 6.000', "purchases[2].tax"),
    ]:
        result = run([caller], EXAMPLE.replace(right, wrong))
        assert (result.returncode, result.stdout) == (1, "") and named in result.stderr, (wrong, result)


def with_every_field():
    books = json.loads(EXAMPLE)
    forklift = books["purchases"][2]
    forklift["sold"]["tax_charged"] = 500
    forklift["booked"] = 2025
    forklift["tax_notes"] = [{"ref": "CN-1", "year": 2026, "tax": -1000}]
    return json.dumps(books)


# Each pattern, and what's put in its place.
CHANGES = [
    (r'"(\w+)":', [r'"\1x":', r'"extra": 1, "\1":', r'"\1": null, "\1":']),
    (r": (-?[\d.]+)", [r": \1.0", r": \1.000", r": \1e0", r': "\1"', r": -\1", ": null"]),
    (r': "(\w+)"', [r': "\1\\ud800"', ': "stock"', ": null"]),
    (r": \[[^][]*\]", [": null", ": []"]),
    (r"^", ["\ufeff"]),
    (r"$", [" x"]),
]


def changed_once(books):
    for pattern, replacements in CHANGES:
        for found in re.finditer(pattern, books):
            for replacement in replacements:
                yield books[: found.start()] + found.expand(replacement) + books[found.end() :]


def check_against_command(caller):
    """Both refuse the books, or both give the same corrections."""
    exit_codes = set()
    for books in changed_once(with_every_field()):
        command = run([os.environ["PROGRAM"], "-", "--json"], books)
        years = json.loads(command.stdout or "[]", parse_float=str)
        expected = "".join(f"{each['year']}: {each['correction']}\n" for each in years)
        result = run([caller], books)
        assert (result.returncode, result.stdout) == (command.returncode, expected), (command.stderr, books)
        exit_codes.add(result.returncode)
    assert exit_codes == {0, 1}


with tempfile.TemporaryDirectory() as work:
    project = new_project(Path(work))
    check_van(build_example(project, "van"))
    caller = build_example(project, "corrections")
    check_against_command(caller)
    check_slips(caller)
