#!/usr/bin/env python3
"""Builds examples/corrections.stet in a project of its own, and gives it books to read."""
import subprocess
import tempfile
from pathlib import Path

LIBRARY = Path(__file__).resolve().parent.parent
EXAMPLE = (LIBRARY / "examples/wholesaler.json").read_text()


def build_caller(work):
    project = work / "user"
    subprocess.check_call(["stet", "new", "user", "tool", "empty"], cwd=work)
    subprocess.check_call(["stet", "add", LIBRARY, "acme/reclaim"], cwd=project)
    source = (LIBRARY / "examples/corrections.stet").read_text()
    (project / "src/main.stet").write_text(source.replace("import reclaim", "import acme/reclaim"))
    subprocess.check_call(["stet", "build", "--dev", "-o", "caller"], cwd=project)
    return project / "caller"


def run(command, books):
    return subprocess.run(command, input=books, capture_output=True, text=True)


def check_slips(caller):
    assert "2026: -5280.00" in run([caller], EXAMPLE).stdout.splitlines()
    for right, wrong, named in [
        ('"treatment": "taxable"', '"treatment": "taxable", "tax_charge": 500', "tax_charge"),
        ('"sold"', '"sale"', "sale"),
        ('"tax": 6000', '"tax": 6.000', "purchases[2].tax"),
    ]:
        result = run([caller], EXAMPLE.replace(right, wrong))
        assert (result.returncode, result.stdout) == (1, "") and named in result.stderr, (wrong, result)


with tempfile.TemporaryDirectory() as work:
    caller = build_caller(Path(work))
    check_slips(caller)
