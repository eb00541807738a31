#!/bin/sh
# Adds the library to a new project, as its users do, and runs the example there.
set -e
library="$(cd "$(dirname "$0")/.." && pwd)"
work="$(mktemp -d)"
trap 'rm -rf "$work"' EXIT
cd "$work"

stet new user tool empty
cd user
stet add "$library" acme/reclaim
sed 's|^import reclaim|import acme/reclaim|' "$library/examples/van.stet" > src/main.stet
stet run > out

diff - out <<'END'
2024: -500.00
  van provisional 4000.00
  van settlement -500.00
2025: 700.00
  van yearly_use -200.00
  van sale 900.00
END
