#!/bin/sh
# Runs the built program, $PROGRAM, on the example.
set -e
example="$(cd "$(dirname "$0")/.." && pwd)/examples/wholesaler"
work="$(mktemp -d)"
trap 'rm -rf "$work"' EXIT
cd "$work"

"$PROGRAM" "$example.json" > out
diff "$example.txt" out

"$PROGRAM" "$example.json" --json > out
grep -qF '"correction":-5280.00' out

code=0
echo '{}' | "$PROGRAM" - > out 2> err || code=$?
test "$code" = 1
test ! -s out
grep -qF 'rules' err

# Output that's lost mustn't look like a finished return.
if [ -w /dev/full ]; then
  code=0
  "$PROGRAM" "$example.json" > /dev/full 2> err || code=$?
  test "$code" = 3
  grep -qF 'the output is incomplete' err
fi
