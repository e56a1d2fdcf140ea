#!/bin/sh
# Has the built program, $PROGRAM, print the example's statement to an output that's full.
set -eu

if [ ! -w /dev/full ]; then
  echo "this machine has no /dev/full" > "$SKIP_FILE"
  exit 0
fi

example=$(dirname "$0")/../example
status=0
"$PROGRAM" "$example/tables.json" "$example/policy.json" "$example/items.csv" \
  > /dev/full 2> error.txt || status=$?
test "$status" = 3
grep -q '^flood: the output is incomplete: ' error.txt
