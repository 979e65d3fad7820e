#!/bin/sh
# Runs the built program, $PROGRAM, on the example week.
. test/setup.sh

example="$project/examples/week.json"

"$PROGRAM" "$example" > plan
grep -q '^Results on 2027-03-01: 3 plates' plan
grep -q '^V-17 (rerun) .* rust-genes$' plan

code=0
echo '{}' | "$PROGRAM" 2> complaint || code=$?
test "$code" = 1
grep -q 'results_date' complaint

# Writing to /dev/full fails as it would on a full disk. Not every system has it.
if [ -c /dev/full ]; then
  code=0
  "$PROGRAM" "$example" > /dev/full 2> complaint || code=$?
  test "$code" = 3
  grep -q '^wells: the output is incomplete' complaint
fi
