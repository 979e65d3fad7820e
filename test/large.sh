#!/bin/sh
# Plans weeks far larger than a real lab's with the built program, $PROGRAM, and counts the wells.
. test/setup.sh

# Each order has one family, and a choice of two of the six panels. There are as many plates and as
# much reagent as a request may give.
roomy_week() {
  week plates=72057594037927936 reagent=72057594037927936 panels=6 \
    plate_cost=300 plate_cost_step=1 well_cost=2.25 families=1 "$@"
}

# A thousand orders, with no minimum fill, so that every offspring gets a well.
roomy_week orders=1000 offspring=200..1 fill=0 > many.json
"$PROGRAM" many.json --format csv > many.csv
test "$(grep -c ',offspring,' many.csv)" = 100500

# Reruns don't raise the bill for the other 900 orders, which is at most what a week of just those
# costs.
roomy_week orders=1000 offspring=200..1 fill=0 rerun_every=10 > reruns.json
grep -v is_rerun reruns.json > no_reruns.json
cents_billed() {
  "$PROGRAM" "$1" --format json | sed -E 's/.*"customer":"c","total":([0-9]+)\.([0-9]+).*/\1\2/'
}
test "$(grep -c '"id"' no_reruns.json)" = 900
test "$(cents_billed reruns.json)" -le "$(cents_billed no_reruns.json)"

# One family that spans 1,087 plates, each of which has both parents.
roomy_week offspring=100000 > family.json
"$PROGRAM" family.json --format csv > family.csv
test "$(grep -c ',parent,' family.csv)" = 2174

# Tiny orders that can seldom reach the minimum fill make the longest search for company.
roomy_week orders=1000 offspring=4..1 fill=100 > tiny.json
"$PROGRAM" tiny.json > tiny.txt
grep -q 'fuller plate' tiny.txt
if grep -q MISSED tiny.txt; then exit 1; fi
