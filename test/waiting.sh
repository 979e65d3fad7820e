#!/bin/sh
# Plans weeks in which a great many small orders can wait, and can't make up a plate between them.
. test/setup.sh

# Expects $1 orders of one sample each to run. A plate has 1,536 wells, and is worth running with
# 1,152 samples. Each week takes under a second, and over a minute if each order tries gathering all
# the others.
expect_scheduled() {
  expected="$1"
  shift
  week plates=9 panels=1 rows=32 columns=48 controls= plate_cost=300 well_cost=2 \
    due=2027-04-01 singles=1 "$@" > week.json
  timeout 20 "$PROGRAM" week.json --format csv > plan.csv
  test "$(grep -c ',single,' plan.csv)" = "$expected"
}

# The orders, the reagent and the cap are each one short in turn, and then are just enough.
expect_scheduled 0 orders=1151 reagent=1152 cap=1152
expect_scheduled 0 orders=1152 reagent=1151 cap=1152
expect_scheduled 0 orders=1152 reagent=1152 cap=1151
expect_scheduled 1152 orders=1152 reagent=1152 cap=1152
