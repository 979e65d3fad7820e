#!/bin/sh
# Plans weeks in which many orders may be split, and the reagent runs out before most have a turn.
. test/setup.sh

# Expects at least $1 orders to run whole. The other arguments change the settings below. Each
# week takes a few seconds.
expect_whole() {
  expected="$1"
  shift
  week may_split=true plates=70 reagent=3000 orders=300 families=1 "$@" > week.json
  timeout 40 "$PROGRAM" week.json > plan.txt || { echo "no plan in time for: $*"; exit 1; }
  test "$(grep -cE '^o[0-9]+ +c .* p[01]$' plan.txt)" -ge "$expected"
}

expect_whole 116 due=2027-03-21 offspring=47

# Other sizes leave other gaps. With 64, one more order would fit, and each looks for company.
expect_whole 218 due=2027-03-21 offspring=24
expect_whole 102 due=2027-03-21 offspring=46..60
expect_whole 84 due=2027-03-21 offspring=64
expect_whole 40 due=2027-03-21 offspring=140

# An order that can't wait has every size of part tried, before it's deferred whole.
expect_whole 116 due=2027-03-04 offspring=47
expect_whole 2 due=2027-03-04 offspring=48 plates=1000 reagent=19000 orders=10 families=300
