#!/bin/sh
# Cuts orders of 20,000 samples with the built program, $PROGRAM, and carries them forward.
. test/setup.sh

# Expects $1 offspring to run, in a week whose one order may be split. Each takes a second or two,
# and far longer if every size of part is tried.
expect_offspring() {
  expected="$1"
  shift
  week may_split=true "$@" > week.json
  timeout 60 "$PROGRAM" week.json --format csv > plan.csv
  test "$(grep -c ',offspring,' plan.csv)" = "$expected"
}

# A plate holds 92 of one family's offspring, or 31 families of one.
expect_offspring 18400 families=1 offspring=19998 due=2027-03-04 plates=200
expect_offspring 6200 families=6667 offspring=1 due=2027-06-01 plates=200

# Only the first plate can be completely filled, since the others have repeated parents.
expect_offspring 92 families=1 offspring=19998 due=2027-06-01 plates=200 fill=100

# Families of just over half a plate are the slowest to pack when the reagent is short.
expect_offspring 17538 families=400 offspring=48 due=2027-06-01 plates=1000 reagent=19000

# Week after week, every offspring runs once, on the same panel.
week may_split=true families=200 offspring=98 due=2027-03-04 plates=50 > week.json
: > all.csv
for _ in 1 2 3 4 5; do
  "$PROGRAM" week.json --format csv | grep ',offspring,' >> all.csv
  "$PROGRAM" week.json --format next > next.json
  mv next.json week.json
done
grep -q '"orders": \[\]' week.json
test "$(wc -l < all.csv)" -eq 19600
test "$(cut -d, -f6 all.csv | sort -u | wc -l)" -eq 19600
test "$(cut -d, -f2 all.csv | sort -u | wc -l)" -eq 1
