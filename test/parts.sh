#!/bin/sh
# Cuts orders of 20,000 samples with the built program, $PROGRAM, and carries them forward.
set -e

# A package's scripts start in the project's folder, so this one's files go elsewhere.
scratch="$(mktemp -d)"
trap 'rm -rf "$scratch"' EXIT
cd "$scratch"

# Prints a week with one order that may be split, which has $1 families of $2 offspring and is due
# on $3. There are $4 plates, and two panels that each have reagent for $5 wells and a minimum fill
# of $6 percent.
week() {
  awk -v families="$1" -v size="$2" -v due="$3" -v plates="$4" -v reagent="$5" -v fill="$6" 'BEGIN {
    printf "{\"results_date\":\"2027-03-01\",\"max_plates\":%d,\"panels\":[", plates
    for (p = 0; p < 2; p++) {
      printf "%s{\"name\":\"p%d\",\"controls\":[\"A1\",\"H12\"],", p ? "," : "", p
      printf "\"reagent_wells\":%d,\"plate_cost\":400,\"well_cost\":3,", reagent
      printf "\"min_fill_percent\":%d}", fill
    }
    printf "],\"customers\":[{\"name\":\"c\"}],\"orders\":[{\"id\":\"B\",\"customer\":\"c\","
    printf "\"panels\":[\"p0\",\"p1\"],\"deadline\":\"%s\",\"may_split\":true,\"families\":[", due
    for (f = 0; f < families; f++) {
      printf "%s{\"parents\":[\"m%d\",\"f%d\"],\"offspring\":[", f ? "," : "", f, f
      for (x = 0; x < size; x++) printf "%s\"x%d-%d\"", x ? "," : "", f, x
      printf "]}"
    }
    print "]}]}"
  }'
}

# Each of these takes a second or two, and far longer if every size of part is tried.
expect_offspring() {
  expected="$1"
  shift
  week "$@" > week.json
  timeout 60 "$PROGRAM" week.json --format csv > plan.csv
  test "$(grep -c ',offspring,' plan.csv)" = "$expected"
}

# A plate holds 92 of one family's offspring, or 31 families of one.
expect_offspring 18400 1 19998 2027-03-04 200 99999 75
expect_offspring 6200 6667 1 2027-06-01 200 99999 75

# Only the first plate can be completely filled, since the others have repeated parents.
expect_offspring 92 1 19998 2027-06-01 200 99999 100

# Families of just over half a plate are the slowest to pack when the reagent is short.
expect_offspring 17538 400 48 2027-06-01 1000 19000 75

# Week after week, every offspring runs once, on the same panel.
week 200 98 2027-03-04 50 99999 75 > week.json
: > all.csv
for _ in 1 2 3 4 5; do
  "$PROGRAM" week.json --format csv | grep ',offspring,' >> all.csv
  "$PROGRAM" week.json --format next > next.json
  mv next.json week.json
done
grep -q '"orders": \[\]' week.json
test "$(wc -l < all.csv)" -eq 19600
test "$(cut -d, -f6 all.csv | sort -u | wc -l)" -eq 19600
test "$(cut -d, -f2 all.csv | sort -u | wc -l)" -eq 1
