#!/bin/sh
# Plans weeks in which many orders may be split, and the reagent runs out before most have a turn.
set -e

# A package's scripts start in the project's folder, so this one's files go elsewhere.
scratch="$(mktemp -d)"
trap 'rm -rf "$scratch"' EXIT
cd "$scratch"

# Prints a week with $1 plates, and two panels that each have reagent for $2 wells. There are $3
# orders that accept both and are due on $4. Each has $5 families of $6 to $7 offspring.
week() {
  awk -v plates="$1" -v reagent="$2" -v orders="$3" -v due="$4" -v families="$5" -v least="$6" \
      -v most="$7" 'BEGIN {
    printf "{\"results_date\":\"2027-03-01\",\"max_plates\":%d,\"panels\":[", plates
    for (p = 0; p < 2; p++) {
      printf "%s{\"name\":\"p%d\",\"controls\":[\"A1\",\"H12\"],", p ? "," : "", p
      printf "\"reagent_wells\":%d,\"plate_cost\":400,\"well_cost\":3}", reagent
    }
    printf "],\"customers\":[{\"name\":\"c\"}],\"orders\":["
    for (o = 0; o < orders; o++) {
      printf "%s{\"id\":\"o%d\",\"customer\":\"c\",\"panels\":[\"p0\",\"p1\"],", o ? "," : "", o
      printf "\"deadline\":\"%s\",\"may_split\":true,\"families\":[", due
      for (f = 0; f < families; f++) {
        printf "%s{\"parents\":[\"m%d\",\"f%d\"],\"offspring\":[", f ? "," : "", f, f
        size = least + (o + f) * 37 % (most - least + 1)
        for (x = 0; x < size; x++) printf "%s\"x%d-%d\"", x ? "," : "", f, x
        printf "]}"
      }
      printf "]}"
    }
    print "]}"
  }'
}

# Expects at least $1 orders to run whole. Each week takes a few seconds.
expect_whole() {
  expected="$1"
  shift
  week "$@" > week.json
  timeout 40 "$PROGRAM" week.json > plan.txt || { echo "no plan in time for: $*"; exit 1; }
  test "$(grep -cE '^o[0-9]+ +c .* p[01]$' plan.txt)" -ge "$expected"
}

expect_whole 116 70 3000 300 2027-03-21 1 47 47

# Other sizes leave other gaps. With 64, one more order would fit, and each looks for company.
expect_whole 218 70 3000 300 2027-03-21 1 24 24
expect_whole 102 70 3000 300 2027-03-21 1 46 60
expect_whole 84 70 3000 300 2027-03-21 1 64 64
expect_whole 40 70 3000 300 2027-03-21 1 140 140

# An order that can't wait has every size of part tried, before it's deferred whole.
expect_whole 116 70 3000 300 2027-03-04 1 47 47
expect_whole 2 1000 19000 10 2027-03-04 300 48 48
