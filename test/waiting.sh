#!/bin/sh
# Plans weeks in which a great many small orders can wait, and can't make up a plate between them.
set -e

# A package's scripts start in the project's folder, so this one's files go elsewhere.
scratch="$(mktemp -d)"
trap 'rm -rf "$scratch"' EXIT
cd "$scratch"

# Prints a week with $1 orders of one sample each, reagent for $2 wells and a cap of $3. A plate has
# 1,536 wells, and is worth running with 1,152 samples.
week() {
  awk -v orders="$1" -v reagent="$2" -v cap="$3" 'BEGIN {
    printf "{\"results_date\":\"2027-03-01\",\"max_plates\":9,\"panels\":[{\"name\":\"p\","
    printf "\"rows\":32,\"columns\":48,\"controls\":[],\"reagent_wells\":%d,", reagent
    printf "\"plate_cost\":300,\"well_cost\":2}],"
    printf "\"customers\":[{\"name\":\"c\",\"max_samples\":%d}],\"orders\":[", cap
    for (o = 0; o < orders; o++) {
      printf "%s{\"id\":\"o%d\",\"customer\":\"c\",\"panels\":[\"p\"],", o ? "," : "", o
      printf "\"deadline\":\"2027-04-01\",\"samples\":[\"s\"]}"
    }
    print "]}"
  }'
}

# Each week takes under a second, and over a minute if each order tries gathering all the others.
expect_scheduled() {
  week "$2" "$3" "$4" > week.json
  timeout 20 "$PROGRAM" week.json --format csv > plan.csv
  test "$(grep -c ',single,' plan.csv)" = "$1"
}

# The orders, the reagent and the cap are each one short in turn, and then are just enough.
expect_scheduled 0 1151 1152 1152
expect_scheduled 0 1152 1151 1152
expect_scheduled 0 1152 1152 1151
expect_scheduled 1152 1152 1152 1152
