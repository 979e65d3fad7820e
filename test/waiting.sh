#!/bin/sh
# Plans weeks in which a great many small orders can wait, and can't make up a plate between them.
set -e

# Prints a week with $1 orders of one sample each. A plate has 1,536 wells, and is worth running
# with 1,152 samples.
week() {
  awk -v orders="$1" 'BEGIN {
    printf "{\"results_date\":\"2027-03-01\",\"max_plates\":9,\"panels\":[{\"name\":\"p\","
    printf "\"rows\":32,\"columns\":48,\"controls\":[],\"reagent_wells\":9999,"
    printf "\"plate_cost\":300,\"well_cost\":2}],\"customers\":[{\"name\":\"c\"}],\"orders\":["
    for (o = 0; o < orders; o++) {
      printf "%s{\"id\":\"o%d\",\"customer\":\"c\",\"panels\":[\"p\"],", o ? "," : "", o
      printf "\"deadline\":\"2027-04-01\",\"samples\":[\"s\"]}"
    }
    print "]}"
  }'
}

# This takes under a second, and over a minute if each order tries gathering all the others.
week 1151 > week.json
timeout 20 "$PROGRAM" week.json > plan.txt
test "$(grep -c 'fuller plate' plan.txt)" = 1151
