#!/bin/sh
# Plans weeks far larger than a real lab's with the built program, $PROGRAM, and counts the wells.
set -e

# A package's scripts start in the project's folder, so this one's files go elsewhere.
scratch="$(mktemp -d)"
trap 'rm -rf "$scratch"' EXIT
cd "$scratch"

# Prints a week with $1 orders. Each has a family of up to $2 offspring, and a choice of two of the
# six panels, which have a minimum fill of $3 percent. There are enough plates and reagent for all.
# If there's a $4, one order in that many is a rerun.
week() {
  awk -v orders="$1" -v largest="$2" -v fill="$3" -v every="${4:-0}" 'BEGIN {
    printf "{\"results_date\":\"2027-03-01\",\"max_plates\":72057594037927936,\"panels\":["
    for (p = 0; p < 6; p++) {
      printf "%s{\"name\":\"p%d\",\"controls\":[\"A1\",\"H12\"],", p ? "," : "", p
      printf "\"reagent_wells\":72057594037927936,\"plate_cost\":%d,\"well_cost\":2.25,", 300 + p
      printf "\"min_fill_percent\":%d}", fill
    }
    printf "],\"customers\":[{\"name\":\"c\"}],\"orders\":["
    for (o = 0; o < orders; o++) {
      printf "%s{\"id\":\"o%d\",\"customer\":\"c\",", o ? "," : "", o
      printf "\"panels\":[\"p%d\",\"p%d\"],", o % 6, int(o / 6) % 6
      if (every && o % every == 0) printf "\"is_rerun\":true,"
      printf "\"deadline\":\"2027-03-%02d\",", 1 + o % 28
      printf "\"families\":[{\"parents\":[\"m\",\"f\"],\"offspring\":["
      for (x = 0; x < largest - (o * 37) % largest; x++) printf "%s\"x%d\"", x ? "," : "", x
      printf "]}]}"
    }
    print "]}"
  }'
}

# A thousand orders, with no minimum fill, so that every offspring gets a well.
week 1000 200 0 > many.json
"$PROGRAM" many.json --format csv > many.csv
test "$(grep -c ',offspring,' many.csv)" = 100500

# Reruns don't raise the bill for the other 900 orders, which is at most what a week of just those
# costs.
week 1000 200 0 10 > reruns.json
sed -E 's/\{"id":"o[0-9]+","customer":"c","panels":\[[^]]*\],"is_rerun":true[^}]*\}\]\},//g' \
  reruns.json > no_reruns.json
cents_billed() {
  "$PROGRAM" "$1" --format json | sed -E 's/.*"customer":"c","total":([0-9]+)\.([0-9]+).*/\1\2/'
}
if grep -q is_rerun no_reruns.json; then exit 1; fi
test "$(cents_billed reruns.json)" -le "$(cents_billed no_reruns.json)"

# One family that spans 1,087 plates, each of which has both parents.
week 1 100000 75 > family.json
"$PROGRAM" family.json --format csv > family.csv
test "$(grep -c ',parent,' family.csv)" = 2174

# Tiny orders that can seldom reach the minimum fill make the longest search for company.
week 1000 4 100 > tiny.json
"$PROGRAM" tiny.json > tiny.txt
grep -q 'fuller plate' tiny.txt
if grep -q MISSED tiny.txt; then exit 1; fi
