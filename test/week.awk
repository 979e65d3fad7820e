# Prints a made-up week as JSON, with each order on a line of its own. Its one customer is c, its
# panels are p0, p1 and so on, and its orders are o0, o1 and so on. The arguments change the
# settings below, as in `awk -f week.awk plates=9 orders=50 singles=3`.

function set_defaults() {
  set["plates"] = 1
  set["cap"] = "null"

  set["panels"] = 2
  set["rows"] = 8
  set["columns"] = 12
  set["controls"] = "\"A1\",\"H12\""
  set["reagent"] = 99999
  set["fill"] = 75
  set["plate_cost"] = 400
  set["plate_cost_step"] = 0  # what each panel's plate costs more than the one before
  set["well_cost"] = 3

  set["orders"] = 1
  set["due"] = "spread"       # a date, or else the orders are due on March 1 to 28 in turn
  set["rerun_every"] = 0      # One order in this many is a rerun.
  set["may_split"] = "false"
  set["families"] = 0         # in each order, with two parents each
  set["offspring"] = 1        # in each family, or a range such as 46..60 or 200..1
  set["singles"] = 0          # in each order
}

function print_panel(p) {
  printf "{\"name\":\"p%d\",\"rows\":%s,\"columns\":%s,", p, set["rows"], set["columns"]
  printf "\"controls\":[%s],\"reagent_wells\":%s,", set["controls"], set["reagent"]
  printf "\"plate_cost\":%d,", set["plate_cost"] + p * set["plate_cost_step"]
  printf "\"well_cost\":%s,\"min_fill_percent\":%s}", set["well_cost"], set["fill"]
}

# An order accepts every panel if there are only one or two, and otherwise a pair of them.
function accepted_panels(o,    count) {
  count = set["panels"] + 0
  if (count <= 2) return count == 1 ? "\"p0\"" : "\"p0\",\"p1\""
  return sprintf("\"p%d\",\"p%d\"", o % count, int(o / count) % count)
}

# The sizes start at the first end of their range, and are scattered over it from there.
function family_size(o, f,    ends, first, last) {
  if (split(set["offspring"], ends, /\.\./) == 1) return ends[1] + 0
  first = ends[1] + 0
  last = ends[2] + 0
  if (first <= last) return first + (o + f) * 37 % (last - first + 1)
  return first - (o + f) * 37 % (first - last + 1)
}

function print_names(prefix, count,    n) {
  for (n = 0; n < count; n++) printf "%s\"%s%d\"", n ? "," : "", prefix, n
}

function print_order(o,    due, f) {
  due = set["due"] == "spread" ? sprintf("2027-03-%02d", 1 + o % 28) : set["due"]
  printf "{\"id\":\"o%d\",\"customer\":\"c\",\"panels\":[%s],", o, accepted_panels(o)
  printf "\"deadline\":\"%s\",\"may_split\":%s,", due, set["may_split"]
  if (set["rerun_every"] + 0 && o % set["rerun_every"] == 0) printf "\"is_rerun\":true,"

  printf "\"families\":["
  for (f = 0; f < set["families"] + 0; f++) {
    printf "%s{\"parents\":[\"m%d\",\"f%d\"],\"offspring\":[", f ? "," : "", f, f
    print_names("x" f "-", family_size(o, f))
    printf "]}"
  }

  printf "],\"samples\":["
  print_names("s", set["singles"] + 0)
  printf "]}"
}

BEGIN {
  set_defaults()
  for (at = 1; at < ARGC; at++) {
    if (split(ARGV[at], setting, "=") != 2 || !(setting[1] in set)) {
      print "week.awk: unknown setting " ARGV[at] > "/dev/stderr"
      exit 2
    }

    set[setting[1]] = setting[2]
  }

  printf "{\"results_date\":\"2027-03-01\",\"max_plates\":%s,\"panels\":[", set["plates"]
  for (p = 0; p < set["panels"] + 0; p++) {
    if (p) printf ","
    print_panel(p)
  }

  printf "],\"customers\":[{\"name\":\"c\",\"max_samples\":%s}],\"orders\":[\n", set["cap"]
  for (o = 0; o < set["orders"] + 0; o++) {
    print_order(o)
    print (o + 1 < set["orders"] + 0 ? "," : "")
  }

  print "]}"
}
