// Follows rush orders through the plan, the bills and next week's request.
import ./fixtures {
  ann_rerun, bo_order, capped, cy_order, full_size_lab, full_size_panel, order, rushed, splittable,
  with_plates,
}
import ./outcomes { carried, outcome, paid, rebates }
import ./planner { plan_week }
import ./report
import ./request { Order, Panel, Request }

fn bo_rush(singles: Int, days: Int = 60) -> Order { rushed(bo_order(singles, days: days)) }

// Returns the orders, parts and rests that miss their deadlines.
fn missed(given: Request) -> List<Text> {
  planned = plan_week(given)
  planned.scheduled.filter(each => each.misses_deadline).map(each => each.order)
    + planned.deferred.filter(each => each.misses_deadline).map(each => each.order)
}

// Whether the text has a row for each of these labels.
fn has_labels(given: Request, labels: [Str]) -> Bool {
  text = report.text(plan_week(given))
  labels.all(label => text.contains("\n{label}  "))
}

test "a rush order is marked whether it runs or not, and is still one next week" {
  huge = rushed(order("D", 95, "x", customer: "di"))
  given = with_plates(1, [bo_rush(60, days: 2), cy_order(60), huge, order("A", 1, "x")])
  expect plan_week(given).scheduled.map(each => each.is_rush) == [true, false]
  expect plan_week(given).deferred.map(each => each.is_rush) == [false, true]
  expect has_labels(given, ["B (rush)", "C", "D (rush)", "A"])
  expect carried(given).orders == [cy_order(60), huge]
}

test "a rerun that's rushed has both marks" {
  rerun = Order { ..splittable(bo_rush(100)), is_rerun: true }
  expect has_labels(with_plates(2, [rerun]), ["B (rerun, rush)"])
  expect has_labels(with_plates(1, [rerun]), ["B (rerun, rush, part)", "B (rerun, rush, rest)"])
}

test "a rush order doesn't wait for a fuller plate, and pays no fee" {
  given = full_size_lab([bo_rush(10, days: each(7, 60, 99_999))])
  expect outcome(given) == "B 10 on x" and paid(given) == "bo 436.00"
  expect plan_week(given).scheduled[0].is_rush and has_labels(given, ["B (rush)"])
  expect outcome(full_size_lab([Order { ..bo_rush(10), is_rush: false }])) == "B 10 plate_too_empty"
}

test "a rush order goes ahead of an earlier deadline, even if that's then missed" {
  given = with_plates(1, [cy_order(60), bo_rush(60)])
  expect outcome(given) == "B 60 on x, C 60 no_plates" and paid(given) == "bo 586.00"
  expect missed(given) == ["C"] and not plan_week(given).deferred[0].is_rush

  shared = with_plates(1, [splittable(cy_order(60)), bo_rush(60)])
  expect outcome(shared) == "C* 34 on x, B 60 on x, C* 26 partly_run"
  expect paid(shared) == "bo 439.15, cy 248.85"
}

test "rush orders go by deadline and then as listed, this week and next" {
  di_rush = rushed(order("D", 60, "x", days: 10, customer: "di"))
  given = with_plates(1, [bo_rush(60), rushed(cy_order(60, days: 10)), di_rush])
  expect outcome(given) == "C 60 on x, B 60 no_plates, D 60 no_plates" and missed(given).is_empty()
  expect carried(given).orders == [bo_rush(60), di_rush]
  expect outcome(carried(given)) == "D 60 on x, B 60 no_plates"
}

test "a late rush order comes after one on its last chance, and before all others" {
  late = bo_rush(60, days: -1)
  behind = with_plates(1, [late, rushed(cy_order(60, days: 6))])
  expect outcome(behind) == "C 60 on x, B 60 no_plates" and missed(behind) == ["B"]

  ahead = with_plates(1, [rushed(cy_order(60, days: 7)), late])
  expect outcome(ahead) == "B 60 on x, C 60 no_plates" and missed(ahead) == ["B"]
  expect outcome(with_plates(1, [cy_order(60), late])) == "B 60 on x, C 60 no_plates"
}

test "an order that can wait fills the gap on a rush order's plate" {
  given = full_size_lab([bo_rush(10), cy_order(20, days: 30)])
  expect outcome(given) == "B 10 on x, C 20 on x" and paid(given) == "bo 165.33, cy 330.67"
}

test "a rush order is cut or deferred as one on its last chance would be" {
  whole = splittable(bo_rush(200))
  given = Request { ..full_size_lab([whole]), panels: [full_size_panel("x", 130)] }
  expect outcome(given) == "B* 126 on x, B* 74 partly_run" and paid(given) == "bo 1190.00"
  expect has_labels(given, ["B (rush, part)", "B (rush, rest)"]) and missed(given).is_empty()
  expect carried(given).orders == [Order { ..whole, samples: whole.samples[126..] }]
  expect outcome(Request { ..given, orders: [bo_rush(200)] }) == "B 200 no_reagent"
}

test "a rush order gets the first of its customer's cap, and no more than that" {
  usual = order("A", 30, "x", days: 3, customer: "bo")
  given = capped("bo", 50, full_size_lab([usual, bo_rush(30)]))
  expect outcome(given) == "B 30 on x, A 30 cap_reached" and paid(given) == "bo 496.00"
  expect outcome(capped("bo", 50, full_size_lab([usual, bo_rush(51)])))
    == "A 30 on x, B 51 larger_than_cap"
}

test "a new rush order never costs a rerun its place" {
  rerun = ann_rerun(60, days: each(-1, 3, 90))
  expect outcome(with_plates(1, [bo_rush(60), rerun])) == "R 60 on x, B 60 no_plates"
  expect outcome(with_plates(1, [splittable(bo_rush(60)), splittable(rerun)]))
    == "B* 34 on x, R 60 on x, B* 26 partly_run"
}

test "a rerun that's rushed goes ahead of the other reruns, and is still free" {
  other = ann_rerun(60)
  given = with_plates(1, [other, Order { ..bo_rush(60), is_rerun: true }])
  expect outcome(given) == "B 60 on x, R 60 no_plates" and paid(given) == "lab 586.00"
}

test "a rush order has no waiting price, even if it only runs because of a rerun" {
  // Without the rerun, Cy's order would have taken the only plate.
  rerun = ann_rerun(8)
  given = with_plates(1, [rerun, rushed(order("C", 1, "y", customer: "cy")), bo_rush(12)])
  expect outcome(given) == "R 8 on x, B 12 on x, C 1 no_plates"
  expect paid(given) == "bo 279.60, lab 186.40"

  var unmarked = copy given
  unmarked.orders[2].is_rush = false
  expect paid(unmarked) == "bo 104.61, lab 361.39"
}

test "a rush order may take another's cheaper panel, which earns no rebate" {
  cy = cy_order(80, "x y")
  usual = Request {
    ..full_size_lab([cy, bo_order(20, days: 60)]),
    panels: [full_size_panel("x", 96), Panel { ..full_size_panel("y"), well_cost: 12 }],
  }

  expect outcome(usual) == "C 80 on x, B 20 plate_too_empty" and paid(usual) == "cy 646.00"

  given = Request { ..usual, orders: [cy, bo_rush(20)] }
  expect outcome(given) == "C 80 on y, B 20 on x" and paid(given) == "bo 466.00, cy 1384.00"
  expect rebates(given) == "nobody"
}
