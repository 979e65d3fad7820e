// Follows orders that may be split through the plan, the bills and next week's request.
import ./fixtures {
  ann_rerun, bo_order, capped, cy_order, day, family, full_size_lab, full_size_panel, names, order,
  splittable, with_plates,
}
import ./outcomes { carried, outcome, paid }
import ./planner { plan_week }
import ./report
import ./request { Family, Order, Panel, Request }

// Returns a family without its first few offspring.
fn after(count: Size, whole: Family) -> Family {
  Family { ..whole, offspring: whole.offspring[count..] }
}

test "a rerun is cut before a new order gets any room, and its rest is still a rerun" {
  second = splittable(order("R2", 100, "x", days: each(3, 60), is_rerun: true))
  given = with_plates(2, [order("R1", 100, "x", days: 3, is_rerun: true), second, cy_order(80)])
  expect outcome(given) == "R1 100 on x, R2* 88 on x, R2* 12 partly_run, C 80 no_plates"
  expect paid(given) == "lab 1376.00"
  expect carried(given).orders == [Order { ..second, samples: second.samples[88..] }, cy_order(80)]

  text = report.text(plan_week(given))
  expect text.contains("\nR2 (rerun, part) ") and text.contains("\nR2 (rerun, rest) ")
}

test "a part fits the cap, with the parents of its own offspring" {
  second = family("a c", "y", 40)
  given = full_size_lab([splittable(bo_order(5, families: [family("a b", "x", 30), second]))])

  roomy = capped("bo", 50, given)
  expect outcome(roomy) == "B* 50 on x, B* 30 partly_run" and paid(roomy) == "bo 556.00"
  expect carried(roomy).orders == [splittable(bo_order(5, families: [after(17, second)]))]

  tight = capped("bo", 33, given)
  expect outcome(tight) == "B* 32 on x, B* 47 partly_run" and paid(tight) == "bo 502.00"
  expect carried(tight).orders == [splittable(bo_order(5, families: [second]))]

  tiny = capped("bo", 2, given)
  expect outcome(tiny) == "B 78 larger_than_cap" and carried(tiny).orders == given.orders
}

test "a part uses up its customer's cap, unless it's a rerun" {
  orders = [splittable(bo_order(60)), order("later", 1, "x", days: 4, customer: "bo")]
  expect outcome(capped("bo", 50, full_size_lab(orders)))
    == "B* 50 on x, B* 10 partly_run, later 1 cap_reached"

  rerun = Order { ..splittable(bo_order(500)), is_rerun: true }
  expect outcome(capped("bo", 50, full_size_lab([rerun]))) == "B* 470 on x, B* 30 partly_run"
}

test "a part that can't wait takes the last of the reagent" {
  given = Request {
    ..full_size_lab([splittable(bo_order(200))]),
    panels: [full_size_panel("x", 130)],
  }

  expect outcome(given) == "B* 126 on x, B* 74 partly_run" and paid(given) == "bo 1190.00"
  expect carried(given).panels == [full_size_panel("x", 0)]
}

test "size comes before price, and a rest stays on its part's panel" {
  given = Request {
    ..full_size_lab([splittable(bo_order(250, "x y"))]),
    panels: [
      Panel { ..full_size_panel("x", 96), plate_cost: each(400, 1) },
      full_size_panel("y", 192),
    ],
  }

  expect outcome(given) == "B* 188 on y, B* 62 partly_run" and paid(given) == "bo 1376.00"
  expect carried(given).orders.map(each => each.panels) == [["y"]]
  expect outcome(carried(given)) == "B 62 no_reagent"
}

test "an order is cut at its own turn, and its rest misses the deadline" {
  first = with_plates(1, [splittable(bo_order(120)), cy_order(20, days: 4)])
  expect outcome(first) == "B* 94 on x, B* 26 partly_run, C 20 no_plates"

  expected = """
    Running   Customer  Samples  Deadline    Panel
    B (part)  bo             94  2027-03-04  x

    Deferred  Customer  Samples  Deadline           Because
    B (rest)  bo             26  2027-03-04 MISSED  only part of it runs this week

    """

  expect report.text(plan_week(first)).contains(expected)

  second = with_plates(1, [splittable(bo_order(120)), cy_order(20, days: 2)])
  expect outcome(second) == "B* 74 on x, C 20 on x, B* 46 partly_run"
  expect paid(second) == "bo 541.62, cy 146.38"
}

test "another order moves to its other panel to make a part larger" {
  orders = [cy_order(90, "x y", days: 2), splittable(bo_order(200))]
  given = Request {
    ..full_size_lab(orders),
    panels: [full_size_panel("x", 96), full_size_panel("y", 96)],
  }

  expect outcome(given) == "C 90 on y, B* 94 on x, B* 106 partly_run"
}

test "a part stops before a family whose parents would fill a plate" {
  crowded = Family { parents: names("p", 94), offspring: ["z"] }
  given = full_size_lab([splittable(bo_order(1, families: [family("a b", "x", 3), crowded]))])
  expect outcome(given) == "B* 5 on x, B* 96 partly_run"
  expect outcome(carried(given)) == "B 96 too_large"
}

test "an order of one sample has no parts" {
  expect outcome(with_plates(0, [splittable(bo_order(1))])) == "B 1 too_large"
}

test "samples that are lost to a rerun come off the price that the order would have had" {
  cheap = Panel { ..full_size_panel("w", 96), plate_cost: 100, well_cost: 1 }
  given = Request {
    ..full_size_lab([ann_rerun(94, "w"), splittable(bo_order(90, "w x"))]),
    panels: [full_size_panel("x", 52), cheap],
  }

  expect outcome(given) == "R 94 on w, B* 50 on x, B* 40 partly_run"
  expect plan_week(given).costs.total == 752 and paid(given) == "bo 106.67, lab 645.33"
  expect report.text(plan_week(given)).contains("50 on x (556.00), less 449.33 for reruns")
}

// The rerun takes one of the two plates, so Cy's 150 don't fit. They would have left room for 38 of
// Bo's samples, at 278.13.
fn in_place_of_cy(bo: Order) -> Request {
  with_plates(2, [ann_rerun(1, "y"), cy_order(150, days: 2), bo])
}

test "samples that are gained through a rerun are added at their share of the order's price" {
  // Bo's 50 cost 556.00 by themselves, and the 12 that are gained add 133.44.
  given = in_place_of_cy(splittable(bo_order(50)))
  expect outcome(given) == "R 1 on y, B 50 on x, C 150 no_plates"
  expect paid(given) == "bo 411.57, lab 553.43"
}

test "three families of 100 run over two weeks in a lab with three plates" {
  families = [family("a b", "x", 100), family("c d", "y", 100), family("e f", "z", 100)]
  whole = splittable(bo_order(0, days: 10, families: families))
  given = Request { ..with_plates(3, [whole]), panels: [full_size_panel("x")] }
  expect outcome(given) == "B* 278 on x, B* 30 partly_run" and paid(given) == "bo 2064.00"
  expect not plan_week(given).deferred[0].misses_deadline

  next = carried(given)
  expect next == Request {
    ..given,
    results_date: day(7),
    panels: [full_size_panel("x", 712)],
    orders: [Order { ..whole, families: [after(72, families[2])] }],
  }

  expect outcome(next) == "B 30 on x" and paid(next) == "bo 496.00"
  expect carried(next).orders.is_empty() and carried(next).panels == [full_size_panel("x", 680)]

  uncut = Request { ..given, orders: [Order { ..whole, may_split: false }] }
  expect outcome(uncut) == "B 306 too_large" and carried(uncut).orders == uncut.orders
}

test "a part that can wait leaves out a plate that would be too empty" {
  given = Request {
    ..full_size_lab([splittable(bo_order(200, days: 60))]),
    panels: [full_size_panel("x", 130)],
  }

  expect outcome(given) == "B* 94 on x, B* 106 partly_run" and paid(given) == "bo 688.00"
  expect carried(given).panels == [full_size_panel("x", 34)]
}

test "a part that can wait needs just the minimum fill for the plates that it adds" {
  (cap, expected) = each(
    (70, "B 200 larger_than_cap"),
    (71, "B* 71 on x, B* 129 partly_run"),
    (141, "B* 94 on x, B* 106 partly_run"),
    (142, "B* 142 on x, B* 58 partly_run"),
  )

  given = capped("bo", cap, full_size_lab([splittable(bo_order(200, days: 60))]))
  expect outcome(given) == expected
}

test "a part that can wait fills a gap, unless the order fits whole" {
  orders = [cy_order(60), splittable(bo_order(50, days: 60))]
  expect outcome(with_plates(1, orders)) == "C 60 on x, B* 34 on x, B* 16 partly_run"
  expect paid(with_plates(1, orders)) == "bo 248.85, cy 439.15"
  expect outcome(with_plates(2, orders)) == "C 60 on x, B 50 plate_too_empty"
  expect paid(with_plates(2, orders)) == "cy 586.00"
}

test "an order that fitted whole isn't cut when a later one takes its room" {
  later = order("D", 80, "y", days: 61, customer: "di")
  expect outcome(with_plates(2, [cy_order(60), splittable(bo_order(50, days: 60)), later]))
    == "C 60 on x, D 80 on y, B 50 no_plates"
}

test "a part gathers no company, and is nobody's company" {
  orders = [splittable(bo_order(200, days: each(30, 90))), cy_order(30, days: 60)]
  expect outcome(capped("bo", 50, full_size_lab(orders)))
    == "B 200 larger_than_cap, C 30 plate_too_empty"
}

test "an order that had no part gets one in a gap that opens, ahead of a later deadline" {
  later = order("D", 23, "x", days: 90, customer: "di")
  orders = [splittable(bo_order(200, days: 30)), cy_order(71, days: 60), later]
  expect outcome(capped("bo", 50, full_size_lab(orders)))
    == "B* 23 on x, C 71 on x, B* 177 partly_run, D 23 plate_too_empty"
}

test "a part leaves a gap to an earlier deadline that was passed over" {
  orders = [
    order("D", 10, "x", days: 7),
    cy_order(460, days: 14),
    splittable(bo_order(200, days: 60)),
  ]
  expect outcome(full_size_lab(orders)) == "D 10 on x, C 460 on x, B 200 no_plates"
}

test "samples that are gained through a rerun add at most their waiting price" {
  // Without the rerun, Cy's 90 would have run, and 4 of Bo's for 29.28. With it, Cy's don't fit.
  // The 16 that Bo gains would add 372.80 of the 466.00 that 20 cost, but can wait for 139.49.
  given = with_plates(1, [ann_rerun(8), cy_order(90), splittable(bo_order(20, days: 60))])
  expect outcome(given) == "R 8 on x, B 20 on x, C 90 no_plates"
  expect paid(given) == "bo 168.77, lab 321.23"
}
