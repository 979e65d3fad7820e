// Follows orders that may be split through the plan, the bills and next week's request.
import ./carrying
import ./fixtures { day, family, full_size_lab, full_size_panel, names, order, splittable }
import ./planner { plan_week }
import ./report
import ./request { Customer, Family, Money, Order, Panel, Request }

fn bo_order(singles: Int, days: Int = 3, panels: Str = "x", families: [Family] = []) -> Order {
  splittable(order("B", singles, panels, days, customer: "bo", families: families))
}

fn cy_order(singles: Int, days: Int = 3) -> Order { order("C", singles, "x", days, customer: "cy") }

fn with_plates(max_plates: Size, orders: [Order]) -> Request {
  Request { ..full_size_lab(orders), max_plates }
}

fn stocked(name: Str, reagent_wells: Size) -> Panel {
  Panel { ..full_size_panel(name), reagent_wells }
}

// Lists the plan's entries, with their samples and their panels or reasons. A * marks `is_part`.
fn outcome(given: Request) -> Text {
  planned = plan_week(given)
  scheduled: List<Text> = planned.scheduled.map(each => {
    "{each.order}{if each.is_part { "*" } else { "" }} {each.samples} on {each.panel}"
  })

  deferred: List<Text> = planned.deferred.map(each => {
    "{each.order}{if each.is_part { "*" } else { "" }} {each.samples} {each.reason.name}"
  })

  (scheduled + deferred).join(", ")
}

// Returns what Bo, Cy and the lab pay.
fn paid(given: Request) -> List<Money> {
  costs = plan_week(given).costs
  [costs.bills[1].total, costs.bills[2].total, costs.lab_share]
}

fn carried(given: Request) -> Request { carrying.next_request(given, plan_week(given)) }

// Returns a family without its first few offspring.
fn after(count: Size, whole: Family) -> Family {
  Family { ..whole, offspring: whole.offspring[count..] }
}

test "a rerun is cut before a new order gets any room, and its rest is still a rerun" {
  second = splittable(order("R2", 100, "x", days: each(3, 60), is_rerun: true))
  given = with_plates(2, [order("R1", 100, "x", days: 3, is_rerun: true), second, cy_order(80)])
  expect outcome(given) == "R1 100 on x, R2* 88 on x, R2* 12 partly_run, C 80 no_plates"
  expect paid(given) == [0, 0, 1376]
  expect carried(given).orders == [Order { ..second, samples: second.samples[88..] }, cy_order(80)]

  text = report.text(plan_week(given))
  expect text.contains("\nR2 (rerun, part) ") and text.contains("\nR2 (rerun, rest) ")
}

fn capped(max_samples: Size, orders: [Order]) -> Request {
  var given = full_size_lab(orders)
  given.customers[1].max_samples = max_samples
  given
}

test "a part fits the cap, with the parents of its own offspring" {
  second = family("a c", "y", 40)
  orders = [bo_order(5, families: [family("a b", "x", 30), second])]
  expect outcome(capped(50, orders)) == "B* 50 on x, B* 30 partly_run"
  expect paid(capped(50, orders)) == [556, 0, 0]
  expect carried(capped(50, orders)).orders == [bo_order(5, families: [after(17, second)])]

  expect outcome(capped(33, orders)) == "B* 32 on x, B* 47 partly_run"
  expect paid(capped(33, orders)) == [502, 0, 0]
  expect carried(capped(33, orders)).orders == [bo_order(5, families: [second])]

  expect outcome(capped(2, orders)) == "B 78 larger_than_cap"
  expect carried(capped(2, orders)).orders == orders
}

test "a part uses up its customer's cap, unless it's a rerun" {
  later = order("later", 1, "x", days: 4, customer: "bo")
  expect outcome(capped(50, [bo_order(60), later]))
    == "B* 50 on x, B* 10 partly_run, later 1 cap_reached"
  expect outcome(capped(50, [Order { ..bo_order(500), is_rerun: true }]))
    == "B* 470 on x, B* 30 partly_run"
}

test "a part that can't wait takes the last of the reagent" {
  given = Request { ..full_size_lab([bo_order(200)]), panels: [stocked("x", 130)] }
  expect outcome(given) == "B* 126 on x, B* 74 partly_run" and paid(given) == [1190, 0, 0]
  expect carried(given).panels == [stocked("x", 0)]
}

test "size comes before price, and a rest stays on its part's panel" {
  given = Request {
    ..full_size_lab([bo_order(250, panels: "x y")]),
    panels: [Panel { ..stocked("x", 96), plate_cost: each(400, 1) }, stocked("y", 192)],
  }

  expect outcome(given) == "B* 188 on y, B* 62 partly_run" and paid(given) == [1376, 0, 0]
  expect carried(given).orders.map(each => each.panels) == [["y"]]
  expect outcome(carried(given)) == "B 62 no_reagent"
}

test "an order is cut at its own turn, and its rest misses the deadline" {
  first = with_plates(1, [bo_order(120), cy_order(20, days: 4)])
  expect outcome(first) == "B* 94 on x, B* 26 partly_run, C 20 no_plates"

  expected = """
    Running   Customer  Samples  Deadline    Panel
    B (part)  bo             94  2027-03-04  x

    Deferred  Customer  Samples  Deadline           Because
    B (rest)  bo             26  2027-03-04 MISSED  only part of it runs this week

    """

  expect report.text(plan_week(first)).contains(expected)

  second = with_plates(1, [bo_order(120), cy_order(20, days: 2)])
  expect outcome(second) == "B* 74 on x, C 20 on x, B* 46 partly_run"
  expect paid(second) == [541.62, 146.38, 0]
}

test "another order moves to its other panel to make a part larger" {
  orders = [order("C", 90, "x y", days: 2, customer: "cy"), bo_order(200)]
  given = Request { ..full_size_lab(orders), panels: [stocked("x", 96), stocked("y", 96)] }
  expect outcome(given) == "C 90 on y, B* 94 on x, B* 106 partly_run"
}

test "a part stops before a family whose parents would fill a plate" {
  crowded = Family { parents: names("p", 94), offspring: ["z"] }
  given = full_size_lab([bo_order(1, families: [family("a b", "x", 3), crowded])])
  expect outcome(given) == "B* 5 on x, B* 96 partly_run"
  expect outcome(carried(given)) == "B 96 too_large"
}

test "an order of one sample has no parts" {
  expect outcome(with_plates(0, [bo_order(1)])) == "B 1 too_large"
}

fn ann_rerun(samples: Int, panels: Str) -> Order {
  order("R", samples, panels, days: 3, is_rerun: true)
}

test "samples that are lost to a rerun come off the price that the order would have had" {
  cheap = Panel { ..stocked("w", 96), plate_cost: 100, well_cost: 1 }
  given = Request {
    ..full_size_lab([ann_rerun(94, "w"), bo_order(90, panels: "w x")]),
    panels: [stocked("x", 52), cheap],
  }

  expect outcome(given) == "R 94 on w, B* 50 on x, B* 40 partly_run"
  expect plan_week(given).costs.total == 752 and paid(given) == [106.67, 0, 645.33]
  expect report.text(plan_week(given)).contains("50 on x (556.00), less 449.33 for reruns")
}

// The rerun takes one of the two plates, so Cy's 150 don't fit. They would have left room for 38 of
// Bo's samples, at 278.13.
fn in_place_of_cy(bo: Order) -> Request {
  with_plates(2, [ann_rerun(1, "y"), cy_order(150, days: 2), bo])
}

test "samples that are gained through a rerun are added at their share of the order's price" {
  // Bo's 50 cost 556.00 by themselves, and the 12 that are gained add 133.44.
  given = in_place_of_cy(bo_order(50))
  expect outcome(given) == "R 1 on y, B 50 on x, C 150 no_plates"
  expect paid(given) == [411.57, 0, 553.43]
}
