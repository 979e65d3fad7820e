import ./billing { Charge }
import ./fixtures {
  ann_rerun, bo_order, cy_order, full_size_lab, full_size_panel, lab, order, panel,
}
import ./outcomes { billed_to, paid, rebates }
import ./request { Order, Panel, Request }

// There's only reagent for one plate of the cheap panel w.
fn cheap_and_dear(orders: [Order]) -> Request {
  cheap = Panel { ..panel("w", 96), rows: 8, columns: 12 }
  dear = Panel { ..cheap, name: "x", reagent_wells: 9999, plate_cost: 900, well_cost: 9 }
  Request { ..lab(3, orders), panels: [cheap, dear] }
}

fn rerun(samples: Int, panels: Str) -> Order {
  order("rerun", samples, panels, customer: "bo", is_rerun: true)
}

test "an order costs no more when a rerun has used up the cheaper panel's reagent" {
  new = order("new", 90, "w x", days: each(-1, 0, 30))
  expect paid(cheap_and_dear([new])) == "ann 192.00"
  expect paid(cheap_and_dear([new, rerun(90, "w")])) == "ann 192.00, lab 1728.00"
}

test "an order costs no more when a rerun has pushed it onto a plate with dearer company" {
  orders = [order("a", 45, "x"), order("b", 45, "w x", customer: "bo")]
  expect paid(cheap_and_dear(orders)) == "ann 1323.00, bo 147.00"
  expect paid(cheap_and_dear(orders + [rerun(90, "w")])) == "ann 864.00, bo 147.00, lab 909.00"
}

test "an order that's drawn onto a rerun's dearer panel pays no more than it would have alone" {
  dear = Panel { ..panel("q"), plate_cost: 1000 }
  orders = [rerun(1, "q"), order("b", 9, "p q", customer: "bo")]
  expect paid(Request { ..lab(9, orders), panels: [panel("p"), dear] }) == "bo 111.00, lab 901.00"
}

test "an order costs no more when a rerun has taken the place of its company" {
  orders = [order("a", 4), order("b", 6, customer: "bo")]
  expect paid(lab(1, orders)) == "ann 44.80, bo 67.20"
  expect paid(lab(1, orders + [rerun(1, "p")])) == "ann 44.80, lab 62.20"
}

test "an order costs no more when a rerun has taken the place of its customer's other order" {
  expect paid(lab(1, [order("a", 4), order("b", 6), rerun(1, "p")])) == "ann 44.80, lab 62.20"
}

test "an order that only runs because of a rerun pays no more than it would without it" {
  gap = order("gap", 10, "w x", days: 30)
  expect paid(cheap_and_dear([gap])) == "nobody"
  expect paid(cheap_and_dear([gap, rerun(1, "x")])) == "ann 112.00, lab 905.00"
}

test "a rerun that raises no bill earns no rebate" {
  orders = [order("a", 1), order("b", 1), order("c", 1), order("d", 4, customer: "bo")]
  expect paid(lab(2, orders + [rerun(1, "q")])) == "ann 46.71, bo 62.29, lab 103.00"
}

test "a rerun doesn't earn an order the price of a panel that other new orders have used up" {
  orders = [order("a", 90, "w x"), order("b", 90, "w", customer: "bo")]
  expect paid(cheap_and_dear(orders)) == "ann 1728.00, bo 192.00"
  expect paid(cheap_and_dear(orders + [rerun(1, "x")])) == "ann 1717.91, bo 192.00, lab 19.09"
}

test "a rebate leaves each line as it was, and may be for all of them" {
  lines = [
    Charge { panel: "p", samples: 1, amount: 30 },
    Charge { panel: "q", samples: 5, amount: 10 },
  ]

  (limit, total, rebate) =
    each<(Price, Money, Money)>((20.01, 20.01, 19.99), (0, 0, 40), (40.01, 40, 0))
  expect limited(Bill.new("ann", lines), limit)
    == Bill { customer: "ann", total, charges: lines, rebate }
}

test "rebates work at the highest prices that are accepted" {
  dear = Panel { ..panel("q"), plate_cost: 4_000_000_000_000_000 }
  orders = [order("a", 10, "p q"), order("b", 1, "q"), rerun(10, "p")]
  given = Request { ..lab(3, orders), panels: [panel("p", 12), dear] }
  expect billed_to("ann", given) == 4_000_000_000_000_115
}

// Ann's rerun is on a full-size plate of x, and leaves a gap there.
fn beside_rerun(rerun_samples: Int, orders: [Order]) -> Request {
  full_size_lab([ann_rerun(rerun_samples)] + orders)
}

test "an order that could have waited pays its waiting price for a gap on a rerun's plate" {
  given = beside_rerun(8, [bo_order(12, days: 60)])
  expect paid(given) == "bo 104.61, lab 361.39" and rebates(given) == "bo 174.99"
}

test "each order that could have waited pays its own waiting price" {
  orders = [bo_order(12, days: 60), cy_order(20, days: 60)]
  expect paid(beside_rerun(8, orders)) == "bo 104.61, cy 174.36, lab 247.03"
  expect rebates(beside_rerun(8, orders)) == "bo 53.19, cy 88.64"
}

test "an order that would have run anyway shares its plate by samples, however empty it is" {
  pressing = beside_rerun(8, [bo_order(12)])
  expect paid(pressing) == "bo 279.60, lab 186.40" and rebates(pressing) == "nobody"

  orders = [bo_order(12, days: 60), cy_order(10)]
  expect paid(beside_rerun(8, orders)) == "bo 198.40, cy 165.33, lab 132.27"
  expect rebates(beside_rerun(8, orders)) == "nobody"
}

test "a waiting price that's above an order's share raises no bill" {
  given = beside_rerun(60, [bo_order(30, days: 60)])
  expect paid(given) == "bo 225.33, lab 450.67" and rebates(given) == "nobody"
}

test "a waiting price is added to what the customer's other orders cost" {
  orders = [bo_order(12, days: 60), Order { ..bo_order(10, "y"), id: "A" }]
  expect paid(beside_rerun(8, orders)) == "bo 540.61, lab 361.39"
}

test "a waiting price is for the panel that the order runs on, even if it accepts a cheaper one" {
  cheap = Panel { ..full_size_panel("y"), plate_cost: 100 }
  given = beside_rerun(8, [bo_order(12, "y x", days: 60)])
  expect billed_to("bo", Request { ..given, panels: [cheap, full_size_panel("x")] }) == 104.61
}

// Without the rerun, Cy's order would have taken the only plate, and Bo's wouldn't have run.
fn bo_bill_in_place_of_cy(days: Int, min_fill_percent: request.Percent) -> Money {
  given = beside_rerun(8, [bo_order(12, days: days), order("c", 1, "y", customer: "cy")])
  panels = [Panel { ..full_size_panel("x"), min_fill_percent }, full_size_panel("y")]
  billed_to("bo", Request { ..given, max_plates: 1, panels })
}

test "there's only a waiting price if the order can wait and the panel has a minimum fill" {
  expect bo_bill_in_place_of_cy(days: each(7, 99_999), min_fill_percent: 75) == 104.61
  expect bo_bill_in_place_of_cy(days: 7, min_fill_percent: 100) == 87.82
  expect bo_bill_in_place_of_cy(days: 7, min_fill_percent: each(0, 1)) == 279.60
  expect bo_bill_in_place_of_cy(days: each(-1, 6), min_fill_percent: 75) == 279.60
}

test "a waiting price works at the highest prices that are accepted" {
  dear = Panel { ..panel("p"), plate_cost: 23_000_000_000_000_000 }
  given = Request { ..lab(1, [order("a", 3, days: 30), rerun(1, "p")]), panels: [dear] }
  expect billed_to("ann", given) == 9_857_142_857_142_861
}
