import ./billing { Charge }
import ./fixtures {
  ann_rerun, bo_order, cy_order, full_size_lab, full_size_panel, lab, order, panel,
}
import ./planner { plan_week }
import ./request { Order, Panel, Request }

// Returns what each customer pays, and then what the lab does.
fn paid(given: Request) -> List<Money> {
  costs = plan_week(given).costs
  costs.bills.map(bill => bill.total) + [costs.lab_share]
}

// There's only reagent for one plate of the cheap panel w.
fn cheap_and_dear(orders: [Order]) -> Request {
  cheap = Panel { ..panel("w", 96), rows: 8, columns: 12 }
  dear = Panel { ..cheap, name: "x", reagent_wells: 9999, plate_cost: 900, well_cost: 9 }
  Request { ..lab(3, orders), panels: [cheap, dear] }
}

fn rerun(samples: Int, panels: Str) -> Order {
  order("rerun", samples, panels, customer: "bo", is_rerun: true)
}

test "an order costs no more when a rerun has used up the cheaper panel's reagent" {
  new = order("new", 90, "w x", days: each(-1, 0, 30))
  expect paid(cheap_and_dear([new])) == [192, 0, 0]
  expect paid(cheap_and_dear([new, rerun(90, "w")])) == [192, 0, 1728]
}

test "an order costs no more when a rerun has pushed it onto a plate with dearer company" {
  orders = [order("a", 45, "x"), order("b", 45, "w x", customer: "bo")]
  expect paid(cheap_and_dear(orders)) == [1323, 147, 0]
  expect paid(cheap_and_dear(orders + [rerun(90, "w")])) == [864, 147, 909]
}

test "an order that's drawn onto a rerun's dearer panel pays no more than it would have alone" {
  dear = Panel { ..panel("q"), plate_cost: 1000 }
  orders = [rerun(1, "q"), order("b", 9, "p q", customer: "bo")]
  expect paid(Request { ..lab(9, orders), panels: [panel("p"), dear] }) == [0, 111, 901]
}

test "an order costs no more when a rerun has taken the place of its company" {
  orders = [order("a", 4), order("b", 6, customer: "bo")]
  expect paid(lab(1, orders)) == [44.80, 67.20, 0]
  expect paid(lab(1, orders + [rerun(1, "p")])) == [44.80, 0, 62.20]
}

test "an order costs no more when a rerun has taken the place of its customer's other order" {
  expect paid(lab(1, [order("a", 4), order("b", 6), rerun(1, "p")])) == [44.80, 0, 62.20]
}

test "an order that only runs because of a rerun pays no more than it would without it" {
  gap = order("gap", 10, "w x", days: 30)
  expect paid(cheap_and_dear([gap])) == [0, 0, 0]
  expect paid(cheap_and_dear([gap, rerun(1, "x")])) == [112, 0, 905]
}

test "a rerun that raises no bill earns no rebate" {
  orders = [order("a", 1), order("b", 1), order("c", 1), order("d", 4, customer: "bo")]
  expect paid(lab(2, orders + [rerun(1, "q")])) == [46.71, 62.29, 103]
}

test "a rerun doesn't earn an order the price of a panel that other new orders have used up" {
  orders = [order("a", 90, "w x"), order("b", 90, "w", customer: "bo")]
  expect paid(cheap_and_dear(orders)) == [1728, 192, 0]
  expect paid(cheap_and_dear(orders + [rerun(1, "x")])) == [1717.91, 192, 19.09]
}

test "a rebate leaves each line as it was, and may be for all of them" {
  lines = [
    Charge { panel: "p", samples: 1, amount: 30 },
    Charge { panel: "q", samples: 5, amount: 10 },
  ]

  (limit, total, rebate) =
    each<(Price, Money, Money)>((20.01, 20.01, 19.99), (0, 0, 40), (40.01, 40, 0))
  expect limited(Bill.new("ann", lines), limit)
    == Bill { customer: "ann", total, charges: lines, rebate }
}

test "rebates work at the highest prices that are accepted" {
  dear = Panel { ..panel("q"), plate_cost: 4_000_000_000_000_000 }
  orders = [order("a", 10, "p q"), order("b", 1, "q"), rerun(10, "p")]
  given = Request { ..lab(3, orders), panels: [panel("p", 12), dear] }
  expect paid(given)[0] == 4_000_000_000_000_115
}

// Ann's rerun is on a full-size plate of x, and leaves a gap there.
fn beside_rerun(rerun_samples: Int, orders: [Order]) -> Request {
  full_size_lab([ann_rerun(rerun_samples)] + orders)
}

fn rebates(given: Request) -> List<Money> { plan_week(given).costs.bills.map(bill => bill.rebate) }

test "an order that could have waited pays its waiting price for a gap on a rerun's plate" {
  given = beside_rerun(8, [bo_order(12, days: 60)])
  expect paid(given) == [0, 104.61, 0, 0, 361.39] and rebates(given) == [0, 174.99, 0, 0]
}

test "each order that could have waited pays its own waiting price" {
  orders = [bo_order(12, days: 60), cy_order(20, days: 60)]
  expect paid(beside_rerun(8, orders)) == [0, 104.61, 174.36, 0, 247.03]
  expect rebates(beside_rerun(8, orders)) == [0, 53.19, 88.64, 0]
}

test "an order that would have run anyway shares its plate by samples, however empty it is" {
  pressing = beside_rerun(8, [bo_order(12)])
  expect paid(pressing) == [0, 279.60, 0, 0, 186.40] and rebates(pressing) == [0, 0, 0, 0]

  orders = [bo_order(12, days: 60), cy_order(10)]
  expect paid(beside_rerun(8, orders)) == [0, 198.40, 165.33, 0, 132.27]
  expect rebates(beside_rerun(8, orders)) == [0, 0, 0, 0]
}

test "a waiting price that's above an order's share raises no bill" {
  given = beside_rerun(60, [bo_order(30, days: 60)])
  expect paid(given) == [0, 225.33, 0, 0, 450.67] and rebates(given) == [0, 0, 0, 0]
}

test "a waiting price is added to what the customer's other orders cost" {
  orders = [bo_order(12, days: 60), Order { ..bo_order(10, "y"), id: "A" }]
  expect paid(beside_rerun(8, orders)) == [0, 540.61, 0, 0, 361.39]
}

test "a waiting price is for the panel that the order runs on, even if it accepts a cheaper one" {
  cheap = Panel { ..full_size_panel("y"), plate_cost: 100 }
  given = beside_rerun(8, [bo_order(12, "y x", days: 60)])
  expect paid(Request { ..given, panels: [cheap, full_size_panel("x")] })[1] == 104.61
}

// Without the rerun, Cy's order would have taken the only plate, and Bo's wouldn't have run.
fn paid_in_place_of_cy(days: Int, min_fill_percent: request.Percent) -> Money {
  given = beside_rerun(8, [bo_order(12, days: days), order("c", 1, "y", customer: "cy")])
  panels = [Panel { ..full_size_panel("x"), min_fill_percent }, full_size_panel("y")]
  paid(Request { ..given, max_plates: 1, panels })[1]
}

test "there's only a waiting price if the order can wait and the panel has a minimum fill" {
  expect paid_in_place_of_cy(days: each(7, 99_999), min_fill_percent: 75) == 104.61
  expect paid_in_place_of_cy(days: 7, min_fill_percent: 100) == 87.82
  expect paid_in_place_of_cy(days: 7, min_fill_percent: each(0, 1)) == 279.60
  expect paid_in_place_of_cy(days: each(-1, 6), min_fill_percent: 75) == 279.60
}

test "a waiting price works at the highest prices that are accepted" {
  dear = Panel { ..panel("p"), plate_cost: 23_000_000_000_000_000 }
  given = Request { ..lab(1, [order("a", 3, days: 30), rerun(1, "p")]), panels: [dear] }
  expect paid(given)[0] == 9_857_142_857_142_861
}
