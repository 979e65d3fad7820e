// A rerun, or an order that can't wait, isn't deferred while the lab has room for it. These weeks
// have too many choices of panel for the search to try them all.
import random
import ./fixtures { family, full_size_panel, lab_of, order, partly_rushed }
import ./plain
import ./planner { plan_week }
import ./request { Family, Order, Panel, Request }

// Reads a list such as "87 x z, 26 x", which gives each order's samples and then its panels.
fn orders_due(days: Int, listed: Str) -> List<Order> {
  entries = listed.split(',').list()
  List.filled_by(entries.size, at => {
    (samples, some(panels)) = entries[at].trim().cut(' ') else panic("an order has panels")
    order("o{at}", samples.to_int() else panic("it's a number"), panels, days)
  })
}

// Tries the orders as reruns and as new orders, rushed and not.
fn with_any_marks(orders: [Order]) -> List<Order> {
  is_rerun = each(true, false)
  is_rush = each(true, false)
  orders.map(usual => Order { ..usual, is_rerun, is_rush })
}

test "an order isn't deferred while a later one just like it runs" {
  ahead = orders_due(
    3,
    "87 x z, 91 z x, 45 x z, 97 x y, 11 u y, 27 z x, "
      + "24 x z, 277 y x, 14 x z, 18 x z, 52 z x, 91 y x",
  )

  behind = [order("D", 68, "z y", days: 5), order("C", 26, "x", days: 30)]
  orders = with_any_marks(ahead + [order("B", 26, "x", days: 4)]) + behind
  planned = plan_week(lab_of(10, "x y z u", orders))
  expect planned.deferred.map(each => "{each.order} {each.reason.name}") == ["C no_plates"]
  expect not planned.deferred[0].misses_deadline and planned.costs.total == 6844
}

test "an order isn't deferred beside the empty wells of a later one's plate" {
  ahead = orders_due(
    3,
    "54 z w, 18 w u, 78 z u, 16 w z, 1 y z, 22 u w, "
      + "10 z w, 30 u w, 24 z u, 22 z w, 162 u z, 31 v u",
  )

  last = Order { ..order("B", 8, "x y", days: 4), may_split: each(true, false) }
  orders = with_any_marks(ahead + [last]) + [order("C", 8, "y x", days: 30)]
  planned = plan_week(lab_of(6, "x y z u v w", orders))
  expect planned.deferred.is_empty() and planned.costs.total == 3888
}

// Forty small orders each accept two of eight panels, and there are too few plates for them all.
fn crowded_week(seed: u64) -> Request {
  var rng = random.new(seed), orders = List<Order>()
  has_families = rng.below(2) == 0
  for at in 0..40 {
    size = 1 + rng.below(25)
    first = rng.below(8)
    panels = "p{first} p{(first + 1 + rng.below(7)) % 8}"
    var next = order("o{at}", size, panels, [-1, 3, 4, 5, 30][rng.below(5)])
    if has_families and rng.below(2) == 0 {
      next = Order { ..next, families: [family("m f", "x", size)], samples: [] }
    }

    orders.push(Order { ..next, is_rerun: rng.below(3) == 0, may_split: rng.below(3) == 0 })
  }

  plates = orders.sum(each => plain.sample_count(each)) / 94
  var given = lab_of(plates, "p0 p1 p2 p3 p4 p5 p6 p7", orders)
  given.panels[0].reagent_wells = rng.below(100)
  for edit customer in given.customers[..4] { customer.max_samples = rng.below(25) }
  partly_rushed(given, seed)
}

test "no order that can't wait is deferred whole while its room is empty or goes to a later one" (
  seed: u64,
) {
  given = crowded_week(seed)
  expect plain.overlooked(given, plan_week(given)) == []
}

test "new orders may find room for a rerun, but never take any from one" (seed: u64) {
  var given = crowded_week(seed)
  for edit each in given.orders[..32] { each.is_rerun = true }
  reruns = Request { ..given, orders: given.orders.filter(each => each.is_rerun) }
  running = plain.running(given, plan_week(given))
  expect plain.running(reruns, plan_week(reruns)).all(each => running.has(each))
}

// Orders of 15 samples accept x, and y, which has 384 wells. There's reagent for all of them.
fn like_orders(count: Size, max_plates: Size, others: [Order] = []) -> Request {
  orders = with_any_marks(List.filled_by(count, at => order("o{at}", 15, "x y", days: 3)))
  var given = lab_of(max_plates, "x y z w", orders + others)
  given.panels[1] = Panel {
    ..given.panels[1],
    rows: 16,
    columns: 24,
    controls: ["A1", "P24"],
    plate_cost: 900,
  }

  for edit panel in given.panels[..2] { panel.reagent_wells = 100_000 }
  given
}

test "a spare plate makes no order late, and no week dearer" {
  planned = plan_week(like_orders(50, max_plates: each(2..=5)))
  expect planned.scheduled.size == 50
  expect planned.plates.map(each => each.panel) == ["y", "y"] and planned.costs.total == 4062
}

test "like orders fill all of the larger plates" {
  planned = plan_week(like_orders(76, max_plates: 3))
  expect planned.scheduled.size == 76 and planned.costs.total == 6138
}

test "like orders gather on one panel, beside an order that doesn't accept it" {
  other = order("other", 10, each("z", "z w"), days: 1)
  planned = plan_week(like_orders(50, max_plates: 4, others: [other]))
  expect planned.scheduled.size == 51 and planned.costs.total == 4498
}

test "like orders gather on the panel with dear plates and cheap wells, if that costs less" {
  stock = full_size_panel("x", 100_000)
  planned = plan_week(Request {
    ..lab_of(9, "x y", List.filled_by(37, at => order("o{at}", 5, "x y", days: 3))),
    panels: [
      Panel { ..stock, plate_cost: 100, well_cost: 12 },
      Panel { ..stock, name: "y", plate_cost: 600, well_cost: 1 },
    ],
  })

  expect planned.scheduled.size == 37
  expect planned.plates.map(each => each.panel) == ["y", "y"] and planned.costs.total == 1389
}

// Many pressing orders of about one size accept y, whose plates are larger and dearer. A few others
// have no choice of panel.
fn uniform_week(seed: u64) -> Request {
  var rng = random.new(seed), orders = List<Order>()
  smallest = 5 + rng.below(15)
  spread = 1 + rng.below(2)
  families = if rng.below(3) == 0 { [family("m f", "x", 3)] } else { List<Family>() }
  for at in 0..30 + rng.below(25) {
    panels = ["x y", "y x", "x y z", "x", "z"][rng.below(if at < 2 { 5 } else { 3 })]
    orders.push(order("o{at}", smallest + rng.below(spread), panels, families: families))
  }

  var given = lab_of(2 + rng.below(4), "x y z", orders)
  given.panels[1] = Panel {
    ..given.panels[1],
    rows: 16,
    columns: 18 + rng.below(7),
    plate_cost: 900,
  }

  given
}

test "an order runs if it would fit with those ahead of it, and all with a choice on one panel" (
  seed: u64,
) {
  given = uniform_week(seed)
  running = plain.running(given, plan_week(given))
  for turn, next in given.orders {
    if running.has(next) { continue }
    together = given.orders[..turn].filter(each => running.has(each)) + [next]
    gathered = together.map(each => {
      if each.panels.size > 1 { Order { ..each, panels: ["y"] } } else { each }
    })

    expect not plain.can_run(given, gathered)
  }
}
