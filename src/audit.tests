// Each test takes a good plan, and changes it or its request so that it breaks one rule.
import ./fixtures { family, lab, order, panel }
import ./planner
import ./request { Customer }

fn good_request() -> Request {
  lab(2, [order("a", 1, families: [family("m", "x", 11)]), order("b", 9, "q", days: 3)])
}

fn good_plan() -> Plan {
  planner.plan_week(good_request()) catch _ { panic("it's valid") }
}

fn breach_of(given: Request) -> Breach? { find_breach(given, good_plan()) }

fn with_first_order(first: Order) -> Request {
  Request { ..good_request(), orders: [first, good_request().orders[1]] }
}

test "a good plan passes" {
  expect good_plan().plates.size == 2 and breach_of(good_request()) is none
}

test "plates, reagent and caps are held to their limits" {
  expect breach_of(Request { ..good_request(), max_plates: 1 }) == :too_many_plates
  expect breach_of(Request { ..good_request(), panels: [panel("p", 18)] }) is none
  expect breach_of(Request { ..good_request(), panels: [panel("p", 17)] }) == :too_much_reagent

  cap = each(12, 13)
  capped = Request { ..good_request(), customers: [Customer { name: "ann", max_samples: cap }] }
  expect (breach_of(capped) == :over_cap) == (cap == 12)
}

test "a plate has to have its panel's shape and controls" {
  other = each(
    Panel { ..panel("p"), controls: ["A1", "B1"] },
    Panel { ..panel("p"), controls: ["A1"] },
    Panel { ..panel("p"), columns: 5 },
  )

  expect breach_of(Request { ..good_request(), panels: [other] }) == :wrong_layout
}

test "an order has to be on a panel that it asked for" {
  expect breach_of(with_first_order(Order { ..good_request().orders[0], panels: ["q"] }))
    == :wrong_panel
  expect breach_of(Request { ..good_request(), panels: [panel("q")] }) == :wrong_panel
}

test "a missing sample, an extra one and a missing parent are all noticed" {
  first = each(
    order("a", 2, families: [family("m", "x", 11)]),
    order("a", 0, families: [family("m", "x", 11)]),
    order("a", 0, families: [family("m s1", "x", 11)]),
  )

  expect breach_of(with_first_order(first)) == :wrong_samples
}

test "an order has to be answered once" {
  deferred = good_plan().deferred
  changed = Plan { ..good_plan(), deferred: each([], deferred + deferred) }
  expect find_breach(good_request(), changed) == :order_unaccounted_for
}

test "the total has to be what the plates cost" {
  var changed = good_plan()
  changed.costs.total += 0.01
  expect find_breach(good_request(), changed) == :wrong_total
}
