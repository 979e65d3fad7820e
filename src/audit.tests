// Each test takes a good plan, and changes it or its request so that it breaks one rule.
import ./billing { Charge, Costs }
import ./fixtures { family, lab, order, panel, splittable }
import ./planner
import ./request { Customer }

fn good_request() -> Request {
  lab(2, [order("a", 1, families: [family("m", "x", 11)]), order("b", 9, "q", days: 3)])
}

fn good_plan() -> Plan {
  planner.plan_week(good_request()) catch _ { panic("it's valid") }
}

fn breach_of(given: Request) -> Breach? { find_breach(given, good_plan()) }

fn with_first_order(first: Order) -> Request {
  Request { ..good_request(), orders: [first, good_request().orders[1]] }
}

test "a good plan passes" {
  expect good_plan().plates.size == 2 and breach_of(good_request()) is none
}

test "plates, reagent and caps are held to their limits" {
  expect breach_of(Request { ..good_request(), max_plates: 1 }) == :too_many_plates
  expect breach_of(Request { ..good_request(), panels: [panel("p", 18)] }) is none
  expect breach_of(Request { ..good_request(), panels: [panel("p", 17)] }) == :too_much_reagent

  cap = each(12, 13)
  capped = Request { ..good_request(), customers: [Customer { name: "ann", max_samples: cap }] }
  expect (breach_of(capped) == :over_cap) == (cap == 12)
}

test "a plate has to have its panel's shape and controls" {
  other = each(
    Panel { ..panel("p"), controls: ["A1", "B1"] },
    Panel { ..panel("p"), controls: ["A1"] },
    Panel { ..panel("p"), columns: 5 },
  )

  expect breach_of(Request { ..good_request(), panels: [other] }) == :wrong_layout
}

test "an order has to be on a panel that it asked for" {
  expect breach_of(with_first_order(Order { ..good_request().orders[0], panels: ["q"] }))
    == :wrong_panel
  expect breach_of(Request { ..good_request(), panels: [panel("q")] }) == :wrong_panel
}

test "a missing sample, an extra one and a missing parent are all noticed" {
  first = each(
    order("a", 2, families: [family("m", "x", 11)]),
    order("a", 0, families: [family("m", "x", 11)]),
    order("a", 0, families: [family("m s1", "x", 11)]),
  )

  expect breach_of(with_first_order(first)) == :wrong_samples
}

test "an order has to be answered once" {
  deferred = good_plan().deferred
  changed = Plan { ..good_plan(), deferred: each([], deferred + deferred) }
  expect find_breach(good_request(), changed) == :order_unaccounted_for
}

test "the total has to be what the plates cost" {
  var changed = good_plan()
  changed.costs.total += 0.01
  expect find_breach(good_request(), changed) == :wrong_total
}

test "a sample can't be left on a plate whose order is deferred, or is listed on another panel" {
  var moved = good_plan()
  moved.scheduled[0].panel = "q"
  expect find_breach(good_request(), moved) == :wrong_panel

  var dropped = good_plan()
  dropped.scheduled.clear()
  dropped.deferred.push(plan.Deferred { ..dropped.deferred[0], order: "a" })
  expect find_breach(good_request(), dropped) == :wrong_samples
}

// The part is m, x1 to x9, and nothing else.
fn cut_order() -> Order { splittable(order("a", 1, families: [family("m", "x", 11)])) }

fn cut_plan() -> Plan {
  planner.plan_week(lab(1, [cut_order()])) catch _ { panic("it's valid") }
}

fn breach_of_cut(asked: Order) -> Breach? { find_breach(lab(1, [asked]), cut_plan()) }

test "an order is only cut if it may be, and if something is left" {
  expect breach_of_cut(cut_order()) is none
  expect breach_of_cut(Order { ..cut_order(), may_split: false }) == :wrong_cut
  expect breach_of_cut(splittable(order("a", 0, families: [family("m", "x", 9)]))) == :wrong_cut
}

test "a part has to be the start of its order, with just its own parents" {
  families = each<List<Family>>(
    [family("m", "y", 1), family("m", "x", 11)],
    [family("m f", "x", 11)],
    [family("f", "x", 11)],
  )

  expect breach_of_cut(Order { ..cut_order(), families }) == :wrong_samples
}

test "a part has to be marked, and to have one rest" {
  given = lab(1, [cut_order()])
  rests = cut_plan().deferred
  expect find_breach(given, Plan { ..cut_plan(), deferred: each([], rests + rests) })
    == :order_unaccounted_for

  var unmarked = Plan { ..cut_plan(), deferred: [] }
  unmarked.scheduled[0].is_part = false
  expect find_breach(given, unmarked) == :wrong_samples
}

// Ann has 3 samples and Bo has 1 on a plate that costs 106, or 110 with the rerun.
fn shared_plate(has_rerun: Bool) -> Request {
  orders = [order("a", 3), order("b", 1, customer: "bo"), order("c", 4, is_rerun: true)]
  lab(1, orders[..if has_rerun { 3 } else { 2 }])
}

fn breach_after(given: Request, change: fn(edit Costs)) -> Breach? {
  var planned = planner.plan_week(given) catch _ { panic("it's valid") }
  change(edit planned.costs)
  find_breach(given, planned)
}

// Bills Ann and Bo these amounts, and has the lab pay the rest.
fn breach_of_amounts(has_rerun: Bool, ann: Money, bo: Money) -> Breach? {
  breach_after(shared_plate(has_rerun), (edit costs) => {
    costs = Costs.new(costs.total, [
      Bill.new("ann", [Charge { panel: "p", samples: 3, amount: ann }]),
      Bill.new("bo", [Charge { panel: "p", samples: 1, amount: bo }]),
    ])
  })
}

test breach_of_amounts {
  false, 79.50, 26.50 => none
  false, 79.51, 26.49 => :overcharged
  false, 79.49, 26.51 => :undercharged
  false, 26.50, 79.50 => :undercharged
  true, 41.25, 13.75  => none
  true, 41.26, 13.74  => :overcharged
  true, 79.50, 26.50  => :overcharged
  true, 33.60, 11.20  => none
  true, 33.60, 11.19  => :undercharged
}

test "an odd cent is neither charged twice nor left to the lab" {
  given = lab(1, [order("a", 5), order("b", 2, customer: "bo")])
  (at, cent, expected) =
    each((1, Money(0.01), Breach.overcharged), (0, Money(-0.01), Breach.undercharged))
  breach = breach_after(given, (edit costs) => {
    costs.bills[at].charges[0].amount += cent
    costs.bills[at].total += cent
    costs.lab_share -= cent
  })

  expect breach == expected
}

test "a bill has to be for its own customer's new samples" {
  given = shared_plate(has_rerun: true)
  expect breach_after(given, (edit costs) => costs.bills.reverse()) == :wrong_bill_lines
  expect breach_after(given, (edit costs) => costs.bills.truncate(1)) == :wrong_bill_lines
  expect breach_after(given, (edit costs) => costs.bills[0].charges.clear()) == :wrong_bill_lines
  expect breach_after(given, (edit costs) => costs.bills[0].charges[0].samples += 4)
    == :wrong_bill_lines
  expect breach_after(given, (edit costs) => costs.bills[0].charges[0].panel = "q")
    == :wrong_bill_lines
}

test "the bills have to add up" {
  given = shared_plate(has_rerun: true)
  expect breach_after(given, (edit costs) => costs.lab_share += 0.01) == :wrong_sum
  expect breach_after(given, (edit costs) => costs.bills[0].charges[0].amount -= 0.01) == :wrong_sum
}

test "a bill's total has to allow for its rebate" {
  given = shared_plate(has_rerun: true)
  expect breach_after(given, (edit costs) => costs.bills[0].rebate += 0.01) == :wrong_sum
}

// Gives Ann this rebate, and has the lab pay for it. Beside the rerun, her line is 41.25.
fn breach_of_rebate(has_rerun: Bool, rebate: Money) -> Breach? {
  breach_after(shared_plate(has_rerun), (edit costs) => {
    costs =
      Costs.new(costs.total, [Bill.new("ann", costs.bills[0].charges, rebate), costs.bills[1]])
  })
}

test breach_of_rebate {
  false, 0    => none
  false, 0.01 => :undercharged
  true, -0.01 => :wrong_rebate
  true, 7.65  => none
  true, 7.66  => :undercharged
  true, 41.26 => :wrong_rebate
}
