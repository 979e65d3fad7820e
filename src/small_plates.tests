// Tries the planner on generated weeks of up to seven orders on small plates, often against the
// model in plain.tests. It audits each of its own plans, so these tests are for what the audit
// can't see: that the right orders were chosen, and that the right people pay.
import random
import time
import ./billing { Charge }
import ./carrying
import ./fixtures { day, family, lab, mostly_splittable, order, partly_rushed, without_reruns }
import ./plain { can_wait, in_turn, is_within_caps, room_on }
import ./plan { Plan }
import ./planner { plan_week }
import ./request { Customer, Family, Money, Name, Order, Panel, Request }

fn random_panel(edit rng: random.Rng, name: Str) -> Panel {
  Panel {
    name,
    rows: 3,
    columns: 2 + rng.below(4),
    controls: ["A1", "C2", "B1"][..rng.below(4)].map(well => Text(well)),
    reagent_wells: rng.below(70),
    plate_cost: Money.units(rng.below(10_000)),
    well_cost: Money.units(rng.below(300)),
    min_fill_percent: 10 * rng.below(11),
  }
}

// Deadlines are from 3 days before the results to `latest` days after them.
fn random_week(seed: u64, latest: Int, has_families: Bool) -> Request {
  var rng = random.new(seed), orders = List<Order>()
  for at in 0..rng.below(8) {
    var families = List<Family>()
    for number in 0..if has_families { rng.below(3) } else { 0 } {
      parents = ["m", "m f", "f g", "m f g"][rng.below(4)]
      families.push(family(parents, "x{number}-", 1 + rng.below(9)))
    }

    orders.push(
      order(
        "o{at}",
        1 + rng.below(if has_families { 4 } else { 12 }),
        ["p", "q", "r", "p q", "q r", "r p", "p q r"][rng.below(7)],
        days: rng.below(latest + 4) - 3,
        customer: ["ann", "bo"][rng.below(2)],
        is_rerun: rng.below(3) == 0,
        families: families,
      )
    )
  }

  Request {
    ..lab(rng.below(7), orders),
    panels: ["p", "q", "r"].map(name => random_panel(edit rng, name)),
    customers: [Customer { name: "ann", max_samples: rng.below(30) }, Customer { name: "bo" }],
  }
}

// Tries every way to give `orders` their panels, and returns the lowest cost that fits. The orders
// have no families, and `loads` has the samples that are already on each panel.
fn lowest_cost(given: Request, orders: [Order], loads: [Int]) -> Money? {
  next = orders.first() else return cost_of_loads(given, loads)
  var costs = List<Money>()
  for at, panel in given.panels {
    if not next.panels.has(panel.name) { continue }
    var more = copy loads
    more[at] += next.samples.size
    if lowest_cost(given, orders[1..], more) is some(cost) { costs.push(cost) }
  }

  costs.min()
}

fn cost_of_loads(given: Request, loads: [Int]) -> Money? {
  var cost: Money = 0, all_plates = 0
  for at, panel in given.panels {
    plates = loads[at].ceil_div(room_on(panel))
    filled = loads[at] + plates * panel.controls.size
    if filled > panel.reagent_wells { return none }
    all_plates += plates
    cost += panel.plate_cost * plates + panel.well_cost * filled
  }

  if all_plates <= given.max_plates { cost } else { none }
}

// On these small plates, most families have to be split.
test "on small plates, pressing orders are chosen and costed as the plain planner would" (
  seed: u64,
) {
  drawn = random_week(seed, latest: 6, has_families: true)
  given = each(drawn, partly_rushed(drawn, seed))
  planned = plan_week(given)
  expected = plain.chosen(given)
  expect planned.scheduled.map(each => each.order) == expected.map(each => Text(each.id))
  expect planned.costs.total == plain.lowest_cost(given, expected)
}

test "pressing orders are chosen and costed as a search of every arrangement would" (seed: u64) {
  given = random_week(seed, latest: 6, has_families: false)
  var chosen = List<Order>()
  for candidate in in_turn(given) {
    together = chosen + [candidate]
    if is_within_caps(given, together) and lowest_cost(given, together, [0, 0, 0]) is not none {
      chosen = together
    }
  }

  planned = plan_week(given)
  expect planned.scheduled.map(each => each.order).sorted()
    == chosen.map(each => Text(each.id)).sorted()
  expect planned.costs.total == lowest_cost(given, chosen, [0, 0, 0])
}

// This doesn't use the packer's rule. It's the layout that anybody could make by hand.
test "an order runs if the lab could give each of its families plates of their own" (seed: u64) {
  var rng = random.new(seed)
  design = Panel { ..random_panel(edit rng, "p"), columns: 4 + rng.below(2) }
  var families = List<Family>(), plates = 0, wells = 0
  for at in 0..1 + rng.below(6) {
    // Most families take a little over half a plate, since those are the ones that get split.
    size = if rng.below(6) == 0 { 1 + rng.below(30) } else { room_on(design) / 2 - rng.below(2) }
    parents = ["m{at}", "m{at} f", "m{at} f{at}", "m{at} f{at} g{at}"][rng.below(4)]
    added = family(parents, "x{at}-", size)
    spanned = added.offspring.size.ceil_div(room_on(design) - added.parents.size)
    plates += spanned
    wells += added.offspring.size + spanned * (added.parents.size + design.controls.size)
    families.push(added)
  }

  given = Request {
    ..lab(plates, [order("a", 0, is_rerun: true, families: families)]),
    panels: [Panel { ..design, reagent_wells: wells }],
  }

  expect plan_week(given).deferred.is_empty()
}

fn scheduled_of(planned: Plan, orders: [Order]) -> List<Text> {
  planned.scheduled.map(each => each.order).filter(id => orders.any(each => each.id == id))
}

// With so few orders, the reruns' own turns miss no room that a new order could bring to light.
test "in a small week, new orders neither add a rerun nor drop one" (seed: u64) {
  drawn = random_week(seed, latest: 20, has_families: true)
  given = each(drawn, partly_rushed(drawn, seed))
  reruns = given.orders.filter(each => each.is_rerun)
  expect scheduled_of(plan_week(given), reruns)
    == scheduled_of(plan_week(Request { ..given, orders: reruns }), reruns)
}

test "an order that can wait never displaces one that can't" (seed: u64) {
  drawn = random_week(seed, latest: 20, has_families: true)
  given = each(drawn, partly_rushed(drawn, seed))
  pressing = given.orders.filter(each => not can_wait(given, each))
  expect scheduled_of(plan_week(given), pressing)
    == scheduled_of(plan_week(Request { ..given, orders: pressing }), pressing)
}

// On these small plates, the packer may fit a part although it fails with a smaller one.
test "no order that can't wait is deferred whole while there's room for any part of it" (
  seed: u64,
) {
  drawn = mostly_splittable(random_week(seed, latest: 20, has_families: true), seed)
  given = each(drawn, partly_rushed(drawn, seed))
  expect plain.overlooked(given, plan_week(given)) == []
}

test "the orders that run couldn't be run more cheaply" (seed: u64) {
  given = random_week(seed, latest: 30, has_families: false)
  planned = plan_week(given)
  chosen =
    given.orders.filter(candidate => planned.scheduled.any(each => each.order == candidate.id))
  expect planned.costs.total == lowest_cost(given, chosen, [0, 0, 0])
}

// Each order has one panel here, since an order with a choice may move to a cheaper, emptier plate.
test "when every order can wait, the plates average at least their minimum fill" (seed: u64) {
  mixed = random_week(seed, latest: 60, has_families: true)
  orders = mixed.orders.filter(each => can_wait(mixed, each))
  given = Request {
    ..mixed,
    orders: orders.map(each => Order { ..each, panels: each.panels[..1] }),
  }

  planned = plan_week(given)

  wanted_percent = given.panels.sum(panel => {
    planned.plates.count(each => each.panel == panel.name) * room_on(panel) * panel.min_fill_percent
  })

  expect 100 * planned.scheduled.sum(each => Int(each.samples)) >= wanted_percent
}

test "no order waits for a fuller plate while there's a gap that would hold it" (seed: u64) {
  drawn = random_week(seed, latest: 30, has_families: false)
  given = each(drawn, partly_rushed(drawn, seed))
  planned = plan_week(given)
  for deferred in planned.deferred.filter(each => each.reason == :plate_too_empty) {
    waiting = given.orders.first_where(each => each.id == deferred.order) else panic("it's listed")
    expect can_wait(given, waiting)

    for panel in given.panels.filter(each => waiting.panels.has(each.name)) {
      plates = planned.plates.filter(each => each.panel == panel.name)
      gap = plates.sum(each => Int(each.wells.count(well => well is :empty)))
      reagent_left = panel.reagent_wells - plates.sum(each => Int(each.filled_wells()))
      expect waiting.samples.size > min(gap, reagent_left)
    }
  }
}

test "an order never waits while one just like it runs with a later deadline" (seed: u64) {
  // Each order has a twin. With ample reagent, it's the minimum fill that holds most of them back.
  var rng = random.new(seed), orders = List<Order>()
  for at in 0..1 + rng.below(5) {
    samples = 1 + rng.below([4, 14, 60][rng.below(3)])
    panels = ["p", "p", "q", "p q"][rng.below(4)]
    for twin in ["a", "b"] {
      orders.push(order("{at}{twin}", samples, panels, 7 + rng.below(30)))
    }
  }

  planned = plan_week(lab(rng.below(16), orders))
  for twins in orders.chunks(2) {
    [earlier, later] = twins.sorted_by(each => each.deadline) else panic("there are two")
    expect scheduled_of(planned, [earlier]).size >= scheduled_of(planned, [later]).size
  }
}

test "a line is for a customer's new samples, at the panel's average or less beside a rerun" (
  seed: u64,
) {
  given = random_week(seed, latest: 20, has_families: true)
  planned = plan_week(given)
  for bill in planned.costs.bills {
    for panel in given.panels {
      on_panel = planned.scheduled.filter(each => each.panel == panel.name)
      theirs = on_panel.filter(each => each.customer == bill.customer and not each.is_rerun)
      charges = bill.charges.filter(charge => charge.panel == panel.name)
      expect charges.size == min(theirs.size, 1)
      [charge] = charges else continue

      average = part_of_panel(given, planned, charge)
      expect charge.samples == theirs.sum(each => Int(each.samples))
      expect charge.amount <= average
      if not on_panel.any(each => each.is_rerun) { expect charge.amount >= average - 0.01 }
    }
  }

  if not planned.scheduled.any(each => each.is_rerun) { expect planned.costs.lab_share == 0 }
}

fn new_orders_of(planned: Plan, customer: Str) -> List<Text> {
  planned.scheduled
    .filter(each => each.customer == customer and not each.is_rerun)
    .map(each => each.order)
}

test "no bill is higher than if the lab had failed at nothing" (seed: u64) {
  drawn = random_week(seed, latest: 20, has_families: true)
  given = each(drawn, partly_rushed(drawn, seed))
  planned = plan_week(given)
  undisturbed = plan_week(without_reruns(given))
  for at, bill in planned.costs.bills {
    would_run = new_orders_of(undisturbed, bill.customer)
    if new_orders_of(planned, bill.customer).all(id => would_run.has(id)) {
      expect bill.total <= undisturbed.costs.bills[at].total
    }
  }
}

// The bills are compared line by line, so every new order has to stay on its panel.
test "the lab pays for nothing but its reruns, if they move no new order" (seed: u64) {
  given = random_week(seed, latest: 20, has_families: true)
  planned = plan_week(given)
  undisturbed = plan_week(without_reruns(given))
  if planned.scheduled.filter(each => not each.is_rerun) != undisturbed.scheduled { return }

  for at, bill in planned.costs.bills {
    var least_total: Money = 0
    for line, charge in bill.charges {
      without = undisturbed.costs.bills[at].charges[line].amount
      least = min(part_of_panel(given, planned, charge), without) - 0.02
      expect charge.amount >= least
      least_total += least
    }

    expect bill.total >= least_total
  }
}

test "a rerun on a panel of its own changes no bill, if there are plates to spare" (seed: u64) {
  // The panels have one price, so that there are ties for a rebate to break differently.
  drawn = without_reruns(random_week(seed, latest: 20, has_families: true))
  given = Request {
    ..drawn,
    max_plates: 99,
    panels: ["p", "q", "r", "z"].map(name => fixtures.panel(name)),
  }

  with_rerun = Request { ..given, orders: given.orders + [order("rerun", 1, "z", is_rerun: true)] }

  expect plan_week(with_rerun).costs.bills == plan_week(given).costs.bills
}

// Returns the part of a panel's cost that goes with a line's samples, rounded up.
fn part_of_panel(given: Request, planned: Plan, charge: Charge) -> Money {
  panel = given.panels.first_where(each => each.name == charge.panel) else panic("it's listed")
  plates = planned.plates.filter(each => each.panel == panel.name)
  cost = plates.sum(each => panel.plate_cost + panel.well_cost * each.filled_wells())
  on_panel = planned.scheduled.filter(each => each.panel == panel.name)
  cost.mul_div(charge.samples, on_panel.sum(each => Int(each.samples)), :up)
    else panic("it's small")
}

test "the bills come to no more than the cheapest way to run just the new orders" (seed: u64) {
  given = random_week(seed, latest: 20, has_families: false)
  planned = plan_week(given)
  new_orders = without_reruns(given).orders
    .filter(candidate => planned.scheduled.any(each => each.order == candidate.id))
  lowest = lowest_cost(given, new_orders, [0, 0, 0]) else panic("they fit beside the reruns")
  expect planned.costs.bills.sum(bill => bill.total) <= lowest
}

test "each order is listed with its own details" (seed: u64) {
  drawn = random_week(seed, latest: 20, has_families: true)
  given = each(drawn, partly_rushed(drawn, seed))
  planned = plan_week(given)
  for asked in given.orders {
    details = (Text(asked.customer), asked.is_rerun, plain.sample_count(asked), asked.deadline)
    days = time.days_between(given.results_date, asked.deadline)
    if planned.scheduled.first_where(each => each.order == asked.id) is some(run) {
      expect (run.customer, run.is_rerun, Int(run.samples), run.deadline) == details
      expect run.is_rush == asked.is_rush and run.misses_deadline == (days < 0)
    } else {
      left = planned.deferred.first_where(each => each.order == asked.id) else panic("it's audited")
      expect (left.customer, left.is_rerun, Int(left.samples), left.deadline) == details
      expect left.is_rush == asked.is_rush and left.misses_deadline == (days < 7)
      if asked.is_rerun { expect left.reason is :too_large | :no_reagent | :no_plates }
    }
  }
}

// The search for a part is bounded, so the weeks here are fixed.
test "on small plates, pressing orders get the parts that trying every size would give them" {
  set_time_limit(120s)
  var missed = List<u64>()
  for seed in u64(0)..1000 {
    given = mostly_splittable(random_week(seed, latest: 6, has_families: true), seed)
    if plan_week(given).scheduled.map(each => (each.order, Int(each.samples)))
        != plain.chosen(given).map(each => (Text(each.id), plain.sample_count(each))) {
      missed.push(seed)
    }
  }

  expect missed.is_empty()
}

// The search for a part is bounded, so the weeks here are fixed.
test "rush orders with any deadline get the places and parts that the plain planner gives them" {
  set_time_limit(120s)
  var missed = List<u64>()
  for seed in u64(0)..500 {
    drawn = partly_rushed(
      mostly_splittable(random_week(seed, latest: 12, has_families: true), seed),
      seed,
    )
    given = Request { ..drawn, orders: drawn.orders.filter(each => not can_wait(drawn, each)) }
    if plan_week(given).scheduled.map(each => (each.order, Int(each.samples)))
        != plain.chosen(given).map(each => (Text(each.id), plain.sample_count(each))) {
      missed.push(seed)
    }
  }

  expect missed.is_empty()
}

test "a rush order gets the plates and bills that the most pressing false deadline would" (
  seed: u64,
) {
  drawn = mostly_splittable(random_week(seed, latest: 20, has_families: true), seed)
  var marked = copy drawn, falsified = copy drawn
  for at, asked in partly_rushed(drawn, seed).orders {
    if not asked.is_rush and asked.deadline != day(0) { continue }
    marked.orders[at] = Order { ..asked, is_rush: true, deadline: day(60) }
    falsified.orders[at].deadline = day(0)
  }

  planned = plan_week(marked)
  expected = plan_week(falsified)
  expect planned.plates == expected.plates and planned.costs == expected.costs
  expect planned.deferred.map(each => each.reason) == expected.deferred.map(each => each.reason)
}

// Returns an order's offspring and single samples that are on a week's plates.
fn in_wells(planned: Plan, id: Str) -> List<Name> {
  planned.plates.flat_map(each => each.wells).filter_map(well => {
    :sample(sample) = well else return none
    if sample.order == id and sample.role is not :parent { Name(sample.name) } else { none }
  })
}

test "week after week, each sample has run once or is still asked for, and no reagent is lost" (
  seed: u64,
) {
  drawn = mostly_splittable(random_week(seed, latest: 30, has_families: true), seed)
  first = each(drawn, partly_rushed(drawn, seed))
  var given = Request { ..first, max_plates: min(first.max_plates, each(1, 6)) }
  var plans = List<Plan>()
  for _ in 0..5 {
    planned = plan_week(given)
    next = carrying.next_request(given, planned)
    plans.push(planned)

    for at, panel in given.panels {
      plates = planned.plates.filter(each => each.panel == panel.name)
      filled = plates.sum(each => Int(each.wells.count(well => well is not :empty)))
      expect next.panels[at].reagent_wells + filled == panel.reagent_wells
    }

    expect next.orders.map(each => (Text(each.id), plain.sample_count(each)))
      == planned.deferred.map(each => (each.order, Int(each.samples)))
    for asked in first.orders { expect_accounted_for(asked, plans, next) }
    given = next
  }
}

fn expect_accounted_for(asked: Order, plans: [Plan], next: Request) {
  names = plain.listed(asked)
  ran = plans.flat_map(planned => in_wells(planned, asked.id))
  expect ran.sorted() == names[..ran.size].sorted()

  entries = plans.flat_map(planned => planned.scheduled.filter(each => each.order == asked.id))
  expect asked.may_split or ran.is_empty() or (ran.size == names.size and entries.size == 1)
  expect entries.all(each => each.panel == entries[0].panel)

  left = next.orders.first_where(each => each.id == asked.id)
  if ran.is_empty() {
    expect left == asked
  } else if ran.size == names.size {
    expect left is none
  } else {
    expect left == Order { ..plain.only(asked, names[ran.size..]), panels: [entries[0].panel] }
  }
}
