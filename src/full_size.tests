// Compares the planner with the model in plain.tests, on weeks of a real lab's size: up to 30
// orders, with families, on 96-well plates.
import random
import ./fixtures {
  family, lab, mostly_splittable, order, partly_rushed, splittable, without_reruns,
}
import ./plain { Load, running }
import ./planner { plan_week }
import ./request { Customer, Family, Money, Order, Panel, Request }

data Mix {
  latest: Int = 6,  // Deadlines are from 3 days before the results to this many days after them.
  max_families: Int = 4,
  max_choices: Int = 30,  // how many orders may accept two panels
}

fn random_panel(edit rng: random.Rng, name: Str) -> Panel {
  Panel {
    name,
    controls: ["A1", "H12"],
    reagent_wells: 96 + rng.below(500),
    plate_cost: Money.units(10_000 + rng.below(80_000)),
    well_cost: Money.units(100 + rng.below(800)),
  }
}

// The families of an order often share a parent, as crosses with one tester line do.
fn random_families(edit rng: random.Rng, count: Int) -> List<Family> {
  List.filled_by(count, at => {
    parents = ["m", "m f", "m g", "f g", "h i"][rng.below(5)]
    family(parents, "x{at}-", 1 + rng.below([6, 20, 60][rng.below(3)]))
  })
}

fn full_week(seed: u64, mix: Mix) -> Request {
  var rng = random.new(seed), orders = List<Order>()
  for at in 0..10 + rng.below(21) {
    families = random_families(edit rng, rng.below(mix.max_families + 1))
    panels =
      ["p", "q", "r", "p q", "q r", "r p"][rng.below(if at < mix.max_choices { 6 } else { 3 })]
    orders.push(
      order(
        "o{at}",
        if families.is_empty() { 1 + rng.below(50) } else { rng.below(3) },
        panels,
        days: rng.below(mix.latest + 4) - 3,
        customer: ["ann", "bo"][rng.below(2)],
        is_rerun: rng.below(5) == 0,
        families: families,
      )
    )
  }

  Request {
    ..lab(3 + rng.below(8), orders),
    panels: ["p", "q", "r"].map(name => random_panel(edit rng, name)),
    customers: [
      Customer { name: "ann", max_samples: 100 + rng.below(400) },
      Customer { name: "bo" },
    ],
  }
}

// A few small orders, of which most can wait, and one or two small reruns that leave gaps for them.
fn quiet_week(seed: u64, has_choices: Bool) -> Request {
  var rng = random.new(seed), orders = List<Order>()
  reruns = 1 + rng.below(2)
  for at in 0..reruns + 1 + rng.below(6) {
    orders.push(
      order(
        "o{at}",
        1 + rng.below(if at < reruns { 10 } else { [12, 30, 110][rng.below(3)] }),
        ["p", "q", "p q", "q p"][rng.below(if has_choices { 4 } else { 2 })],
        days: [-1, 6, 7, 7, 30, 60, 60, 9999][rng.below(8)],
        customer: ["ann", "bo"][rng.below(2)],
        is_rerun: at < reruns,
        families: random_families(edit rng, rng.below(4) / 3),
      )
    )
  }

  Request {
    ..lab(1 + rng.below(4), orders),
    panels: ["p", "q"].map(name => Panel {
      ..random_panel(edit rng, name),
      min_fill_percent: [0, 1, 50, 75, 75, 100][rng.below(6)],
    }),
  }
}

fn ids(orders: [Order]) -> List<Text> { orders.map(each => Text(each.id)) }

test "each panel has the plates and the repeated parents that the plain packer gives" (seed: u64) {
  given = full_week(seed, Mix { latest: 20 })
  planned = plan_week(given)
  for panel in given.panels {
    members = given.orders.filter(order => {
      planned.scheduled.any(each => each.order == order.id and each.panel == panel.name)
    })

    plates = planned.plates.filter(each => each.panel == panel.name)
    wells = plates.sum(each => Int(each.wells.count(well => well is :sample(_))))
    expect Load { plates: plates.size, wells } == plain.packed(given, panel, members)
  }
}

// With six choices at most, the search has the steps to try every arrangement.
test "on full-size plates, pressing orders are chosen and costed as the plain planner would" (
  seed: u64,
) {
  given = full_week(seed, Mix { max_choices: 6 })
  planned = plan_week(given)
  expected = plain.chosen(given)
  expect ids(running(given, planned)) == ids(expected)
  expect planned.costs.total == plain.lowest_cost(given, expected)
}

test "orders with families that run couldn't be run more cheaply on other panels" (seed: u64) {
  given = full_week(seed, Mix { latest: 30, max_choices: 6 })
  planned = plan_week(given)
  expect planned.costs.total == plain.lowest_cost(given, running(given, planned))
}

// With no families, all that matters is how many samples each panel has. So every way to run 30
// orders can be followed at once, as a set of those counts.
fn best_possible(given: Request) -> (List<Text>, Money) {
  var chosen = List<Order>(), ways = Set.of([[0, 0, 0]])
  for candidate in plain.in_turn(given) {
    if not plain.is_within_caps(given, chosen + [candidate]) { continue }

    var next = Set<[Int; 3]>()
    for at, panel in given.panels {
      if not candidate.panels.has(panel.name) { continue }
      for way in ways {
        var counts = copy way
        counts[at] += candidate.samples.size
        if cost_of_counts(given, counts) is not none { _ = next.add(counts) }
      }
    }

    if next.is_empty() { continue }
    chosen.push(candidate)
    ways = next
  }

  lowest = ways.filter_map(way => cost_of_counts(given, way)).min() else panic("there's a way")
  (ids(given.orders.filter(each => chosen.has(each))), lowest)
}

fn cost_of_counts(given: Request, counts: [Int; 3]) -> Money? {
  loads = [0, 1, 2].map(at => {
    Load { plates: counts[at].ceil_div(plain.room_on(given.panels[at])), wells: counts[at] }
  })

  plain.cost_of(given, loads)
}

// The search is bounded, so it isn't right for every week, and the weeks here are fixed. It runs
// out of steps in week 14, and gets that right too if `search_steps` is raised far enough.
test "with up to 30 orders, the search finds what trying every arrangement would" {
  set_time_limit(120s)
  var other_orders = List<u64>(), dearer = List<u64>()
  for seed in u64(0)..400 {
    given = full_week(seed, Mix { max_families: 0 })
    planned = plan_week(given)
    (orders, cost) = best_possible(given)
    if ids(running(given, planned)) != orders {
      other_orders.push(seed)
    } else if planned.costs.total != cost {
      dearer.push(seed)
    }
  }

  expect other_orders.is_empty() and dearer == [14]
}

// No model covers the orders that can wait, so these totals are a record of what the planner did.
// If a change moves them, find the weeks that differ, and update them only if those are better.
test "400 mixed weeks are planned as well as they have been" {
  set_time_limit(120s)
  var orders = 0, plates = 0, repeats = 0, cost: Money = 0, lab_share: Money = 0
  for seed in u64(0)..400 {
    planned = plan_week(full_week(seed, Mix { latest: 20 }))
    wells = planned.plates.sum(each => Int(each.wells.count(well => well is :sample(_))))
    orders += planned.scheduled.size
    plates += planned.plates.size
    repeats += wells - planned.scheduled.sum(each => Int(each.samples))
    cost += planned.costs.total
    lab_share += planned.costs.lab_share
  }

  expect orders == 5435 and plates == 2143 and repeats == 648
  expect cost == 1_998_476.28 and lab_share == 710_279.99
}

// Each order has one panel here, since two arrangements that cost the same may be billed
// differently.
test "each bill is what the plain planner works out, to the cent" (seed: u64) {
  drawn =
    each(full_week(seed, Mix { latest: 20, max_choices: 0 }), quiet_week(seed, has_choices: false))
  with_parts = mostly_splittable(drawn, seed)
  given = each(drawn, with_parts, partly_rushed(with_parts, seed))
  planned = plan_week(given)
  undisturbed = running(given, plan_week(without_reruns(given)))
  for customer, bill in planned.costs.bills {
    expect bill.total == plain.bill(given, running(given, planned), undisturbed, customer)

    shares = given.panels.map(panel => plain.share(given, running(given, planned), customer, panel))
    expect bill.charges.map(charge => charge.amount) == shares.filter(share => share > 0)
    expect bill.rebate == shares.sum() - bill.total
  }
}

test "no bill is higher than if the lab had failed at nothing, even if the search is cut short" (
  seed: u64,
) {
  given = full_week(seed, Mix { latest: 20 })
  planned = plan_week(given)
  undisturbed = plan_week(without_reruns(given))
  would_run = running(given, undisturbed)
  for at, bill in planned.costs.bills {
    theirs = running(without_reruns(given), planned).filter(each => each.customer == bill.customer)
    if theirs.all(each => would_run.has(each)) {
      expect bill.total <= undisturbed.costs.bills[at].total
    }
  }
}

test "an order that could have waited adds at most its waiting price to a bill without reruns" (
  seed: u64,
) {
  drawn = quiet_week(seed, has_choices: true)
  given = each(drawn, mostly_splittable(drawn, seed))
  planned = plan_week(given)
  undisturbed = plan_week(without_reruns(given))
  would_run = running(given, undisturbed)
  for at, bill in planned.costs.bills {
    prices = running(without_reruns(given), planned)
      .map(ran => (ran, plain.sample_count(ran) - plain.samples_among(would_run, ran)))
      .filter(((ran, gained)) => ran.customer == bill.customer and gained > 0)
      .map(((ran, gained)) => {
        plain.waiting_price(given, ran, gained, plain.panel_run_on(given, planned, ran))
      })

    if prices.all(price => price is not none) {
      expect bill.total
        <= undisturbed.costs.bills[at].total + prices.filter_map(price => price).sum()
    }
  }
}

// These weeks have only about four reruns. Among many more, the search may miss room that a new
// order then finds for one, as room.tests allows.
test "among a few reruns, new orders add, drop and resize none, even if their search is cut short" (
  seed: u64,
) {
  drawn = full_week(seed, Mix { latest: 20 })
  given = each(drawn, mostly_splittable(drawn, seed))
  reruns = Request { ..given, orders: given.orders.filter(each => each.is_rerun) }
  expect running(reruns, plan_week(given)) == running(reruns, plan_week(reruns))
}

test "panels that no order asks for change nothing, even if the search is cut short" (seed: u64) {
  given = full_week(seed, Mix { latest: 20 })
  var rng = random.new(seed), panels = copy given.panels
  for at in 0..rng.below(60) {
    unused = Panel { ..random_panel(edit rng, "unused{at}"), rows: 8 + rng.below(9) }
    panels.insert(rng.below(panels.size + 1), unused)
  }

  expect plan_week(Request { ..given, panels }) == plan_week(given)
}

// The search for a part is bounded, so the weeks here are fixed.
test "on full-size plates, pressing orders get the parts that trying every size would give them" {
  set_time_limit(120s)
  var missed = List<u64>(), parts = 0
  for seed in u64(0)..40 {
    given = mostly_splittable(full_week(seed, Mix { max_choices: 2 }), seed)
    planned = plan_week(given)
    parts += planned.scheduled.count(each => each.is_part)
    if running(given, planned) != plain.chosen(given) { missed.push(seed) }
  }

  expect missed.is_empty() and parts >= 40
}

// A few pressing orders leave gaps, and the last order can wait, and is often too large.
fn week_with_large_order(seed: u64) -> Request {
  var rng = random.new(seed), orders = List<Order>()
  for at in 0..rng.below(4) {
    families = random_families(edit rng, rng.below(3))
    orders.push(order("o{at}", 1 + rng.below(30), ["p", "q"][rng.below(2)], families: families))
  }

  families = random_families(edit rng, rng.below(25))
  panels = ["p", "p q"][rng.below(2)]
  orders.push(splittable(order("large", 1 + rng.below(99), panels, 30, "bo", families: families)))

  Request {
    ..lab(1 + rng.below(5), orders),
    panels: ["p", "q"].map(name => Panel {
      ..random_panel(edit rng, name),
      min_fill_percent: [0, 50, 75, 75, 90, 98, 100][rng.below(7)],
    }),
    customers: [Customer { name: "ann" }, Customer { name: "bo", max_samples: rng.below(500) }],
  }
}

test "an order that can wait gets the part that trying every size would give it" {
  set_time_limit(120s)
  var missed = List<u64>(), parts = 0
  for seed in u64(0)..100 {
    given = week_with_large_order(seed)
    planned = plan_week(given)
    parts += planned.scheduled.count(each => each.is_part)
    pressing = running(given, planned).filter(each => each.id != "large")
    expected = plain.worth_running(given, pressing, given.orders[given.orders.size - 1])
    if running(given, planned).first_where(each => each.id == "large") != expected {
      missed.push(seed)
    }
  }

  expect missed.is_empty() and parts >= 40
}
