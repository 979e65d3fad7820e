// Compares the planner with plain.tests on weeks of a real lab's size: up to 30 orders, with
// families, on 96-well plates.
import random
import ./fixtures { family, lab, order }
import ./plain { Load }
import ./plan { Plan }
import ./planner { plan_week }
import ./request { Customer, Family, Money, Order, Panel, Request }

data Mix {
  latest: Int = 6,  // Deadlines are from 3 days before the results to this many days after them.
  max_families: Int = 4,
  max_choices: Int = 30,  // how many orders may accept two panels
}

fn random_panel(edit rng: random.Rng, name: Str) -> Panel {
  Panel {
    name,
    controls: ["A1", "H12"],
    reagent_wells: 96 + rng.below(500),
    plate_cost: Money.units(10_000 + rng.below(80_000)),
    well_cost: Money.units(100 + rng.below(800)),
  }
}

// The families of an order often share a parent, as crosses with one tester line do.
fn random_families(edit rng: random.Rng, count: Int) -> List<Family> {
  List.filled_by(count, at => {
    parents = ["m", "m f", "m g", "f g", "h i"][rng.below(5)]
    family(parents, "x{at}-", 1 + rng.below([6, 20, 60][rng.below(3)]))
  })
}

fn full_week(seed: u64, mix: Mix) -> Request {
  var rng = random.new(seed), orders = List<Order>()
  for at in 0..10 + rng.below(21) {
    families = random_families(edit rng, rng.below(mix.max_families + 1))
    panels =
      ["p", "q", "r", "p q", "q r", "r p"][rng.below(if at < mix.max_choices { 6 } else { 3 })]
    orders.push(
      order(
        "o{at}",
        if families.is_empty() { 1 + rng.below(50) } else { rng.below(3) },
        panels,
        days: rng.below(mix.latest + 4) - 3,
        customer: ["ann", "bo"][rng.below(2)],
        is_rerun: rng.below(5) == 0,
        families: families,
      )
    )
  }

  Request {
    ..lab(3 + rng.below(8), orders),
    panels: ["p", "q", "r"].map(name => random_panel(edit rng, name)),
    customers: [
      Customer { name: "ann", max_samples: 100 + rng.below(400) },
      Customer { name: "bo" },
    ],
  }
}

fn running(given: Request, planned: Plan) -> List<Order> {
  given.orders.filter(order => planned.scheduled.any(each => each.order == order.id))
}

fn ids(orders: [Order]) -> List<Text> { orders.map(each => Text(each.id)) }

test "each panel has the plates and the repeated parents that the plain packer gives" (seed: u64) {
  given = full_week(seed, Mix { latest: 20 })
  planned = plan_week(given)
  for panel in given.panels {
    members = given.orders.filter(order => {
      planned.scheduled.any(each => each.order == order.id and each.panel == panel.name)
    })

    plates = planned.plates.filter(each => each.panel == panel.name)
    wells = plates.sum(each => Int(each.wells.count(well => well is :sample(_))))
    expect Load { plates: plates.size, wells } == plain.packed(panel, members)
  }
}

// With six choices at most, the search has the steps to try every arrangement.
test "pressing orders with families are chosen and costed as the plain planner would" (seed: u64) {
  given = full_week(seed, Mix { max_choices: 6 })
  planned = plan_week(given)
  expected = plain.chosen(given)
  expect ids(running(given, planned)) == ids(expected)
  expect planned.costs.total == plain.lowest_cost(given, expected)
}

test "orders with families that run couldn't be run more cheaply on other panels" (seed: u64) {
  given = full_week(seed, Mix { latest: 30, max_choices: 6 })
  planned = plan_week(given)
  expect planned.costs.total == plain.lowest_cost(given, running(given, planned))
}
