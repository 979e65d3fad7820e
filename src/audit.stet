// Checks a finished plan against the request that it answers. It counts what's in the wells, and
// shares none of the planner's packing or arithmetic, so that one slip can't be in both.
import ./billing { Bill }
import ./plan { Plan }
import ./plate { Grid, Plate, Sample }
import ./request { Family, Money, Order, Panel, Request }

pub type Breach =
  | too_many_plates
  | wrong_layout
  | too_much_reagent
  | over_cap
  | order_unaccounted_for
  | wrong_cut
  | wrong_panel
  | wrong_samples
  | wrong_total
  | wrong_bill_lines
  | wrong_rebate
  | wrong_sum
  | overcharged
  | undercharged

// Returns a rule that the plan breaks, if there is one. The request has to be a valid one.
pub fn find_breach(given: Request, planned: Plan) -> Breach? {
  check_plates(given, planned) catch breach { return breach }
  tally = check_orders(given, planned) catch breach { return breach }
  check_bills(given, planned, tally) catch breach { return breach }
  none
}

fn check_plates(given: Request, planned: Plan) {
  if planned.plates.size > given.max_plates { fail Breach.too_many_plates }

  var total: Money = 0, plates_seen = 0
  for panel in given.panels {
    var filled = 0
    for candidate in planned.plates {
      if candidate.panel != panel.name { continue }
      if not has_layout(candidate, panel) { fail Breach.wrong_layout }
      plates_seen += 1
      filled += candidate.filled_wells()
      total += cost_of(panel, candidate.filled_wells())
    }

    if filled > panel.reagent_wells { fail Breach.too_much_reagent }
  }

  if plates_seen != planned.plates.size { fail Breach.wrong_panel }
  if total != planned.costs.total { fail Breach.wrong_total }
}

fn has_layout(filled: Plate, panel: Panel) -> Bool {
  filled.grid == Grid { rows: panel.rows, columns: panel.columns }
    and filled.wells.count(well => well is :control) == panel.controls.size
    and panel.controls.all(
      name => filled.grid.find_well(name) is some(at) and filled.wells[at] is :control
    )
}

// A sample, and the plate that it was found on.
data Found { plate: Size, sample: read Sample }

// How many samples were found in the wells. A repeated parent counts once.
data Tally {
  all_samples: Map<Text, Int> = Map(),          // by panel
  new_samples: Map<(Text, Text), Int> = Map(),  // by customer and panel
  has_rerun: Bool = false,
}

fn check_orders(given: Request, planned: Plan) -> Tally {
  answered = planned.scheduled.map(each => each.order)
    + planned.deferred.filter(each => not each.is_part).map(each => each.order)
  if answered.sorted() != given.orders.map(order => Text(order.id)).sorted() {
    fail Breach.order_unaccounted_for
  }

  cut = planned.scheduled.filter(each => each.is_part).map(each => each.order)
  if planned.deferred.filter(each => each.is_part).map(each => each.order) != cut {
    fail Breach.order_unaccounted_for
  }

  panel_of = Map.of(planned.scheduled, each => (each.order, each.panel))
  var found = Map<Text, List<Found>>()
  for at, filled in planned.plates {
    for well in filled.wells {
      :sample(sample) = well else continue
      panel = panel_of.get(sample.order) else fail Breach.wrong_samples
      if panel != filled.panel { fail Breach.wrong_panel }
      found.get_or_insert(sample.order, []).push(Found { plate: at, sample })
    }
  }

  var tally = Tally {}, new_samples = Map<Text, Int>()
  for order in given.orders {
    panel = panel_of.get(order.id) else continue
    if not order.panels.has(panel) { fail Breach.wrong_panel }
    samples = found.get(order.id) else fail Breach.wrong_samples
    count = if cut.has(order.id) {
      check_part(order, samples)
    } else {
      check_samples(order, samples)
    }

    tally.all_samples.get_or_insert(panel, 0) += count
    if order.is_rerun {
      tally.has_rerun = true
    } else {
      new_samples.get_or_insert(order.customer, 0) += count
      tally.new_samples.get_or_insert((order.customer, panel), 0) += count
    }
  }

  for customer in given.customers {
    if customer.max_samples is some(cap)
        and new_samples.get(customer.name) is some(count)
        and count > cap {
      fail Breach.over_cap
    }
  }

  tally
}

// Checks that an order may be cut, and that the wells hold the start of it and not all of it.
// Returns the number of different samples.
fn check_part(order: Order, found: [Found]) -> Int {
  var left: Int = found.count(each => each.sample.role is not :parent)
  var families = List<Family>()
  for family in order.families {
    offspring = family.offspring.first_items(left)
    families.push(Family { ..family, offspring })
    left -= offspring.size
  }

  part = Order { ..order, families, samples: order.samples.first_items(left) }
  if not order.may_split or part == order { fail Breach.wrong_cut }
  check_samples(part, found)
}

// Checks that the wells hold just what was ordered: each single sample and offspring once, and each
// parent once on each plate that has its offspring. Returns the number of different samples.
fn check_samples(order: Order, found: [Found]) -> Int {
  plate_of = Map.of(found, each => (each.sample.name, each.plate))

  var expected = Set<(Size, Text)>()
  for name in order.samples {
    _ = expected.add((plate_of.get(name) else fail Breach.wrong_samples, name))
  }

  for family in order.families {
    for name in family.offspring {
      at = plate_of.get(name) else fail Breach.wrong_samples
      _ = expected.add((at, name))
      for parent in family.parents { _ = expected.add((at, parent)) }
    }
  }

  if found.map(each => (each.plate, each.sample.name)).sorted() != expected.keys().sorted() {
    fail Breach.wrong_samples
  }

  plate_of.size
}

fn check_bills(given: Request, planned: Plan, tally: Tally) {
  costs = planned.costs
  if costs.bills.map(bill => bill.customer) != given.customers.map(each => Text(each.name)) {
    fail Breach.wrong_bill_lines
  }

  for bill in costs.bills { check_lines(given, bill, tally) }
  if costs.lab_share + costs.bills.sum(bill => bill.total) != costs.total { fail Breach.wrong_sum }
  for panel in given.panels { check_shares(panel, planned, tally) }
  if costs.lab_share != 0 and not tally.has_rerun { fail Breach.undercharged }

  // A rebate depends on a plan that the audit can't see, but no plan beats the cheapest full plate.
  least_price = given.panels.map(panel => full_plate_price(panel)).min() else return
  for bill in costs.bills {
    if bill.total < least_price * bill.charges.sum(charge => Int(charge.samples)) {
      fail Breach.undercharged
    }
  }
}

// Checks that a bill has a line for each panel with the customer's new samples, and is their sum
// less its rebate.
fn check_lines(given: Request, bill: Bill, tally: Tally) {
  expected = given.panels.filter_map(panel => {
    (Text(panel.name), try tally.new_samples.get((bill.customer, panel.name)))
  })

  if bill.charges.map(charge => (charge.panel, Int(charge.samples))) != expected {
    fail Breach.wrong_bill_lines
  }

  lines = bill.charges.sum(charge => charge.amount)
  if not 0 <= bill.rebate <= lines { fail Breach.wrong_rebate }
  if bill.total != lines - bill.rebate { fail Breach.wrong_sum }
}

// Checks that each line for a panel is within a cent of its samples' part of what the plates cost.
// It may be less in a week with reruns, and the reruns' part is never charged.
fn check_shares(panel: Panel, planned: Plan, tally: Tally) {
  all_samples = tally.all_samples.get(panel.name) else return
  cost = planned.plates.sum(each => {
    if each.panel == panel.name { cost_of(panel, each.filled_wells()) } else { 0 }
  })

  // An excess is in cents, multiplied by `all_samples` to keep it whole.
  var total_excess: i128 = 0
  for bill in planned.costs.bills {
    charge = bill.charges.first_where(each => each.panel == panel.name) else continue
    excess = i128(charge.amount.units) * all_samples - i128(cost.units) * charge.samples
    if excess >= all_samples { fail Breach.overcharged }
    if charge.amount < 0 or (excess <= -all_samples and not tally.has_rerun) {
      fail Breach.undercharged
    }

    total_excess += excess
  }

  if total_excess > 0 { fail Breach.overcharged }
}

fn cost_of(panel: Panel, filled_wells: Int) -> Money {
  panel.plate_cost + panel.well_cost * filled_wells
}

// Returns what a sample costs on a full plate, rounded down.
fn full_plate_price(panel: Panel) -> Money {
  wells = panel.rows * panel.columns
  cost_of(panel, wells).div(wells - panel.controls.size, :down)
}
