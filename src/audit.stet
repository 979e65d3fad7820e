// Checks a finished plan against the request that it answers. It counts what's in the wells, and
// shares none of the planner's packing or arithmetic, so that one slip can't be in both.
import ./plan { Plan }
import ./plate { Grid, Plate, Sample }
import ./request { Money, Order, Panel, Request }

pub type Breach =
  | too_many_plates
  | wrong_layout
  | too_much_reagent
  | over_cap
  | order_unaccounted_for
  | wrong_panel
  | wrong_samples
  | wrong_total

// Returns a rule that the plan breaks, if there is one. The request has to be a valid one.
pub fn find_breach(given: Request, planned: Plan) -> Breach? {
  check_plates(given, planned) catch breach { return breach }
  check_orders(given, planned) catch breach { return breach }
  none
}

fn check_plates(given: Request, planned: Plan) {
  if planned.plates.size > given.max_plates { fail Breach.too_many_plates }

  var total: Money = 0, plates_seen = 0
  for panel in given.panels {
    var filled = 0
    for candidate in planned.plates {
      if candidate.panel != panel.name { continue }
      if not has_layout(candidate, panel) { fail Breach.wrong_layout }
      plates_seen += 1
      filled += candidate.filled_wells()
      total += panel.plate_cost + panel.well_cost * candidate.filled_wells()
    }

    if filled > panel.reagent_wells { fail Breach.too_much_reagent }
  }

  if plates_seen != planned.plates.size { fail Breach.wrong_panel }
  if total != planned.costs.total { fail Breach.wrong_total }
}

fn has_layout(filled: Plate, panel: Panel) -> Bool {
  filled.grid == Grid { rows: panel.rows, columns: panel.columns }
    and filled.wells.count(well => well is :control) == panel.controls.size
    and panel.controls.all(
      name => filled.grid.find_well(name) is some(at) and filled.wells[at] is :control
    )
}

// A sample, and the plate that it was found on.
data Found { plate: Size, sample: read Sample }

fn check_orders(given: Request, planned: Plan) {
  answered = planned.scheduled.map(each => each.order) + planned.deferred.map(each => each.order)
  if answered.sorted() != given.orders.map(order => Text(order.id)).sorted() {
    fail Breach.order_unaccounted_for
  }

  panel_of = Map.of(planned.scheduled, each => (each.order, each.panel))
  var found = Map<Text, List<Found>>()
  for at, filled in planned.plates {
    for well in filled.wells {
      :sample(sample) = well else continue
      panel = panel_of.get(sample.order) else fail Breach.wrong_samples
      if panel != filled.panel { fail Breach.wrong_panel }
      found.get_or_insert(sample.order, []).push(Found { plate: at, sample })
    }
  }

  var new_samples = Map<Text, Int>()
  for order in given.orders {
    panel = panel_of.get(order.id) else continue
    if not order.panels.has(panel) { fail Breach.wrong_panel }
    count = check_samples(order, found.get(order.id) else fail Breach.wrong_samples)
    if not order.is_rerun { new_samples.get_or_insert(order.customer, 0) += count }
  }

  for customer in given.customers {
    if customer.max_samples is some(cap)
        and new_samples.get(customer.name) is some(count)
        and count > cap {
      fail Breach.over_cap
    }
  }
}

// Checks that the wells hold just what was ordered: each single sample and offspring once, and each
// parent once on each plate that has its offspring. Returns the number of different samples.
fn check_samples(order: Order, found: [Found]) -> Int {
  plate_of = Map.of(found, each => (each.sample.name, each.plate))

  var expected = Set<(Size, Text)>()
  for name in order.samples {
    _ = expected.add((plate_of.get(name) else fail Breach.wrong_samples, name))
  }

  for family in order.families {
    for name in family.offspring {
      at = plate_of.get(name) else fail Breach.wrong_samples
      _ = expected.add((at, name))
      for parent in family.parents { _ = expected.add((at, parent)) }
    }
  }

  if found.map(each => (each.plate, each.sample.name)).sorted() != expected.keys().sorted() {
    fail Breach.wrong_samples
  }

  plate_of.size
}
