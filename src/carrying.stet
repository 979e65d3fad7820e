// Carries what a week leaves over into the next week's request. It goes by what's in the wells, so
// that nothing is dropped unless it's on a plate.
import ./plan { Plan }
import ./plate { Plate, Well }
import ./request { Family, Order, Panel, Request }
import ./week { Invalid }

// `planned` has to be the plan for `given`.
pub fn next_request(given: Request, planned: Plan) -> Request {
  // What's left of each panel's reagent and what's in its wells add up to what there was.
  claim if succeeds {
    result.panels.size == given.panels.size and every at, panel in given.panels {
      result.panels[at].name == panel.name
        and result.panels[at].reagent_wells + wells_in_use(planned, panel.name)
          == panel.reagent_wells
    }
  }

  // A sample of mine that isn't in a well is still asked for.
  claim if succeeds {
    every order in given.orders {
      every name: Text {
        if lists(order, name) and not is_in_a_well(planned.plates, order.id, name) {
          any left in result.orders { left.id == order.id and lists(left, name) }
        }
      }
    }
  }

  // One that's in a well isn't asked for again, and nor is one that I never ordered.
  claim if succeeds {
    every left in result.orders {
      every name: Text {
        if lists(left, name) {
          not is_in_a_well(planned.plates, left.id, name)
            and any order in given.orders { order.id == left.id and lists(order, name) }
        }
      }
    }
  }

  // A rush order is still one, and no other order becomes one.
  claim if succeeds {
    every left in result.orders {
      any order in given.orders { order.id == left.id and order.is_rush == left.is_rush }
    }
  }

  results_date = given.results_date.plus_days(week.days_between_runs)
    else fail Invalid { place: "results_date", problem: :no_next_week }
  progress = progress_by_order(planned)

  Request {
    ..given,
    results_date,
    panels: given.panels.map(panel => Panel {
      ..panel,
      reagent_wells: panel.reagent_wells - filled_wells(planned, panel.name),
    }),
    orders: given.orders.filter_map(
      order => rest_of(order, progress.get(order.id) else return order)
    ),
  }
}

// Whether an order has this offspring, or this sample with no family.
spec fn lists(order: Order, name: Text) -> Bool {
  (any sample in order.samples { sample == name }) or any family in order.families {
    any child in family.offspring { child == name }
  }
}

spec fn holds(wells: [Well], id: Text, name: Text) -> Bool {
  any well in wells {
    well is :sample(sample) and sample.order == id and sample.name == name
  }
}

spec fn is_in_a_well(plates: [Plate], id: Text, name: Text) -> Bool {
  any plate in plates { holds(plate.wells, id, name) }
}

spec fn wells_in_use(planned: Plan, panel: Text) -> Int {
  planned.plates.sum(plate => {
    if plate.panel == panel { plate.wells.count(well => well is not :empty) } else { 0 }
  })
}

spec fn records(progress: Map<Text, Progress>, id: Text, name: Text) -> Bool {
  progress.get(id) is some(done) and done.names.has(name)
}

// The names of an order's samples that are in wells, and the panel that they're on.
data Progress { panel: Text, names: Set<Text> = Set() }

fn progress_by_order(planned: Plan) -> Map<Text, Progress> {
  claim every id: Text, name: Text {
    records(result, id, name) == is_in_a_well(planned.plates, id, name)
  }

  var progress = Map<Text, Progress>()
  for done, plate in planned.plates {
    for at, well in plate.wells {
      invariant every id: Text, name: Text {
        records(progress, id, name)
          == (is_in_a_well(planned.plates[..done], id, name) or holds(plate.wells[..at], id, name))
      }

      :sample(sample) = well else continue
      _ = progress.get_or_insert(sample.order, Progress { panel: plate.panel }).names
        .add(sample.name)
    }
  }

  progress
}

// Returns what didn't run of an order, or none if it's finished. A rest stays on its part's panel,
// so that the results can be compared.
fn rest_of(order: Order, done: Progress) -> Order? {
  claim if result is some(rest) { rest.id == order.id and rest.panels == [done.panel] }
  claim if result is some(rest) { rest.is_rush == order.is_rush }
  claim every name: Text {
    (result is some(rest) and lists(rest, name))
      == (lists(order, name) and not done.names.has(name))
  }

  families = order.families
    .map(family => Family {
      ..family,
      offspring: family.offspring.filter(name => not done.names.has(name)),
    })
    .filter(family => not family.offspring.is_empty())
  samples = order.samples.filter(name => not done.names.has(name))
  if families.is_empty() and samples.is_empty() { return none }
  Order { ..order, panels: [done.panel], families, samples }
}

fn filled_wells(planned: Plan, panel: Str) -> Int {
  planned.plates.sum(plate => if plate.panel == panel { Int(plate.filled_wells()) } else { 0 })
}
