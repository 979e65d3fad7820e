// Carries what a week leaves over into the next week's request. It goes by what's in the wells, so
// that nothing is dropped unless it's on a plate.
import ./plan { Plan }
import ./request { Family, Order, Panel, Request }
import ./week { Invalid }

// `planned` has to be the plan for `given`.
pub fn next_request(given: Request, planned: Plan) -> Request {
  results_date = given.results_date.plus_days(week.days_between_runs)
    else fail Invalid { place: "results_date", problem: :no_next_week }
  work = work_done(planned)

  Request {
    ..given,
    results_date,
    panels: given.panels.map(panel => Panel {
      ..panel,
      reagent_wells: panel.reagent_wells - filled_wells(planned, panel.name),
    }),
    orders: given.orders.filter_map(order => rest_of(order, work.get(order.id) else return order)),
  }
}

// The names of an order's samples that are in wells, and the panel that they're on.
data Work { panel: Text, names: Set<Text> = Set() }

fn work_done(planned: Plan) -> Map<Text, Work> {
  var work = Map<Text, Work>()
  for plate in planned.plates {
    for well in plate.wells {
      :sample(sample) = well else continue
      _ = work.get_or_insert(sample.order, Work { panel: plate.panel }).names.add(sample.name)
    }
  }

  work
}

// Returns what didn't run of an order, or none if it's finished. A rest stays on its part's panel,
// so that the results can be compared.
fn rest_of(order: Order, done: Work) -> Order? {
  families = order.families
    .map(family => Family {
      ..family,
      offspring: family.offspring.filter(name => not done.names.has(name)),
    })
    .filter(family => not family.offspring.is_empty())
  samples = order.samples.filter(name => not done.names.has(name))
  if families.is_empty() and samples.is_empty() { return none }
  Order { ..order, panels: [done.panel], families, samples }
}

fn filled_wells(planned: Plan, panel: Str) -> Int {
  planned.plates.sum(plate => if plate.panel == panel { Int(plate.filled_wells()) } else { 0 })
}
