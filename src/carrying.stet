// Carries what a week leaves over into the next week's request. It goes by what's in the wells, so
// that nothing is dropped unless it's on a plate.
import ./plan { Plan }
import ./request { Order, Panel, Request }
import ./week { Invalid }

// `planned` has to be the plan for `given`.
pub fn next_request(given: Request, planned: Plan) -> Request {
  results_date = given.results_date.plus_days(week.days_between_runs)
    else fail Invalid { place: "results_date", problem: :no_next_week }
  scheduled = Set.of(planned.scheduled.map(each => each.order))

  Request {
    ..given,
    results_date,
    panels: given.panels.map(panel => Panel {
      ..panel,
      reagent_wells: panel.reagent_wells - filled_wells(planned, panel.name),
    }),
    orders: given.orders.filter(order => not scheduled.has(order.id)),
  }
}

fn filled_wells(planned: Plan, panel: Str) -> Int {
  planned.plates.sum(plate => if plate.panel == panel { Int(plate.filled_wells()) } else { 0 })
}
