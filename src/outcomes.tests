// Helpers that plan a week and read what came of it. Those that only write a request belong in
// fixtures.tests.
import ./carrying
import ./planner { plan_week }
import ./request { Money, Request }

// Lists the plan's entries, with their samples and their panels or reasons. A * marks `is_part`.
pub fn outcome(given: Request) -> Text {
  planned = plan_week(given)
  scheduled: List<Text> = planned.scheduled.map(each => {
    "{each.order}{if each.is_part { "*" } else { "" }} {each.samples} on {each.panel}"
  })

  deferred: List<Text> = planned.deferred.map(each => {
    "{each.order}{if each.is_part { "*" } else { "" }} {each.samples} {each.reason.name}"
  })

  (scheduled + deferred).join(", ")
}

// Returns what Bo, Cy and the lab pay.
pub fn paid(given: Request) -> List<Money> {
  costs = plan_week(given).costs
  [costs.bills[1].total, costs.bills[2].total, costs.lab_share]
}

// Returns next week's request.
pub fn carried(given: Request) -> Request { carrying.next_request(given, plan_week(given)) }
