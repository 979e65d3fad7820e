// Short ways to set up a week in the full-size lab, and to read what came of it.
import ./carrying
import ./fixtures { full_size_lab, full_size_panel }
import ./planner { plan_week }
import ./request { Money, Order, Panel, Request }

pub fn with_plates(max_plates: Size, orders: [Order]) -> Request {
  Request { ..full_size_lab(orders), max_plates }
}

pub fn stocked(name: Str, reagent_wells: Size) -> Panel {
  Panel { ..full_size_panel(name), reagent_wells }
}

// The cap is Bo's.
pub fn capped(max_samples: Size, orders: [Order]) -> Request {
  var given = full_size_lab(orders)
  given.customers[1].max_samples = max_samples
  given
}

// Lists the plan's entries, with their samples and their panels or reasons. A * marks `is_part`.
pub fn outcome(given: Request) -> Text {
  planned = plan_week(given)
  scheduled: List<Text> = planned.scheduled.map(each => {
    "{each.order}{if each.is_part { "*" } else { "" }} {each.samples} on {each.panel}"
  })

  deferred: List<Text> = planned.deferred.map(each => {
    "{each.order}{if each.is_part { "*" } else { "" }} {each.samples} {each.reason.name}"
  })

  (scheduled + deferred).join(", ")
}

// Returns what Bo, Cy and the lab pay.
pub fn paid(given: Request) -> List<Money> {
  costs = plan_week(given).costs
  [costs.bills[1].total, costs.bills[2].total, costs.lab_share]
}

pub fn carried(given: Request) -> Request { carrying.next_request(given, plan_week(given)) }
