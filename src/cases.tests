// Short ways to set up a week in the full-size lab, and to read what came of it.
import ./carrying
import ./fixtures { full_size_lab, full_size_panel, order }
import ./planner { plan_week }
import ./request { Customer, Money, Order, Panel, Request }

pub fn with_plates(max_plates: Size, orders: [Order]) -> Request {
  Request { ..full_size_lab(orders), max_plates }
}

pub fn stocked(name: Str, reagent_wells: Size) -> Panel {
  Panel { ..full_size_panel(name), reagent_wells }
}

// The cap is Bo's.
pub fn capped(max_samples: Size, orders: [Order]) -> Request {
  var given = full_size_lab(orders)
  given.customers[1].max_samples = max_samples
  given
}

// Reads a list such as "87 x z, 26 x", which gives each order's samples and then its panels.
pub fn orders_due(days: Int, listed: Str) -> List<Order> {
  entries = listed.split(',').list()
  List.filled_by(entries.size, at => {
    (samples, some(panels)) = entries[at].trim().cut(' ') else panic("an order has panels")
    order("o{at}", samples.to_int() else panic("it's a number"), panels, days)
  })
}

// `panels` is a list of words. Each order gets a customer of its own, with no cap.
pub fn lab_of(max_plates: Size, panels: Str, orders: [Order]) -> Request {
  Request {
    ..with_plates(max_plates, orders.map(each => Order { ..each, customer: each.id })),
    panels: panels.words().map(name => full_size_panel(name)),
    customers: orders.map(each => Customer { name: each.id }),
  }
}

// Lists the plan's entries, with their samples and their panels or reasons. A * marks `is_part`.
pub fn outcome(given: Request) -> Text {
  planned = plan_week(given)
  scheduled: List<Text> = planned.scheduled.map(each => {
    "{each.order}{if each.is_part { "*" } else { "" }} {each.samples} on {each.panel}"
  })

  deferred: List<Text> = planned.deferred.map(each => {
    "{each.order}{if each.is_part { "*" } else { "" }} {each.samples} {each.reason.name}"
  })

  (scheduled + deferred).join(", ")
}

// Returns what Bo, Cy and the lab pay.
pub fn paid(given: Request) -> List<Money> {
  costs = plan_week(given).costs
  [costs.bills[1].total, costs.bills[2].total, costs.lab_share]
}

pub fn carried(given: Request) -> Request { carrying.next_request(given, plan_week(given)) }
