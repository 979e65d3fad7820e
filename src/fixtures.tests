// Short ways to write a request in a test.
import time
import ./request { Customer, Family, Name, Order, Panel, Request }

// Returns the date that's this many days after the results come out.
pub fn day(days: Int) -> time.Date {
  time.Date.of(2027, 3, 1)?.plus_days(days) else panic("tests use nearby dates")
}

pub fn names(prefix: Str, count: Int) -> List<Name> {
  List<Name>.filled_by(count, at => "{prefix}{at + 1}")
}

// Each plate has room for ten samples and two controls, and is worth running with seven samples.
pub fn panel(name: Str, reagent_wells: Size = 1000) -> Panel {
  Panel {
    name,
    rows: 3,
    columns: 4,
    controls: ["A1", "C4"],
    reagent_wells,
    plate_cost: 100,
    well_cost: 1,
    min_fill_percent: 70,
  }
}

// `parents` and `panels` are lists of words. By default, this week is the order's last chance.
pub fn order(
  id: Str,
  singles: Int,
  panels: Str = "p",
  days: Int = 0,
  customer: Str = "ann",
  is_rerun: Bool = false,
  families: [Family] = [],
) -> Order {
  Order {
    id,
    customer,
    panels: panels.words().map(word => Text(word)),
    deadline: day(days),
    is_rerun,
    families,
    samples: names("s", singles),
  }
}

pub fn family(parents: Str, prefix: Str, offspring: Int) -> Family {
  Family { parents: parents.words().map(word => Name(word)), offspring: names(prefix, offspring) }
}

// The lab has the panels p and q, and the customers ann and bo, who have no caps.
pub fn lab(max_plates: Size, orders: [Order]) -> Request {
  Request {
    results_date: day(0),
    max_plates,
    panels: [panel("p"), panel("q")],
    customers: [Customer { name: "ann" }, Customer { name: "bo" }],
    orders,
  }
}

pub fn without_reruns(given: Request) -> Request {
  Request { ..given, orders: given.orders.filter(each => not each.is_rerun) }
}
