// Helpers that write a request, or a piece of one, and never plan it. Those that plan a week and
// read what came of it belong in outcomes.tests.
import random
import time
import ./request { Customer, Family, Name, Order, Panel, Request }

// Returns the date that's this many days after the results come out.
pub fn day(days: Int) -> time.Date {
  time.Date.of(2027, 3, 1)?.plus_days(days) else panic("tests use nearby dates")
}

pub fn names(prefix: Str, count: Int) -> List<Name> {
  List<Name>.filled_by(count, at => "{prefix}{at + 1}")
}

// Each plate has room for ten samples and two controls, and is worth running with seven samples.
pub fn panel(name: Str, reagent_wells: Size = 1000) -> Panel {
  Panel {
    name,
    rows: 3,
    columns: 4,
    controls: ["A1", "C4"],
    reagent_wells,
    plate_cost: 100,
    well_cost: 1,
    min_fill_percent: 70,
  }
}

// `parents` and `panels` are lists of words. By default, this week is the order's last chance.
pub fn order(
  id: Str,
  singles: Int,
  panels: Str = "p",
  days: Int = 0,
  customer: Str = "ann",
  is_rerun: Bool = false,
  families: [Family] = [],
) -> Order {
  Order {
    id,
    customer,
    panels: panels.words().map(word => Text(word)),
    deadline: day(days),
    is_rerun,
    families,
    samples: names("s", singles),
  }
}

pub fn family(parents: Str, prefix: Str, offspring: Int) -> Family {
  Family { parents: parents.words().map(word => Name(word)), offspring: names(prefix, offspring) }
}

// The lab has the panels p and q, and the customers ann and bo, who have no caps.
pub fn lab(max_plates: Size, orders: [Order]) -> Request {
  Request {
    results_date: day(0),
    max_plates,
    panels: [panel("p"), panel("q")],
    customers: [Customer { name: "ann" }, Customer { name: "bo" }],
    orders,
  }
}

// Each plate has room for 94 samples, and is worth running with 71, which cost 619.00.
pub fn full_size_panel(name: Str, reagent_wells: Size = 1000) -> Panel {
  Panel { name, controls: ["A1", "H12"], reagent_wells, plate_cost: 400, well_cost: 3 }
}

// The lab has five plates, the full-size panels x and y, and the customers ann, bo, cy and di.
pub fn full_size_lab(orders: [Order]) -> Request {
  Request {
    ..lab(5, orders),
    panels: [full_size_panel("x"), full_size_panel("y")],
    customers: ["ann", "bo", "cy", "di"].map(name => Customer { name }),
  }
}

pub fn with_plates(max_plates: Size, orders: [Order]) -> Request {
  Request { ..full_size_lab(orders), max_plates }
}

// `panels` is a list of words. Each order gets a customer of its own, with no cap.
pub fn lab_of(max_plates: Size, panels: Str, orders: [Order]) -> Request {
  Request {
    ..with_plates(max_plates, orders.map(each => Order { ..each, customer: each.id })),
    panels: panels.words().map(name => full_size_panel(name)),
    customers: orders.map(each => Customer { name: each.id }),
  }
}

// These three are for the full-size lab. By default, this week is their last chance.
pub fn ann_rerun(singles: Int, panels: Str = "x", days: Int = 3) -> Order {
  order("R", singles, panels, days, is_rerun: true)
}

pub fn bo_order(singles: Int, panels: Str = "x", days: Int = 3, families: [Family] = []) -> Order {
  order("B", singles, panels, days, customer: "bo", families: families)
}

pub fn cy_order(singles: Int, panels: Str = "x", days: Int = 3) -> Order {
  order("C", singles, panels, days, customer: "cy")
}

pub fn splittable(whole: Order) -> Order { Order { ..whole, may_split: true } }

pub fn rushed(usual: Order) -> Order { Order { ..usual, is_rush: true } }

pub fn capped(customer: Str, max_samples: Size, given: Request) -> Request {
  var changed = copy given
  at = given.customers.find_where(each => each.name == customer) else panic("they're listed")
  changed.customers[at].max_samples = max_samples
  changed
}

pub fn without_reruns(given: Request) -> Request {
  Request { ..given, orders: given.orders.filter(each => not each.is_rerun) }
}

// Lets about two orders in three be split.
pub fn mostly_splittable(given: Request, seed: u64) -> Request {
  var rng = random.new(~seed), changed = copy given
  for edit each in changed.orders { each.may_split = rng.below(3) > 0 }
  changed
}

// Makes about one order in three a rush order.
pub fn partly_rushed(given: Request, seed: u64) -> Request {
  var rng = random.new(seed +% 1), changed = copy given
  for edit each in changed.orders { each.is_rush = rng.below(3) == 0 }
  changed
}
