// A draft is a plan in the making. It only takes an order that fits the caps, the plates and the
// reagent, and leaves it to its callers to say whose turn it is.
import ./arranging { Arrangement, Run }
import ./caps { CapUse }
import ./week { Week }

// The orders that have been chosen so far.
pub type Draft {
  pub readonly arrangement: Arrangement,
  pub readonly is_chosen: List<Bool>,  // for each order
  pub readonly cap_use: CapUse,
}

pub fn Draft.new(week: Week) -> Draft {
  Draft {
    arrangement: Arrangement.empty(week),
    is_chosen: List.filled(week.orders.size, false),
    cap_use: CapUse.empty(week),
  }
}

pub fn Draft.of(week: Week, arrangement: Arrangement) -> Draft {
  var is_chosen = List.filled(week.orders.size, false)
  for member in arranging.members_of(arrangement.runs) { is_chosen[member] = true }
  Draft { arrangement, is_chosen, cap_use: CapUse.of(week, arrangement.runs) }
}

// Adds an order, and may move others to another of their panels. Returns none if no way was found.
pub fn Draft.adding(self, week: Week, order: Size) -> Draft? {
  if not @cap_use.allows(week, week.orders[order]) { return none }
  @after(week, order, try @arrangement.adding(week, order))
}

// Adds an order to one panel, and leaves the others on theirs. Returns none if it doesn't fit.
pub fn Draft.adding_to(self, week: Week, panel: Size, order: Size) -> Draft? {
  if not @cap_use.allows(week, week.orders[order]) { return none }
  @after(week, order, try @arrangement.adding_to(week, panel, order))
}

// Returns the draft in which `order` has been added, to give `arrangement`.
fn Draft.after(self, week: Week, order: Size, take arrangement: Arrangement) -> Draft {
  var next = Draft { arrangement, is_chosen: copy @is_chosen, cap_use: copy @cap_use }
  next.is_chosen[order] = true
  next.cap_use.add(week.orders[order])
  next
}

// Returns the same orders on the cheapest panels that can be found.
pub fn Draft.improved(self, week: Week) -> Draft {
  Draft { ..copy self, arrangement: @arrangement.improved(week) }
}

// Returns the same draft, for a week in which an order that it doesn't have has been cut.
pub fn Draft.repacked(self, week: Week) -> Draft {
  Draft { ..copy self, arrangement: @arrangement.repacked(week) }
}

// A draft with one more order or part, and the week that it's a draft of.
pub data Step { draft: Draft, week: Week }

// Whether a step only adds and cuts some of the `candidates`.
pub spec fn Step.follows(self, earlier: Draft, week: Week, candidates: [Size]) -> Bool {
  @draft.arrangement.grows(earlier.arrangement, candidates) and @week.cuts(week, candidates)
}

// Whether a step has just the orders in `runs`, and `order`.
pub spec fn Step.adds_to(self, runs: [Run], order: Size) -> Bool {
  every each: Size {
    @draft.arrangement.has(each) == (each == order or arranging.has_order(runs, each))
  }
}

// Adds an order to the cheapest of some runs that has room for it, if its cap allows.
pub fn step_onto(week: Week, runs: [Run], at: Size) -> Step? {
  claim if result is none { is_shut_out(week, runs, at) }
  claim if result is some(step) { step.week == week and step.adds_to(runs, at) }

  order = week.orders[at]
  if not CapUse.of(week, runs).allows(week, order) { return none }

  ways = order.panels.filter_map(panel => arranging.placing(week, runs, panel, at))
  Step { draft: Draft.of(week, try ways.min_by(each => each.cost)), week }
}

// Whether the whole of an order would be over its cap beside some runs, or fits on none of them.
pub spec fn is_shut_out(week: Week, runs: [Run], at: Size) -> Bool {
  order = week.orders.get(at) else return false
  caps.is_over_cap(week, runs, order)
    or every panel in order.panels { not arranging.has_room_in(week, runs, panel, at) }
}
