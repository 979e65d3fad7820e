// Decides which panel each chosen order runs on, and so which panels run at all. The aim is the
// lowest cost that's within the lab's plates and reagent.
import ./packing
import ./request { Money }
import ./week { Week }

// How much work one search may do before it settles for the best that it has seen. It's a count and
// not a time, so that the same request always gets the same plan.
const search_steps = 20_000

// The orders that run on one panel, and what they take up when they're packed.
pub data Run { members: List<Size> = [], plate_count: Size = 0, sample_wells: Int = 0 }

// There's a run for each of the week's panels, and together they fit the lab's limits.
pub type Arrangement { pub readonly runs: List<Run>, pub readonly cost: Money }

pub fn Arrangement.empty(week: Week) -> Arrangement {
  claim result.is_sound(week) and every order: Size { not result.has(order) }

  Arrangement { runs: List.filled(week.panels.size, Run {}), cost: 0 }
}

pub fn Arrangement.plate_count(self) -> Int { @runs.sum(run => Int(run.plate_count)) }

pub fn Arrangement.panel_of(self, order: Size) -> Size {
  @runs.find_where(run => run.members.has(order)) else panic("the order has been added")
}

pub fn members_of(runs: [Run]) -> List<Size> {
  claim every order: Size { result.count_of(order) == times_in(runs, order) }

  runs.flat_map(run => run.members)
}

// Returns none if a family has too many parents for the panel's plates.
pub fn packed_run(week: Week, panel: Size, take members: List<Size>) -> Run? {
  claim if result is some(run) { run.members == old members }

  packed = try packing.pack(week, panel, members)
  Run { members, plate_count: packed.plate_count, sample_wells: packed.sample_wells }
}

// Returns a run without some of its orders, and with the others packed afresh.
pub fn Run.without(self, week: Week, panel: Size, is_taken_out: pure fn(Size) -> Bool) -> Run {
  staying = @members.filter(member => not is_taken_out(member))
  if staying.size == @members.size { return self }
  packed_run(week, panel, staying) else panic("orders only get panels that suit them")
}

pub fn Run.without_reruns(self, week: Week, panel: Size) -> Run {
  @without(week, panel, member => week.orders[member].is_rerun)
}

pub fn Run.cost(self, design: week.Panel) -> Money { design.cost_of(@plate_count, @sample_wells) }

fn within_limits(week: Week, take runs: List<Run>) -> Arrangement? {
  claim (result is not none) == fit_the_lab(week, old runs)
  claim if result is some(found) { found.runs == old runs }

  var cost: Money = 0
  for panel, run in runs {
    if not week.panels[panel].has_reagent_for(run.plate_count, run.sample_wells) { return none }
    cost += run.cost(week.panels[panel])
  }

  arrangement = Arrangement { runs, cost }
  if arrangement.plate_count() <= week.max_plates { arrangement } else { none }
}

fn run_with(week: Week, panel: Size, run: Run, order: Size) -> Run? {
  packed_run(week, panel, run.members + [order])
}

// Adds an order to one panel, and leaves the other orders on theirs. Returns none if it doesn't
// fit.
pub fn Arrangement.adding_to(self, week: Week, panel: Size, order: Size) -> Arrangement? {
  claim if result is some(next) { next.adds(self, order) }
  claim if @is_sound(week) and week.accepts(order, panel) and result is some(next) {
    next.is_sound(week)
  }

  claim (result is not none) == @has_room(week, panel, order)

  placing(week, @runs, panel, order)
}

// Adds an order to one of some runs. Returns none unless they all fit the lab's limits after that.
pub fn placing(week: Week, runs: [Run], panel: Size, order: Size) -> Arrangement? {
  claim (result is not none) == has_room_in(week, runs, panel, order)
  claim if result is some(found) {
    every each: Size {
      times_in(found.runs, each) == times_in(runs, each) + if each == order { 1 } else { 0 }
    }
  }

  var next = copy runs
  next[panel] = try run_with(week, panel, runs[panel], order)
  within_limits(week, next)
}

// Returns the runs without the new orders that give way to `order`. The others keep their panels.
// Fewer orders are sometimes packed less well, so these may not fit the lab's limits.
pub fn Arrangement.making_way(self, week: Week, order: Size) -> List<Run> {
  claim result.size == @runs.size and every panel, run in result {
    run.members == @runs[panel].members.filter(member => not week.gives_way(member, order))
  }

  claim every each: Size {
    if week.is_rerun(each) { has_order(result, each) == @has(each) }
  }

  List.filled_by(@runs.size, panel => {
    @runs[panel].without(week, panel, member => week.gives_way(member, order))
  })
}

// Returns how many more samples one of some runs could take, if none of its parents were repeated.
pub fn most_room(week: Week, runs: [Run], panel: Size) -> Int {
  design = week.panels[panel]
  sample_count = runs[panel].members.sum(member => Int(week.orders[member].sample_count))
  plates = week.max_plates - runs.sum(run => Int(run.plate_count)) + runs[panel].plate_count

  // Any addition is of one sample at least, so the controls of these plates take reagent too.
  fewest_plates = (sample_count + 1).ceil_div(design.capacity)
  wells = design.reagent_after(fewest_plates, 0)

  // A lab may have so many plates that their wells can't be counted.
  (if plates > wells / design.capacity { wells } else { plates * design.capacity }) - sample_count
}

// Adds an order in the cheapest way that can be found, which may move other orders to another of
// their panels. Returns none if no way was found.
pub fn Arrangement.adding(self, week: Week, order: Size) -> Arrangement? {
  claim if result is some(next) { next.adds(self, order) }
  claim if @is_sound(week) and result is some(next) { next.is_sound(week) }
  claim if result is none {
    every panel in week.orders[order].panels { not @has_room(week, panel, order) }
  }

  direct = week.orders[order].panels.filter_map(panel => @adding_to(week, panel, order))
  members = members_of(@runs) + [order]
  cheapest(week, members, if direct.min_by(each => each.cost) is some(best) { best } else { none })
}

// Returns the cheapest arrangement of the same orders that can be found.
pub fn Arrangement.improved(self, week: Week) -> Arrangement {
  claim every order: Size { result.has(order) == @has(order) }

  cheapest(week, members_of(@runs), self) else panic("this one is known to fit")
}

// Returns the same runs, packed for a week in which some other order has been cut. They come out
// the same, but that isn't proved of the packer, and this shows that they're sound there too.
pub fn Arrangement.repacked(self, week: Week) -> Arrangement {
  claim every order: Size { times_in(result.runs, order) == times_in(@runs, order) }
  claim if @runs.size == week.panels.size and every panel, run in @runs {
    every order in run.members { week.accepts(order, panel) }
  } {
    result.is_sound(week)
  }

  runs = List.filled_by(@runs.size, panel => {
    packed_run(week, panel, @runs[panel].members) else panic("a run has been packed before")
  })

  within_limits(week, runs) else panic("these runs are known to fit")
}

pub fn Arrangement.has_rerun(self, week: Week) -> Bool {
  claim result == any order: Size { @has(order) and week.is_rerun(order) }

  @runs.any(run => run.members.any(member => week.orders[member].is_rerun))
}

// Returns the cheapest runs that can be found for just the new orders.
pub fn Arrangement.without_reruns(self, week: Week) -> List<Run> {
  claim every order: Size {
    if has_order(result, order) { @has(order) and not week.is_rerun(order) }
  }

  claim every order: Size {
    if @has(order) and not week.is_rerun(order) { has_order(result, order) }
  }

  in_place = List.filled_by(@runs.size, panel => @runs[panel].without_reruns(week, panel))
  members = members_of(in_place)
  prove every order: Size {
    has_order(in_place, order) == (@has(order) and not week.is_rerun(order))
  }

  cheapest(week, members, within_limits(week, in_place))?.runs else in_place
}

// An order that could go on any of several panels.
data Choice { order: Size, panels: List<Size>, sample_count: Int, least_well_cost: Money }

// A branch-and-bound search, which gives a panel to one Choice at each level.
type Search {
  panels: List<Size>,  // those that the orders accept, since the others shouldn't cost it steps
  members: List<List<Size>>,  // for each panel
  sample_counts: List<Int>,  // for each panel
  best: Arrangement?,
  packing_steps: Int,  // what it takes to pack all of the orders
  steps_left: Int = search_steps,
}

// Looks for an arrangement of `members` that's cheaper than `known`, and returns the best.
fn cheapest(week: Week, members: [Size], take known: Arrangement?) -> Arrangement? {
  // The search moves orders between panels, but never drops one or brings one in.
  claim if result is some(found) and result != old known {
    found.is_sound(week)
      and every order: Size { times_in(found.runs, order) == members.count_of(order) }
  }

  claim if old known is not none { result is not none }

  var search = Search.new(week, members, known)
  choices = search.settle(week, members) else return search.best
  if choices.is_empty() { return search.best }

  search.place(week, choices)
  if search.steps_left <= 0 { search.try_gathering(week, choices) }
  take search.best
}

// Returns a search in which no order has a panel yet.
fn Search.new(week: Week, members: [Size], take known: Arrangement?) -> Search {
  Search {
    panels: accepted_panels(week, members),
    members: List.filled(week.panels.size, List<Size>()),
    sample_counts: List.filled(week.panels.size, 0),
    best: known,
    packing_steps: members.sum(member => 1 + week.orders[member].families.size),
  }
}

// Gives their panels to the orders that only one would suit, and returns the others' choices.
// Returns none if no panel suits some order.
fn Search.settle(edit self, week: Week, members: [Size]) -> List<Choice>? {
  proved require @members.size == week.panels.size and every placed in @members { placed == [] }

  claim @best == old @best
  claim if result is some(choices) {
    are_accepted(week, @members, choices) and every order: Size {
      times_among(@members, choices, order) == members.count_of(order)
    }
  }

  var choices = List<Choice>()
  for at, member in members {
    invariant are_accepted(week, @members, choices)
    invariant every order: Size {
      times_among(@members, choices, order) == members[..at].count_of(order)
    }

    order = week.orders[member]
    panels = order.panels.filter(panel => {
      packing.has_room_for_families(order, week.panels[panel].capacity)
    })

    well_cost = try panels.map(panel => Money(week.panels[panel].well_cost)).min()
    if panels is [only] {
      @members[only].push(member)
      @sample_counts[only] += order.sample_count
    } else {
      least_well_cost = well_cost * order.sample_count
      choices.push(Choice {
        order: member,
        panels,
        sample_count: order.sample_count,
        least_well_cost,
      })
    }
  }

  // The large orders decide which plates are needed, and the small ones fill the gaps.
  choices.sort_by(choice => -choice.sample_count)
  choices
}

// Tries the choices together on each panel. A search that's cut short has only varied its last few
// choices, so it can't have tried that.
fn Search.try_gathering(edit self, week: Week, choices: [Choice]) {
  proved require are_accepted(week, @members, choices)

  claim @members == old @members
  claim @best == old @best or is_answer(@best, week, @members, choices)

  for panel in copy @panels {
    // A panel that some don't accept takes another search, so it's a last resort.
    if @best is none or choices.all(choice => choice.panels.has(panel)) {
      @best = @gathered_on(week, panel, choices)
    }
  }
}

// Searches afresh, with all the choices that accept `panel` held there. Returns the best so far.
fn Search.gathered_on(self, week: Week, panel: Size, choices: [Choice]) -> Arrangement? {
  proved require are_accepted(week, @members, choices)

  claim result == @best or is_answer(result, week, @members, choices)

  var search = Search { ..copy self, steps_left: search_steps / @panels.size }
  var others = List<Choice>()
  for at, choice in choices {
    invariant every order: Size {
      times_among(search.members, others, order) == times_among(@members, choices[..at], order)
    }

    if choice.panels.has(panel) {
      search.members[panel].push(choice.order)
      search.sample_counts[panel] += choice.sample_count
    } else {
      others.push(choice)
    }
  }

  search.place(week, others)
  take search.best
}

fn Search.place(edit self, week: Week, choices: [Choice]) {
  proved require are_accepted(week, @members, choices)

  claim @members == old @members
  claim @best == old @best or is_answer(@best, week, @members, choices)

  unplaced = choices.sum(choice => choice.sample_count)
  @visit(week, choices, unplaced, choices.sum(choice => choice.least_well_cost))
}

fn accepted_panels(week: Week, members: [Size]) -> List<Size> {
  var panels = List<Size>()
  for member in members {
    for panel in week.orders[member].panels { panels.push_unique(panel) }
  }

  panels
}

// `unplaced` and `well_cost` are the totals of the choices that are left.
fn Search.visit(edit self, week: Week, choices: [Choice], unplaced: Int, well_cost: Money) {
  proved require are_accepted(week, @members, choices)

  claim @members == old @members
  claim @best == old @best or is_answer(@best, week, @members, choices)

  @steps_left -= @panels.size
  floor = @cost_floor(week, unplaced) else return
  if @best is some(best) and floor + well_cost >= best.cost { return }
  choice = choices.first() else return @try_packing(week)

  for panel in choice.panels.sorted_by(each => @added_cost(week, each, choice.sample_count)) {
    if @steps_left <= 0 { return }
    @members[panel].push(choice.order)
    @sample_counts[panel] += choice.sample_count

    // allow(may-not-terminate): each level takes one of the choices, and some of the steps.
    @visit(week, choices[1..], unplaced - choice.sample_count, well_cost - choice.least_well_cost)
    @sample_counts[panel] -= choice.sample_count
    _ = @members[panel].pop()
  }
}

// Returns what a panel's samples would cost if no parent had to be repeated.
fn ideal_cost(design: week.Panel, sample_count: Int) -> Money {
  design.cost_of(sample_count.ceil_div(design.capacity), sample_count)
}

fn Search.added_cost(self, week: Week, panel: Size, sample_count: Int) -> Money {
  design = week.panels[panel]
  ideal_cost(design, @sample_counts[panel] + sample_count)
    - ideal_cost(design, @sample_counts[panel])
}

// Returns the least that the placed orders can cost, along with the plates that `unplaced` more
// samples would add. Returns none if they can't fit the lab's limits however they're packed.
fn Search.cost_floor(self, week: Week, unplaced: Int) -> Money? {
  var cost: Money = 0, plate_count = 0, room = 0
  var largest_capacity = 1, least_plate_cost: Money = week.panels[@panels[0]].plate_cost

  for panel in @panels {
    design = week.panels[panel]
    sample_count = @sample_counts[panel]
    plates = sample_count.ceil_div(design.capacity)
    if not design.has_reagent_for(plates, sample_count) { return none }
    cost += design.cost_of(plates, sample_count)
    plate_count += plates
    room += plates * design.capacity - sample_count
    largest_capacity = max(largest_capacity, design.capacity)
    least_plate_cost = min(least_plate_cost, design.plate_cost)
  }

  more_plates = max(unplaced - room, 0).ceil_div(largest_capacity)
  if plate_count + more_plates > week.max_plates { return none }
  cost + least_plate_cost * more_plates
}

fn Search.try_packing(edit self, week: Week) {
  proved require are_accepted(week, @members, [])

  claim @members == old @members
  claim @best == old @best or is_answer(@best, week, @members, [])

  @steps_left -= @packing_steps

  var runs = List<Run>()
  for panel, members in @members {
    run = packed_run(week, panel, members) else panic("orders only get panels that suit them")
    if not week.panels[panel].has_reagent_for(run.plate_count, run.sample_wells) { return }
    runs.push(run)
  }

  found = within_limits(week, runs) else return
  if @best is some(best) and best.cost <= found.cost { return }
  @best = found
}

// The rest of this file defines the terms that claims use.

pub spec fn times_in(runs: [Run], order: Size) -> Int {
  runs.sum(run => run.members.count_of(order))
}

pub spec fn has_order(runs: [Run], order: Size) -> Bool {
  claim result == (times_in(runs, order) > 0)

  any run in runs { run.members.has(order) }
}

pub spec fn Arrangement.has(self, order: Size) -> Bool { has_order(@runs, order) }

// Whether this has just the orders of `earlier`, and `order`.
pub spec fn Arrangement.adds(self, earlier: Arrangement, order: Size) -> Bool {
  every each: Size {
    times_in(@runs, each) == times_in(earlier.runs, each) + if each == order { 1 } else { 0 }
  }
}

// Whether this has all the orders of `earlier`, and any others are among the `candidates`.
pub spec fn Arrangement.grows(self, earlier: Arrangement, candidates: [Size]) -> Bool {
  every order: Size {
    if earlier.has(order) { @has(order) } else { not @has(order) or candidates.has(order) }
  }
}

// Whether the lab has the plates and the reagent for these runs.
spec fn fit_the_lab(week: Week, runs: [Run]) -> Bool {
  runs.sum(run => run.plate_count) <= week.max_plates and every panel, run in runs {
    week.panels.get(panel) is some(design)
      and run.sample_wells + run.plate_count * design.controls.size <= design.reagent_wells
  }
}

// Whether the lab could run this: each order is on a panel that it asked for, and the counts are
// what the orders take up when they're packed.
pub spec fn Arrangement.is_sound(self, week: Week) -> Bool {
  @runs.size == week.panels.size and fit_the_lab(week, @runs) and every panel, run in @runs {
    (every order in run.members { week.accepts(order, panel) })
      and (run == Run {} or packed_run(week, panel, run.members) == run)
  }
}

// Whether an order fits on a panel, with all the other orders staying on theirs.
pub spec fn Arrangement.has_room(self, week: Week, panel: Size, order: Size) -> Bool {
  has_room_in(week, @runs, panel, order)
}

pub spec fn has_room_in(week: Week, runs: [Run], panel: Size, order: Size) -> Bool {
  panel < runs.size
    and run_with(week, panel, runs[panel], order) is some(run)
    and fit_the_lab(week, runs.with_item_at(panel, run))
}

// Counts an order among those that a search has given a panel, and those that are waiting for one.
spec fn times_among(placed: [List<Size>], choices: [Choice], order: Size) -> Int {
  placed.sum(members => members.count_of(order)) + choices.count(choice => choice.order == order)
}

spec fn are_accepted(week: Week, placed: [List<Size>], choices: [Choice]) -> Bool {
  placed.size == week.panels.size
    and (every panel, members in placed {
      every order in members { week.accepts(order, panel) }
    })
    and every choice in choices {
      every panel in choice.panels { week.accepts(choice.order, panel) }
    }
}

spec fn is_answer(best: Arrangement?, week: Week, placed: [List<Size>], choices: [Choice]) -> Bool {
  best is some(found) and found.is_sound(week) and every order: Size {
    times_in(found.runs, order) == times_among(placed, choices, order)
  }
}
