// The model: a slow and plain planner to compare the real one with. It works from the request, and
// uses none of the planner's code.
import time
import ./plan { Plan }
import ./request { Family, Money, Name, Order, Panel, Request }

pub fn room_on(panel: Panel) -> Int { panel.rows * panel.columns - panel.controls.size }

pub fn sample_count(order: Order) -> Int {
  Set.of(order.samples + order.families.flat_map(family => family.parents + family.offspring)).size
}

// Returns an order's offspring, family by family, and then its samples with no family.
pub fn listed(order: Order) -> List<Name> {
  order.families.flat_map(family => family.offspring) + order.samples
}

// Returns an order with just these offspring and samples, and the parents of those offspring.
pub fn only(order: Order, names: [Name]) -> Order {
  families = order.families.map(family => {
    Family { ..family, offspring: family.offspring.filter(name => names.has(name)) }
  })

  Order {
    ..order,
    families: families.filter(family => not family.offspring.is_empty()),
    samples: order.samples.filter(name => names.has(name)),
  }
}

// Returns the order, and then each part of it that may be run, from the largest down.
pub fn ways_to_run(order: Order) -> List<Order> {
  if not order.may_split { return [order] }
  names = listed(order)
  List.filled_by(names.size, left_out => only(order, names[..names.size - left_out]))
}

// What a panel's orders take up. `wells` counts repeated parents, and not controls.
pub data Load { plates: Int, wells: Int }

// The parents are named by their order's id and their own name.
data Tray { free: Int, parents: List<(Text, Text)> = [] }

fn Tray.lacks(self, order: Order, family: Family) -> List<(Text, Text)> {
  Set.of(family.parents.map(name => (Text(order.id), Text(name))))
    .keys()
    .filter(parent => not @parents.has(parent))
}

// Packs by the rule in README.md. Returns none if a family's parents would fill a plate.
pub fn packed(given: Request, panel: Panel, orders: [Order]) -> Load? {
  room = room_on(panel)
  if orders.any(order => order.families.any(family => Set.of(family.parents).size >= room)) {
    return none
  }

  usual = packed_in_turn(panel, orders)
  has_plates = usual.plates <= given.max_plates
  if given.max_plates < 2 or (has_plates and reagent_for(panel, usual) <= panel.reagent_wells) {
    return usual
  }

  two = best_on_two_plates(room, orders) else return usual
  if has_plates and reagent_for(panel, two) > panel.reagent_wells { usual } else { two }
}

// Tries each family on the first plate, on the second and on both.
fn best_on_two_plates(room: Int, orders: [Order]) -> Load? {
  [order] = orders.filter(each => not each.families.is_empty()) else return none
  if order.families.size > 6 or orders.sum(each => sample_count(each)) <= room { return none }

  var fitting = List<Int>()
  for way in 0..Int(3).pow(order.families.size) {
    var parents = [Set<Name>(), Set<Name>()], confined = [0, 0]
    for at, family in order.families {
      place = way / Int(3).pow(at) % 3
      for plate in 0..2 {
        if place == plate { confined[plate] += family.offspring.size }
        if place == plate or place == 2 { parents[plate].extend(family.parents) }
      }
    }

    wells = parents[0].size + parents[1].size + orders.sum(each => Int(listed(each).size))
    if wells <= 2 * room and [0, 1].all(plate => parents[plate].size + confined[plate] <= room) {
      fitting.push(wells)
    }
  }

  Load { plates: 2, wells: try fitting.min() }
}

fn packed_in_turn(panel: Panel, orders: [Order]) -> Load {
  room = room_on(panel)
  first = packed_from(orders.sum(order => sample_count(order)).ceil_div(room), room, orders)
  second = packed_from(first.plates, room, orders)
  fewest = if (second.plates, second.wells) < (first.plates, first.wells) { second } else { first }
  var load = copy fewest
  while reagent_for(panel, load) > panel.reagent_wells {
    looser = packed_from(load.plates + 1, room, orders)
    if looser.plates <= load.plates { return fewest }
    load = looser
  }

  load
}

fn reagent_for(panel: Panel, load: Load) -> Int { load.wells + load.plates * panel.controls.size }

fn packed_from(plates: Int, room: Int, orders: [Order]) -> Load {
  var trays = List.filled(plates, Tray { free: room })
  for order in orders.sorted_by(each => -sample_count(each)) {
    for family in order.families.sorted_by(each => -each.offspring.size) {
      var left: Int = family.offspring.size
      while left > 0 {
        if trays.all(tray => tray.free <= tray.lacks(order, family).size) {
          trays.push(Tray { free: room })
        }

        at = trays.find_min_by(tray => {
          parents = tray.lacks(order, family).size
          (max(left + parents - tray.free, 0), parents, tray.free)
        }) else panic("there's a plate")

        parents = trays[at].lacks(order, family)
        placed = min(left, trays[at].free - parents.size)
        trays[at].free -= parents.size + placed
        trays[at].parents += parents
        left -= placed
      }
    }
  }

  wells = trays.sum(tray => room - tray.free) + orders.sum(order => Int(order.samples.size))
  Load { plates: max(trays.count(tray => tray.free < room), wells.ceil_div(room)), wells }
}

// Returns the cost of a load for each panel, or none if the lab can't run them.
pub fn cost_of(given: Request, loads: [Load]) -> Money? {
  var cost: Money = 0
  for at, panel in given.panels {
    filled = reagent_for(panel, loads[at])
    if filled > panel.reagent_wells { return none }
    cost += panel.plate_cost * loads[at].plates + panel.well_cost * filled
  }

  if loads.sum(load => load.plates) <= given.max_plates { cost } else { none }
}

// Returns every way to give the orders their panels, as a panel's name for each order.
fn assignments(orders: [Order]) -> List<List<Text>> {
  var ways: List<List<Text>> = [[]]
  for order in orders {
    ways = ways.flat_map(way => order.panels.map(panel => way + [panel]))
  }

  ways
}

// `orders` have to be in the request's order, since that settles ties in packing.
fn cost_on(given: Request, orders: [Order], panels: [Text]) -> Money? {
  var loads = List<Load>()
  for panel in given.panels {
    var members = List<Order>()
    for at, order in orders {
      if panels[at] == panel.name { members.push(order) }
    }

    loads.push(try packed(given, panel, members))
  }

  cost_of(given, loads)
}

// Tries every way to give `orders` their panels, and returns the lowest cost that fits.
pub fn lowest_cost(given: Request, orders: [Order]) -> Money? {
  assignments(orders).filter_map(panels => cost_on(given, orders, panels)).min()
}

pub fn is_within_caps(given: Request, orders: [Order]) -> Bool {
  given.customers.all(customer => {
    theirs = orders.filter(each => each.customer == customer.name and not each.is_rerun)
    customer.max_samples is not some(cap) or theirs.sum(each => sample_count(each)) <= cap
  })
}

pub fn can_wait(given: Request, candidate: Order) -> Bool {
  not candidate.is_rerun
    and not candidate.is_rush
    and time.days_between(given.results_date, candidate.deadline) >= 7
    and (not candidate.may_split or later_parts_would_finish(given, candidate))
}

// Runs the largest part within the cap on each later results date, as far as the deadline.
fn later_parts_would_finish(given: Request, order: Order) -> Bool {
  var rest = copy order
  for _ in 7..=time.days_between(given.results_date, order.deadline) by 7 {
    if is_within_caps(given, [rest]) { return true }
    names = listed(rest)
    var length = 0
    while is_within_caps(given, [only(rest, names[..length + 1])]) { length += 1 }
    rest = only(rest, names[length..])
  }

  false
}

// Returns the orders in the sequence that they're considered in.
pub fn in_turn(given: Request) -> List<Order> {
  given.orders.sorted_by(each => {
    days = time.days_between(given.results_date, each.deadline)
    (not each.is_rerun, not each.is_rush, days >= 7, days < 0, can_wait(given, each), days)
  })
}

// Returns the orders and parts that should run, in the request's order, if none of them can wait.
pub fn chosen(given: Request) -> List<Order> {
  var orders = List<Order>()
  for candidate in in_turn(given) {
    for way in ways_to_run(candidate) {
      if can_run(given, orders + [way]) {
        orders.push(way)
        break
      }
    }
  }

  orders.sorted_by(each => position(given, each))
}

fn position(given: Request, order: Order) -> Int {
  given.orders.find_where(each => each.id == order.id) else panic("it's listed")
}

// Returns the orders that run, with its part in place of one that's cut.
pub fn running(given: Request, planned: Plan) -> List<Order> {
  given.orders.filter_map(order => {
    entry = try planned.scheduled.first_where(each => each.order == order.id)
    if not entry.is_part { return order }
    ways_to_run(order).first_where(part => sample_count(part) == entry.samples)
      else panic("a part is the start of its order")
  })
}

// Returns how many of an order's samples run, if `orders` has it or a part of it.
pub fn samples_among(orders: [Order], order: Order) -> Int {
  orders.filter(each => each.id == order.id).sum(each => sample_count(each))
}

// Returns the reruns and the orders that can't wait which a plan defers whole, although it has room
// for them or for a part once the new orders behind them are taken out.
pub fn overlooked(given: Request, planned: Plan) -> List<Name> {
  turns = in_turn(given)
  all_running = running(given, planned)
  var found = List<Name>()
  for turn, order in turns {
    if can_wait(given, order) or samples_among(all_running, order) > 0 { continue }
    staying = all_running.filter(each => each.is_rerun or samples_among(turns[..turn], each) > 0)
    fixed = staying.map(each => Order { ..each, panels: [panel_run_on(given, planned, each).name] })
    if ways_to_run(order).any(way => can_run(given, fixed + [way])) { found.push(order.id) }
  }

  found
}

pub fn panel_run_on(given: Request, planned: Plan, order: Order) -> Panel {
  entry = planned.scheduled.first_where(each => each.order == order.id) else panic("it's run")
  given.panels.first_where(each => each.name == entry.panel) else panic("it's listed")
}

// Whether there's any way to run all of `orders`, within their caps and the lab's limits.
pub fn can_run(given: Request, orders: [Order]) -> Bool {
  together = orders.sorted_by(each => position(given, each))
  is_within_caps(given, together)
    and assignments(together).any(panels => cost_on(given, together, panels) is not none)
}

// Returns what some of an order's samples would cost on a plate of `panel` with just the minimum
// fill. Returns none if the order can't wait for one, or the panel has no minimum.
pub fn waiting_price(given: Request, order: Order, samples: Int, panel: Panel) -> Money? {
  whole = given.orders[position(given, order)]
  if not can_wait(given, whole) or panel.min_fill_percent == 0 { return none }

  var fill = 1
  while 100 * fill < room_on(panel) * panel.min_fill_percent { fill += 1 }
  plate = panel.plate_cost + panel.well_cost * (panel.controls.size + fill)
  Money.units(plate.units * samples / fill)
}

// Returns how much of `waiting` should run beside the `pressing` orders, if it's the only one that
// isn't due yet. It may accept several panels, but each of the others has to have just one.
pub fn worth_running(given: Request, pressing: [Order], waiting: Order) -> Order? {
  needs_fill = can_wait(given, waiting)
  for way in ways_to_run(waiting) {
    together = pressing + [way]
    if not is_within_caps(given, together) { continue }
    roomy = given.panels.filter(panel => {
      panels = pressing.map(each => each.panels[0]) + [Text(panel.name)]
      way.panels.has(panel.name) and cost_on(given, together, panels) is not none
    })

    if roomy.any(panel => not needs_fill or brings_minimum_fill(given, panel, pressing, way)) {
      return way
    }

    if way == waiting and not roomy.is_empty() { return none }
  }

  none
}

fn brings_minimum_fill(given: Request, panel: Panel, others: [Order], order: Order) -> Bool {
  company = others.filter(each => each.panels[0] == panel.name)
  before = packed(given, panel, company) else panic("these orders were run")
  after = packed(given, panel, company + [order]) else panic("it fits")
  fill = (room_on(panel) * panel.min_fill_percent).ceil_div(100)
  sample_count(order) >= fill * (after.plates - before.plates)
}

// The rest works out bills, for weeks in which each order has one panel.

fn cost_of_panel(given: Request, panel: Panel, orders: [Order]) -> Money {
  load = packed(given, panel, orders) else panic("these orders were run")
  panel.plate_cost * load.plates + panel.well_cost * reagent_for(panel, load)
}

fn new_samples(orders: [Order], customer: Str, panel: Str) -> Int {
  orders
    .filter(each => each.customer == customer and each.panels[0] == panel and not each.is_rerun)
    .sum(each => sample_count(each))
}

// Returns a customer's share of a panel if `orders` are run, before any rebate.
pub fn share(given: Request, orders: [Order], customer: Size, panel: Panel) -> Money {
  members = orders.filter(each => each.panels[0] == panel.name)
  weights = given.customers.map(each => new_samples(members, each.name, panel.name))
  if weights[customer] == 0 { return 0 }

  by_samples = cost_of_panel(given, panel, members)
      .mul_div(weights.sum(), members.sum(each => sample_count(each)), :down)
    else panic("it's small")
  owed = min(by_samples, cost_of_panel(given, panel, members.filter(each => not each.is_rerun)))
  (owed.split_by_weights(weights) else panic("somebody has samples"))[customer]
}

fn panel_for(given: Request, order: Order) -> Panel {
  given.panels.first_where(each => each.name == order.panels[0]) else panic("it's listed")
}

// Returns an order's part of its customer's bill, if `orders` are run.
fn price_among(given: Request, orders: [Order], order: Order, customer: Size) -> Money {
  panel = panel_for(given, order)
  share(given, orders, customer, panel)
      .mul_div(samples_among(orders, order), new_samples(orders, order.customer, panel.name), :down)
    else panic("it's small")
}

// Returns a customer's bill if `running` are run, where `undisturbed` would have been with no
// reruns.
pub fn bill(given: Request, running: [Order], undisturbed: [Order], customer: Size) -> Money {
  new_orders = running.filter(each => not each.is_rerun)
  actual = given.panels.sum(panel => share(given, running, customer, panel))
  same_orders = given.panels.sum(panel => share(given, new_orders, customer, panel))

  var planned_again = given.panels.sum(panel => share(given, undisturbed, customer, panel))
  for order in given.orders.filter(each => each.customer == given.customers[customer].name) {
    now = samples_among(new_orders, order)
    before = samples_among(undisturbed, order)
    if now < before {
      price = price_among(given, undisturbed, order, customer)
      planned_again -= Money.units(price.units * (before - now) / before)
    } else if now > before {
      price = price_among(given, new_orders, order, customer)
      usual = Money.units(price.units * (now - before) / now)
      waiting = waiting_price(given, order, now - before, panel_for(given, order))
      planned_again += min(usual, waiting else usual)
    }
  }

  min(actual, min(same_orders, planned_again))
}
