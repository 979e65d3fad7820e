// Checks a Request, and turns it into the form that the planner works with, where panels,
// customers and parents are referred to by their positions in a list.
import time
import ./plate { Grid }
import ./request { Customer, Money, Price, Request }

pub const days_between_runs = 7

pub type Week {
  pub readonly results_date: time.Date,
  pub readonly max_plates: Size,
  pub readonly panels: List<Panel>,
  pub readonly customers: List<Customer>,
  pub readonly orders: List<Frozen<Order>>,  // shared, since each part that's tried makes a week
}
  claim every order in @orders { order.counts_its_singles() and order.heeds_its_marks() }

pub data Panel {
  name: Text,
  grid: Grid,
  controls: List<Size>,
  capacity: Capacity,  // the wells on a plate that aren't for controls
  min_samples: Size,   // how many samples make a plate worth running
  reagent_wells: Size,
  plate_cost: Price,
  well_cost: Price,
}

pub type Capacity = Int where 1 <= it <= 1536

pub data Order {
  id: Text,
  customer: Size,
  panels: List<Size>,
  deadline: time.Date,
  urgency: Urgency,
  is_rerun: Bool,
  is_rush: Bool,
  may_split: Bool,
  parents: List<Text>,     // in the order that they're first listed
  families: List<Family>,  // largest first, which is the order that they're packed in
  singles: List<Text>,
  sample_count: Size,    // A parent counts once, however many wells it takes.
  rest_count: Size = 0,  // If this is a part, it's the samples in the rest of the order.
}

// `start` is the number of offspring that the order lists before this family's.
pub data Family { parents: List<Size>, offspring: List<Text>, start: Size }

// How soon an order has to run, with the cases in order of priority. The columns say whether it
// misses its deadline, if it's run this week and if it's run next week.
pub table Urgency | misses_now: Bool | misses_next_week: Bool {
  last_chance     | false            | true
  late            | true             | true
  pressed         | false            | false  // It's a rerun, a rush order or under a small cap.
  can_wait        | false            | false  // It may be held back for a fuller plate.
}

// Why a request can't be planned. `place` names the panel, customer, order or date that's at fault.
pub data Invalid { place: Text, problem: Problem }

pub type Problem =
  | listed_twice
  | unknown_well(Text)
  | repeated_well(Text)
  | only_controls
  | costs_overflow
  | unknown_customer(Text)
  | unknown_panel(Text)
  | no_panels
  | no_samples
  | incomplete_family
  | repeated_sample(Text)
  | no_next_week

pub Invalid is Shown {
  fn text(self) -> Text {
    message = match @problem {
      :listed_twice => "is listed twice"
      :unknown_well(name) => "has no well \"{name}\""
      :repeated_well(name) => "lists the control well {name} twice"
      :only_controls => "has no wells left for samples"
      :costs_overflow => "has costs that are too large to add up"
      :unknown_customer(name) => "is for \"{name}\", who isn't among the customers"
      :unknown_panel(name) => "asks for \"{name}\", which isn't among the panels"
      :no_panels => "names no panel"
      :no_samples => "has no samples"
      :incomplete_family => "has a family with no parents or no offspring"
      :repeated_sample(name) => "lists \"{name}\" twice, and only a parent may be in two families"
      :no_next_week => "is too late for there to be a next week"
    }

    "{@place} {message}"
  }
}

pub fn Week.new(given: Request) -> Week {
  // Orders and customers keep their positions, orders keep their marks, and nothing is cut yet.
  claim if succeeds {
    result.max_plates == given.max_plates
      and result.customers == given.customers
      and result.orders.size == given.orders.size
      and every at, order in given.orders {
        result.orders[at].id == order.id
          and result.orders[at].is_rerun == order.is_rerun
          and result.orders[at].is_rush == order.is_rush
          and result.orders[at].may_split == order.may_split
          and not result.orders[at].is_part()
      }
  }

  panel_at = positions("panel", given.panels.map(panel => copy panel.name))
  customer_at = positions("customer", given.customers.map(customer => copy customer.name))
  _ = positions("order", given.orders.map(order => copy order.id))

  var orders = List<Frozen<Order>>(), panels = List<Panel>()
  for order in given.orders {
    checked = check_order(order, given, panel_at, customer_at) catch problem {
      fail Invalid { place: "order {order.id}", problem }
    }

    orders.push(Frozen.of(checked))
  }

  sample_count = orders.sum(order => Int(order.sample_count))
  for panel in given.panels {
    checked = check_panel(panel, sample_count) catch problem {
      fail Invalid { place: "panel {panel.name}", problem }
    }

    panels.push(checked)
  }

  Week {
    results_date: given.results_date,
    max_plates: given.max_plates,
    panels,
    customers: given.customers,
    orders,
  }
}

// Returns the week in which a part of an order stands in for it, as an order of its own. The part
// has the first `length` of the order's offspring and single samples, with their parents.
pub fn Week.with_part(self, order: Size, length: Size) -> Week {
  proved require order < @orders.size and @orders[order].may_split

  claim result.cuts(self, [order])

  var orders = copy @orders
  orders[order] = Frozen.of(@orders[order].part(length))
  Week { ..copy self, orders }
}

// Returns the week in which some orders are as they were in `uncut`.
pub fn Week.with_whole(self, restored: [Size], uncut: Week) -> Week {
  claim if @is_cut_from(uncut) { result.is_cut_from(uncut) }
  claim every at: Size { restored.has(at) or result.orders.get(at) == @orders.get(at) }

  var orders = copy @orders
  for order in restored { orders[order] = uncut.orders[order] }
  Week { ..copy self, orders }
}

fn Order.part(self, length: Size) -> Order {
  require 0 < length < @sample_count - @parents.size

  claim result.stands_for(self)
  claim if @counts_its_singles() { result.counts_its_singles() }

  var families = List<Family>(), parent_count = 0, rest_parents = Set<Size>()
  for family in @families {
    if family.start + family.offspring.size > length { rest_parents.extend(family.parents) }
    if family.start >= length { continue }
    families.push(Family {
      ..family,
      offspring: family.offspring.first_items(length - family.start),
    })

    parent_count = family.parents_so_far(parent_count)
  }

  families.sort_by(family => (-family.offspring.size, family.start))
  offspring_count = families.sum(family => Int(family.offspring.size))

  Order {
    ..self,
    parents: @parents[..parent_count],
    families,
    singles: @singles[..length - offspring_count],
    sample_count: parent_count + length,
    rest_count: @sample_count - @parents.size - length + rest_parents.size,
  }
}

pub fn Order.can_wait(self) -> Bool { @urgency == :can_wait }

// An order's place in the sequence of turns. The lowest goes first, and the fields are compared
// from the top, with false before true.
pub data Rank {
  is_new: Bool,
  is_unrushed: Bool,
  urgency: Int,
  deadline: time.Date,
  position: Size,  // in the request, which settles ties
}

Rank is Ordered

pub fn Week.rank(self, at: Size) -> Rank {
  order = @orders[at]
  Rank {
    is_new: not order.is_rerun,
    is_unrushed: not order.is_rush,
    urgency: Int(order.urgency),
    deadline: order.deadline,
    position: at,
  }
}

// Whether `other` is a new order whose turn comes after that of `order`.
pub fn Week.gives_way(self, other: Size, order: Size) -> Bool {
  not @orders[other].is_rerun and @rank(order) < @rank(other)
}

pub fn Order.is_part(self) -> Bool { @rest_count > 0 }

// Returns the samples in each of the order's parts, from the one of length 1 to the longest.
pub fn Order.part_sizes(self) -> List<Int> {
  var sizes = List<Int>(), parent_count = 0
  for family in @families.sorted_by(each => each.start) {
    parent_count = family.parents_so_far(parent_count)
    for _ in family.offspring { sizes.push(parent_count + sizes.size + 1) }
  }

  for _ in @singles { sizes.push(parent_count + sizes.size + 1) }
  _ = sizes.pop()  // That's the whole order.
  sizes
}

// Parents are numbered as they're first listed, so those of a part are always the first few.
fn Family.parents_so_far(self, before: Int) -> Int {
  max(before, 1 + (@parents.max() else panic("a family has parents")))
}

pub spec fn Week.is_rerun(self, order: Int) -> Bool { @orders.get(order)?.is_rerun else false }

pub spec fn Week.is_rush(self, order: Int) -> Bool { @orders.get(order)?.is_rush else false }

pub spec fn Week.accepts(self, order: Int, panel: Int) -> Bool {
  @orders.get(order) is some(found) and any each in found.panels { each == panel }
}

pub spec fn Week.has_lab_of(self, other: Week) -> Bool {
  @max_plates == other.max_plates and @panels == other.panels and @customers == other.customers
}

// Whether this is `earlier`, but for parts in place of some orders that may be split.
pub spec fn Week.is_cut_from(self, earlier: Week) -> Bool {
  @has_lab_of(earlier) and @orders.size == earlier.orders.size and every at, order in @orders {
    order == earlier.orders[at] or (order.may_split and order.stands_for(earlier.orders[at]))
  }
}

// Whether, besides that, the only orders that were cut are among the `candidates`.
pub spec fn Week.cuts(self, earlier: Week, candidates: [Size]) -> Bool {
  @is_cut_from(earlier)
    and every at, order in @orders { order == earlier.orders[at] or candidates.has(at) }
}

spec fn Order.stands_for(self, whole: Order) -> Bool {
  @id == whole.id
    and @customer == whole.customer
    and @panels == whole.panels
    and @urgency == whole.urgency
    and @is_rerun == whole.is_rerun
    and @is_rush == whole.is_rush
    and @may_split == whole.may_split
}

spec fn Order.counts_its_singles(self) -> Bool {
  @sample_count == @singles.size or not @families.is_empty()
}

// A rerun or a rush order can't wait, whatever its deadline.
spec fn Order.heeds_its_marks(self) -> Bool { @urgency != :can_wait or not (@is_rerun or @is_rush) }

fn positions(kind: Str, names: [Text]) -> Map<Text, Size> {
  var found = Map<Text, Size>()
  for at, name in names {
    if found.has(name) {
      fail Invalid { place: "{kind} {name}", problem: :listed_twice }
    }

    found[name] = at
  }

  found
}

fn check_panel(panel: request.Panel, sample_count: Int) -> Panel {
  grid = Grid { rows: panel.rows, columns: panel.columns }
  var controls = List<Size>()
  for name in panel.controls {
    well = grid.find_well(name) else fail Problem.unknown_well(name)
    if controls.has(well) { fail Problem.repeated_well(grid.well_name(well)) }
    controls.push(well)
  }

  capacity = Capacity.of(grid.size() - controls.size) else fail Problem.only_controls

  // Every plate has a sample of its own, so no plan costs more than a full plate for each sample on
  // the dearest panel. If that fits, so does every sum of money in the planner.
  full_plate = i128(panel.plate_cost.units) + i128(panel.well_cost.units) * grid.size()
  if full_plate > Int.max_value() / max(sample_count, 1) { fail Problem.costs_overflow }

  Panel {
    name: panel.name,
    grid,
    controls,
    capacity,
    min_samples: (capacity * panel.min_fill_percent).ceil_div(100),
    reagent_wells: panel.reagent_wells,
    plate_cost: panel.plate_cost,
    well_cost: panel.well_cost,
  }
}

fn check_order(
  order: request.Order,
  given: Request,
  panel_at: Map<Text, Size>,
  customer_at: Map<Text, Size>,
) -> Order {
  claim if succeeds { result.id == order.id and result.is_rerun == order.is_rerun }
  claim if succeeds { result.is_rush == order.is_rush }
  claim if succeeds { result.may_split == order.may_split and not result.is_part() }
  claim if succeeds { result.counts_its_singles() and result.heeds_its_marks() }

  customer = customer_at.get(order.customer) else fail Problem.unknown_customer(order.customer)

  var panels = List<Size>()
  for name in order.panels {
    panels.push_unique(panel_at.get(name) else fail Problem.unknown_panel(name))
  }

  if panels.is_empty() { fail Problem.no_panels }

  var parent_at = Map<Text, Size>(), families = List<Family>(), start = 0
  for family in order.families {
    invariant if families.is_empty() { parent_at.size == 0 }

    if family.parents.is_empty() or family.offspring.is_empty() { fail Problem.incomplete_family }

    // A selfed plant may be given as both parents.
    var parents = List<Size>()
    for name in family.parents {
      next = parent_at.size
      parents.push_unique(parent_at.get_or_insert(name, next))
    }

    families.push(Family { parents, offspring: family.offspring.map(name => Text(name)), start })
    start += family.offspring.size
  }

  families.sort_by(family => -family.offspring.size)
  singles = order.samples.map(name => Text(name))

  var names = Set.of(parent_at.keys())
  for name in families.flat_map(family => family.offspring) + singles {
    if not names.add(name) { fail Problem.repeated_sample(name) }
  }

  if names.is_empty() { fail Problem.no_samples }

  Order {
    id: order.id,
    customer,
    panels,
    deadline: order.deadline,
    urgency: urgency_of(order, families, given.customers[customer].max_samples, given.results_date),
    is_rerun: order.is_rerun,
    is_rush: order.is_rush,
    may_split: order.may_split,
    parents: parent_at.keys(),
    families,
    singles,
    sample_count: names.size,
  }
}

// `families` are those of `order`, once they've been checked, and `cap` is its customer's.
fn urgency_of(
  order: request.Order,
  families: [Family],
  cap: Size?,
  results_date: time.Date,
) -> Urgency {
  spec days = time.days_between(results_date, order.deadline)
  claim (result == :can_wait)
    == (days >= days_between_runs
      and not order.is_rerun
      and not order.is_rush
      and not is_pressed_by_cap(order, families, cap, days / days_between_runs))

  days_to_spare = time.days_between(results_date, order.deadline)
  if days_to_spare < 0 { return :late }

  later_weeks = days_to_spare / days_between_runs
  if later_weeks == 0 { return :last_chance }
  if order.is_rerun or order.is_rush { return :pressed }
  if is_pressed_by_cap(order, families, cap, later_weeks) { :pressed } else { :can_wait }
}

// Whether a cap leaves too few later weeks to finish an order in parts. This counts only the order
// and the cap, and not the customer's other orders or the lab's room.
fn is_pressed_by_cap(
  order: request.Order,
  families: [Family],
  cap: Size?,
  later_weeks: Int,
) -> Bool {
  if not order.may_split { return false }
  weeks = weeks_to_finish(families, order.samples.size, cap else return false) else return true
  weeks > later_weeks
}

// Returns how many weeks an order takes, if each has the largest part within `cap`. Returns none if
// that would never finish it.
fn weeks_to_finish(families: [Family], single_count: Size, cap: Size) -> Int? {
  if cap == 0 or families.any(family => family.parents.size >= cap) { return none }

  // These are the room that's left in the latest week, and the parents that have been run in it.
  var weeks = 1, room: Int = cap, parents = Set<Size>()
  for family in families.sorted_by(each => each.start) {
    for _ in family.offspring {
      room -= 1 + family.parents.count(parent => not parents.has(parent))
      if room < 0 {
        weeks += 1
        room = cap - 1 - family.parents.size
        parents.clear()
      }

      parents.extend(family.parents)
    }
  }

  weeks + max(single_count - room, 0).ceil_div(cap)
}

// Returns the reagent that a run of this panel uses, in wells. `sample_wells` includes repeats.
pub fn Panel.reagent_for(self, plates: Int, sample_wells: Int) -> Int {
  sample_wells + plates * @controls.size
}

// Returns the reagent that such a run leaves. It's negative if there isn't enough.
pub fn Panel.reagent_after(self, plates: Int, sample_wells: Int) -> Int {
  @reagent_wells - @reagent_for(plates, sample_wells)
}

pub fn Panel.has_reagent_for(self, plates: Int, sample_wells: Int) -> Bool {
  @reagent_for(plates, sample_wells) <= @reagent_wells
}

pub fn Panel.cost_of(self, plates: Int, sample_wells: Int) -> Money {
  @plate_cost * plates + @well_cost * @reagent_for(plates, sample_wells)
}
