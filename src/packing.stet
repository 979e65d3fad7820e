// Packs the orders of one panel onto plates. It aims for the fewest plates that the reagent allows,
// and then the fewest repeated parents. This is bin packing, so it's a heuristic, and may miss the
// very best packing.
import ./dividing
import ./plate { Plate }
import ./repeats { RepeatFloor }
import ./week { Capacity, Family, Order, Week }

// Where the samples go, as counts. It's cheap enough to work out for every plan that's considered.
pub type Packing {
  pub readonly plate_count: Size,
  pub readonly sample_wells: Int,  // This includes the repeats of parents.
  pieces: List<Piece>,
}

// The offspring of a family, or the single samples if `family` is none, from `start` to `end`.
data Piece { plate: Size, order: Size, family: Size?, start: Int, end: Int }

// Tries a tight packing, then looser ones, and then the best on two plates, until one fits the lab.
// If none does, the result is over its limits, so callers have to check them. Returns none if a
// family's parents would leave no room on a plate for any offspring.
pub fn pack(week: Week, panel: Size, members: [Size]) -> Packing? {
  claim (result is none) == any member in members {
    week.orders.get(member) is some(order)
      and any family in order.families { family.parents.size >= week.panels[panel].capacity }
  }

  // Samples with no family take a well each, on the fewest plates that could hold them.
  claim if result is some(packed) and has_no_families(week, members) {
    packed.sample_wells == singles_of(week, members)
      and packed.plate_count == packed.sample_wells.ceil_div(week.panels[panel].capacity)
  }

  design = week.panels[panel]
  capacity = design.capacity
  if not members.all(member => has_room_for_families(week.orders[member], capacity)) { return none }

  largest_first = members.sorted_by(member => (-week.orders[member].sample_count, member))
  sample_count = members.sum(member => Int(week.orders[member].sample_count))
  fewest_plates = sample_count.ceil_div(capacity)
  prove if has_no_families(week, members) { sample_count == singles_of(week, largest_first) }
  tight = pack_tightly(week, largest_first, capacity, fewest_plates)
  has_plates = tight.plate_count <= week.max_plates
  if has_plates and design.has_reagent_for(tight.plate_count, tight.sample_wells) { return tight }

  repeat_floor = RepeatFloor.new(week, members, capacity)
  if pack_loosely(week, largest_first, design, tight, repeat_floor) is some(loose) { return loose }

  if fewest_plates != 2 or week.max_plates < 2 { return tight }
  on_two = pack_onto_two(week, largest_first, capacity) else return tight
  if design.has_reagent_for(on_two.plate_count, on_two.sample_wells) { return on_two }

  // Neither fits. One that the lab has the plates for shows that only the reagent is short, so the
  // order is deferred for that, and not as too large.
  if has_plates { tight } else { on_two }
}

// Returns the packing on the fewest plates that can be found, whatever reagent it takes.
fn pack_tightly(week: Week, members: [Size], capacity: Capacity, fewest_plates: Int) -> Packing {
  tight = pack_onto(week, members, capacity, fewest_plates)
  if tight.plate_count == fewest_plates { return tight }

  // Plates had to be added along the way. With all of them there from the start, fewer families may
  // need splitting.
  roomy = pack_onto(week, members, capacity, tight.plate_count)
  is_better = (roomy.plate_count, roomy.sample_wells) < (tight.plate_count, tight.sample_wells)
  if is_better { roomy } else { tight }
}

// Tries one more plate than `tight` at a time, since a plate that saves repeating some parents may
// take less reagent than they would. Returns the first packing that the reagent covers.
fn pack_loosely(
  week: Week,
  members: [Size],
  design: week.Panel,
  tight: Packing,
  repeat_floor: RepeatFloor,
) -> Packing? {
  sample_count = members.sum(member => Int(week.orders[member].sample_count))
  for plate_count in tight.plate_count + 1..=week.max_plates {
    spare_reagent = design.reagent_after(plate_count, sample_count)
    if spare_reagent < 0 { break }
    if repeat_floor.on_plates(plate_count) > spare_reagent { continue }
    loose = pack_onto(week, members, design.capacity, plate_count)
    if design.has_reagent_for(loose.plate_count, loose.sample_wells) { return loose }
    if loose.plate_count < plate_count { break }  // It has no use for more.
  }

  none
}

// Returns the packing on two plates that repeats the fewest parents. Returns none if there's no
// such packing, or unless just one of the orders has families, and only a few.
fn pack_onto_two(week: Week, members: [Size], capacity: Capacity) -> Packing? {
  [member] = members.filter(each => not week.orders[each].families.is_empty()) else return none
  order = week.orders[member]
  best = try dividing.best_division(order, capacity)
  sample_wells = best.wells.sum() + members.sum(each => Int(week.orders[each].singles.size))
  if sample_wells > 2 * capacity { return none }

  var packer = Packer { capacity, room: best.wells.map(wells => capacity - wells) }
  for at, family in order.families {
    for plate, (start, end) in [(0, best.cuts[at]), (best.cuts[at], Int(family.offspring.size))] {
      if start < end {
        packer.pieces.push(Piece { plate, order: member, family: at, start, end })
      }
    }
  }

  for each in members { packer.add_singles(each, week.orders[each].singles.size) }
  Packing { plate_count: 2, sample_wells, pieces: take packer.pieces }
}

spec fn has_no_families(week: Week, members: [Size]) -> Bool {
  every member in members {
    week.orders.get(member) is some(order) and order.families.is_empty()
  }
}

spec fn singles_of(week: Week, members: [Size]) -> Int {
  members.sum(member => week.orders.get(member)?.singles.size else 0)
}

// Whether there are `plate_count` plates, and `samples` of their wells are taken.
spec fn Packer.holds(self, plate_count: Int, samples: Int) -> Bool {
  @room.size == plate_count
    and @room.sum() == plate_count * @capacity - samples
    and every room in @room { room >= 0 }
}

pub fn has_room_for_families(order: Order, capacity: Capacity) -> Bool {
  order.families.all(family => family.parents.size < capacity)
}

type Packer { capacity: Capacity, room: List<Int>, pieces: List<Piece> = [] }

// Starts with `plate_count` plates, and adds or drops plates as needed.
fn pack_onto(week: Week, members: [Size], capacity: Capacity, plate_count: Int) -> Packing {
  spec singles = singles_of(week, members)
  spec is_plain = has_no_families(week, members) and singles <= plate_count * capacity
  claim if is_plain {
    result.sample_wells == singles
      and result.plate_count <= plate_count
      and singles <= result.plate_count * capacity
  }

  var packer = Packer { capacity, room: List.filled(plate_count, Int(capacity)) }

  // Single samples go last, since they can fill any gap.
  for member in members {
    invariant packer.capacity == capacity and (if is_plain { packer.holds(plate_count, 0) })

    packer.add_families(member, week.orders[member])
  }

  for at, member in members {
    invariant if is_plain { packer.holds(plate_count, singles_of(week, members[..at])) }

    packer.add_singles(member, week.orders[member].singles.size)
  }

  // Of two plates that are equally good the earlier is chosen, so any empty ones are at the end.
  while packer.room.last() == capacity {
    invariant if is_plain {
      packer.room.size <= plate_count and packer.holds(packer.room.size, singles)
    }

    _ = packer.room.pop()
  }

  proof wells_taken(packer.room, capacity)
  Packing {
    plate_count: packer.room.size,
    sample_wells: packer.room.sum(room => capacity - room),
    pieces: take packer.pieces,
  }
}

proof fn wells_taken(rooms: [Int], capacity: Int) {
  claim rooms.sum(room => capacity - room) == rooms.size * capacity - rooms.sum()
}

fn Packer.add_plate(edit self) -> Size {
  @room.push(@capacity)
  @room.size - 1
}

fn Packer.add_families(edit self, member: Size, order: Order) {
  claim @capacity == old @capacity and (if order.families.is_empty() { @room == old @room })

  // For each parent, these are the plates that it's on.
  var parent_plates = List.filled(order.parents.size, List<Size>())

  for at, family in order.families {
    var start = 0
    while start < family.offspring.size {
      left = family.offspring.size - start
      plate = @best_plate(family, left, parent_plates) else @add_plate()
      for parent in family.parents {
        if parent_plates[parent].has(plate) { continue }
        parent_plates[parent].push(plate)
        @room[plate] -= 1
      }

      count = min(left, @room[plate])
      @room[plate] -= count
      @pieces.push(Piece { plate, order: member, family: at, start, end: start + count })
      start += count
    }
  }
}

// Finds the plate that takes the most of a family's `left` offspring. Ties go to the one that needs
// the fewest parents added, and then to the fullest. Returns none if no plate takes any.
fn Packer.best_plate(self, family: Family, left: Int, parent_plates: [List<Size>]) -> Size? {
  var present = List.filled(@room.size, 0)
  for parent in family.parents {
    for plate in parent_plates[parent] { present[plate] += 1 }
  }

  var best: Size? = none, best_rank = (0, 0, 0)
  for plate, room in @room {
    if room == 0 { continue }
    missing = family.parents.size - present[plate]
    taken = min(left, room - missing)
    rank = (taken, -missing, -room)
    if taken > 0 and rank > best_rank {
      best = plate
      best_rank = rank
    }

    if room == @capacity { break }  // The rest are empty too.
  }

  best
}

fn Packer.add_singles(edit self, member: Size, single_count: Size) {
  spec taken = old @room.size * old @capacity - (old @room).sum()
  spec has_room = (old self).holds(old @room.size, taken) and single_count <= (old @room).sum()
  claim @capacity == old @capacity
  claim if has_room { @holds(old @room.size, taken + single_count) }

  var start = 0
  while start < single_count {
    plate = @room.find_where(room => room > 0) else @add_plate()
    count = min(single_count - start, @room[plate])
    @room[plate] -= count
    @pieces.push(Piece { plate, order: member, family: none, start, end: start + count })
    start += count
  }
}

// Puts the samples in their wells. On each plate, an order's samples stay together.
pub fn Packing.plates(self, week: Week, panel: Size) -> List<Plate> {
  design = week.panels[panel]
  var plates = List.filled(@plate_count, Plate.new(design.name, design.grid, design.controls))

  for piece in @pieces.sorted_by(each => each.order) {
    order = week.orders[piece.order]
    edit target = plates[piece.plate]
    if piece.family is some(at) {
      family = order.families[at]
      parents = family.parents.map(parent => order.parents[parent])
      for name in family.offspring[piece.start..piece.end] {
        target.add_offspring(order.id, name, parents)
      }
    } else {
      for name in order.singles[piece.start..piece.end] { target.add_single(order.id, name) }
    }
  }

  plates
}
