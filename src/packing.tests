import ./fixtures { family, lab, order }
import ./request

fn pack_all(week: Week) -> Packing? {
  pack(week, 0, List<Size>.filled_by(week.orders.size, at => at))
}

fn sample_names(filled: Plate) -> List<Text> {
  filled.wells.filter_map(well => if well is :sample(sample) { sample.name } else { none })
}

// Returns the names of the samples on each plate.
fn packed(orders: [request.Order]) -> List<Text> {
  week = Week.new(lab(9, orders))
  packing = pack_all(week) else return []
  packing.plates(week, 0).map(filled => sample_names(filled).join(" "))
}

test "orders share a plate" {
  expect packed([order("a", 2), order("b", 0, families: [family("m f", "x", 3)])])
    == ["s1 s2 m f x1 x2 x3"]
}

test "parents are repeated on each plate that their family spans" {
  expect packed([order("a", 0, families: [family("m f", "x", 11)])])
    == ["m f x1 x2 x3 x4 x5 x6 x7 x8", "m f x9 x10 x11"]
}

test "a family stays whole if splitting it saves no plate" {
  families = [family("m f", "x", 4), family("g h", "y", 4)]
  expect packed([order("a", 5, families: families)])
    == ["m f x1 x2 x3 x4 s1 s2 s3 s4", "g h y1 y2 y3 y4 s5"]
}

test "a family is split to save a plate" {
  families = [family("m", "x", 5), family("g", "y", 5), family("h", "z", 5)]
  expect packed([order("a", 0, families: families)])
    == ["m x1 x2 x3 x4 x5 h z1 z2 z3", "g y1 y2 y3 y4 y5 h z4 z5"]
}

test "a split that turns out to save no plate is undone" {
  families = [family("m f", "x", 5), family("g h", "y", 5), family("i j", "z", 4)]
  expect packed([order("a", 0, families: families)])
    == ["m f x1 x2 x3 x4 x5", "g h y1 y2 y3 y4 y5", "i j z1 z2 z3 z4"]
}

test "half-siblings share their parent's well" {
  expect packed([order("a", 0, families: [family("m f", "x", 4), family("m g", "y", 3)])])
    == ["m f x1 x2 x3 x4 g y1 y2 y3"]
}

test "parents have to leave room for one offspring" {
  expect packed([order("a", 0, families: [family("a b c d e f g h i", "x", 2)])]).size == 2
  expect packed([order("a", 0, families: [family("a b c d e f g h i j", "x", 1)])]).is_empty()
}

type Parent = a | b | c | d
type Count = Int where 1 <= it <= 25
data Cross { mother: Parent, father: Parent, offspring: Count }

// Each shape gives an order's single samples and its families.
fn week_of(shapes: [(Count, List<Cross>)]) -> Week {
  var orders = List<request.Order>()
  for at, (singles, crosses) in shapes.first_items(6) {
    var families = List<request.Family>()
    for number, cross in crosses.first_items(5) {
      parents = "{cross.mother.name} {cross.father.name}"
      families.push(family(parents, "x{number}-", cross.offspring))
    }

    orders.push(order("o{at}", singles, families: families))
  }

  Week.new(lab(9, orders))
}

test "no packing repeats fewer parents than the floor" (shapes: List<(Count, List<Cross>)>) {
  week = week_of(shapes)
  members = List<Size>.filled_by(week.orders.size, at => at)
  repeat_floor = RepeatFloor.new(week, members, 10)
  for plate_count in 0..50 {
    packing = pack_onto(week, members, 10, plate_count)
    repeats = packing.sample_wells - week.orders.sum(each => Int(each.sample_count))
    expect repeat_floor.on_plates(packing.plate_count) <= repeats
  }
}

test "the counts match the plates, and no plate is empty" (shapes: List<(Count, List<Cross>)>) {
  week = week_of(shapes)
  packing = pack_all(week) else panic("two parents leave room")
  counts = packing.plates(week, 0).map(filled => sample_names(filled).size)
  expect counts.size == packing.plate_count and counts.sum() == packing.sample_wells
  expect not counts.has(0)
}

// Returns the wells that a way of packing takes, or none if it doesn't fit. Each family is given a
// set of plates, as a bit for each, and has its parents on all of them.
fn wells_taken_by(spans: [Int], families: [request.Family], plates: Int) -> Int? {
  free = List.filled_by(plates, plate => {
    var parents = Set<request.Name>()
    for at, span in spans {
      if (span >> plate) % 2 == 1 { parents.extend(families[at].parents) }
    }

    10 - parents.size
  })

  // The offspring fit if every set of plates has room for the families that are confined to it.
  for group in 1..1 << plates {
    var room = 0
    for plate, wells in free { room += wells * ((group >> plate) % 2) }
    for at, span in spans {
      if (span | group) == group { room -= families[at].offspring.size }
    }

    if room < 0 { return none }
  }

  10 * plates - free.sum() + families.sum(each => Int(each.offspring.size))
}

// Tries every way to pack the families, and returns the fewest plates and then the fewest wells.
fn best_packing(families: [request.Family]) -> (Int, Int) {
  for plates in 1..=families.size {
    var ways: List<List<Int>> = [[]]
    for _ in families {
      ways = ways.flat_map(way => List.filled_by((1 << plates) - 1, span => way + [span + 1]))
    }

    if ways.filter_map(way => wells_taken_by(way, families, plates)).min() is some(wells) {
      return (plates, wells)
    }
  }

  panic("each family fits on a plate of its own")
}

// The packer is a heuristic, so this records how far it is from the best packings, in all.
test "orders of three small families are packed nearly as well as they could be" {
  set_time_limit(120s)
  var orders: List<List<request.Family>> = [[]]
  for prefix in ["x", "y", "z"] {
    shapes = ["m", "m f", "f g", "h i"].flat_map(
      parents => [1, 3, 5, 8].map(size => family(parents, prefix, size))
    )
    orders = orders.flat_map(families => shapes.map(shape => families + [shape]))
  }

  var extra_plates = 0, extra_wells = 0
  for families in orders {
    packing = pack_all(Week.new(lab(9, [order("a", 0, families: families)]))) else panic("they fit")
    (plates, wells) = best_packing(families)
    expect (Int(packing.plate_count), packing.sample_wells) >= (plates, wells)
    if packing.plate_count > plates {
      extra_plates += packing.plate_count - plates
    } else {
      extra_wells += packing.sample_wells - wells
    }
  }

  expect orders.size == 4096 and extra_plates == 45 and extra_wells == 261
}
