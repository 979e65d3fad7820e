import ./fixtures { family, lab, order }
import ./request

fn pack_all(week: Week) -> Packing? {
  pack(week, 0, List<Size>.filled_by(week.orders.size, at => at))
}

fn sample_names(filled: Plate) -> List<Text> {
  filled.wells.filter_map(well => if well is :sample(sample) { sample.name } else { none })
}

// Returns the names of the samples on each plate.
fn packed(orders: [request.Order]) -> List<Text> {
  week = Week.new(lab(9, orders))
  packing = pack_all(week) else return []
  packing.plates(week, 0).map(filled => sample_names(filled).join(" "))
}

test "orders share a plate" {
  expect packed([order("a", 2), order("b", 0, families: [family("m f", "x", 3)])])
    == ["s1 s2 m f x1 x2 x3"]
}

test "parents are repeated on each plate that their family spans" {
  expect packed([order("a", 0, families: [family("m f", "x", 11)])])
    == ["m f x1 x2 x3 x4 x5 x6 x7 x8", "m f x9 x10 x11"]
}

test "a family stays whole if splitting it saves no plate" {
  families = [family("m f", "x", 4), family("g h", "y", 4)]
  expect packed([order("a", 5, families: families)])
    == ["m f x1 x2 x3 x4 s1 s2 s3 s4", "g h y1 y2 y3 y4 s5"]
}

test "a family is split to save a plate" {
  families = [family("m", "x", 5), family("g", "y", 5), family("h", "z", 5)]
  expect packed([order("a", 0, families: families)])
    == ["m x1 x2 x3 x4 x5 h z1 z2 z3", "g y1 y2 y3 y4 y5 h z4 z5"]
}

test "a split that turns out to save no plate is undone" {
  families = [family("m f", "x", 5), family("g h", "y", 5), family("i j", "z", 4)]
  expect packed([order("a", 0, families: families)])
    == ["m f x1 x2 x3 x4 x5", "g h y1 y2 y3 y4 y5", "i j z1 z2 z3 z4"]
}

test "half-siblings share their parent's well" {
  expect packed([order("a", 0, families: [family("m f", "x", 4), family("m g", "y", 3)])])
    == ["m f x1 x2 x3 x4 g y1 y2 y3"]
}

test "parents have to leave room for one offspring" {
  expect packed([order("a", 0, families: [family("a b c d e f g h i", "x", 2)])]).size == 2
  expect packed([order("a", 0, families: [family("a b c d e f g h i j", "x", 1)])]).is_empty()
}

type Parent = a | b | c | d
type Count = Int where 1 <= it <= 25
data Cross { mother: Parent, father: Parent, offspring: Count }

test "the counts match the plates, and no plate is empty" (shapes: List<(Count, List<Cross>)>) {
  var orders = List<request.Order>()
  for at, (singles, crosses) in shapes.first_items(6) {
    var families = List<request.Family>()
    for number, cross in crosses.first_items(5) {
      parents = "{cross.mother.name} {cross.father.name}"
      families.push(family(parents, "x{number}-", cross.offspring))
    }

    orders.push(order("o{at}", singles, families: families))
  }

  week = Week.new(lab(9, orders))
  packing = pack_all(week) else panic("two parents leave room")
  counts = packing.plates(week, 0).map(filled => sample_names(filled).size)
  expect counts.size == packing.plate_count and counts.sum() == packing.sample_wells
  expect not counts.has(0)
}
