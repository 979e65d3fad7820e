// Finds the best way to divide an order's families between two plates, by trying them all.
import ./week { Capacity, Order }

// Each further family doubles the ways to try.
const max_families = 6

// An order's families on two plates.
pub data Division {
  cuts: List<Int>,  // for each family, how many of its offspring are on the first plate
  wells: [Int; 2],  // for each plate, what the offspring and their parents take
}

// Returns the division that repeats the fewest parents. Returns none if none fits, or if the order
// has too many families to try.
pub fn best_division(order: Order, capacity: Capacity) -> Division? {
  if order.families.size > max_families { return none }
  try divisions(order, capacity).min_by(each => each.wells.sum())
}

// Returns the divisions that fit, with at most one family split. There's no need to split two,
// since they could swap offspring until one of them was on a single plate.
fn divisions(order: Order, capacity: Capacity) -> List<Division> {
  sizes = order.families.map(family => Int(family.offspring.size))
  var found = List<Division>()

  // A set of families is written as a number, in which bit `at` is 1 if it has family `at`. So
  // counting through the numbers of that many bits tries every set on the first plate.
  for on_first in 0..1 << sizes.size {
    cuts = List.filled_by(sizes.size, at => if has_bit(on_first, at) { sizes[at] } else { 0 })
    whole = Division.new(order, cuts)
    excess = whole.wells[0] - capacity
    if excess <= 0 { found.push(whole) }

    // If they overfill it, any one of them that's large enough can spill onto the second.
    for at, cut in cuts {
      if not 0 < excess < cut { continue }
      var spilled = copy cuts
      spilled[at] -= excess
      found.push(Division.new(order, spilled))
    }
  }

  found.filter(division => division.wells[1] <= capacity)
}

fn has_bit(number: Int, bit: Size) -> Bool { (number >> bit) % 2 == 1 }

fn Division.new(order: Order, cuts: [Int]) -> Division {
  var wells = [0, 0], parents = [Set<Size>(), Set<Size>()]
  for at, family in order.families {
    for plate, count in [cuts[at], family.offspring.size - cuts[at]] {
      wells[plate] += count
      if count > 0 { parents[plate].extend(family.parents) }
    }
  }

  Division { cuts, wells: [wells[0] + parents[0].size, wells[1] + parents[1].size] }
}
