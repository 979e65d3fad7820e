// Works out how many parents would have to be repeated however some orders were packed. That's far
// quicker than packing them, so it saves trying numbers of plates that the reagent could never
// cover.
import ./week { Capacity, Week }

pub type RepeatFloor {
  capacity: Capacity,
  shared_repeats: Int,          // of the parents that are in several families
  footprints: List<Footprint>,  // largest first
}

// What a family takes up on one plate, counting just the parents that are in no other family.
data Footprint { wells: Int, parents: Int }

// The orders' families have to leave room on a plate for an offspring.
pub fn RepeatFloor.new(week: Week, members: [Size], capacity: Capacity) -> RepeatFloor {
  var shared_repeats = 0, footprints = List<Footprint>()
  for member in members {
    order = week.orders[member]
    var family_counts = List.filled(order.parents.size, 0), offspring_counts = copy family_counts
    for family in order.families {
      for parent in family.parents {
        family_counts[parent] += 1
        offspring_counts[parent] += family.offspring.size
      }
    }

    for parent, count in offspring_counts {
      if family_counts[parent] > 1 { shared_repeats += count.ceil_div(capacity - 1) - 1 }
    }

    for family in order.families {
      parents = family.parents.count(parent => family_counts[parent] == 1)
      wells = family.offspring.size + parents
      if parents > 0 { footprints.push(Footprint { wells, parents }) }
    }
  }

  footprints.sort_by(each => -each.wells)
  RepeatFloor { capacity, shared_repeats, footprints }
}

// A plate only holds so many of the largest families whole, and the others have to be split.
pub fn RepeatFloor.on_plates(self, plate_count: Int) -> Int {
  var repeats = 0, fewest_parents: Int = @capacity
  for at, footprint in @footprints {
    fewest_parents = min(fewest_parents, footprint.parents)
    split = at + 1 - plate_count * (@capacity / footprint.wells)
    repeats = max(repeats, split * fewest_parents)
  }

  @shared_repeats + repeats
}
