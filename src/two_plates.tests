// A week's only order isn't too large if two plates could hold it, and it has up to six families.
import random
import ./fixtures { family, full_size_panel, order, with_plates }
import ./outcomes { outcome }
import ./planner { plan_week }
import ./report
import ./request { Family, Panel, Request }

fn unrelated(sizes: [Int]) -> List<Family> {
  List.filled_by(sizes.size, at => family("m{at} f{at}", "x{at}-", sizes[at]))
}

fn alone(families: [Family]) -> Request {
  with_plates(2, [order("A", 0, "x", days: 3, families: families)])
}

test "an order runs if its families exactly fill two plates" {
  given = alone(unrelated([8, 18, 62, 23, 12, 53]))
  expect outcome(given) == "A 188 on x" and plan_week(given).costs.total == 1376
}

test "the exact packing isn't tried if the lab has a third plate for the usual one" {
  given = Request { ..alone(unrelated([8, 18, 62, 23, 12, 53])), max_plates: 3 }
  planned = plan_week(given)
  expect planned.deferred.is_empty() and planned.plates.size == 3 and planned.costs.total == 1782
}

test "a family is split to fit on two plates while the reagent lasts, even if that costs more" {
  (reagent_wells, plates, repeats, cost) = each((1000, 2, 2, 548), (181, 3, 0, 543))
  planned = plan_week(Request {
    ..alone(unrelated([58, 58, 58])),
    max_plates: 5,
    panels: [Panel { ..full_size_panel("x", reagent_wells), controls: [], plate_cost: 1 }],
  })

  expect planned.deferred.is_empty() and planned.plates.size == plates
  expect planned.plates.sum(each => Int(each.filled_wells())) == 180 + repeats
  expect planned.costs.total.units == 100 * cost
}

test "an order runs if it fits with the right family split" {
  given = alone([family("f a", "x", 75), family("e g", "y", 46), family("a c", "z", 60)])
  expect outcome(given) == "A 186 on x" and plan_week(given).costs.total == 1376
}

test "the manager is only told that no way was found to fit an order" {
  given = alone(unrelated([8, 18, 62, 23, 12, 54]))
  expect outcome(given) == "A 189 too_large"
  expect report.text(plan_week(given))
    .contains("no way was found to fit it on this week's plates even alone: split it")
}

test "an order that two plates would hold isn't too large, if it's the reagent that's short" {
  given = Request {
    ..alone(unrelated([8, 18, 62, 23, 12, 53])),
    panels: [full_size_panel("x", 191)],
  }

  expect outcome(given) == "A 188 no_reagent"
}

test "samples with no family still fill the wells that such an order leaves" {
  var given = alone(unrelated([8, 18, 62, 23, 12, 52]))
  given.orders.push(order("B", 1, "x", days: each(2, 4)))
  expect outcome(given) == "A 187 on x, B 1 on x"
}

// Fills two plates at random, and returns the week whose only order is for what's on them. There's
// just enough reagent for that layout, and sometimes a spare plate.
fn week_from_plates(seed: u64) -> Request {
  var rng = random.new(seed)
  lines = 2 + rng.below(20)
  parents = List.filled_by(1 + rng.below(6), _ => {
    List<Text>.filled_by(1 + rng.below(3), _ => "p{rng.below(lines)}")
  })

  var sizes = List.filled(parents.size, 0), singles = 0, wells = 0
  for _ in 0..2 {
    var present = List<Size>(), on_plate = Set<Text>()
    for at, theirs in parents {
      if rng.below(if sizes[at] == 0 { 2 } else { 6 }) > 0 { continue }
      present.push(at)
      on_plate.extend(theirs)
    }

    filled = 94 - rng.below(2)
    var left = filled - on_plate.size
    for at in present {
      count = if at == present.last() and rng.below(4) > 0 { left } else { rng.below(left + 1) }
      sizes[at] += count
      left -= count
    }

    singles += left
    wells += filled
  }

  families = List.filled_by(parents.size, at => family(parents[at].join(" "), "x{at}-", sizes[at]))
  whole = order("A", singles, "x", families: families.filter(each => not each.offspring.is_empty()))
  Request { ..with_plates(2 + rng.below(2), [whole]), panels: [full_size_panel("x", wells + 4)] }
}

test "a week's only order runs, if it was read off two plates" (seed: u64) {
  var given = week_from_plates(seed)
  given.panels[0].reagent_wells += each(0, 1000)
  expect plan_week(given).deferred == []
}
