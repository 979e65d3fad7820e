// A week's only order isn't too large if two plates could hold it, and it has up to six families.
import ./cases { outcome, with_plates }
import ./fixtures { family, order }
import ./planner { plan_week }
import ./report
import ./request { Family, Request }

fn unrelated(sizes: [Int]) -> List<Family> {
  List.filled_by(sizes.size, at => family("m{at} f{at}", "x{at}-", sizes[at]))
}

fn alone(families: [Family]) -> Request {
  with_plates(2, [order("A", 0, "x", days: 3, families: families)])
}

test "an order runs if its families exactly fill two plates" {
  given = alone(unrelated([8, 18, 62, 23, 12, 53]))
  expect outcome(given) == "A 188 on x" and plan_week(given).costs.total == 1376
}

test "an order runs if it fits with the right family split" {
  given = alone([family("f a", "x", 75), family("e g", "y", 46), family("a c", "z", 60)])
  expect outcome(given) == "A 186 on x" and plan_week(given).costs.total == 1376
}

test "the manager is only told that no way was found to fit an order" {
  given = alone(unrelated([8, 18, 62, 23, 12, 54]))
  expect outcome(given) == "A 189 too_large"
  expect report.text(plan_week(given))
    .contains("no way was found to fit it on this week's plates even alone: split it")
}
