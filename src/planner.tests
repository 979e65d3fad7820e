import ./fixtures { lab, order }

test "a week with no orders has no plates and no cost" {
  planned = plan_week(Request { ..lab(3, []), panels: each([], lab(3, []).panels) })
  expect planned.plates.is_empty() and planned.costs.total == 0
}

test "a faulty request is refused" {
  expect plan_week(lab(3, [order("a", 0)])) fails week.Invalid { problem: :no_samples, .. }
}

test "a plan says what runs, what waits, and which deadlines are missed" {
  planned = plan_week(lab(2, [
    order("late", 2, "q", days: -1),
    order("waits", 9, days: 7),
    order("misses", 9, days: 6),
    order("first", 9),
    order("second", 2, "q"),
  ]))

  expect planned.plates.map(each => each.panel) == ["p", "q"]
  expect planned.scheduled.map(each => "{each.order} {each.panel} {each.misses_deadline}")
    == ["late q true", "first p false", "second q false"]
  expect planned.deferred.map(each => "{each.order} {each.misses_deadline}")
    == ["waits false", "misses true"]
  expect planned.costs.total == 217
}
