import time
import ./fixtures { capped, day, family, full_size_lab, lab, order, panel }
import ./outcomes { carried }
import ./planner { plan_week }

test "next week's request has the deferred orders as they were, in the request's sequence" {
  waits = order("waits", 1, "q p", days: 30, families: [family("m m", "x", 1)])
  huge = order("huge", 21, days: -1, is_rerun: true)
  given = capped("ann", 15, lab(2, [waits, order("runs", 10), huge]))
  expect carried(given) == Request {
    ..given,
    results_date: day(7),
    panels: [panel("p", 988), panel("q")],
    orders: [waits, huge],
  }
}

test "an order that lists a panel twice is accepted, and is carried as it was given" {
  given = full_size_lab([order("A", 10, "x x", days: 60)])
  expect plan_week(given).deferred.map(each => each.reason) == [:plate_too_empty]
  expect carried(given).orders.map(each => each.panels) == [["x", "x"]]
}

test "the reagent that's left allows for controls and repeated parents" {
  // There are 13 samples, 2 repeats and 4 controls on p.
  given = lab(3, [order("a", 0, families: [family("m f", "x", 11)]), order("b", 1, "q")])
  expect carried(Request { ..given, panels: [panel("p", 19), panel("q")] }).panels
    == [panel("p", 0), panel("q", 997)]
}

test "the calendar's last week has no next one" {
  last = time.Date.of(9999, 12, 31) else panic("that's a date")
  week_before = Request { ..lab(1, []), results_date: time.Date { ..last, day: 24 } }
  expect carried(week_before).results_date == last
  expect carried(Request {
    ..week_before,
    results_date: time.Date { ..last, day: 25 },
  }) fails Invalid { problem: :no_next_week, .. }
}
