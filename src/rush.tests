// Follows rush orders through the plan, the bills and next week's request.
import ./cases { carried, with_plates }
import ./fixtures { order, rushed, splittable }
import ./planner { plan_week }
import ./report
import ./request { Order, Request }

fn bo_rush(singles: Int, days: Int = 60) -> Order {
  rushed(order("B", singles, "x", days, customer: "bo"))
}

fn cy_order(singles: Int, days: Int = 3) -> Order { order("C", singles, "x", days, customer: "cy") }

// Whether the text has a row for each of these labels.
fn has_labels(given: Request, labels: [Str]) -> Bool {
  text = report.text(plan_week(given))
  labels.all(label => text.contains("\n{label}  "))
}

test "a rush order is marked whether it runs or not, and is still one next week" {
  huge = rushed(order("D", 95, "x", customer: "di"))
  given = with_plates(1, [bo_rush(60, days: 2), cy_order(60), huge, order("A", 1, "x")])
  expect plan_week(given).scheduled.map(each => each.is_rush) == [true, false]
  expect plan_week(given).deferred.map(each => each.is_rush) == [false, true]
  expect has_labels(given, ["B (rush)", "C", "D (rush)", "A"])
  expect carried(given).orders == [cy_order(60), huge]
}

test "a rerun that's rushed has both marks" {
  rerun = Order { ..splittable(bo_rush(100)), is_rerun: true }
  expect has_labels(with_plates(2, [rerun]), ["B (rerun, rush)"])
  expect has_labels(with_plates(1, [rerun]), ["B (rerun, rush, part)", "B (rerun, rush, rest)"])
}
