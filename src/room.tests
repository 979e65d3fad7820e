// A rerun, or an order that can't wait, isn't deferred while the lab has room for it. These weeks
// have too many choices of panel for the search to try them all.
import ./cases { lab_of, orders_due }
import ./fixtures { order }
import ./planner { plan_week }
import ./request { Order }

// Tries the orders as reruns and as new orders, rushed and not.
fn with_any_marks(orders: [Order]) -> List<Order> {
  is_rerun = each(true, false)
  is_rush = each(true, false)
  orders.map(usual => Order { ..usual, is_rerun, is_rush })
}

test "an order isn't deferred while a later one just like it runs" {
  ahead = orders_due(
    3,
    "87 x z, 91 z x, 45 x z, 97 x y, 11 u y, 27 z x, "
      + "24 x z, 277 y x, 14 x z, 18 x z, 52 z x, 91 y x",
  )

  behind = [order("D", 68, "z y", days: 5), order("C", 26, "x", days: 30)]
  orders = with_any_marks(ahead + [order("B", 26, "x", days: 4)]) + behind
  planned = plan_week(lab_of(10, "x y z u", orders))
  expect planned.deferred.map(each => "{each.order} {each.reason.name}") == ["C no_plates"]
  expect not planned.deferred[0].misses_deadline and planned.costs.total == 6844
}

test "an order isn't deferred beside the empty wells of a later one's plate" {
  ahead = orders_due(
    3,
    "54 z w, 18 w u, 78 z u, 16 w z, 1 y z, 22 u w, "
      + "10 z w, 30 u w, 24 z u, 22 z w, 162 u z, 31 v u",
  )

  last = Order { ..order("B", 8, "x y", days: 4), may_split: each(true, false) }
  orders = with_any_marks(ahead + [last]) + [order("C", 8, "y x", days: 30)]
  planned = plan_week(lab_of(6, "x y z u v w", orders))
  expect planned.deferred.is_empty() and planned.costs.total == 3888
}
