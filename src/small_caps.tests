// An order that may be split can't wait, if its cap leaves too few later weeks to finish it.
import random
import ./fixtures {
  bo_order, capped, cy_order, family, full_size_lab, order, rushed, splittable, with_plates,
}
import ./outcomes { billed_to, carried, outcome, paid }
import ./plain
import ./planner { plan_week }
import ./request { Family, Money, Order, Request }

fn on_one_plate(orders: [Order]) -> Request { capped("bo", 50, with_plates(1, orders)) }

// Carries Bo's order forward until it's done, and returns each week's outcome with his bill.
fn weeks_of(whole: Order) -> List<Text> {
  var given = capped("bo", 50, full_size_lab([whole])), weeks = List<Text>()
  while not given.orders.is_empty() {
    planned = plan_week(given)
    expect not planned.scheduled.any(each => each.misses_deadline)
    expect not planned.deferred.any(each => each.misses_deadline)
    weeks.push("{outcome(given)}: {billed_to("bo", given)}")
    given = carried(given)
  }

  weeks
}

test "weekly parts start in time to meet the deadline" {
  expect weeks_of(splittable(bo_order(200, days: 28))) == [
    "B 200 larger_than_cap: 0.00",
    "B* 50 on x, B* 150 partly_run: 556.00",
    "B* 50 on x, B* 100 partly_run: 556.00",
    "B* 50 on x, B* 50 partly_run: 556.00",
    "B 50 on x: 556.00",
  ]
}

test "the parents count toward the cap again in each later week" {
  expect weeks_of(splittable(bo_order(0, days: 14, families: [family("m f", "x", 98)]))) == [
    "B* 50 on x, B* 52 partly_run: 556.00",
    "B* 50 on x, B* 4 partly_run: 556.00",
    "B 4 on x: 418.00",
  ]

  expect weeks_of(splittable(bo_order(100, days: 14)))
    == ["B 100 larger_than_cap: 0.00", "B* 50 on x, B* 50 partly_run: 556.00", "B 50 on x: 556.00"]
}

test "an order that's pressed by its cap comes after late ones, and before those that can wait" {
  ahead = on_one_plate([cy_order(80, days: 9), splittable(bo_order(200, days: 21))])
  expect outcome(ahead) == "B* 50 on x, C 80 no_plates, B* 150 partly_run"
  expect paid(ahead) == "bo 556.00"
  expect not plan_week(ahead).deferred.any(each => each.misses_deadline)

  behind = on_one_plate([cy_order(80, days: each(3, -2)), splittable(bo_order(200, days: 21))])
  expect outcome(behind) == "C 80 on x, B* 14 on x, B* 186 partly_run"
}

test "a cap doesn't change a rush order's place among the others" {
  given = on_one_plate([rushed(splittable(bo_order(200, days: 21))), rushed(cy_order(80, days: 9))])
  expect outcome(given) == "B* 14 on x, C 80 on x, B* 186 partly_run"
}

test "a customer's other orders don't count toward the weeks that one needs" {
  first = splittable(bo_order(100, days: 14))
  expect outcome(capped("bo", 50, full_size_lab([first, Order { ..first, id: "A" }])))
    == "B 100 larger_than_cap, A 100 larger_than_cap"
}

test "an order that its cap would never finish can't wait, however far off its deadline" {
  families = [family("m", "x", 1), family("g h", "y", 1)]
  whole = splittable(bo_order(0, days: 900_000, families: families))
  expect outcome(capped("bo", 2, full_size_lab([whole]))) == "B* 2 on x, B* 3 partly_run"
}

test "a cap of 0 lets only a rerun through" {
  given = capped("bo", 0, full_size_lab([
    order("R", 10, "x", days: 3, customer: "bo", is_rerun: true),
    rushed(order("A", 1, "x", days: 3, customer: "bo")),
    splittable(bo_order(5, days: 60)),
  ]))

  expect outcome(given) == "R 10 on x, A 1 larger_than_cap, B 5 larger_than_cap"
  expect paid(given) == "lab 436.00"
}

test "an order that's pressed by its cap has no waiting price" {
  // Without the rerun, Cy's order would have taken the only plate.
  (days, price) = each((21, Money(279.60)), (200, Money(104.61)))
  orders = [
    order("R", 8, "x", is_rerun: true),
    order("C", 1, "y", customer: "cy"),
    splittable(bo_order(200, days: days)),
  ]
  expect billed_to("bo", capped("bo", 12, with_plates(1, orders))) == price
}

// Bo's order is alone in a lab with room to spare. His cap may be too small for some of its parts.
fn capped_week(seed: u64) -> Request {
  var rng = random.new(seed)
  cap = rng.below([8, 30, 100][rng.below(3)])
  families = List.filled_by(rng.below(4), at => {
    family(["m", "m m", "m f", "f g", "h i j"][rng.below(5)], "x{at}-", 1 + rng.below(cap + 1))
  })

  singles = rng.below(2 * cap + 1) + if families.is_empty() { 1 } else { 0 }
  whole = splittable(bo_order(singles, days: rng.below(50), families: families))
  capped("bo", cap, full_size_lab([whole]))
}

fn is_done_in_time(first: Request) -> Bool {
  var given = copy first
  while given.results_date <= first.orders[0].deadline { given = carried(given) }
  given.orders.is_empty()
}

// A rush order never waits, so this needs no rule for when an order may.
test "waiting for a fuller plate never costs an order its deadline, in a lab that has room" (
  seed: u64,
) {
  given = capped_week(seed)
  expect is_done_in_time(given)
    == is_done_in_time(Request { ..given, orders: [rushed(given.orders[0])] })
}

test "an order whose parts would leave a plate too empty waits just when the plain rule lets it" (
  seed: u64,
) {
  var given = capped_week(seed)
  given.panels[0].rows = 32
  whole = given.orders[0]
  expected = if plain.can_wait(given, whole) { List<Order>() } else { plain.chosen(given) }
  expect plain.running(given, plan_week(given)) == expected
}
