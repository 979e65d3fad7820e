import ./fixtures { family, lab, order, panel, rushed }
import ./plain

fn refusal(given: Request) -> Text {
  _ = Week.new(given) catch invalid { return "{invalid}" }
  "accepted"
}

fn order_refusal(given: request.Order) -> Text { refusal(lab(1, [given])) }

fn panel_refusal(given: request.Panel) -> Text {
  refusal(Request { ..lab(1, [order("a", 2)]), panels: [given] })
}

fn urgency(given: request.Order) -> Urgency { Week.new(lab(1, [given])).orders[0].urgency }

test "an order can wait if next week's results are still in time" {
  expect [-1, 0, 6, 7, 900_000].map(days => urgency(order("a", 1, days: days)))
    == [:late, :last_chance, :last_chance, :can_wait, :can_wait]
}

test "a rerun or a rush order can't wait, and still goes by its deadline" {
  (days, expected) = each((-1, Urgency.late), (6, Urgency.last_chance), (7, Urgency.pressed))
  expect urgency(order("a", 1, days: days, is_rerun: true)) == expected
  expect urgency(rushed(order("a", 1, days: days))) == expected
}

test "a parent counts once, even if it's selfed or in two families" {
  families = [family("a a", "x", 1), family("a b", "y", 3)]
  checked = Week.new(lab(1, [order("o", 2, families: families)])).orders[0]
  expect checked.sample_count == 8
  expect checked.parents == ["a", "b"]
  expect checked.families.map(each => each.parents) == [[0, 1], [0]]
}

test "controls take up wells and reagent" {
  checked = Week.new(lab(1, [])).panels[0]
  expect checked.capacity == 10 and checked.min_samples == 7
  expect checked.reagent_for(2, 15) == 19
  expect checked.cost_of(2, 15) == 219
}

test "names have to be unique" {
  given = lab(1, [order("a", 1)])
  expect refusal(lab(1, [order("a", 1), order("a", 2)])) == "order a is listed twice"
  expect refusal(Request { ..given, panels: given.panels + given.panels })
    == "panel p is listed twice"
  expect refusal(Request { ..given, customers: given.customers + given.customers })
    == "customer ann is listed twice"
}

test "a faulty panel is refused" {
  expect panel_refusal(request.Panel { ..panel("p"), controls: ["D1"] })
    == `panel p has no well "D1"`
  expect panel_refusal(request.Panel { ..panel("p"), controls: ["A1", "a01"] })
    == "panel p lists the control well A1 twice"
  expect panel_refusal(request.Panel { ..panel("p"), rows: 1, columns: 1, controls: ["A1"] })
    == "panel p has no wells left for samples"
  expect panel_refusal(request.Panel { ..panel("p"), plate_cost: 50_000_000_000_000_000 })
    == "panel p has costs that are too large to add up"
}

test "a faulty order is refused" {
  expect order_refusal(order("a", 1, customer: "cy"))
    == `order a is for "cy", who isn't among the customers`
  expect order_refusal(order("a", 1, "p r")) == `order a asks for "r", which isn't among the panels`
  expect order_refusal(order("a", 1, "")) == "order a names no panel"
  expect order_refusal(order("a", 0)) == "order a has no samples"
  expect order_refusal(order("a", 1, families: [each(family("", "x", 1), family("m", "x", 0))]))
    == "order a has a family with no parents or no offspring"
}

test "a sample has one role in its order" {
  clash = each(family("m", "s", 1), family("s1", "x", 1))
  expect order_refusal(order("a", 1, families: [clash]))
    == `order a lists "s1" twice, and only a parent may be in two families`
  expect order_refusal(order("a", 0, families: [family("m", "x", 1), family("x1", "y", 1)]))
    == `order a lists "x1" twice, and only a parent may be in two families`
}

test "a part is the start of the order as listed, with the parents of its own offspring" {
  families = [family("a b", "x", 2), family("a c", "y", 3)]
  week = Week.new(lab(1, [order("o", 2, families: families)]))
  expect week.orders[0].part_sizes() == [3, 4, 6, 7, 8, 9]

  first_family = week.with_part(0, 2).orders[0]
  expect first_family.parents == ["a", "b"] and first_family.rest_count == 7

  part = week.with_part(0, 3).orders[0]
  expect part.families.map(each => each.offspring) == [["x1", "x2"], ["y1"]]
  expect part.parents == ["a", "b", "c"] and part.singles.is_empty() and part.rest_count == 6
}

type Parent = a | b | c | d | e
type Count = Int where 1 <= it <= 5

test "a part is just what an order of those samples would be" (
  crosses: List<(Parent, Parent, Count)>,
  singles: Count,
) {
  var families = List<request.Family>()
  for at, (mother, father, offspring) in crosses.first_items(6) {
    families.push(family("{mother.name} {father.name}", "x{at}-", offspring))
  }

  whole = order("o", singles - if families.is_empty() { 0 } else { 1 }, families: families)
  names = plain.listed(whole)
  week = Week.new(lab(1, [whole]))
  sizes = week.orders[0].part_sizes()
  expect sizes.size == names.size - 1

  for length in 1..names.size {
    by_hand = Week.new(lab(1, [plain.only(whole, names[..length])])).orders[0].value
    rest_count = plain.sample_count(plain.only(whole, names[length..]))
    expect week.with_part(0, length).orders[0].value == Order { ..by_hand, rest_count }
    expect sizes[length - 1] == by_hand.sample_count
  }
}
