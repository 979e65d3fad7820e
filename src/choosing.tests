import ./fixtures { capped, family, full_size_lab, lab, order, panel }
import ./planner
import ./request { Request }

// Returns the orders that were left out, each with its reason.
fn deferrals(given: Request) -> Text {
  week = Week.new(given)
  choose(week).deferred.map(each => "{week.orders[each.order].id} {each.reason.name}").join(", ")
}

test "a rerun comes before a new order, whatever their deadlines" {
  rerun = order("rerun", 1, "q", days: each(-30, 0, 300), is_rerun: true)
  expect deferrals(lab(1, [order("new", 10), rerun])) == "new no_plates"
}

test "a rerun gets the reagent first" {
  given = lab(5, [order("new", 5), order("rerun", 5, is_rerun: true)])
  expect deferrals(Request { ..given, panels: [panel("p", 11)] }) == "new no_reagent"
}

test "a rerun isn't deferred for the reagent that a spare plate would save" {
  // On two plates, this takes 18 samples, 2 repeats and 2 controls. On three, there are no repeats.
  families = [family("a b", "x", 4), family("c d", "y", 4), family("e f", "z", 4)]
  given = lab(3, [order("rerun", 0, is_rerun: true, families: families), order("new", 1)])
  scarce = request.Panel { ..panel("p", 21), rows: 1, columns: 11, controls: ["A1"] }
  expect deferrals(Request { ..given, panels: [scarce] }) == "new no_reagent"
}

test "the earlier deadline wins, and then the order that's listed first" {
  expect deferrals(lab(1, [order("a", 8, days: 3), order("b", 8, days: 2)])) == "a no_plates"
  expect deferrals(lab(1, [order("b", 8), order("a", 8)])) == "a no_plates"
}

test "a late order comes after a last chance, and before one that can wait" {
  late = order("late", 8, days: -1)
  expect deferrals(lab(1, [late, order("now", 8, days: 6)])) == "late no_plates"
  expect deferrals(lab(1, [order("later", 8, days: 7), late])) == "later no_plates"
}

test "a small order can use room that a larger one couldn't" {
  expect deferrals(lab(1, [order("a", 6), order("b", 6), order("c", 4)])) == "b no_plates"
}

test "a cap limits one customer's new samples" {
  orders = [
    order("a", 4),
    order("b", 3),
    order("c", 2),
    order("d", 7),
    order("e", 9, customer: "bo"),
  ]
  expect deferrals(capped("ann", 6, lab(5, orders))) == "b cap_reached, d larger_than_cap"
}

test "reruns and repeated parents don't count toward a cap" {
  orders = [order("a", 0, families: [family("m f", "x", 11)]), order("b", 20, is_rerun: true)]
  expect deferrals(capped("ann", 13, lab(5, orders))) == ""
}

test "an order that can never fit is reported, and holds up nothing" {
  crowded = order("crowded", 0, families: [family("a b c d e f g h i j", "x", 1)])
  orders = [order("huge", 21, is_rerun: true), crowded, order("a", 20)]
  expect deferrals(lab(2, orders)) == "huge too_large, crowded too_large"
}

test "an order that can wait needs the minimum fill" {
  expect deferrals(lab(5, [order("a", 6, days: 7)])) == "a plate_too_empty"
  expect deferrals(lab(5, [order("a", 7, days: 7)])) == ""
}

test "a rerun, a last chance or a late order runs on a nearly empty plate" {
  pressing =
    each(order("a", 1, days: 70, is_rerun: true), order("a", 1, days: 6), order("a", 1, days: -1))
  expect deferrals(lab(5, [pressing])) == ""
}

test "an order that can wait fills a gap, even on a plate that stays thin" {
  expect deferrals(lab(5, [order("a", 1, "p q"), order("b", 1, "q", days: 30)])) == ""
}

test "a gap goes to the earlier deadline, even if that order was passed over before it opened" {
  orders = [order("early", 2, days: 7), order("large", 48, days: 14), order("later", 2, days: 60)]
  expect deferrals(lab(9, orders)) == "later plate_too_empty"
}

test "full plates don't excuse a nearly empty one" {
  orders = [order("a", 40, days: each(0, 7)), order("b", 1, days: 30)]
  expect deferrals(lab(5, orders)) == "b plate_too_empty"
}

test "one order's plates are judged together" {
  expect deferrals(lab(5, [order("a", 11, days: 7)])) == "a plate_too_empty"
  expect deferrals(lab(5, [order("a", 21, days: 7)])) == ""
}

test "small orders make up a plate together, on the panel that they share" {
  orders = [order("a", 3, "p q", days: 7), order("b", 9, "q", days: 8), order("c", 4, "q", days: 9)]
  expect deferrals(lab(1, orders)) == "b no_plates"
}

test "orders that can't share one plate may fill two" {
  orders = [order("a", 6, days: 7), order("b", 6, days: 7), order("c", 6, days: 7)]
  expect deferrals(lab(2, orders)) == ""
  expect deferrals(lab(2, orders[..2])) == "a plate_too_empty, b plate_too_empty"
}

test "orders that fall short on one plate and on two may fill three" {
  planned = planner.plan_week(
    full_size_lab(
      ["ann", "bo", "cy", "di"].map(name => order(name, 70, "x", days: 60, customer: name))
    )
  )

  expect planned.scheduled.size == 4 and planned.plates.size == 3 and planned.costs.total == 2058
  expect planned.costs.bills.all(bill => bill.total == 514.50 and bill.rebate == 0)
}

test "like orders run just when some of them can fill up to two more plates than one needs" {
  samples = each(1..26)
  count = each(1..8)
  min_samples = each(7..11)
  can_fill = List.filled_by(count, at => (at + 1) * samples).any(together => {
    plates = together.ceil_div(10)
    plates <= samples.ceil_div(10) + 2 and together >= plates * min_samples
  })

  given = Request {
    ..lab(99, List.filled_by(count, at => order("o{at}", samples, days: 7))),
    panels: [request.Panel { ..panel("p"), min_fill_percent: 10 * min_samples }],
  }

  expect (choose(Week.new(given)).deferred.size < count) == can_fill
}

test "the company that an order gathers stays within its caps" {
  orders = [order("a", 4, days: 7), order("b", 4, days: 7)]
  expect deferrals(capped("ann", 7, lab(2, orders))) == "a plate_too_empty, b plate_too_empty"
}

test "the minimum fill never keeps an order on a dearer panel, or out of a gap" {
  dear = request.Panel { ..panel("q"), plate_cost: 500, min_fill_percent: 50 }
  orders = [
    order("a", 7, "r", is_rerun: true),
    order("b", 11, "p q", days: 7),
    order("c", 2, "r", days: 8),
  ]

  week = Week.new(Request { ..lab(5, orders), panels: [panel("p"), dear, panel("r")] })
  expect choose(week).arrangement.runs.map(run => run.members.sorted()) == [[1], [], [0, 2]]
}

test "three orders may make up exactly the minimum fill" {
  given = lab(1, [order("a", 3, days: 7), order("b", 3, days: 7), order("c", 4, days: 7)])
  full = request.Panel { ..panel("p"), min_fill_percent: 100 }
  expect deferrals(Request { ..given, panels: [full] }) == ""
}

test "an order lacks reagent only if all of its panels do" {
  given = lab(1, [order("a", 8), order("b", 8, "p q")])
  expect deferrals(Request { ..given, panels: [panel("p", 12), panel("q", 9)] }) == "b no_reagent"
  expect deferrals(Request { ..given, panels: [panel("p", 12), panel("q", 10)] }) == "b no_plates"
}

test "a rerun isn't deferred because of panels that no order asks for" {
  sizes = [41, 26, 44, 41, 27, 45, 18, 34, 38, 24, 35]
  choices = ["p r", "q r", "p q", "q r", "p q", "p r", "p r", "q r", "q r", "q r", "p q"]
  reruns = List.filled_by(sizes.size, at => order("r{at}", sizes[at], choices[at], is_rerun: true))
  unused = List.filled_by(each(0, 40), at => panel("unused{at}"))
  used = ["p", "q", "r"].map(name => request.Panel { ..panel(name), rows: 8, columns: 12 })
  expect deferrals(Request { ..lab(4, reruns), panels: used + unused }) == ""
}
