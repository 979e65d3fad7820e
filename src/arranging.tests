import ./fixtures { family, lab, order, panel }
import ./request { Request }

// Adds the orders in turn, and returns the ids on each panel, or none if one didn't fit.
fn arranged(given: Request) -> List<Text>? {
  week = Week.new(given)
  var arrangement = Arrangement.empty(week)
  for at in 0..week.orders.size { arrangement = try arrangement.adding(week, at) }
  arrangement.runs.map(run => run.members.sorted().map(at => week.orders[at].id).join(" "))
}

test "an order joins a plate that's already running" {
  expect arranged(lab(5, [order("a", 4, "q"), order("b", 4, "p q")])) == ["", "a b"]
}

test "an order moves to its other panel to save a plate" {
  expect arranged(lab(each(1, 5), [order("a", 4, "p q"), order("b", 4, "q")])) == ["", "a b"]
}

test "an order moves to its other panel to free reagent" {
  given = lab(5, [order("a", 4, "p q"), order("b", 4, "p")])
  expect arranged(Request { ..given, panels: [panel("p", 9), panel("q")] }) == ["b", "a"]
}

test "the cheaper panel is chosen" {
  cheap = request.Panel { ..panel("q"), well_cost: 0.99 }
  expect arranged(Request { ..lab(5, [order("a", 4, "p q")]), panels: [panel("p"), cheap] })
    == ["", "a"]
}

test "orders with no panel in common never share a plate" {
  expect arranged(lab(1, [order("a", 1, "p"), order("b", 1, "q")])) is none
}

test "controls and repeated parents use reagent" {
  // There are 13 samples, 2 repeats and 4 controls.
  given = lab(5, [order("a", 0, families: [family("m f", "x", 11)])])
  expect arranged(Request { ..given, panels: [panel("p", 19)] }) == ["a"]
  expect arranged(Request { ..given, panels: [panel("p", 18)] }) is none
}

test "a family with many parents goes on the panel that has room for it" {
  tiny = request.Panel { ..panel("p"), rows: 1, columns: 3, controls: ["A1"], plate_cost: 1 }
  given = lab(5, [order("a", 0, "p q", families: [family("m f", "x", 1)]), order("b", 2, "p q")])
  expect arranged(Request { ..given, panels: [tiny, panel("q")] }) == ["", "a b"]
}
