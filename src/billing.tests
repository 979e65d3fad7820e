import ./choosing
import ./fixtures { family, lab, order }
import ./outcomes { payers }

// Says who pays what, before any rebate. A plate costs 100, and 1 for each filled well.
fn shares(orders: [request.Order]) -> Text {
  week = Week.new(lab(9, orders))
  payers(share_costs(week, choosing.choose(week).arrangement.runs))
}

test "controls and empty wells are shared by the number of samples" {
  expect shares([order("a", 3), order("b", 1, customer: "bo")]) == "ann 79.50, bo 26.50"
}

test "an odd cent is paid once" {
  expect shares([order("a", 6), order("b", 3, customer: "bo")]) == "ann 74.00, bo 37.00"
  expect shares([order("a", 5), order("b", 2, customer: "bo")]) == "ann 77.86, bo 31.14"
}

test "whoever lands on the emptier plate pays no more for it" {
  expect shares([order("a", 10), order("b", 1, customer: "bo")]) == "ann 195.45, bo 19.55"
}

test "nobody pays toward a panel that they aren't on" {
  expect shares([order("a", 3), order("b", 1, "q", customer: "bo")]) == "ann 105.00, bo 103.00"
}

test "the reagent for repeated parents is paid for" {
  expect shares([order("a", 0, families: [family("m f", "x", 11)])]) == "ann 219.00"
}

test "the lab pays for a rerun" {
  expect shares([order("a", 4, is_rerun: true)]) == "lab 106.00"
  expect shares([order("a", 4, is_rerun: true), order("b", 4, customer: "bo")])
    == "bo 55.00, lab 55.00"
}

test "the lab pays for all of a plate that its rerun made necessary" {
  expect shares([order("a", 1, is_rerun: true), order("b", 10, customer: "bo")])
    == "bo 112.00, lab 103.00"
}

test "a bill has a line for each panel" {
  week = Week.new(lab(9, [order("a", 2), order("b", 1, "q"), order("c", 1)]))
  expect share_costs(week, choosing.choose(week).arrangement.runs).bills[0].charges == [
    Charge { panel: "p", samples: 3, amount: 105 },
    Charge { panel: "q", samples: 1, amount: 103 },
  ]
}
