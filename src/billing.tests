import ./choosing
import ./fixtures { family, lab, order }

// Returns what ann, bo and the lab pay. A plate costs 100, and 1 for each filled well.
fn paid(orders: [request.Order]) -> List<Money> {
  week = Week.new(lab(9, orders))
  costs = share_costs(week, choosing.choose(week).arrangement.runs)
  costs.bills.map(bill => bill.total) + [costs.lab_share]
}

test "controls and empty wells are shared by the number of samples" {
  expect paid([order("a", 3), order("b", 1, customer: "bo")]) == [79.50, 26.50, 0]
}

test "an odd cent is paid once" {
  expect paid([order("a", 6), order("b", 3, customer: "bo")]) == [74, 37, 0]
  expect paid([order("a", 5), order("b", 2, customer: "bo")]) == [77.86, 31.14, 0]
}

test "whoever lands on the emptier plate pays no more for it" {
  expect paid([order("a", 10), order("b", 1, customer: "bo")]) == [195.45, 19.55, 0]
}

test "nobody pays toward a panel that they aren't on" {
  expect paid([order("a", 3), order("b", 1, "q", customer: "bo")]) == [105, 103, 0]
}

test "the reagent for repeated parents is paid for" {
  expect paid([order("a", 0, families: [family("m f", "x", 11)])]) == [219, 0, 0]
}

test "the lab pays for a rerun" {
  expect paid([order("a", 4, is_rerun: true)]) == [0, 0, 106]
  expect paid([order("a", 4, is_rerun: true), order("b", 4, customer: "bo")]) == [0, 55, 55]
}

test "the lab pays for all of a plate that its rerun made necessary" {
  expect paid([order("a", 1, is_rerun: true), order("b", 10, customer: "bo")]) == [0, 112, 103]
}

test "a bill has a line for each panel" {
  week = Week.new(lab(9, [order("a", 2), order("b", 1, "q"), order("c", 1)]))
  expect share_costs(week, choosing.choose(week).arrangement.runs).bills[0].charges == [
    Charge { panel: "p", samples: 3, amount: 105 },
    Charge { panel: "q", samples: 1, amount: 103 },
  ]
}
