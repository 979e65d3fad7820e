import ./fixtures { lab, order }
import ./planner

test "every plate is shown, and every line of a bill" {
  orders = [order("a", 1, customer: "bo"), order("b", 2, "q", customer: "bo")]
  expected = """
    Results on 2027-03-01: 2 plates, costing 207.00

    Running  Customer  Samples  Deadline    Panel
    a        bo              1  2027-03-01  p
    b        bo              2  2027-03-01  q

    Paid by   Share  For
    bo       207.00  1 on p (103.00), 2 on q (104.00)

    Plate 1: p, 9 wells empty
       1      2  3  4
    A  [ctl]  .  .  .
    B  s1     .  .  .
    C  .      .  .  [ctl]
    Down each column: a in B1

    Plate 2: q, 8 wells empty
       1      2  3  4
    A  [ctl]  .  .  .
    B  s1     .  .  .
    C  s2     .  .  [ctl]
    Down each column: b in B1-C1

    """

  expect text(planner.plan_week(lab(2, orders))) == expected
}
