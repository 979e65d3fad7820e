import ./fixtures { full_size_lab, full_size_panel, lab, order }
import ./planner
import ./request { Panel, Request }

test "every plate is shown, and every line of a bill" {
  orders = [order("a", 1, customer: "bo"), order("b", 2, "q", customer: "bo")]
  expected = """
    Results on 2027-03-01: 2 plates, costing 207.00

    Running  Customer  Samples  Deadline    Panel
    a        bo              1  2027-03-01  p
    b        bo              2  2027-03-01  q

    Paid by   Share  For
    bo       207.00  1 on p (103.00), 2 on q (104.00)

    Plate 1: p, 9 wells empty
       1      2  3  4
    A  [ctl]  .  .  .
    B  s1     .  .  .
    C  .      .  .  [ctl]
    Down each column: a in B1

    Plate 2: q, 8 wells empty
       1      2  3  4
    A  [ctl]  .  .  .
    B  s1     .  .  .
    C  s2     .  .  [ctl]
    Down each column: b in B1-C1

    """

  expect text(planner.plan_week(lab(2, orders))) == expected
}

test "a rebate follows the last line of its bill" {
  planned = planner.plan_week(full_size_lab([
    order("rerun", 8, "x", days: 3, is_rerun: true),
    order("waits", 12, "x", days: 60, customer: "bo"),
    order("presses", 10, "y", days: 3, customer: "bo"),
  ]))

  expected = """
    Paid by   Share  For
    bo       540.61  12 on x (279.60), 10 on y (436.00), less 174.99 for reruns
    The lab  361.39  reruns

    """

  expect planned.costs.total == 902 and text(planned).contains(expected)
}

// The rerun takes all the reagent of the cheap panel w, so Bo's order runs on x.
fn pushed_onto(x: Panel) -> Plan {
  w = Panel { ..full_size_panel("w"), reagent_wells: 96, plate_cost: 100, well_cost: 1 }
  orders = [
    order("rerun", 90, "w", days: 3, is_rerun: true),
    order("b", 90, "w x", days: 3, customer: "bo"),
  ]
  planner.plan_week(Request { ..full_size_lab(orders), panels: [x, w] }) catch _ {
    panic("it's valid")
  }
}

test "a line shows what the work cost, before the rebate" {
  planned = pushed_onto(full_size_panel("x"))
  expected = """
    Paid by   Share  For
    bo       192.00  90 on x (676.00), less 484.00 for reruns
    The lab  676.00  reruns

    """

  expect planned.costs.total == 868 and text(planned).contains(expected)
}

test "a large rebate has commas, as other amounts do" {
  planned = pushed_onto(Panel { ..full_size_panel("x"), plate_cost: 2000 })
  expect text(planned).contains("90 on x (2,276.00), less 2,084.00 for reruns\n")
}
