// Keeps the lab's failures off its customers' bills. A rerun can raise a bill from any panel: it
// may take the cheap panel's reagent, or the place of an order that would have shared the plate.
// So each bill is compared with a week that has no reruns, and the lab pays the difference.
import ./arranging { Arrangement, Run }
import ./billing { Bill, Charge, Costs }
import ./request { Money, Price }
import ./week { Week }

// Returns the costs of `actual`, after the rebates. `undisturbed` has the runs that would have been
// chosen if the lab had failed at nothing.
pub fn final_costs(week: Week, actual: Arrangement, undisturbed: [Run]) -> Costs {
  costs = billing.share_costs(week, actual.runs)
  if not actual.has_rerun(week) { return costs }

  limits = bill_limits(week, actual.without_reruns(week), undisturbed)
  bills = List.filled_by(costs.bills.size, at => limited(costs.bills[at], limits[at]))
  Costs.new(costs.total, bills)
}

// Returns the most that each customer may be billed. `same_orders` has just the new orders that are
// being run.
fn bill_limits(week: Week, same_orders: [Run], undisturbed: [Run]) -> List<Money> {
  same_bills = billing.share_costs(week, same_orders).bills
  same_prices = order_prices(week, same_orders, same_bills)
  undisturbed_bills = billing.share_costs(week, undisturbed).bills
  undisturbed_prices = order_prices(week, undisturbed, undisturbed_bills)

  // The reruns may have changed which of a customer's orders run.
  var adjusted = undisturbed_bills.map(bill => bill.total)
  for at, order in week.orders {
    match (same_prices[at], undisturbed_prices[at]) {
      (some(gained), none) => adjusted[order.customer] += gained
      (none, some(lost)) => adjusted[order.customer] -= lost
      else => {}
    }
  }

  List.filled_by(adjusted.size, at => min(adjusted[at], same_bills[at].total))
}

// Returns each order's part of its customer's bill, or none if it isn't in `runs`, which has no
// reruns.
fn order_prices(week: Week, runs: [Run], bills: [Bill]) -> List<Price?> {
  var prices = List<Price?>.filled(week.orders.size, none)
  for panel, run in runs {
    for member in run.members {
      order = week.orders[member]
      charge = bills[order.customer].charges.first_where(
        each => each.panel == week.panels[panel].name
      ) else panic("a new order is charged for")
      prices[member] = charge.amount.mul_div(order.sample_count, charge.samples, :down)
        else panic("a part is no more than the whole")
    }
  }

  prices
}

// Lowers a bill to `limit`, by taking the same fraction off each line.
fn limited(bill: Bill, limit: Price) -> Bill {
  if bill.total <= limit { return bill }

  amounts = Money(limit).split_by_weights(bill.charges.map(charge => charge.amount.units))
    else panic("a bill that's over its limit isn't empty")
  Bill.new(bill.customer, List.filled_by(amounts.size, at => Charge {
    ..bill.charges[at],
    amount: amounts[at],
  }))
}
