// Keeps the lab's failures off its customers' bills. A rerun can raise a bill from any panel: it
// may take the cheap panel's reagent, or the place of an order that would have shared the plate.
// So each bill is compared with a week that has no reruns, and the lab pays the difference.
import ./arranging { Arrangement, Run }
import ./billing { Bill, Costs }
import ./choosing { Selection }
import ./request { Money, Price }
import ./week { Week }

// Returns the costs of `actual`, after the rebates. `undisturbed` has the runs that would have been
// chosen if the lab had failed at nothing.
pub fn final_costs(week: Week, actual: Arrangement, undisturbed: Selection) -> Costs {
  spec before = billing.share_costs(week, actual.runs)
  claim result.adds_up() and result.total == before.total

  // A rebate leaves a bill's lines alone, and is never negative or more than they come to. There's
  // none unless a rerun is run.
  claim result.bills.size == before.bills.size
  claim every at, bill in result.bills { is_rebated(bill, before.bills[at]) }
  claim if not actual.has_rerun(week) { result == before }

  // I pay no more than I would if the same new orders were run with no reruns. Nor do I pay more
  // than if the lab had failed at nothing, provided that my orders would have run then.
  claim if actual.has_rerun(week) {
    spec same_bills = billing.share_costs(week, actual.without_reruns(week)).bills
    spec undisturbed_bills =
      billing.share_costs(undisturbed.week, undisturbed.arrangement.runs).bills
    every at, bill in result.bills {
      bill.total <= same_bills[at].total
        and (if is_covered(week, at, actual.runs, undisturbed.arrangement.runs) {
          bill.total <= undisturbed_bills[at].total
        })
    }
  }

  // An order of mine that runs only because of the reruns adds no more than its waiting price to
  // what I'd have paid without them. One that has no such price adds at most its usual one.
  claim if actual.has_rerun(week) {
    spec undisturbed_bills =
      billing.share_costs(undisturbed.week, undisturbed.arrangement.runs).bills
    spec same_runs = actual.without_reruns(week)
    spec prices = order_prices(week, same_runs, billing.share_costs(week, same_runs).bills)
    every at, bill in result.bills {
      bill.total.units - undisturbed_bills[at].total.units
        <= range_list(0, week.orders.size).sum(order => {
          most_added(week, at, order, actual.runs, undisturbed, prices)
        })
    }
  }

  // If the reruns didn't change which of my orders run, the rebate is no larger than that takes.
  claim if actual.has_rerun(week) {
    spec same_bills = billing.share_costs(week, actual.without_reruns(week)).bills
    spec undisturbed_bills =
      billing.share_costs(undisturbed.week, undisturbed.arrangement.runs).bills
    every at, bill in result.bills {
      if is_covered(week, at, actual.runs, undisturbed.arrangement.runs)
          and is_covered(week, at, undisturbed.arrangement.runs, actual.runs) {
        bill.total
          == min(before.bills[at].total, min(same_bills[at].total, undisturbed_bills[at].total))
      }
    }
  }

  costs = billing.share_costs(week, actual.runs)
  if not actual.has_rerun(week) { return costs }

  same_orders = actual.without_reruns(week)
  prove every at in 0..week.customers.size {
    is_covered(week, at, same_orders, undisturbed.arrangement.runs)
      == is_covered(week, at, actual.runs, undisturbed.arrangement.runs)
  }

  prove every at in 0..week.customers.size {
    is_covered(week, at, undisturbed.arrangement.runs, same_orders)
      == is_covered(week, at, undisturbed.arrangement.runs, actual.runs)
  }

  limits = bill_limits(week, actual, same_orders, undisturbed)
  bills = List.filled_by(costs.bills.size, at => limited(costs.bills[at], limits[at]))
  Costs.new(costs.total, bills)
}

// Whether each of a customer's new orders in `runs` is in `others` too.
spec fn is_covered(week: Week, customer: Int, runs: [Run], others: [Run]) -> Bool {
  every at, order in week.orders {
    if order.customer == customer and not order.is_rerun and arranging.has_order(runs, at) {
      arranging.has_order(others, at)
    }
  }
}

// The most cents that an order may add to a customer's bill by being in `runs`.
spec fn most_added(
  week: Week,
  customer: Int,
  at: Int,
  runs: [Run],
  undisturbed: Selection,
  prices: [Price?],
) -> Int {
  order = week.orders.get(at) else return 0
  if order.customer != customer
      or order.is_rerun
      or arranging.has_order(undisturbed.arrangement.runs, at) {
    return 0
  }

  panel = runs.find_where(run => run.members.has(at)) else return 0
  design = week.panels.get(panel) else return 0
  if order.timing != :can_wait or design.min_samples == 0 {
    return if prices.get(at) is some(some(price)) { price.units } else { 0 }
  }

  filled_wells = design.controls.size + design.min_samples
  (design.plate_cost.units + filled_wells * design.well_cost.units) * order.sample_count
    / design.min_samples
}

spec fn is_rebated(bill: Bill, before: Bill) -> Bool {
  bill.customer == before.customer
    and bill.charges == before.charges
    and 0 <= bill.rebate <= bill.charges.sum(charge => charge.amount)
}

// Returns the most that each customer may be billed. `same_orders` has just the new orders of
// `actual`, which may be on other panels there.
fn bill_limits(
  week: Week,
  actual: Arrangement,
  same_orders: [Run],
  undisturbed: Selection,
) -> List<Money> {
  spec same = billing.share_costs(week, same_orders).bills
  spec other = billing.share_costs(undisturbed.week, undisturbed.arrangement.runs).bills
  claim result.size == week.customers.size
  claim every at, limit in result {
    limit <= same[at].total
      and (if is_covered(week, at, same_orders, undisturbed.arrangement.runs) {
        limit <= other[at].total
      })
      and (if is_covered(week, at, undisturbed.arrangement.runs, same_orders) {
        limit >= min(same[at].total, other[at].total)
      })
  }

  spec prices = order_prices(week, same_orders, same)
  claim every customer, limit in result {
    limit.units - other[customer].total.units <= range_list(0, week.orders.size).sum(order => {
      most_added(week, customer, order, actual.runs, undisturbed, prices)
    })
  }

  same_bills = billing.share_costs(week, same_orders).bills
  same_prices = order_prices(week, same_orders, same_bills)
  undisturbed_bills = billing.share_costs(undisturbed.week, undisturbed.arrangement.runs).bills
  undisturbed_prices =
    order_prices(undisturbed.week, undisturbed.arrangement.runs, undisturbed_bills)

  // The reruns may have changed which of a customer's orders run.
  var adjusted = undisturbed_bills.map(bill => bill.total)
  for at, order in week.orders {
    invariant every customer, total in adjusted {
      (if is_covered(week, customer, same_orders, undisturbed.arrangement.runs) {
        total <= undisturbed_bills[customer].total
      })
        and (if is_covered(week, customer, undisturbed.arrangement.runs, same_orders) {
          total >= undisturbed_bills[customer].total
        })
    }

    invariant every customer, total in adjusted {
      total.units - undisturbed_bills[customer].total.units <= range_list(0, at).sum(done => {
        most_added(week, customer, done, actual.runs, undisturbed, same_prices)
      })
    }

    if order.is_rerun { continue }
    match (same_prices[at], undisturbed_prices[at]) {
      (some(gained), none) => {
        waiting = waiting_price(order, week.panels[actual.panel_of(at)])
        adjusted[order.customer] += min(gained, waiting else gained)
      }
      (none, some(lost)) => adjusted[order.customer] -= lost
      else => {}
    }
  }

  List.filled_by(adjusted.size, at => min(adjusted[at], same_bills[at].total))
}

// Returns what an order would cost on a plate that has just the minimum fill. Returns none if the
// order can't wait for such a plate, or the panel has no minimum.
fn waiting_price(order: week.Order, design: week.Panel) -> Price? {
  if order.timing != :can_wait or design.min_samples == 0 { return none }

  design.cost_of(1, design.min_samples).mul_div(order.sample_count, design.min_samples, :down)
    else panic("a full plate for each sample is known to fit")
}

// Returns each order's part of its customer's bill, or none if it isn't in `runs`, which has no
// reruns.
fn order_prices(week: Week, runs: [Run], bills: [Bill]) -> List<Price?> {
  claim result.size == week.orders.size
  claim every at, price in result { (price is not none) == arranging.has_order(runs, at) }

  var prices = List<Price?>.filled(week.orders.size, none)
  for panel, run in runs {
    for done, member in run.members {
      invariant every at, price in prices {
        (price is not none)
          == (arranging.has_order(runs[..panel], at) or run.members[..done].has(at))
      }

      order = week.orders[member]
      charge = bills[order.customer].charges.first_where(
        each => each.panel == week.panels[panel].name
      ) else panic("a new order is charged for")
      prices[member] = charge.amount.mul_div(order.sample_count, charge.samples, :down)
        else panic("a part is no more than the whole")
    }
  }

  prices
}

// Gives a bill the rebate that brings it down to `limit`, if it's over that.
fn limited(bill: Bill, limit: Price) -> Bill {
  proved require bill.total == bill.charges.sum(charge => charge.amount)
  proved require every charge in bill.charges { charge.amount >= 0 }

  claim result.total == min(bill.total, limit) and is_rebated(result, bill)
  claim result.total == result.charges.sum(charge => charge.amount) - result.rebate

  Bill.new(bill.customer, bill.charges, rebate: max(bill.total - limit, 0))
}
