// Keeps the lab's failures off its customers' bills. A rerun can raise a bill from any panel: it
// may take the cheap panel's reagent, or the place of an order that would have shared the plate.
// So each bill is compared with two weeks that have no reruns, and the lab pays the difference:
// - The *same* week has just the new orders and parts that really run, perhaps on other panels.
// - The *undisturbed* week has what would have been chosen if the lab had failed at nothing. Its
//   parts may be of other sizes.
import ./arranging { Arrangement, Run }
import ./billing { Bill, Costs }
import ./choosing { Selection }
import ./request { Money, Price }
import ./week { Week }

// Returns the costs of `actual`, after the rebates.
pub fn final_costs(week: Week, actual: Arrangement, undisturbed: Selection) -> Costs {
  proved require undisturbed.week.has_lab_of(week)

  spec before = billing.share_costs(week, actual.runs)
  spec same_runs = actual.without_reruns(week)
  spec same_bills = billing.share_costs(week, same_runs).bills
  spec same_prices = order_prices(week, same_runs, same_bills)
  spec undisturbed_bills = billing.share_costs(undisturbed.week, undisturbed.arrangement.runs).bills

  claim result.adds_up() and result.total == before.total

  // A rebate leaves a bill's lines alone, and is never negative or more than they come to. There's
  // none unless a rerun is run.
  claim result.bills.size == before.bills.size
  claim every at, bill in result.bills { is_rebated(bill, before.bills[at]) }
  claim if not actual.has_rerun(week) { result == before }

  // I pay no more than I would if the same new orders were run with no reruns.
  claim if actual.has_rerun(week) {
    every at, bill in result.bills { bill.total <= same_bills[at].total }
  }

  // Nor do I pay more than if the lab had failed at nothing, but for any samples of mine that run
  // only because of the reruns. Those add at most their waiting price, or else their usual one.
  claim if actual.has_rerun(week) {
    every at, bill in result.bills {
      bill.total.units - undisturbed_bills[at].total.units
        <= range_list(0, week.orders.size).sum(order => {
          most_added(week, at, order, actual.runs, undisturbed, same_prices)
        })
    }
  }

  // If the reruns didn't change which of my samples run, the rebate is no larger than that takes.
  claim if actual.has_rerun(week) {
    every at, bill in result.bills {
      if gains_nothing(week, at, actual.runs, undisturbed)
          and loses_nothing(week, at, actual.runs, undisturbed) {
        bill.total
          == min(before.bills[at].total, min(same_bills[at].total, undisturbed_bills[at].total))
      }
    }
  }

  costs = billing.share_costs(week, actual.runs)
  if not actual.has_rerun(week) { return costs }

  same_runs = actual.without_reruns(week)
  same_bills = billing.share_costs(week, same_runs).bills
  same_prices = order_prices(week, same_runs, same_bills)
  undisturbed_bills = billing.share_costs(undisturbed.week, undisturbed.arrangement.runs).bills
  adjusted = adjusted_totals(week, actual, same_prices, undisturbed, undisturbed_bills)

  bills = List.filled_by(costs.bills.size, at => {
    limited(costs.bills[at], min(adjusted[at], same_bills[at].total))
  })

  Costs.new(costs.total, bills)
}

// Returns each customer's total in the undisturbed week, less the samples that the reruns cost them
// and plus those that they gained.
fn adjusted_totals(
  week: Week,
  actual: Arrangement,
  same_prices: [Price?],
  undisturbed: Selection,
  undisturbed_bills: [Bill],
) -> List<Money> {
  proved require same_prices.size == week.orders.size and every at, price in same_prices {
    (price is not none) == (actual.has(at) and not week.is_rerun(at))
  }

  claim result.size == undisturbed_bills.size
  claim every at, total in result {
    (if gains_nothing(week, at, actual.runs, undisturbed) { total <= undisturbed_bills[at].total })
      and (if loses_nothing(week, at, actual.runs, undisturbed) {
        total >= undisturbed_bills[at].total
      })
  }

  claim every at, total in result {
    total.units - undisturbed_bills[at].total.units
      <= range_list(0, week.orders.size).sum(order => {
        most_added(week, at, order, actual.runs, undisturbed, same_prices)
      })
  }

  undisturbed_prices =
    order_prices(undisturbed.week, undisturbed.arrangement.runs, undisturbed_bills)

  var adjusted = undisturbed_bills.map(bill => bill.total)
  for at, order in week.orders {
    invariant every customer, total in adjusted {
      total.units - undisturbed_bills[customer].total.units <= range_list(0, at).sum(done => {
        most_added(week, customer, done, actual.runs, undisturbed, same_prices)
      })
    }

    if order.is_rerun { continue }
    samples = if same_prices[at] is none { 0 } else { order.sample_count }
    would_run = if undisturbed_prices[at] is none {
      0
    } else {
      undisturbed.week.orders[at].sample_count
    }

    if same_prices[at] is some(price) and samples > would_run {
      design = week.panels[actual.panel_of(at)]
      added = price_of_gain(order, price, samples - would_run, design)
      prove added.units
        <= most_added(week, order.customer, at, actual.runs, undisturbed, same_prices)
      adjusted[order.customer] += added
    } else if undisturbed_prices[at] is some(price) and samples < would_run {
      adjusted[order.customer] -= share_of(price, would_run - samples, would_run)
    }
  }

  adjusted
}

// Returns what an order adds for the samples that only run because of the reruns. `price` is for
// all of its samples that run.
fn price_of_gain(order: week.Order, price: Price, gained: Size, design: week.Panel) -> Price {
  usual = share_of(price, gained, order.sample_count)
  min(usual, waiting_price(order, gained, design) else usual)
}

// Returns the part of `amount` that goes with some of the samples that it's for.
fn share_of(amount: Money, samples: Size, all_samples: Size) -> Money {
  amount.mul_div(samples, all_samples, :down) else panic("a part is no more than the whole")
}

// Returns what some of an order's samples would cost on a plate that has just the minimum fill.
// Returns none if the order can't wait for such a plate, or the panel has no minimum.
fn waiting_price(order: week.Order, samples: Size, design: week.Panel) -> Price? {
  if not order.can_wait() or design.min_samples == 0 { return none }

  design.cost_of(1, design.min_samples).mul_div(samples, design.min_samples, :down)
    else panic("a full plate for each sample is known to fit")
}

// Returns each order's part of its customer's bill, or none if it isn't in `runs`, which has no
// reruns.
fn order_prices(week: Week, runs: [Run], bills: [Bill]) -> List<Price?> {
  claim result.size == week.orders.size
  claim every at, price in result { (price is not none) == arranging.has_order(runs, at) }

  var prices = List<Price?>.filled(week.orders.size, none)
  for panel, run in runs {
    for done, member in run.members {
      invariant every at, price in prices {
        (price is not none)
          == (arranging.has_order(runs[..panel], at) or run.members[..done].has(at))
      }

      order = week.orders[member]
      charge = bills[order.customer].charges.first_where(
        each => each.panel == week.panels[panel].name
      ) else panic("a new order is charged for")
      prices[member] = share_of(charge.amount, order.sample_count, charge.samples)
    }
  }

  prices
}

// Gives a bill the rebate that brings it down to `limit`, if it's over that.
fn limited(bill: Bill, limit: Price) -> Bill {
  proved require bill.total == bill.charges.sum(charge => charge.amount)
  proved require every charge in bill.charges { charge.amount >= 0 }

  claim result.total == min(bill.total, limit) and is_rebated(result, bill)
  claim result.total == result.charges.sum(charge => charge.amount) - result.rebate

  Bill.new(bill.customer, bill.charges, rebate: max(bill.total - limit, 0))
}

// The rest of this file defines the terms that claims use.

// How many more of an order's samples are in `runs` than would have run with no reruns.
spec fn samples_gained(week: Week, at: Int, runs: [Run], undisturbed: Selection) -> Int {
  samples_run(week, at, runs) - samples_run(undisturbed.week, at, undisturbed.arrangement.runs)
}

spec fn samples_run(week: Week, at: Int, runs: [Run]) -> Int {
  order = week.orders.get(at) else return 0
  if arranging.has_order(runs, at) { order.sample_count } else { 0 }
}

// Whether all that `runs` has of a customer's new orders would have run with no reruns.
spec fn gains_nothing(week: Week, customer: Int, runs: [Run], undisturbed: Selection) -> Bool {
  every at, order in week.orders {
    if order.customer == customer and not order.is_rerun {
      samples_gained(week, at, runs, undisturbed) <= 0
    }
  }
}

// Whether `runs` has all of a customer's new orders that would have run with no reruns.
spec fn loses_nothing(week: Week, customer: Int, runs: [Run], undisturbed: Selection) -> Bool {
  every at, order in week.orders {
    if order.customer == customer and not order.is_rerun {
      samples_gained(week, at, runs, undisturbed) >= 0
    }
  }
}

// The most cents that an order may add to a customer's bill by being in `runs`.
spec fn most_added(
  week: Week,
  customer: Int,
  at: Int,
  runs: [Run],
  undisturbed: Selection,
  prices: [Price?],
) -> Int {
  // So a customer who gains nothing pays no more than in the undisturbed week.
  claim if gains_nothing(week, customer, runs, undisturbed) { result == 0 }

  order = week.orders.get(at) else return 0
  gained = samples_gained(week, at, runs, undisturbed)
  if order.customer != customer or order.is_rerun or gained <= 0 { return 0 }

  panel = runs.find_where(run => run.members.has(at)) else return 0
  design = week.panels.get(panel) else return 0
  if order.urgency != :can_wait or design.min_samples == 0 {
    some(some(price)) = prices.get(at) else return 0
    return price.units * gained / order.sample_count
  }

  filled_wells = design.controls.size + design.min_samples
  (design.plate_cost.units + filled_wells * design.well_cost.units) * gained / design.min_samples
}

spec fn is_rebated(bill: Bill, before: Bill) -> Bool {
  bill.customer == before.customer
    and bill.charges == before.charges
    and 0 <= bill.rebate <= bill.charges.sum(charge => charge.amount)
}
