// Shares the week's cost. The plates of a panel are costed together and shared by the sample, so a
// bill doesn't depend on whose samples happened to land on the emptiest plate.
import json { Json }
import ./arranging { Run }
import ./request { Money, Price }
import ./week { Week }

pub data Costs {
  total: Money,
  lab_share: Money,   // what the reruns cost
  bills: List<Bill>,  // one for each customer, in the request's order
}

pub data Bill { customer: Text, total: Money = 0, charges: List<Charge> = [] }

// A customer's share of one panel's plates.
pub data Charge { panel: Text, samples: Size, amount: Money }

pub Costs is Json

// What one panel's plates cost, and whose samples are on them.
data Usage {
  cost: Price,
  cost_without_reruns: Price,
  rerun_samples: Size,
  new_samples: List<Int>,  // for each customer
} where every count in new_samples { count >= 0 }

// `runs` has a run for each of the week's panels.
pub fn share_costs(week: Week, runs: [Run]) -> Costs {
  // Every cent is paid once, and each bill is the sum of its lines.
  claim result.lab_share + result.bills.sum(bill => bill.total) == result.total
  claim every bill in result.bills { bill.total == bill.charges.sum(charge => charge.amount) }

  var total: Money = 0, lab_share: Money = 0
  var bills = week.customers.map(customer => Bill { customer: customer.name })
  for panel, run in runs {
    invariant every bill in bills { bill.total == bill.charges.sum(charge => charge.amount) }

    usage = usage_of(week, panel, run)
    shares = customer_shares(usage)
    total += usage.cost
    lab_share += usage.cost
      - add_charges(edit bills, week.panels[panel].name, usage.new_samples, shares)
  }

  Costs { total, lab_share, bills }
}

// Adds each customer's share to their bill, and returns the sum that was charged.
fn add_charges(edit bills: List<Bill>, panel: Str, samples: [Int], shares: [Money]) -> Money {
  var charged: Money = 0
  for customer, amount in shares {
    invariant bills.sum(bill => bill.total) == (old bills).sum(bill => bill.total) + charged

    if samples[customer] == 0 { continue }
    bills[customer].charges.push(Charge { panel, samples: samples[customer], amount })
    bills[customer].total += amount
    charged += amount
  }

  charged
}

fn usage_of(week: Week, panel: Size, run: Run) -> Usage {
  var rerun_samples = 0, new_samples = List.filled(week.customers.size, 0)
  for member in run.members {
    order = week.orders[member]
    if order.is_rerun {
      rerun_samples += order.sample_count
    } else {
      new_samples[order.customer] += order.sample_count
    }
  }

  // Without the reruns, the new orders might have needed fewer plates, or gone on a cheaper panel.
  cost = run.cost(week.panels[panel])
  new_orders = run.members.filter(member => not week.orders[member].is_rerun)
  cost_without_reruns = if rerun_samples == 0 {
    cost
  } else {
    arranging.cost_alone(week, panel, new_orders)
  }

  Usage { cost, cost_without_reruns, rerun_samples, new_samples }
}

// Returns what each customer pays toward a panel's plates. The lab pays the rest.
fn customer_shares(usage: Usage) -> List<Money> {
  spec new = usage.new_samples.sum()
  spec paid = result.sum(share => share.units)

  // Customers pay for their part of the samples, but never more than if there had been no reruns.
  claim if new > 0 {
    paid
      == min(usage.cost.units * new / (new + usage.rerun_samples), usage.cost_without_reruns.units)
  }

  // They share that by their numbers of samples, to within a cent.
  claim result.size == usage.new_samples.size
  claim if new > 0 {
    every at, share in result {
      (share.units * new - paid * usage.new_samples[at]).abs() < new
    }
  }

  // Nobody is paid to order, or pays without ordering, and the lab makes no profit from a rerun.
  claim every at, share in result { share >= 0 and (usage.new_samples[at] > 0 or share == 0) }
  claim paid <= usage.cost.units and paid <= usage.cost_without_reruns.units

  new_samples = usage.new_samples.sum()
  if new_samples == 0 { return List.filled(usage.new_samples.size, 0) }

  by_samples = Money(usage.cost).mul_div(new_samples, new_samples + usage.rerun_samples, :down)
    else panic("a part is no more than the whole")
  owed = min(by_samples, usage.cost_without_reruns)
  owed.split_by_weights(usage.new_samples) else panic("somebody has samples")
}
