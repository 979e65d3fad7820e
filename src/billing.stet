// Shares the week's cost. The plates of a panel are costed together and shared by the sample, so a
// bill doesn't depend on whose samples happened to land on the emptiest plate.
import json { Json }
import ./arranging { Run }
import ./request { Money, Price }
import ./week { Week }

pub data Costs {
  total: Money,
  lab_share: Money,   // what the reruns cost
  bills: List<Bill>,  // one for each customer, in the request's order
}

pub data Bill {
  customer: Text,
  total: Money = 0,  // the charges, less the rebate
  charges: List<Charge> = [],
  rebate: Money = 0,  // what the lab takes off because of its reruns
}

// A customer's share of one panel's plates, before any rebate.
pub data Charge { panel: Text, samples: Size, amount: Money }

pub Costs is Json

pub fn Bill.new(customer: Str, take charges: List<Charge>, rebate: Money = 0) -> Bill {
  Bill { customer, total: charges.sum(charge => charge.amount) - rebate, charges, rebate }
}

// The lab pays whatever the bills leave.
pub fn Costs.new(total: Money, take bills: List<Bill>) -> Costs {
  Costs { total, lab_share: total - bills.sum(bill => bill.total), bills }
}

// Every cent is paid once, and each bill is the sum of its lines less its rebate.
pub spec fn Costs.adds_up(self) -> Bool {
  @lab_share + @bills.sum(bill => bill.total) == @total and every bill in @bills {
    bill.total == bill.charges.sum(charge => charge.amount) - bill.rebate
  }
}

spec fn samples_of(week: Week, members: [Size]) -> Int {
  members.sum(member => week.orders.get(member)?.sample_count else 0)
}

spec fn rerun_samples_of(week: Week, members: [Size]) -> Int {
  members.sum(member => {
    if week.orders.get(member) is some(order) and order.is_rerun { order.sample_count } else { 0 }
  })
}

pub spec fn new_samples_of(week: Week, members: [Size], customer: Int) -> Int {
  members.sum(member => {
    if week.orders.get(member) is some(order)
        and order.customer == customer
        and not order.is_rerun {
      order.sample_count
    } else {
      0
    }
  })
}

spec fn panels_used(week: Week, runs: [Run], customer: Int) -> [Int] {
  range_list(0, runs.size).filter(panel => new_samples_of(week, runs[panel].members, customer) > 0)
}

spec fn cents_for(design: week.Panel, run: Run) -> Int {
  filled_wells = run.sample_wells + run.plate_count * design.controls.size
  run.plate_count * design.plate_cost.units + filled_wells * design.well_cost.units
}

// What a panel's new orders would cost there, if its reruns were taken off it.
spec fn cents_without_reruns(week: Week, panel: Size, run: Run) -> Int {
  new_orders = run.members.filter(member => not week.is_rerun(member))
  design = week.panels.get(panel) else return 0
  alone = arranging.packed_run(week, panel, new_orders) else return 0
  cents_for(design, alone)
}

// A share is less than a cent above the samples' part of the panel's cost, and less than a cent
// below it. Beside a rerun it's the lower of that, which is then rounded twice, and their part of
// what the panel's new orders would cost there without the reruns.
spec fn is_fair_share(cents: Int, samples: Int, week: Week, panel: Size, run: Run) -> Bool {
  design = week.panels.get(panel) else return false
  all_samples = samples_of(week, run.members)
  excess = cents * all_samples - cents_for(design, run) * samples
  new_samples = all_samples - rerun_samples_of(week, run.members)
  cents >= 0
    and excess < all_samples
    and if new_samples == all_samples {
      excess > -all_samples
    } else {
      excess_alone = cents * new_samples - cents_without_reruns(week, panel, run) * samples
      excess_alone < new_samples and (excess > -2 * all_samples or excess_alone > -new_samples)
    }
}

spec fn is_fair(charge: Charge, week: Week, panel: Size, run: Run, customer: Int) -> Bool {
  week.panels.get(panel)?.name == charge.panel
    and charge.samples == new_samples_of(week, run.members, customer)
    and is_fair_share(charge.amount.units, charge.samples, week, panel, run)
}

// What one panel's plates cost, and whose samples are on them.
data Usage {
  cost: Price,
  cost_without_reruns: Price,
  rerun_samples: Size,
  new_samples: List<Int>,  // for each customer
} where every count in new_samples { count >= 0 }

// One panel's cost, with each customer's samples and share.
data Split { panel: Text, cost: Money, samples: List<Int>, shares: List<Money> }

// `runs` has a run for each of the week's panels.
pub fn share_costs(week: Week, runs: [Run]) -> Costs {
  claim result.adds_up()

  claim every bill in result.bills {
    bill.rebate == 0 and every charge in bill.charges { charge.amount >= 0 }
  }

  // Each customer has a bill, which has a line for every panel that their new samples are on.
  claim result.bills.size == week.customers.size
  claim every customer, bill in result.bills { bill.customer == week.customers[customer].name }
  claim every customer, bill in result.bills {
    spec panels = panels_used(week, runs, customer)
    bill.charges.size == panels.size and every line, panel in panels {
      is_fair(bill.charges[line], week, panel, runs[panel], customer)
    }
  }

  splits = List.filled_by(runs.size, panel => split_of(week, panel, runs[panel]))
  prove every customer in 0..week.customers.size {
    range_list(0, splits.size).filter(panel => splits[panel].samples[customer] > 0)
      == panels_used(week, runs, customer)
  }

  bills = List.filled_by(week.customers.size, customer => {
    Bill.new(week.customers[customer].name, charges_of(splits, customer))
  })

  Costs.new(splits.sum(split => split.cost), bills)
}

fn charges_of(splits: [Split], customer: Size) -> List<Charge> {
  proved require every split in splits {
    customer < split.samples.size and customer < split.shares.size
  }

  spec panels = range_list(0, splits.size).filter(panel => splits[panel].samples[customer] > 0)
  claim result.size == panels.size
  claim every line, panel in panels { result[line] == splits[panel].charge_to(customer) }

  var charges = List<Charge>()
  for at, split in splits {
    spec done = range_list(0, at).filter(panel => splits[panel].samples[customer] > 0)

    invariant charges.size == done.size
    invariant every line, panel in done { charges[line] == splits[panel].charge_to(customer) }

    if split.samples[customer] > 0 { charges.push(split.charge_to(customer)) }
  }

  charges
}

fn Split.charge_to(self, customer: Size) -> Charge {
  Charge { panel: @panel, samples: @samples[customer], amount: @shares[customer] }
}

fn split_of(week: Week, panel: Size, run: Run) -> Split {
  claim result.samples.size == week.customers.size and result.shares.size == week.customers.size
  claim every customer, samples in result.samples {
    samples == new_samples_of(week, run.members, customer)
  }

  claim result.panel == week.panels[panel].name
  claim every customer, samples in result.samples {
    if samples > 0 {
      is_fair_share(result.shares[customer].units, samples, week, panel, run)
    }
  }

  usage = usage_of(week, panel, run)
  shares = customer_shares(usage)
  spec new = usage.new_samples.sum()
  spec all = new + usage.rerun_samples
  spec paid = shares.sum(share => share.units)
  prove every customer, samples in usage.new_samples {
    if samples > 0 {
      shares[customer].units * all - usage.cost.units * samples < all
    }
  } by {
    part_of_part(shares[customer].units, samples, paid, new, usage.cost.units, all)
  }

  spec alone = usage.cost_without_reruns.units
  prove every customer, samples in usage.new_samples {
    if samples > 0 {
      shares[customer].units * all - usage.cost.units * samples > -2 * all
        or (shares[customer].units + 1) * new > alone * samples
    }
  } by {
    rounded_twice(shares[customer].units, samples, paid, new, usage.cost.units, all)
  }

  Split { panel: week.panels[panel].name, cost: usage.cost, samples: usage.new_samples, shares }
}

// A fair part of a fair part of the cost is a fair part of the cost.
proof fn part_of_part(share: Int, samples: Int, paid: Int, new: Int, cost: Int, all: Int) {
  require 0 < samples and 0 < new <= all
  require share * new - paid * samples < new and paid * all <= cost * new

  claim share * all - cost * samples < all
}

// A part of a part loses less than a cent each time that it's rounded.
proof fn rounded_twice(share: Int, samples: Int, paid: Int, new: Int, cost: Int, all: Int) {
  require 0 < samples <= new <= all and share * new - paid * samples > -new

  claim if (paid + 1) * all > cost * new { share * all - cost * samples > -2 * all }
}

fn usage_of(week: Week, panel: Size, run: Run) -> Usage {
  claim result.cost.units == cents_for(week.panels[panel], run)
  claim result.new_samples.size == week.customers.size
  claim every customer, samples in result.new_samples {
    samples == new_samples_of(week, run.members, customer)
  }

  claim result.rerun_samples == rerun_samples_of(week, run.members)
  claim result.new_samples.sum() + result.rerun_samples == samples_of(week, run.members)
  claim if result.rerun_samples == 0 {
    result.cost_without_reruns == result.cost
  } else {
    result.cost_without_reruns.units == cents_without_reruns(week, panel, run)
  }

  var rerun_samples = 0, new_samples = List.filled(week.customers.size, 0)
  for member in run.members {
    order = week.orders[member]
    if order.is_rerun {
      rerun_samples += order.sample_count
    } else {
      new_samples[order.customer] += order.sample_count
    }
  }

  // Without the reruns, the new orders might have needed fewer plates. Whether they could have gone
  // on a cheaper panel depends on the rest of the week, so that's left to the rebates.
  cost = run.cost(week.panels[panel])
  cost_without_reruns = if rerun_samples == 0 {
    cost
  } else {
    run.without_reruns(week, panel).cost(week.panels[panel])
  }

  Usage { cost, cost_without_reruns, rerun_samples, new_samples }
}

// Returns what each customer pays toward a panel's plates. The lab pays the rest.
fn customer_shares(usage: Usage) -> List<Money> {
  spec new = usage.new_samples.sum()
  spec paid = result.sum(share => share.units)

  // Customers pay for their part of the samples, but never more than if there had been no reruns.
  claim if new > 0 {
    paid
      == min(usage.cost.units * new / (new + usage.rerun_samples), usage.cost_without_reruns.units)
  }

  // They share that by their numbers of samples, to within a cent.
  claim result.size == usage.new_samples.size
  claim if new > 0 {
    every at, share in result {
      (share.units * new - paid * usage.new_samples[at]).abs() < new
    }
  }

  // Nobody is paid to order, or pays without ordering, and the lab makes no profit from a rerun.
  claim every at, share in result { share >= 0 and (usage.new_samples[at] > 0 or share == 0) }
  claim paid <= usage.cost.units and paid <= usage.cost_without_reruns.units

  new_samples = usage.new_samples.sum()
  if new_samples == 0 { return List.filled(usage.new_samples.size, 0) }

  by_samples = Money(usage.cost).mul_div(new_samples, new_samples + usage.rerun_samples, :down)
    else panic("a part is no more than the whole")
  owed = min(by_samples, usage.cost_without_reruns)
  owed.split_by_weights(usage.new_samples) else panic("somebody has samples")
}
