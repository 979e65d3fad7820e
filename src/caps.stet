// Keeps count of what the chosen orders take of their customers' caps. A rerun is the lab's fault,
// so it takes nothing, and no cap holds it back.
import ./arranging { Run }
import ./billing
import ./week { Order, Week }

pub type CapUse {
  pub readonly samples: List<Int>,  // for each customer
}

pub fn CapUse.empty(week: Week) -> CapUse {
  CapUse { samples: List.filled(week.customers.size, 0) }
}

pub fn CapUse.of(week: Week, runs: [Run]) -> CapUse {
  claim result.samples.size == week.customers.size and every customer, used in result.samples {
    used == runs.sum(run => billing.new_samples_of(week, run.members, customer))
  }

  var cap_use = CapUse.empty(week)
  for run in runs {
    for member in run.members { cap_use.add(week.orders[member]) }
  }

  cap_use
}

pub fn CapUse.add(edit self, order: Order) {
  if not order.is_rerun { @samples[order.customer] += order.sample_count }
}

// Returns how many more new samples a customer may have. Returns none if they have no cap.
pub fn CapUse.left_for(self, week: Week, customer: Size) -> Int? {
  cap = try week.customers[customer].max_samples
  cap - @samples[customer]
}

fn CapUse.room_for(self, week: Week, order: Order) -> Int? {
  if order.is_rerun { none } else { @left_for(week, order.customer) }
}

// Whether the whole of an order may be added.
pub fn CapUse.allows(self, week: Week, order: Order) -> Bool {
  @room_for(week, order) is not some(room) or order.sample_count <= room
}

// Returns the samples in each part of an order that may be added, from the shortest part up.
pub fn CapUse.allowed_parts(self, week: Week, order: Order) -> List<Int> {
  room = @room_for(week, order) else return order.part_sizes()
  order.part_sizes().filter(size => size <= room)
}

// Whether the whole of an order would be over its cap beside some runs.
pub spec fn is_over_cap(week: Week, runs: [Run], order: Order) -> Bool {
  customer = week.customers.get(order.customer) else return false
  cap = customer.max_samples else return false
  used = runs.sum(run => billing.new_samples_of(week, run.members, order.customer))
  not order.is_rerun and used + order.sample_count > cap
}
