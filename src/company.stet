// An order that can wait is only *worthwhile* if it fills a gap, or brings the minimum fill for the
// plates that it adds. This looks for the company that would make it so, among the others that can
// wait.
import ./drafting { Draft }
import ./week { Week }

// How many plates beyond its own an order may open, to gather the company that makes it worth
// running.
const max_extra_plates = 2

// Each order on a waiting list searches among all the others, which is slow on a longer one.
const max_thorough_orders = 50

// Orders that can wait, in the sequence of their turns.
pub type WaitingList {
  pub readonly orders: List<Size>,
  pub readonly skips_long_shots: Bool,  // in the searches for their company and for their parts
}

pub fn WaitingList.new(orders: [Size]) -> WaitingList {
  WaitingList { orders, skips_long_shots: orders.size > max_thorough_orders }
}

// Finds a worthwhile way to add `lead`, if need be with some of the `others` for company. `alone`
// is the cheapest way to add it by itself.
pub fn worthwhile_batch(
  draft: Draft,
  week: Week,
  lead: Size,
  alone: Draft,
  others: WaitingList,
) -> Draft? {
  proved require others.orders.has(lead) and alone.arrangement.adds(draft.arrangement, lead)

  claim if result is some(next) { next.arrangement.grows(draft.arrangement, others.orders) }

  target = surplus(draft, week)
  if surplus(alone, week) >= target { return alone }

  // `alone` may have moved other orders to save money, so leaving them where they are is tried too.
  var starts = List<(Size, Draft)>()
  for panel in week.orders[lead].panels {
    invariant every start in starts { start.1.arrangement.adds(draft.arrangement, lead) }

    if alone.arrangement.runs[panel].members.has(lead) { starts.insert(0, (panel, alone)) }
    if draft.adding_to(week, panel, lead) is some(start) { starts.push((panel, start)) }
  }

  for extra_plates in 0..=max_extra_plates {
    for (panel, start) in starts {
      batch = topped_up(start, week, panel, others, extra_plates, target) else continue

      // The minimum fill is there to save money, so it's no reason to stay on a dearer panel.
      return batch.improved(week)
    }
  }

  none
}

// Adds `others` to a panel in turn, until the surplus reaches `target`. Returns none if it doesn't.
fn topped_up(
  draft: Draft,
  week: Week,
  panel: Size,
  others: WaitingList,
  extra_plates: Int,
  target: Int,
) -> Draft? {
  claim if result is some(next) { next.arrangement.grows(draft.arrangement, others.orders) }

  if surplus(draft, week) >= target { return draft }
  if surplus(draft, week) + most_company(draft, week, panel, others.orders) < target { return none }

  var batch = copy draft
  spare_plates = week.max_plates - draft.arrangement.plate_count()
  plate_limit = draft.arrangement.runs[panel].plate_count + min(extra_plates, spare_plates)
  for other in others.orders {
    invariant batch.arrangement.grows(draft.arrangement, others.orders)

    order = week.orders[other]
    room = plate_limit * week.panels[panel].capacity - batch.arrangement.runs[panel].sample_wells
    if batch.is_chosen[other] or not order.panels.has(panel) or order.sample_count > room {
      continue
    }

    // It's a long shot, since it would only fit if adding it led to fewer repeated parents.
    if others.skips_long_shots and order.sample_count > reagent_left(batch, week, panel) {
      continue
    }

    next = batch.adding_to(week, panel, other) else continue
    if next.arrangement.runs[panel].plate_count > plate_limit { continue }
    if surplus(next, week) >= target { return next }
    batch = next

    // Repeated parents can use up so many wells that filling all the others wouldn't be enough.
    if best_surplus(batch, week, panel, plate_limit) < target { break }
  }

  none
}

// Returns the most samples that `others` could add to a panel, given its reagent and their caps.
fn most_company(draft: Draft, week: Week, panel: Size, others: [Size]) -> Int {
  var waiting = List.filled(week.customers.size, 0)
  for other in others {
    order = week.orders[other]
    if not draft.is_chosen[other] and order.panels.has(panel) {
      waiting[order.customer] += order.sample_count
    }
  }

  for customer, edit samples in waiting {
    if draft.cap_use.left_for(week, customer) is some(left) { samples = min(samples, left) }
  }

  min(waiting.sum(), reagent_left(draft, week, panel))
}

fn reagent_left(draft: Draft, week: Week, panel: Size) -> Int {
  run = draft.arrangement.runs[panel]
  week.panels[panel].reagent_after(run.plate_count, run.sample_wells)
}

// Returns the samples beyond those that it takes to make each plate worth running. An addition is
// worthwhile if it doesn't lower this, so full plates never excuse opening a nearly empty one
// later.
fn surplus(draft: Draft, week: Week) -> Int {
  var total = 0
  for panel, run in draft.arrangement.runs {
    total += run.members.sum(member => Int(week.orders[member].sample_count))
    total -= run.plate_count * week.panels[panel].min_samples
  }

  total
}

// Returns what the surplus would be if a panel had `plate_count` plates, with no empty well.
fn best_surplus(draft: Draft, week: Week, panel: Size, plate_count: Int) -> Int {
  run = draft.arrangement.runs[panel]
  design = week.panels[panel]
  more_samples = plate_count * design.capacity - run.sample_wells
  surplus(draft, week) + more_samples - (plate_count - run.plate_count) * design.min_samples
}
