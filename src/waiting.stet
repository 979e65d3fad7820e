// Gives their turns to the orders that can wait, which only run if they're worthwhile.
import ./company { WaitingList }
import ./cutting
import ./deferring { Deferral, Reason }
import ./drafting { Draft, Step }
import ./week { Week }

// Adds the orders and parts that fit in gaps, or that bring enough samples for the plates that they
// open. Returns the other orders.
pub fn add_if_worthwhile(edit draft: Draft, edit week: Week, orders: [Size]) -> List<Deferral> {
  claim every deferral in result { orders.has(deferral.order) }
  claim draft.arrangement.grows(old draft.arrangement, orders) and week.cuts(old week, orders)

  others = WaitingList.new(orders)

  // An order that fitted whole and was left to wait isn't cut, even if its room is taken later.
  var stays_whole = List.filled(week.orders.size, false)

  // A new plate may have a gap for an order that was passed over, so go round until none is added.
  loop {
    var deferred = List<Deferral>(), has_grown = false
    for order in orders {
      while not draft.is_chosen[order] {
        alone = draft.adding(week, order)
        next = worthwhile_step(draft, week, order, alone, stays_whole[order], others) else {
          if alone is not none { stays_whole[order] = true }
          reason = if alone is none {
            deferring.obstacle(draft, week, order)
          } else {
            Reason.plate_too_empty
          }

          deferred.push(Deferral { order, reason })
          break
        }

        // The earlier deadlines get the first chance at the room that this order would take.
        panel = next.draft.arrangement.panel_of(order)
        step = with_passed_over(draft, week, panel, deferred, stays_whole, others) else next
        draft = step.draft
        week = step.week
        has_grown = true
      }
    }

    if not has_grown { return deferred }
  }
}

// Finds a worthwhile way to add `lead`. `alone` is the cheapest way to add all of it by itself, and
// it's only cut if there's none.
fn worthwhile_step(
  draft: Draft,
  week: Week,
  lead: Size,
  alone: Draft?,
  stays_whole: Bool,
  others: WaitingList,
) -> Step? {
  proved require others.orders.has(lead)
  proved require if alone is some(whole) { whole.arrangement.adds(draft.arrangement, lead) }

  claim if result is some(next) { next.follows(draft, week, others.orders) }

  if alone is some(whole) {
    return Step { draft: try company.worthwhile_batch(draft, week, lead, whole, others), week }
  }

  if stays_whole { return none }
  if others.skips_long_shots and not cutting.has_worthwhile_stretch(draft, week, lead) {
    return none
  }

  cutting.adding_longest_worthwhile(draft, week, lead)
}

// Adds the first of the orders that are waiting for a fuller plate of `panel`, or for a gap to put
// a part in, and have since become worthwhile. Returns none if there's no such order.
fn with_passed_over(
  draft: Draft,
  week: Week,
  panel: Size,
  deferred: [Deferral],
  stays_whole: [Bool],
  others: WaitingList,
) -> Step? {
  proved require every deferral in deferred { others.orders.has(deferral.order) }

  claim if result is some(next) { next.follows(draft, week, others.orders) }

  for deferral in deferred {
    order = deferral.order
    if draft.is_chosen[order] or not week.orders[order].panels.has(panel) { continue }
    may_cut = not stays_whole[order] and cutting.has_gap_for_part(draft, week, panel, order)
    if deferral.reason != :plate_too_empty and not may_cut { continue }
    if worthwhile_step(draft, week, order, draft.adding(week, order), not may_cut, others)
        is some(next) {
      return next
    }
  }

  none
}
