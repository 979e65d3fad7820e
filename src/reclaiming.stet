// Gives second turns. The search for room is bounded, so an order that can't wait may be deferred,
// and its room only come to light once later orders have moved others between panels.
import ./arranging { Arrangement }
import ./cutting
import ./deferring { Deferral }
import ./drafting { Draft, Step, is_shut_out }
import ./week { Week }

// Adds the first deferred order that can't wait and has room after all, and says which it is.
pub fn with_overlooked(draft: Draft, week: Week, deferred: [Deferral]) -> (Size, Step)? {
  claim if result is some((order, step)) {
    is_step_for(step, draft, week, order) and any each in deferred { each.order == order }
  }

  claim if result is none { overlooks_no_room(week, draft.arrangement, deferred) }

  for deferral in deferred {
    if week.orders[deferral.order].can_wait() { continue }
    if second_turn(draft, week, deferral.order) is some(step) { return (deferral.order, step) }
  }

  none
}

// Takes out the new orders that give way to an order, and adds it or its largest part that fits
// with the others left on their panels. Returns none if there's no room even then.
fn second_turn(draft: Draft, week: Week, at: Size) -> Step? {
  claim if result is some(step) { is_step_for(step, draft, week, at) }
  claim if result is none {
    is_shut_out(week, draft.arrangement.making_way(week, at), at)
  }

  runs = draft.arrangement.making_way(week, at)
  drafting.step_onto(week, runs, at) else cutting.adding_longest_in_place(week, runs, at)
}

// Whether each deferred order that can't wait is shut out, even once the new orders that give way
// to it are taken out of `chosen`.
pub spec fn overlooks_no_room(week: Week, chosen: Arrangement, deferred: [Deferral]) -> Bool {
  every each in deferred {
    week.orders.get(each.order) is some(order)
      and (order.can_wait() or is_shut_out(week, chosen.making_way(week, each.order), each.order))
  }
}

// Whether a step cuts no order but this one, and adds or drops no other rerun.
spec fn is_step_for(step: Step, earlier: Draft, week: Week, order: Size) -> Bool {
  step.week.cuts(week, [order]) and every other: Size {
    if week.is_rerun(other) and other != order {
      step.draft.arrangement.has(other) == earlier.arrangement.has(other)
    }
  }
}
