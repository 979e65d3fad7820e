// Decides which orders run this week. Orders are taken in turn, most pressing first, and one that
// has been chosen is never dropped for a later one. It may be for an earlier one, whose room only
// came to light afterward.
import ./arranging { Arrangement, Run }
import ./company { WaitingList, worthwhile_batch }
import ./cutting
import ./deferring { Deferral, Reason }
import ./drafting { Draft, Step, is_shut_out }
import ./week { Week }

// In `week`, each order that was cut is replaced by its part. `deferred` doesn't have the rests.
pub data Selection { week: Week, arrangement: Arrangement, deferred: List<Deferral> }

pub fn Selection.empty(week: Week) -> Selection {
  Selection { week, arrangement: Arrangement.empty(week), deferred: [] }
}

pub fn choose(week: Week) -> Selection {
  spec reruns = choose_reruns(week)

  // A rerun is only deferred if it didn't fit while there was nothing but reruns on the plates.
  claim every deferral in result.deferred {
    if week.orders[deferral.order].is_rerun { reruns.deferred.has(deferral) }
  }

  // New orders never take a rerun off the plates, and never change its part.
  claim every order: Size {
    if week.is_rerun(order) and reruns.arrangement.has(order) {
      result.arrangement.has(order)
        and result.week.orders.get(order) == reruns.week.orders.get(order)
    }
  }

  // A rerun is run whole unless other reruns leave no room for that.
  claim every order in 0..week.orders.size {
    if week.is_rerun(order) {
      has_had_its_turn(week, order, result.week, result.arrangement)
    }
  }

  // An order is only cut if its breeder agreed.
  claim result.week.is_cut_from(week)

  claim holds_back_no_rush(week, result.deferred)

  // No room that a rerun or a pressing order needs stands empty, or goes to a new order behind it.
  claim overlooks_no_room(result.week, result.arrangement, result.deferred)

  with_new_orders(week, choose_reruns(week))
}

// Whether none of the orders that wait for a fuller plate is a rush order.
spec fn holds_back_no_rush(week: Week, deferred: [Deferral]) -> Bool {
  every deferral in deferred {
    if deferral.reason == :plate_too_empty { not week.is_rush(deferral.order) }
  }
}

// Whether each deferred order that can't wait is shut out, even once the new orders that give way
// to it are taken out of `chosen`.
spec fn overlooks_no_room(week: Week, chosen: Arrangement, deferred: [Deferral]) -> Bool {
  every each in deferred {
    week.orders.get(each.order) is some(order)
      and (order.may_wait() or is_shut_out(week, chosen.making_way(week, each.order), each.order))
  }
}

// Whether a rerun is run whole, or is crowded out. `cut` is `week` with the parts that are run.
pub spec fn has_had_its_turn(week: Week, order: Size, cut: Week, chosen: Arrangement) -> Bool {
  (chosen.has(order) and cut.orders.get(order) == week.orders.get(order))
    or any stage: Week, earlier: Arrangement {
      crowds_out(stage, earlier, week, order, cut, chosen)
    }
}

// Whether `earlier` has some of the reruns in `chosen`, each run once, at the size that it has
// there and with no new order beside them, and they take up so much that the whole of `order` fits
// on none of its panels.
spec fn crowds_out(
  stage: Week,
  earlier: Arrangement,
  week: Week,
  order: Size,
  cut: Week,
  chosen: Arrangement,
) -> Bool {
  stage.has_lab_of(week)
    and stage.orders.get(order) == week.orders.get(order)
    and has_no_room(stage, earlier, order)
    and not earlier.has(order)
    and every other: Size {
      if earlier.has(other) {
        week.is_rerun(other)
          and chosen.has(other)
          and arranging.times_in(earlier.runs, other) == 1
          and stage.orders.get(other) == cut.orders.get(other)
      }
    }
}

spec fn has_no_room(week: Week, earlier: Arrangement, order: Size) -> Bool {
  earlier.is_sound(week)
    and order < week.orders.size
    and every panel in week.orders[order].panels { not earlier.has_room(week, panel, order) }
}

// Returns what would have been chosen if the lab had failed at nothing.
pub fn choose_without_reruns(week: Week) -> Selection {
  claim every order: Size { not (result.arrangement.has(order) and week.is_rerun(order)) }
  claim result.week.is_cut_from(week)

  with_new_orders(week, Selection.empty(week))
}

fn choose_reruns(week: Week) -> Selection {
  // No new order is chosen while the reruns are being decided.
  claim every order: Size { not result.arrangement.has(order) or week.is_rerun(order) }

  claim every order in 0..week.orders.size {
    if week.is_rerun(order) {
      has_had_its_turn(week, order, result.week, result.arrangement)
    }
  }

  claim result.week.is_cut_from(week)
  claim every deferral in result.deferred { deferral.reason != :plate_too_empty }
  claim every deferral in result.deferred { not result.arrangement.has(deferral.order) }

  var draft = Draft.new(week), cut = copy week
  deferred = add_each(edit draft, edit cut, queue(week, is_rerun: true))
  Selection { week: cut, arrangement: draft.arrangement, deferred }
}

// Returns the reruns or the new orders, with the rush orders in front, and otherwise the most
// pressing first. Ties go to the one listed first.
fn queue(week: Week, is_rerun: Bool) -> List<Size> {
  claim every at in result {
    at < week.orders.size and week.orders[at].is_rerun == is_rerun
  }

  claim every at, order in week.orders {
    if order.is_rerun == is_rerun { result.has(at) }
  }

  claim every at: Size { result.count_of(at) <= 1 }

  // Only a rush order is ever ahead of a rush order.
  claim every turn, at in result {
    if week.is_rush(at) {
      every ahead in result[..turn] { week.is_rush(ahead) }
    }
  }

  var orders = List<Size>()
  for at, order in week.orders {
    if order.is_rerun == is_rerun { orders.push(at) }
  }

  orders.sorted_by(at => week.orders[at].rank())
}

// Gives the new orders their turns, once the reruns have had theirs.
//
// An order's turn may move others between panels, and so open room that an earlier order's search
// missed. The earlier order then takes it, and the new orders behind that one have their turns
// again. This ends, since an order only ever loses its place to one that's ahead of it.
fn with_new_orders(week: Week, reruns: Selection) -> Selection {
  proved require reruns.week.is_cut_from(week) and holds_back_no_rush(week, reruns.deferred)

  claim result.week.is_cut_from(week) and holds_back_no_rush(week, result.deferred)
  claim keeps_reruns(week, reruns, result.week, result.arrangement)
  claim overlooks_no_room(result.week, result.arrangement, result.deferred)
  claim every each in result.deferred {
    if week.is_rerun(each.order) { reruns.deferred.has(each) }
  }

  new_orders = queue(week, is_rerun: false)
  var draft = Draft.of(reruns.week, reruns.arrangement), cut = copy reruns.week
  var deferred = copy reruns.deferred, turns = copy new_orders
  loop {
    invariant cut.is_cut_from(week) and holds_back_no_rush(week, deferred)
    invariant keeps_reruns(week, reruns, cut, draft.arrangement)
    invariant every at in turns { not week.is_rerun(at) }
    invariant every each in deferred {
      if week.is_rerun(each.order) { reruns.deferred.has(each) }
    }

    pressing = turns.filter(at => not week.orders[at].may_wait())
    waiting = turns.filter(at => week.orders[at].may_wait())

    // Room is looked for before each group's turns too, since they might close it again.
    if with_overlooked(draft, cut, deferred) is some((order, step)) {
      turns = new_orders.filter(at => week.gives_way(at, order))
      deferred.retain(each => each.order != order and not week.gives_way(each.order, order))
      draft = step.draft
      cut = step.week.with_whole(turns, week)
    } else if not pressing.is_empty() {
      deferred += add_each(edit draft, edit cut, pressing)
      turns = waiting
    } else if not waiting.is_empty() {
      deferred += add_if_worthwhile(edit draft, edit cut, waiting)
      turns = []
    } else {
      return Selection { week: cut, arrangement: draft.arrangement, deferred }
    }
  }
}

// Whether the reruns are just as their own turns left them, but for those that were deferred then.
spec fn keeps_reruns(week: Week, reruns: Selection, cut: Week, chosen: Arrangement) -> Bool {
  every order: Size {
    if week.is_rerun(order) and every each in reruns.deferred { each.order != order } {
      chosen.has(order) == reruns.arrangement.has(order)
        and cut.orders.get(order) == reruns.week.orders.get(order)
    }
  }
}

// Whether a step cuts no order but this one, and adds or drops no other rerun.
spec fn is_step_for(step: Step, earlier: Draft, week: Week, order: Size) -> Bool {
  step.week.cuts(week, [order]) and every other: Size {
    if week.is_rerun(other) and other != order {
      step.draft.arrangement.has(other) == earlier.arrangement.has(other)
    }
  }
}

// Adds the first deferred order that can't wait and has room after all, and says which it is.
fn with_overlooked(draft: Draft, week: Week, deferred: [Deferral]) -> (Size, Step)? {
  claim if result is some((order, step)) {
    is_step_for(step, draft, week, order) and any each in deferred { each.order == order }
  }

  claim if result is none { overlooks_no_room(week, draft.arrangement, deferred) }

  for deferral in deferred {
    if week.orders[deferral.order].may_wait() { continue }
    if reclaiming(draft, week, deferral.order) is some(step) { return (deferral.order, step) }
  }

  none
}

// Takes out the new orders that give way to an order, and adds it or its largest part that fits
// with the others left on their panels. Returns none if there's no room even then.
fn reclaiming(draft: Draft, week: Week, at: Size) -> Step? {
  claim if result is some(step) { is_step_for(step, draft, week, at) }
  claim if result is none {
    is_shut_out(week, draft.arrangement.making_way(week, at), at)
  }

  runs = draft.arrangement.making_way(week, at)
  drafting.step_onto(week, runs, at) else cutting.adding_longest_in_place(week, runs, at)
}

// Adds each order that fits, or else a part of it, however empty that leaves a plate. Returns the
// others.
fn add_each(edit draft: Draft, edit week: Week, orders: [Size]) -> List<Deferral> {
  claim every deferral in result { orders.has(deferral.order) }
  claim every deferral in result { deferral.reason != :plate_too_empty }
  claim draft.arrangement.grows(old draft.arrangement, orders) and week.cuts(old week, orders)

  spec is_first = (old draft.arrangement).runs.size == (old week).panels.size
    and every run in (old draft.arrangement).runs { run == Run {} }
  spec has_only_reruns = is_first
    and every order in orders { (old week).is_rerun(order) and orders.count_of(order) == 1 }
  claim if has_only_reruns {
    every order in orders { has_had_its_turn(old week, order, week, draft.arrangement) }
  }

  claim if has_only_reruns {
    every deferral in result { not draft.arrangement.has(deferral.order) }
  }

  claim draft.is_chosen.size == old draft.is_chosen.size
  claim every at, is_chosen in draft.is_chosen {
    if is_chosen { (old draft.is_chosen)[at] or orders.has(at) }
  }

  var deferred = List<Deferral>()
  for at, order in orders {
    invariant draft.arrangement.grows(old draft.arrangement, orders)
      and week.cuts(old week, orders[..at])
    invariant if has_only_reruns { draft.arrangement.is_sound(week) }
    invariant if has_only_reruns {
      every each: Size {
        arranging.times_in(draft.arrangement.runs, each) <= orders[..at].count_of(each)
      }
    }

    invariant if has_only_reruns {
      every done in orders[..at] { has_had_its_turn(old week, done, week, draft.arrangement) }
    }

    invariant every deferral in deferred { orders[..at].has(deferral.order) }
    invariant if has_only_reruns {
      every deferral in deferred { not draft.arrangement.has(deferral.order) }
    }

    if draft.adding(week, order) is some(next) {
      draft = next
      continue
    }

    spec stage = week
    spec earlier = draft.arrangement
    prove if has_only_reruns {
      crowds_out(stage, earlier, old week, order, week, draft.arrangement)
    }

    if cutting.longest_that_fits(draft, week, order) is some(length) {
      week = week.with_part(order, length)
      draft = draft.repacked(week).adding(week, order) else panic("this part was found to fit")
      prove if has_only_reruns {
        crowds_out(stage, earlier, old week, order, week, draft.arrangement)
      }
    } else {
      deferred.push(Deferral { order, reason: deferring.obstacle(draft, week, order) })
    }
  }

  deferred
}

// Adds the orders and parts that fit in gaps, or that bring enough samples for the plates that they
// open. Returns the other orders.
fn add_if_worthwhile(edit draft: Draft, edit week: Week, orders: [Size]) -> List<Deferral> {
  claim every deferral in result { orders.has(deferral.order) }
  claim draft.arrangement.grows(old draft.arrangement, orders) and week.cuts(old week, orders)

  others = WaitingList.new(orders)

  // An order that fitted whole and was left to wait isn't cut, even if its room is taken later.
  var stays_whole = List.filled(week.orders.size, false)

  // A new plate may have a gap for an order that was passed over, so go round until none is added.
  loop {
    var deferred = List<Deferral>(), has_grown = false
    for order in orders {
      while not draft.is_chosen[order] {
        alone = draft.adding(week, order)
        next = worthwhile_step(draft, week, order, alone, stays_whole[order], others) else {
          if alone is not none { stays_whole[order] = true }
          reason = if alone is none {
            deferring.obstacle(draft, week, order)
          } else {
            Reason.plate_too_empty
          }

          deferred.push(Deferral { order, reason })
          break
        }

        // The earlier deadlines get the first chance at the room that this order would take.
        panel = next.draft.arrangement.panel_of(order)
        step = with_passed_over(draft, week, panel, deferred, stays_whole, others) else next
        draft = step.draft
        week = step.week
        has_grown = true
      }
    }

    if not has_grown { return deferred }
  }
}

// Finds a worthwhile way to add `lead`. `alone` is the cheapest way to add all of it by itself, and
// it's only cut if there's none.
fn worthwhile_step(
  draft: Draft,
  week: Week,
  lead: Size,
  alone: Draft?,
  stays_whole: Bool,
  others: WaitingList,
) -> Step? {
  proved require others.orders.has(lead)
  proved require if alone is some(whole) { whole.arrangement.adds(draft.arrangement, lead) }

  claim if result is some(next) { next.follows(draft, week, others.orders) }

  if alone is some(whole) {
    return Step { draft: try worthwhile_batch(draft, week, lead, whole, others), week }
  }

  if stays_whole { return none }
  if others.skips_long_shots and not cutting.has_worthwhile_stretch(draft, week, lead) {
    return none
  }

  cutting.adding_longest_worthwhile(draft, week, lead)
}

// Adds the first of the orders that are waiting for a fuller plate of `panel`, or for a gap to put
// a part in, and have since become worthwhile. Returns none if there's no such order.
fn with_passed_over(
  draft: Draft,
  week: Week,
  panel: Size,
  deferred: [Deferral],
  stays_whole: [Bool],
  others: WaitingList,
) -> Step? {
  proved require every deferral in deferred { others.orders.has(deferral.order) }

  claim if result is some(next) { next.follows(draft, week, others.orders) }

  for deferral in deferred {
    order = deferral.order
    if draft.is_chosen[order] or not week.orders[order].panels.has(panel) { continue }
    may_cut = not stays_whole[order] and cutting.has_gap_for_part(draft, week, panel, order)
    if deferral.reason != :plate_too_empty and not may_cut { continue }
    if worthwhile_step(draft, week, order, draft.adding(week, order), not may_cut, others)
        is some(next) {
      return next
    }
  }

  none
}
