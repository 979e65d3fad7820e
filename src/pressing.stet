// Gives their turns to the reruns and the other orders that can't wait, which run if they fit.
import ./arranging { Arrangement, Run }
import ./cutting
import ./deferring { Deferral }
import ./drafting { Draft }
import ./week { Week }

// Adds each order that fits, or else a part of it, however empty that leaves a plate. Returns the
// others.
pub fn add_each(edit draft: Draft, edit week: Week, orders: [Size]) -> List<Deferral> {
  claim every deferral in result { orders.has(deferral.order) }
  claim every deferral in result { deferral.reason != :plate_too_empty }
  claim draft.arrangement.grows(old draft.arrangement, orders) and week.cuts(old week, orders)

  spec is_first = (old draft.arrangement).runs.size == (old week).panels.size
    and every run in (old draft.arrangement).runs { run == Run {} }
  spec has_only_reruns = is_first
    and every order in orders { (old week).is_rerun(order) and orders.count_of(order) == 1 }
  claim if has_only_reruns {
    every order in orders { has_had_its_turn(old week, order, week, draft.arrangement) }
  }

  claim if has_only_reruns {
    every deferral in result { not draft.arrangement.has(deferral.order) }
  }

  claim draft.is_chosen.size == old draft.is_chosen.size
  claim every at, is_chosen in draft.is_chosen {
    if is_chosen { (old draft.is_chosen)[at] or orders.has(at) }
  }

  var deferred = List<Deferral>()
  for at, order in orders {
    invariant draft.arrangement.grows(old draft.arrangement, orders)
      and week.cuts(old week, orders[..at])
    invariant if has_only_reruns { draft.arrangement.is_sound(week) }
    invariant if has_only_reruns {
      every each: Size {
        arranging.times_in(draft.arrangement.runs, each) <= orders[..at].count_of(each)
      }
    }

    invariant if has_only_reruns {
      every done in orders[..at] { has_had_its_turn(old week, done, week, draft.arrangement) }
    }

    invariant every deferral in deferred { orders[..at].has(deferral.order) }

    // Each rerun has one turn, so this can't add one that was deferred.
    prove if has_only_reruns {
      not orders[..at].has(order) and not draft.arrangement.has(order)
    }

    spec stage = week
    spec earlier = draft.arrangement
    if draft.adding(week, order) is some(next) {
      draft = next
    } else {
      if cutting.longest_that_fits(draft, week, order) is some(length) {
        week = week.with_part(order, length)
        draft = draft.repacked(week).adding(week, order) else panic("this part was found to fit")
      } else {
        deferred.push(Deferral { order, reason: deferring.obstacle(draft, week, order) })
      }

      prove if has_only_reruns {
        crowds_out(stage, earlier, old week, order, week, draft.arrangement)
      }
    }

    // Without these steps, the proof that earlier turns still stand takes a long search.
    prove draft.arrangement.grows(earlier, [order])
    prove every done in orders[..at] {
      if has_only_reruns { has_had_its_turn(old week, done, week, draft.arrangement) }
    } by {
      turn_stands(old week, done, stage, earlier, week, draft.arrangement)
    }
  }

  deferred
}

// Whether a rerun is run whole, or is crowded out. `cut` is `week` with the parts that are run.
pub spec fn has_had_its_turn(week: Week, order: Size, cut: Week, chosen: Arrangement) -> Bool {
  (chosen.has(order) and cut.orders.get(order) == week.orders.get(order))
    or any stage: Week, earlier: Arrangement {
      crowds_out(stage, earlier, week, order, cut, chosen)
    }
}

// Whether `earlier` has some of the reruns in `chosen`, each run once, at the size that it has
// there and with no new order beside them, and they take up so much that the whole of `order` fits
// on none of its panels.
spec fn crowds_out(
  stage: Week,
  earlier: Arrangement,
  week: Week,
  order: Size,
  cut: Week,
  chosen: Arrangement,
) -> Bool {
  stage.has_lab_of(week)
    and stage.orders.get(order) == week.orders.get(order)
    and has_no_room(stage, earlier, order)
    and not earlier.has(order)
    and every other: Size {
      if earlier.has(other) {
        week.is_rerun(other)
          and chosen.has(other)
          and arranging.times_in(earlier.runs, other) == 1
          and stage.orders.get(other) == cut.orders.get(other)
      }
    }
}

spec fn has_no_room(week: Week, earlier: Arrangement, order: Size) -> Bool {
  earlier.is_sound(week)
    and order < week.orders.size
    and every panel in week.orders[order].panels { not earlier.has_room(week, panel, order) }
}

// A rerun has still had its turn after later ones, if those drop and cut nothing that was chosen.
proof fn turn_stands(
  week: Week,
  order: Size,
  cut: Week,
  chosen: Arrangement,
  later_cut: Week,
  later: Arrangement,
) {
  require has_had_its_turn(week, order, cut, chosen)
  require every other: Size {
    if chosen.has(other) {
      later.has(other) and later_cut.orders.get(other) == cut.orders.get(other)
    }
  }

  claim has_had_its_turn(week, order, later_cut, later)
}
