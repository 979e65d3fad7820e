// Decides which orders run this week, by giving each its turn: the reruns, then the new orders that
// can't wait, and then those that can. One that has been chosen is never dropped for a later one.
// It may be for an earlier one, whose room only came to light afterward.
import ./arranging { Arrangement }
import ./deferring { Deferral }
import ./drafting { Draft }
import ./pressing { has_had_its_turn }
import ./reclaiming { overlooks_no_room }
import ./waiting
import ./week { Week }

// In `week`, each order that was cut is replaced by its part. `deferred` doesn't have the rests.
pub data Selection { week: Week, arrangement: Arrangement, deferred: List<Deferral> }

pub fn Selection.empty(week: Week) -> Selection {
  Selection { week, arrangement: Arrangement.empty(week), deferred: [] }
}

pub fn choose(week: Week) -> Selection {
  spec reruns = choose_reruns(week)

  // A rerun is only deferred if it didn't fit while there was nothing but reruns on the plates.
  claim every deferral in result.deferred {
    if week.orders[deferral.order].is_rerun { reruns.deferred.has(deferral) }
  }

  // New orders never take a rerun off the plates, and never change its part.
  claim every order: Size {
    if week.is_rerun(order) and reruns.arrangement.has(order) {
      result.arrangement.has(order)
        and result.week.orders.get(order) == reruns.week.orders.get(order)
    }
  }

  // A rerun is run whole unless other reruns leave no room for that.
  claim every order in 0..week.orders.size {
    if week.is_rerun(order) {
      has_had_its_turn(week, order, result.week, result.arrangement)
    }
  }

  // An order is only cut if its breeder agreed.
  claim result.week.is_cut_from(week)

  claim holds_back_no_rush(week, result.deferred)

  // No room that a rerun or a pressing order needs stands empty, or goes to a new order behind it.
  claim overlooks_no_room(result.week, result.arrangement, result.deferred)

  with_new_orders(week, choose_reruns(week))
}

// Returns what would have been chosen if the lab had failed at nothing.
pub fn choose_without_reruns(week: Week) -> Selection {
  claim every order: Size { not (result.arrangement.has(order) and week.is_rerun(order)) }
  claim result.week.is_cut_from(week)

  with_new_orders(week, Selection.empty(week))
}

fn choose_reruns(week: Week) -> Selection {
  // No new order is chosen while the reruns are being decided.
  claim every order: Size { not result.arrangement.has(order) or week.is_rerun(order) }

  claim every order in 0..week.orders.size {
    if week.is_rerun(order) {
      has_had_its_turn(week, order, result.week, result.arrangement)
    }
  }

  claim result.week.is_cut_from(week)
  claim every deferral in result.deferred { deferral.reason != :plate_too_empty }
  claim every deferral in result.deferred { not result.arrangement.has(deferral.order) }

  var draft = Draft.new(week), cut = copy week
  deferred = pressing.add_each(edit draft, edit cut, queue(week, is_rerun: true))
  Selection { week: cut, arrangement: draft.arrangement, deferred }
}

// Gives the new orders their turns, once the reruns have had theirs.
//
// If a deferred order turns out to have room, it takes it, and the new orders behind that one have
// their turns again. This ends, since an order only ever loses its place to one that's ahead of it.
fn with_new_orders(week: Week, reruns: Selection) -> Selection {
  proved require reruns.week.is_cut_from(week) and holds_back_no_rush(week, reruns.deferred)

  claim result.week.is_cut_from(week) and holds_back_no_rush(week, result.deferred)
  claim keeps_reruns(week, reruns, result.week, result.arrangement)
  claim overlooks_no_room(result.week, result.arrangement, result.deferred)
  claim every each in result.deferred {
    if week.is_rerun(each.order) { reruns.deferred.has(each) }
  }

  new_orders = queue(week, is_rerun: false)
  var draft = Draft.of(reruns.week, reruns.arrangement), cut = copy reruns.week
  var deferred = copy reruns.deferred, turns = copy new_orders
  loop {
    invariant cut.is_cut_from(week) and holds_back_no_rush(week, deferred)
    invariant keeps_reruns(week, reruns, cut, draft.arrangement)
    invariant every at in turns { not week.is_rerun(at) }
    invariant every each in deferred {
      if week.is_rerun(each.order) { reruns.deferred.has(each) }
    }

    urgent = turns.filter(at => not week.orders[at].can_wait())
    unhurried = turns.filter(at => week.orders[at].can_wait())

    // Room is looked for before each group's turns too, since they might close it again.
    if reclaiming.with_overlooked(draft, cut, deferred) is some((order, step)) {
      turns = new_orders.filter(at => week.gives_way(at, order))
      deferred.retain(each => each.order != order and not week.gives_way(each.order, order))
      draft = step.draft
      cut = step.week.with_whole(turns, week)
    } else if not urgent.is_empty() {
      deferred += pressing.add_each(edit draft, edit cut, urgent)
      turns = unhurried
    } else if not unhurried.is_empty() {
      deferred += waiting.add_if_worthwhile(edit draft, edit cut, unhurried)
      turns = []
    } else {
      return Selection { week: cut, arrangement: draft.arrangement, deferred }
    }
  }
}

// Returns the reruns or the new orders, in the sequence of their turns.
fn queue(week: Week, is_rerun: Bool) -> List<Size> {
  claim every at in result {
    at < week.orders.size and week.orders[at].is_rerun == is_rerun
  }

  claim every at, order in week.orders {
    if order.is_rerun == is_rerun { result.has(at) }
  }

  claim every at: Size { result.count_of(at) <= 1 }

  // Only a rush order is ever ahead of a rush order.
  claim every turn, at in result {
    if week.is_rush(at) {
      every ahead in result[..turn] { week.is_rush(ahead) }
    }
  }

  var orders = List<Size>()
  for at, order in week.orders {
    if order.is_rerun == is_rerun { orders.push(at) }
  }

  orders.sorted_by(at => week.rank(at))
}

// Whether none of the orders that wait for a fuller plate is a rush order.
spec fn holds_back_no_rush(week: Week, deferred: [Deferral]) -> Bool {
  every deferral in deferred {
    if deferral.reason == :plate_too_empty { not week.is_rush(deferral.order) }
  }
}

// Whether the reruns are just as their own turns left them, but for those that were deferred then.
spec fn keeps_reruns(week: Week, reruns: Selection, cut: Week, chosen: Arrangement) -> Bool {
  every order: Size {
    if week.is_rerun(order) and every each in reruns.deferred { each.order != order } {
      chosen.has(order) == reruns.arrangement.has(order)
        and cut.orders.get(order) == reruns.week.orders.get(order)
    }
  }
}
