// Decides which orders run this week. Orders are taken in turn, most pressing first, and one that
// has been chosen is never dropped for a later one.
import json { Json }
import ./arranging { Arrangement }
import ./week { Order, Week }

pub data Selection { arrangement: Arrangement, deferred: List<Deferral> }
pub data Deferral { order: Size, reason: Reason }

pub table Reason  | explanation: Str {
  larger_than_cap | "it's larger than the customer's cap: split it or raise the cap"
  cap_reached     | "the customer's other orders leave too little of their cap"
  too_large       | "it wouldn't fit on this week's plates even alone: split it"
  no_reagent      | "there isn't enough reagent left"
  no_plates       | "there isn't enough room left on this week's plates"
}

pub Reason is Json

pub fn choose(week: Week) -> Selection {
  var draft = Draft.new(week), deferred = List<Deferral>()
  for order in queue(week, is_rerun: true) + queue(week, is_rerun: false) {
    if draft.adding(week, order) is some(next) {
      draft = next
    } else {
      deferred.push(Deferral { order, reason: draft.obstacle(week, order) })
    }
  }

  Selection { arrangement: draft.arrangement, deferred }
}

// Returns the reruns or the new orders, most pressing first. Ties go to the one listed first.
fn queue(week: Week, is_rerun: Bool) -> List<Size> {
  var orders = List<Size>()
  for at, order in week.orders {
    if order.is_rerun == is_rerun { orders.push(at) }
  }

  orders.sorted_by(at => (Int(week.orders[at].timing), week.orders[at].deadline))
}

// The orders that have been chosen so far.
type Draft { arrangement: Arrangement, cap_used: List<Int> }

fn Draft.new(week: Week) -> Draft {
  Draft { arrangement: Arrangement.empty(week), cap_used: List.filled(week.customers.size, 0) }
}

// A rerun is the lab's fault, so it doesn't count toward the customer's cap.
fn capped_samples(order: Order) -> Int {
  if order.is_rerun { 0 } else { order.sample_count }
}

fn Draft.is_within_cap(self, week: Week, order: Order) -> Bool {
  cap = week.customers[order.customer].max_samples else return true
  @cap_used[order.customer] + capped_samples(order) <= cap
}

fn Draft.adding(self, week: Week, order: Size) -> Draft? {
  if not @is_within_cap(week, week.orders[order]) { return none }
  @after(week.orders[order], try @arrangement.adding(week, order))
}

// Returns the draft in which `order` has been added, to give `arrangement`.
fn Draft.after(self, order: Order, take arrangement: Arrangement) -> Draft {
  var cap_used = copy @cap_used
  cap_used[order.customer] += capped_samples(order)
  Draft { arrangement, cap_used }
}

// Says why an order couldn't be added. Reasons that waiting won't cure come first.
fn Draft.obstacle(self, week: Week, at: Size) -> Reason {
  order = week.orders[at]
  if not Draft.new(week).is_within_cap(week, order) { return :larger_than_cap }

  roomy_panels = order.panels.filter(panel => {
    arranging.packed_run(week, panel, [at]) is some(run) and run.plate_count <= week.max_plates
  })

  if roomy_panels.is_empty() { return :too_large }
  if not @is_within_cap(week, order) { return :cap_reached }

  has_reagent = roomy_panels.any(panel => {
    arranging.packed_run(week, panel, @arrangement.runs[panel].members + [at]) is some(run)
      and run.has_reagent(week.panels[panel])
  })

  if has_reagent { :no_plates } else { :no_reagent }
}
