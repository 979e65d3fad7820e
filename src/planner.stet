// The library's entry point: `plan_week` turns a request.Request into a plan.Plan. It uses no
// files, clock or randomness, so the same request always gets the same plan.
import parallel
import ./arranging { Run }
import ./audit
import ./choosing { Selection }
import ./deferring { Deferral }
import ./packing
import ./plan { Deferred, Plan, Scheduled }
import ./plate { Plate }
import ./pressing
import ./rebating
import ./request { Request }
import ./week { Week }

// Fails with a week.Invalid if the request contradicts itself. An order that doesn't fit is no
// failure: it's deferred.
pub fn plan_week(given: Request) -> Plan uses nothing {
  claim if succeeds { audit.find_breach(given, result) is none }

  // A rerun is scheduled whole, unless the reruns that are scheduled leave no room for that.
  claim if succeeds {
    spec checked = Week.new(given)
    spec chosen = choosing.choose(checked)
    every at, order in given.orders {
      (if chosen.arrangement.has(at) { result.scheduled.any(each => each.order == order.id) })
        and (if order.is_rerun {
          pressing.has_had_its_turn(checked, at, chosen.week, chosen.arrangement)
        })
    }
  }

  // My order is only cut if I agreed.
  claim if succeeds {
    every entry in result.scheduled {
      if entry.is_part {
        any order in given.orders { order.id == entry.order and order.may_split }
      }
    }
  }

  // My rush order is never deferred to wait for a fuller plate.
  claim if succeeds {
    every entry in result.deferred {
      if entry.reason == :plate_too_empty {
        any order in given.orders { order.id == entry.order and not order.is_rush }
      }
    }
  }

  // The plan's bills are those that `final_costs` makes its claims about.
  claim if succeeds {
    spec checked = Week.new(given)
    spec chosen = choosing.choose(checked)
    result.costs
      == rebating.final_costs(chosen.week, chosen.arrangement, undisturbed_selection(checked))
  }

  asked = Week.new(given)

  // The bills need a second plan, which takes as long as the real one, so both are made at once.
  (selection, undisturbed) =
    parallel.both_complete(() => choosing.choose(asked), () => undisturbed_selection(asked))

  week = selection.week
  runs = selection.arrangement.runs

  planned = Plan {
    results_date: week.results_date,
    plates: plates_of(week, runs),
    scheduled: scheduled_orders(week, runs),
    deferred: deferred_orders(week, selection.deferred),
    costs: rebating.final_costs(week, selection.arrangement, undisturbed),
  }

  // A wrong plate map would waste samples that can't be replaced, so none leaves unchecked.
  if audit.find_breach(given, planned) is some(breach) {
    panic("the plan is faulty: {breach.name}")
  }

  planned
}

// Returns what would have been run without the reruns. A week that has none doesn't need it.
fn undisturbed_selection(week: Week) -> Selection {
  claim result.week.is_cut_from(week)
  claim if week.orders.any(order => order.is_rerun) {
    result == choosing.choose_without_reruns(week)
  }

  if not week.orders.any(order => order.is_rerun) { return Selection.empty(week) }
  choosing.choose_without_reruns(week)
}

fn plates_of(week: Week, runs: [Run]) -> List<Plate> {
  var plates = List<Plate>()
  for panel, run in runs {
    packed = packing.pack(week, panel, run.members) else panic("a run has been packed before")
    plates.append(packed.plates(week, panel))
  }

  plates
}

fn scheduled_orders(week: Week, runs: [Run]) -> List<Scheduled> {
  claim every at, order in week.orders {
    if arranging.has_order(runs, at) { result.any(each => each.order == order.id) }
  }

  claim every entry in result {
    any order in week.orders { order.id == entry.order and order.is_part() == entry.is_part }
  }

  placements(runs).sorted().map(((member, panel)) => {
    order = week.orders[member]
    Scheduled {
      order: order.id,
      customer: week.customers[order.customer].name,
      is_rerun: order.is_rerun,
      is_rush: order.is_rush,
      samples: order.sample_count,
      deadline: order.deadline,
      misses_deadline: order.urgency.misses_now,
      panel: week.panels[panel].name,
      is_part: order.is_part(),
    }
  })
}

// Returns each order that's run, with its panel.
fn placements(runs: [Run]) -> List<(Size, Size)> {
  claim every order: Size {
    if arranging.has_order(runs, order) { result.any(each => each.0 == order) }
  }

  var found = List<(Size, Size)>()
  for panel, run in runs {
    for member in run.members { found.push((member, panel)) }
  }

  found
}

fn deferred_orders(week: Week, deferrals: [Deferral]) -> List<Deferred> {
  claim every entry in result {
    entry.reason == :partly_run or any deferral in deferrals {
      deferral.reason == entry.reason and week.orders.get(deferral.order)?.id == entry.order
    }
  }

  var all = copy deferrals
  for at, order in week.orders {
    invariant every each in all { each.reason == :partly_run or deferrals.has(each) }

    if order.is_part() { all.push(Deferral { order: at, reason: :partly_run }) }
  }

  all.sorted_by(deferral => deferral.order).map(deferral => {
    order = week.orders[deferral.order]
    Deferred {
      order: order.id,
      customer: week.customers[order.customer].name,
      is_rerun: order.is_rerun,
      is_rush: order.is_rush,
      samples: if order.is_part() { order.rest_count } else { order.sample_count },
      deadline: order.deadline,
      misses_deadline: order.urgency.misses_next_week,
      reason: deferral.reason,
      is_part: order.is_part(),
    }
  })
}
