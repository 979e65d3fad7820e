// Says why an order doesn't run this week.
import json { Json }
import ./arranging
import ./caps { CapUse }
import ./drafting { Draft }
import ./week { Week }

pub data Deferral { order: Size, reason: Reason }

pub table Reason  | explanation: Str {
  larger_than_cap | "it's larger than the customer's cap: split it or raise the cap"
  cap_reached     | "the customer's other orders leave too little of their cap"
  too_large       | "no way was found to fit it on this week's plates even alone: split it"
  no_reagent      | "there isn't enough reagent left"
  no_plates       | "there isn't enough room left on this week's plates"
  plate_too_empty | "it can wait a week for a fuller plate"
  partly_run      | "only part of it runs this week"
}

pub Reason is Json

// Says why an order couldn't be added. Reasons that waiting won't cure come first.
pub fn obstacle(draft: Draft, week: Week, at: Size) -> Reason {
  claim result != :plate_too_empty

  order = week.orders[at]
  if not CapUse.empty(week).allows(week, order) { return :larger_than_cap }

  roomy_panels = order.panels.filter(panel => {
    arranging.packed_run(week, panel, [at]) is some(run) and run.plate_count <= week.max_plates
  })

  if roomy_panels.is_empty() { return :too_large }
  if not draft.cap_use.allows(week, order) { return :cap_reached }

  has_reagent = roomy_panels.any(panel => {
    arranging.packed_run(week, panel, draft.arrangement.runs[panel].members + [at]) is some(run)
      and week.panels[panel].has_reagent_for(run.plate_count, run.sample_wells)
  })

  if has_reagent { :no_plates } else { :no_reagent }
}
