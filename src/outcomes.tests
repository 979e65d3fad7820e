// Helpers that plan a week and read what came of it. Those that only write a request belong in
// fixtures.tests.
import ./billing { Costs }
import ./carrying
import ./planner { plan_week }
import ./request { Money, Request }

// Lists the plan's entries, with their samples and their panels or reasons. A * marks `is_part`.
pub fn outcome(given: Request) -> Text {
  planned = plan_week(given)
  scheduled: List<Text> = planned.scheduled.map(each => {
    "{each.order}{if each.is_part { "*" } else { "" }} {each.samples} on {each.panel}"
  })

  deferred: List<Text> = planned.deferred.map(each => {
    "{each.order}{if each.is_part { "*" } else { "" }} {each.samples} {each.reason.name}"
  })

  (scheduled + deferred).join(", ")
}

// Says who pays what, as in "bo 106.67, lab 645.33". Those who pay nothing are left out.
pub fn payers(costs: Costs) -> Text {
  amounts_text(costs.bills.map(bill => (bill.customer, bill.total)) + [("lab", costs.lab_share)])
}

pub fn paid(given: Request) -> Text { payers(plan_week(given).costs) }

// Says who gets what rebate, in the same way.
pub fn rebates(given: Request) -> Text {
  amounts_text(plan_week(given).costs.bills.map(bill => (bill.customer, bill.rebate)))
}

fn amounts_text(amounts: [(Text, Money)]) -> Text {
  words: List<Text> =
    amounts.filter(((_, amount)) => amount != 0).map(((name, amount)) => "{name} {amount}")
  if words.is_empty() { "nobody" } else { words.join(", ") }
}

pub fn billed_to(customer: Str, given: Request) -> Money {
  plan_week(given).costs.bills.first_where(bill => bill.customer == customer)?.total
    else panic("each customer has a bill")
}

// Returns next week's request.
pub fn carried(given: Request) -> Request { carrying.next_request(given, plan_week(given)) }
