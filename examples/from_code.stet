// Calls the library directly, with a request that's built in code.
import time
import wells { Customer, Family, Order, Panel, Request }

fn main() {
  today = time.Date.of(2027, 3, 1) else panic("that's a date")
  wheat = Panel {
    name: "wheat",
    controls: ["A1"],
    reagent_wells: 96,
    plate_cost: 400,
    well_cost: 3,
  }

  family = Family { parents: ["Avon", "Brue"], offspring: ["AB1", "AB2"] }

  planned = wells.plan_week(Request {
    results_date: today,
    max_plates: 1,
    panels: [wheat],
    customers: [Customer { name: "Ann" }],
    orders: [
      Order { id: "A-1", customer: "Ann", panels: ["wheat"], deadline: today, families: [family] },
    ],
  })

  for bill in planned.costs.bills { Console.print("{bill.customer} pays {bill.total}") }
}
