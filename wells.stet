// Plans one week of a crop testing lab's genotyping plates. This is all that a caller imports.
pub module

import ./src/billing
import ./src/carrying
import ./src/deferring
import ./src/exports
import ./src/plan
import ./src/planner
import ./src/plate
import ./src/report
import ./src/request
import ./src/week

pub type Request = request.Request
pub type Panel = request.Panel
pub type Customer = request.Customer
pub type Order = request.Order
pub type Family = request.Family
pub type Name = request.Name
pub type Money = request.Money
pub type Price = request.Price
pub type Percent = request.Percent

pub type Plan = plan.Plan
pub type Scheduled = plan.Scheduled
pub type Deferred = plan.Deferred
pub type Reason = deferring.Reason
pub type Costs = billing.Costs
pub type Bill = billing.Bill
pub type Charge = billing.Charge

pub type Plate = plate.Plate
pub type Grid = plate.Grid
pub type RowCount = plate.RowCount
pub type ColumnCount = plate.ColumnCount
pub type Well = plate.Well
pub type Sample = plate.Sample
pub type Role = plate.Role

pub type Invalid = week.Invalid
pub type Problem = week.Problem

// Fails if the request contradicts itself. An order that doesn't fit is no failure: it's deferred.
pub fn plan_week(given: Request) -> Plan fails Invalid { planner.plan_week(given) }

// Plans the week, and returns the request for the one after it, with the orders and the reagent
// that are left.
pub fn next_request(given: Request) -> Request fails Invalid {
  carrying.next_request(given, planner.plan_week(given))
}

// Returns the orders, bills and plate maps, for people to read.
pub fn report_text(planned: Plan) -> Text { report.text(planned) }

// Returns the whole plan, on one line.
pub fn json_text(planned: Plan) -> Text { exports.json_text(planned) }

// Returns the plate maps, with a row for each well.
pub fn csv_text(planned: Plan) -> Text { exports.csv_text(planned) }

// Returns a request as JSON that the command accepts.
pub fn request_text(given: Request) -> Text { exports.request_text(given) }
