// Writes a plan for people to read.
import time
import unicode
import ./billing { Bill, Costs }
import ./plan { Deferred, Plan, Scheduled }
import ./plate { Plate, Well }
import ./request { Money }

pub fn text(planned: Plan) -> Text {
  plate_count = planned.plates.size.with_noun("plate", "plates")
  var sections: List<Text> = [
    "Results on {planned.results_date}: {plate_count}, costing {money(planned.costs.total)}\n",
  ]

  if not planned.scheduled.is_empty() { sections.push(scheduled_table(planned.scheduled)) }
  if not planned.deferred.is_empty() { sections.push(deferred_table(planned.deferred)) }
  if not planned.plates.is_empty() { sections.push(cost_table(planned.costs)) }
  for at, filled in planned.plates { sections.push(plate_map(at + 1, filled)) }

  sections.join("\n")
}

fn money(amount: Money) -> Text { amount.text().with_commas() }

fn order_label(id: Str, is_rerun: Bool, is_rush: Bool, is_part: Bool, part_name: Str) -> Text {
  var marks = List<Text>()
  if is_rerun { marks.push("rerun") }
  if is_rush { marks.push("rush") }
  if is_part { marks.push(part_name) }
  if marks.is_empty() { id } else { "{id} ({marks.join(", ")})" }
}

fn deadline_label(deadline: time.Date, is_missed: Bool) -> Text {
  if is_missed { "{deadline} MISSED" } else { "{deadline}" }
}

fn scheduled_table(orders: [Scheduled]) -> Text {
  var rows: List<List<Text>> = [["Running", "Customer", "Samples", "Deadline", "Panel"]]
  for each in orders {
    rows.push([
      order_label(each.order, each.is_rerun, each.is_rush, each.is_part, "part"),
      each.customer,
      "{each.samples}",
      deadline_label(each.deadline, each.misses_deadline),
      each.panel,
    ])
  }

  unicode.format_table(rows, [:left, :left, :right])
}

fn deferred_table(orders: [Deferred]) -> Text {
  var rows: List<List<Text>> = [["Deferred", "Customer", "Samples", "Deadline", "Because"]]
  for each in orders {
    rows.push([
      order_label(each.order, each.is_rerun, each.is_rush, each.is_part, "rest"),
      each.customer,
      "{each.samples}",
      deadline_label(each.deadline, each.misses_deadline),
      each.reason.explanation,
    ])
  }

  unicode.format_table(rows, [:left, :left, :right])
}

fn cost_table(costs: Costs) -> Text {
  var rows: List<List<Text>> = [["Paid by", "Share", "For"]]
  for bill in costs.bills {
    if bill.charges.is_empty() { continue }
    rows.push([bill.customer, money(bill.total), itemized(bill)])
  }

  if costs.lab_share > 0 { rows.push(["The lab", money(costs.lab_share), "reruns"]) }
  unicode.format_table(rows, [:left, :right])
}

fn itemized(bill: Bill) -> Text {
  var parts: List<Text> =
    bill.charges.map(charge => "{charge.samples} on {charge.panel} ({money(charge.amount)})")
  if bill.rebate > 0 { parts.push("less {money(bill.rebate)} for reruns") }
  parts.join(", ")
}

fn plate_map(number: Int, filled: Plate) -> Text {
  grid = filled.grid
  var rows: List<List<Text>> = [[""] + List<Text>.filled_by(grid.columns, column => "{column + 1}")]
  for row in 0..grid.rows {
    cells =
      List<Text>.filled_by(grid.columns, column => cell(filled.wells[grid.well_at(row, column)]))
    rows.push([plate.row_name(row)] + cells)
  }

  empty = (filled.wells.size - filled.filled_wells()).with_noun("well", "wells")
  "Plate {number}: {filled.panel}, {empty} empty\n{unicode.format_table(rows, [])}{legend(filled)}"
}

fn cell(well: Well) -> Text {
  match well {
    :empty => "."
    :control => "[ctl]"
    :sample(sample) => if sample.role is :parent { "{sample.name}*" } else { sample.name }
  }
}

// Says whose samples are where, since two orders may use the same names.
fn legend(filled: Plate) -> Text {
  var spans = Map<Text, (Size, Size)>()
  for at, well in filled.wells {
    if well is :sample(sample) { spans.get_or_insert(sample.order, (at, at)).1 = at }
  }

  parts = spans.map((order, (first, last)) => {
    start = "{order} in {filled.grid.well_name(first)}"
    if first == last { start } else { "{start}-{filled.grid.well_name(last)}" }
  })

  has_parents = filled.wells.any(well => well is :sample(sample) and sample.role is :parent)
  "Down each column: {parts.join(", ")}{if has_parents { " (* is a parent)" } else { "" }}\n"
}
