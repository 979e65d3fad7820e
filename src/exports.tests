// A robot fills the wells from these, so they're read back and compared with the plan.
import ./fixtures { family, full_size_lab, lab, order, splittable }
import ./planner

data Row { plate: Int, panel: Text, well: Text, holds: Text, order: Text?, sample: Text? }
Row is csv.Csv

// The plan has three plates of two panels, and a family that spans two of them.
fn three_plates() -> Plan {
  orders = [order("a", 1, families: [family("m f", "x", 11)]), order("b", 3, "q", customer: "bo")]
  planner.plan_week(lab(3, orders)) catch _ { panic("it's valid") }
}

fn expect_every_well(rows: [Row], planned: Plan) {
  expect planned.plates.size == 3 and rows.size == 36
  expect Set.of(rows.map(row => (row.plate, row.well))).size == 36
  for row in rows {
    filled = planned.plates[row.plate - 1]
    well = filled.wells[filled.grid.find_well(row.well) else panic("the plate has that well")]
    expect row.panel == filled.panel
    expect (row.holds == "control") == (well is :control)
    expect (row.holds == "empty") == (well is :empty)
    if well is :sample(sample) {
      expect row.order == sample.order and row.sample == sample.name
    } else {
      expect row.order is none and row.sample is none
    }
  }
}

test "the CSV has every well of every plate" {
  planned = three_plates()
  expect_every_well(csv.decode<Row>(csv_text(planned), ','), planned)
}

test "the CSV has a name exactly as given, even one that a spreadsheet would run" {
  formula = request.Order { ..order("A", 0, "x", days: 3), samples: ["=1+1"] }
  expect csv_text(planner.plan_week(full_size_lab([formula]))).lines().has("1,x,B1,single,A,=1+1")
}

test "the JSON has every well of every plate" {
  planned = three_plates()
  rows = json.decode<PlanEntry>(json_text(planned)).plates.flat_map(entry => {
    entry.wells.map(each => Row {
      plate: entry.number,
      panel: entry.panel,
      well: each.well,
      holds: each.holds,
      order: each.order,
      sample: each.sample,
    })
  })

  expect_every_well(rows, planned)
}

test "the JSON has a bill's rebate, and its lines from before that" {
  planned = planner.plan_week(full_size_lab([
    order("rerun", 8, "x", days: 3, is_rerun: true),
    order("waits", 12, "x", days: 60, customer: "bo"),
  ]))

  expected = """
    \{"customer":"bo","total":104.61,
    "charges":[\{"panel":"x","samples":12,"amount":279.60}],"rebate":174.99}
    """

  expect json_text(planned).contains(expected.replace("\n", ""))
}

test "the JSON marks a part and its rest, and each counts its own samples" {
  planned = planner.plan_week(lab(1, [splittable(order("a", 13))]))
  expected = """
    "scheduled":[\{"order":"a","customer":"ann","is_rerun":false,"is_rush":false,"samples":10,
    "deadline":"2027-03-01","misses_deadline":false,"panel":"p","is_part":true}],
    "deferred":[\{"order":"a","customer":"ann","is_rerun":false,"is_rush":false,"samples":3,
    "deadline":"2027-03-01","misses_deadline":true,"reason":"partly_run","is_part":true}]
    """

  expect json_text(planned).contains(expected.replace("\n", ""))
}
