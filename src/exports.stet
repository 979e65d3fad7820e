// Writes a plan, or a request, for other programs to read.
import csv
import json { Json }
import time
import ./billing { Costs }
import ./plan { Deferred, Plan, Scheduled }
import ./plate { Plate, Well }
import ./request { Request }

data PlanEntry {
  results_date: time.Date,
  scheduled: List<Scheduled>,
  deferred: List<Deferred>,
  costs: Costs,
  plates: List<PlateEntry>,
}

data PlateEntry { number: Int, panel: Text, wells: List<WellEntry> }
data WellEntry { well: Text, holds: Text, order: Text? = none, sample: Text? = none }

PlanEntry is Json

fn well_entries(filled: Plate) -> List<WellEntry> {
  List.filled_by(filled.wells.size, at => well_entry(filled.grid.well_name(at), filled.wells[at]))
}

fn well_entry(well: Str, content: Well) -> WellEntry {
  match content {
    :empty => WellEntry { well, holds: "empty" }
    :control => WellEntry { well, holds: "control" }
    :sample(sample) => {
      holds = match sample.role {
        :single => "single"
        :parent => "parent"
        :offspring(_) => "offspring"
      }

      WellEntry { well, holds, order: sample.order, sample: sample.name }
    }
  }
}

// Returns the whole plan, on one line.
pub fn json_text(planned: Plan) -> Text {
  plates = List.filled_by(planned.plates.size, at => {
    PlateEntry {
      number: at + 1,
      panel: planned.plates[at].panel,
      wells: well_entries(planned.plates[at]),
    }
  })

  json.encode(PlanEntry {
    results_date: planned.results_date,
    scheduled: planned.scheduled,
    deferred: planned.deferred,
    costs: planned.costs,
    plates,
  }) + "\n"
}

// Returns the plate maps with a row for each well, as a pipetting robot takes them. Names are
// written exactly, with none of the marks that would guard a spreadsheet against formulas.
pub fn csv_text(planned: Plan) -> Text {
  var writer = csv.Writer.for_programs(',', line_ending: :lf)
  writer.write_row(["plate", "panel", "well", "holds", "order", "sample"])
  for at, filled in planned.plates {
    for entry in well_entries(filled) {
      writer.write_row([
        "{at + 1}",
        filled.panel,
        entry.well,
        entry.holds,
        entry.order else "",
        entry.sample else "",
      ])
    }
  }

  writer.take_text()
}

// It's indented, since the manager adds the new orders to it.
pub fn request_text(given: Request) -> Text { json.pretty(json.encode(given)) + "\n" }
