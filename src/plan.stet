// What the planner decides for one week.
import json { Json }
import time
import ./billing { Costs }
import ./deferring { Reason }
import ./plate { Plate }

// Each of the request's orders is in `scheduled` or in `deferred`, which keep the request's order.
// One that's cut is in both, with its part in the first and its rest in the second.
pub data Plan {
  results_date: time.Date,
  plates: List<Plate>,
  scheduled: List<Scheduled>,
  deferred: List<Deferred>,
  costs: Costs,
}

pub data Scheduled {
  order: Text,
  customer: Text,
  is_rerun: Bool,
  is_rush: Bool,
  samples: Size,
  deadline: time.Date,
  misses_deadline: Bool,
  panel: Text,
  is_part: Bool,
}

pub data Deferred {
  order: Text,
  customer: Text,
  is_rerun: Bool,
  is_rush: Bool,
  samples: Size,
  deadline: time.Date,
  misses_deadline: Bool,  // even if it runs next week
  reason: Reason,
  is_part: Bool,
}

pub Scheduled is Json
pub Deferred is Json
