// Finds the part to run of an order that may be split, and doesn't fit whole. A part's *length*
// counts its offspring and single samples, and not their parents. There are three searches:
// - `longest_that_fits` is for the turn of an order that can't wait.
// - `adding_longest_worthwhile` is for the turn of one that can, which also needs the minimum fill.
// - `adding_longest_in_place` is for a second turn. It moves no other order, and so is quick enough
//   to try every length, where the other two halve the range.
import ./arranging { Run }
import ./caps { CapUse }
import ./company { WaitingList }
import ./drafting { Draft, Step }
import ./searching { last_passing }
import ./week { Order, Week }

// Returns the length of the longest part of an order that can be found to fit. Returns none if
// there's no such part, or the order has to stay whole.
pub fn longest_that_fits(draft: Draft, week: Week, at: Size) -> Size? {
  claim if result is not none { week.orders[at].may_split }

  order = week.orders[at]
  if not order.may_split { return none }

  count = draft.cap_use.allowed_parts(week, order).size
  if count == 0 or draft.adding(week.with_part(at, 1), at) is none { return none }
  1 + try last_passing(count, each => draft.adding(week.with_part(at, each + 1), at) is not none)
}

// Adds the longest part of an order that can be found to be worthwhile by itself.
pub fn adding_longest_worthwhile(draft: Draft, week: Week, at: Size) -> Step? {
  claim if result is some(next) { next.follows(draft, week, [at]) }

  longest = try longest_that_fits(draft, week, at)
  if adding_if_worthwhile(draft, week, at, longest) is some(step) { return step }

  // That part would leave its plates too empty. The last stretch of shorter ones that begins with a
  // worthwhile part is found next, and then the last such part in that stretch.
  starts = stretch_starts(week, week.orders[at], longest)
  stretch = try last_passing(starts.size, each => {
    adding_if_worthwhile(draft, week, at, starts[each]) is not none
  })

  start = starts[stretch]
  end = starts.get(stretch + 1) else longest
  more = last_passing(end - start, each => {
    adding_if_worthwhile(draft, week, at, start + each) is not none
  }) else panic("the first of them is worthwhile")

  adding_if_worthwhile(draft, week, at, start + more)
}

// Adds the longest part of an order that fits on one of some runs.
pub fn adding_longest_in_place(week: Week, runs: [Run], at: Size) -> Step? {
  claim if result is some(step) { step.week.cuts(week, [at]) and step.adds_to(runs, at) }

  if not week.orders[at].may_split { return none }

  // The packer can fit a part where it fails with a smaller one, so no length is skipped.
  for length in reverse 1..length_limit(week, runs, at) + 1 {
    if drafting.step_onto(week.with_part(at, length), runs, at) is some(step) { return step }
  }

  none
}

// Whether an order's shortest part is worthwhile, or one that just reaches a minimum fill. If
// neither is, it's a long shot that any other will be.
pub fn has_worthwhile_stretch(draft: Draft, week: Week, at: Size) -> Bool {
  order = week.orders[at]
  count = order.part_sizes().size
  if not order.may_split or count == 0 { return false }

  for start in stretch_starts(week, order, count + 1) {
    cut = week.with_part(at, start)
    alone = draft.adding(cut, at) else return false
    if company.worthwhile_batch(draft, cut, at, alone, no_company(at)) is not none { return true }
  }

  false
}

// Whether an order has a part that would go on a panel without adding a plate. It's far quicker
// than looking for the longest part.
pub fn has_gap_for_part(draft: Draft, week: Week, panel: Size, at: Size) -> Bool {
  week.orders[at].may_split
    and not week.orders[at].part_sizes().is_empty()
    and draft.adding_to(week.with_part(at, 1), panel, at) is some(next)
    and next.arrangement.plate_count() <= draft.arrangement.plate_count()
}

fn adding_if_worthwhile(draft: Draft, week: Week, at: Size, length: Size) -> Step? {
  proved require at < week.orders.size and week.orders[at].may_split

  claim if result is some(next) { next.follows(draft, week, [at]) }

  cut = week.with_part(at, length)
  alone = try draft.adding(cut, at)
  Step { draft: try company.worthwhile_batch(draft, cut, at, alone, no_company(at)), week: cut }
}

// A part has to be worthwhile by itself.
fn no_company(at: Size) -> WaitingList { WaitingList.new([at]) }

// A part may be too small for the plates that it adds, although a smaller one fills a plate fewer.
// So this returns 1, and each length below `longest` that reaches the minimum fill for some plates.
fn stretch_starts(week: Week, order: Order, longest: Size) -> List<Size> {
  sizes = order.part_sizes()
  fills = order.panels.map(panel => week.panels[panel].min_samples).filter(fill => fill > 0)
  var starts: List<Size> = [1]
  for at in 1..longest - 1 {
    if fills.any(fill => sizes[at] / fill > sizes[at - 1] / fill) { starts.push(at + 1) }
  }

  starts
}

// Returns a length beyond which no part of an order could join some runs, however it was packed.
fn length_limit(week: Week, runs: [Run], at: Size) -> Int {
  order = week.orders[at]
  sizes = CapUse.of(week, runs).allowed_parts(week, order)
  var limit = 0
  for panel in order.panels {
    room = arranging.most_room(week, runs, panel)
    var length: Int = sizes.count(size => size <= room)
    for family in order.families {
      if family.parents.size >= week.panels[panel].capacity { length = min(length, family.start) }
    }

    limit = max(limit, length)
  }

  limit
}
