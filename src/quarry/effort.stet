// The limit on a plan's work. That's counted and not timed, so the same quarry always gets the same
// plan. Changing any number here moves where a large plan is cut short, and so changes that plan.
//
// The unit is a cell, which is the time that the solver takes to update one number, or about 2 ns.
// Spend for any work that grows with the quarry. If no row of `Work` fits, time it in a large plan,
// as in test/slow_plans.py, and add a row with half as many cells as it takes nanoseconds.

// About five seconds' worth, for all of a plan's searches.
const cells_for_a_plan = 2_200_000_000

// What it costs to do each thing once.
pub table Work             | cells: Int {
  // Listing the choices, for each source that could be crushed.
  checking_a_pile          | 20
  checking_an_approval     | 5
  listing_a_product        | 100

  // Choosing the targets. A pivot looks along the tableau's edges before it updates any cells.
  matching_an_order        | 1
  solving_a_cell           | 1
  scanning_a_row_or_column | 4

  // Following them.
  trying_a_load            | 20
  trying_an_outlet         | 60
  adding_a_step            | 200

  // Copying a draft.
  copying_a_step_or_order  | 30
  copying_a_pile_or_face   | 100
}

// A plan's searches, in order. Each may use this much of what those before it have left.
pub table Search | percent: Int {
  without_hauls  | 50
  hauling_afresh | 90
  adding_hauls   | 100
}

// Of a search's whole share, for its tries with fewer faces open.
const percent_for_fewer_faces = 2

// Of what's left when a pass begins. Once it has used this, it makes no second tries at clearing.
const percent_for_second_clearings = 5

// The most that's spent on following one set of targets, whatever is left.
const cells_to_follow = 200_000_000

// Work isn't stopped midway, so `cells_left` can fall below zero.
pub type Effort { cells: Int, cells_left: Int }

pub fn Effort.new(cells: Int) -> Effort { Effort { cells, cells_left: cells } }

pub fn Effort.for_a_plan() -> Effort { Effort(cells_for_a_plan) }

pub fn Effort.is_spent(self) -> Bool { @cells_left <= 0 }

pub fn Effort.spend(edit self, work: Work, times: Int) { @cells_left -= work.cells * times }

// For work that's too large to begin.
pub fn Effort.give_up(edit self) { @cells_left = 0 }

// Pass this to `deduct` once the search is done.
pub fn Effort.share_for(self, search: Search) -> Effort {
  Effort(@cells_left * search.percent / 100)
}

// Spends what has been used of a share.
pub fn Effort.deduct(edit self, share: Effort) { @cells_left -= share.cells - share.cells_left }

// Keeps one part of a search from using up the rest's effort. It counts from when it's made, and
// passing it doesn't make a plan `is_cut_short`.
pub type Allowance { least_left: Int }

pub fn Effort.is_within(self, allowance: Allowance) -> Bool { @cells_left >= allowance.least_left }

pub fn Effort.allowance_for_fewer_faces(self) -> Allowance {
  Allowance { least_left: @cells_left - @cells * percent_for_fewer_faces / 100 }
}

pub fn Effort.allowance_for_second_clearings(self) -> Allowance {
  Allowance { least_left: @cells_left - @cells_left * percent_for_second_clearings / 100 }
}

// This one ends as soon as it's reached.
pub fn Effort.allowance_for_following(self) -> Allowance {
  Allowance { least_left: @cells_left - cells_to_follow + 1 }
}
