// A small linear program solver. Every variable is at least zero, and setting them all to zero has
// to meet the constraints. So it can stop at any point and still have a valid answer.
import random
import ./effort { Effort }

const tolerance = 1.0e-9
const smallest_pivot = 1.0e-7

// A larger tableau would take too much memory.
const max_cells = 12_000_000

pub type Constraint = distinct Int
pub type Variable = distinct Int

// The solver makes the total gain as large as it can, and then the total cost as small.
data Column { gain: F64, cost: F64, terms: List<(Constraint, F64)> }

// A constraint with no limit has to come to exactly zero.
pub type Program { limits: List<F64?> = [], columns: List<Column> = [] }

pub type Solution { values: List<F64> }

pub fn Solution.of(self, variable: Variable) -> F64 { @values[Int(variable)] }

pub fn Program.new() -> Program { Program {} }

pub fn Program.at_most(edit self, limit: F64) -> Constraint {
  require limit >= 0.0

  @limits.push(limit)
  Constraint(@limits.size - 1)
}

pub fn Program.exactly_zero(edit self) -> Constraint {
  @limits.push(none)
  Constraint(@limits.size - 1)
}

// `terms` says how much one unit of the variable adds to each constraint.
pub fn Program.variable(
  edit self,
  take terms: List<(Constraint, F64)>,
  gain: F64 = 0.0,
  cost: F64 = 0.0,
) -> Variable {
  @columns.push(Column { gain, cost, terms })
  Variable(@columns.size - 1)
}

// If the effort is spent, the answer may not be the best.
pub fn Program.solve(self, edit effort: Effort) -> Solution {
  var values = List.filled(@columns.size, 0.0)
  cells = @limits.size * @columns.size
  if cells > max_cells { effort.give_up() } else { effort.spend(:solving_a_cell, cells) }
  if effort.is_spent() { return Solution { values } }

  var tableau = Tableau(self)
  for row, limit in @limits {
    if limit is none { tableau.pin_to_zero(row, edit effort) }
  }

  tableau.improve(tableau.gain_row(), edit effort)
  tableau.keep_gain()
  tableau.improve(tableau.gain_row() + 1, edit effort)

  for row, variable in tableau.in_row {
    if variable < values.size { values[variable] = tableau.value_of(row) }
  }

  Solution { values }
}

// `rows` has one for each constraint, and then the gain and the cost. Each ends with its value.
// Each constraint's slack is a variable too, numbered after the program's own.
type Tableau {
  rows: List<List<F64>>,
  in_row: List<Size>,
  in_column: List<Size>,
  is_frozen: List<Bool>,
}

fn Tableau.new(program: Program) -> Tableau {
  (height, width) = (program.limits.size, program.columns.size)
  var rows = List.filled_by(height + 2, _ => List.filled(width + 1, 0.0))
  for row, limit in program.limits { rows[row][width] = limit else 0.0 }
  for at, column in program.columns {
    for (constraint, amount) in column.terms { rows[Int(constraint)][at] += amount }
    rows[height][at] = -column.gain
    rows[height + 1][at] = column.cost
  }

  Tableau {
    rows,
    in_row: List.filled_by(height, row => Size(width + row)),
    in_column: List.filled_by(width, column => Size(column)),
    is_frozen: List.filled(width, false),
  }
}

fn Tableau.gain_row(self) -> Size { @in_row.size }

// Rounding can leave a value just below zero.
fn Tableau.value_of(self, row: Size) -> F64 { max(@rows[row][@in_column.size], 0.0) }

// Moves the row's slack to a column, and freezes it there. The row's value is zero, so no other
// value changes.
fn Tableau.pin_to_zero(edit self, row: Size, edit effort: Effort) {
  var best: Size? = none, largest = smallest_pivot
  for column, is_frozen in @is_frozen {
    size = @rows[row][column].abs()
    if not is_frozen and size > largest { (best, largest) = (column, size) }
  }

  chosen = best else return
  @pivot(row, chosen, edit effort)
  @is_frozen[chosen] = true
}

// Freezes each column that would lose some of the gain.
fn Tableau.keep_gain(edit self) {
  for column in 0..@in_column.size {
    if @rows[@gain_row()][column] > tolerance { @is_frozen[column] = true }
  }
}

// Most of a plan's constraints start at their limits, so many rows tie to stop a column, and the
// pivot gains nothing. Ties are broken as if each row's value were larger by a tiny nudge. Every
// pivot gains on that nudged program, so none leads back to where the search has been.
fn Tableau.improve(edit self, goal: Size, edit effort: Effort) {
  var rng = random.new(0), nudges = @new_nudges(edit rng)
  while not effort.is_spent() {
    column = @entering(goal) else return
    row = @leaving(column, nudges) else {
      // Our programs are bounded, so this column's benefit is only a rounding error.
      @is_frozen[column] = true
      continue
    }

    nudges = if @value_of(row) > tolerance {
      @new_nudges(edit rng)
    } else {
      @nudges_after(row, column, nudges)
    }

    @pivot(row, column, edit effort)
  }
}

fn Tableau.new_nudges(self, edit rng: random.Rng) -> List<F64> {
  List.filled_by(@in_row.size, _ => 1.0 + rng.float())
}

// A pivot changes the nudges just as it does the rows' values.
fn Tableau.nudges_after(self, row: Size, column: Size, nudges: [F64]) -> List<F64> {
  growth = nudges[row] / @rows[row][column]
  List.filled_by(nudges.size, other => {
    if other == row { growth } else { nudges[other] - @rows[other][column] * growth }
  })
}

// The column that gains the fastest.
fn Tableau.entering(self, goal: Size) -> Size? {
  var best: Size? = none, steepest = -tolerance
  for column, is_frozen in @is_frozen {
    slope = @rows[goal][column]
    if not is_frozen and slope < steepest { (best, steepest) = (column, slope) }
  }

  best
}

// The row that first stops the column from growing.
fn Tableau.leaving(self, column: Size, nudges: [F64]) -> Size? {
  var rates = List<(Size, F64)>(), furthest = F64.infinity()
  for row in 0..@in_row.size {
    rate = @rows[row][column]
    if rate <= smallest_pivot { continue }
    rates.push((row, rate))
    furthest = min(furthest, (@value_of(row) + tolerance) / rate)
  }

  rates.retain(((row, rate)) => @value_of(row) / rate <= furthest)
  rates.min_by(((row, rate)) => nudges[row] / rate)?.0
}

// Swaps the row's variable with the column's.
fn Tableau.pivot(edit self, row: Size, column: Size, edit effort: Effort) {
  rate = @rows[row][column]
  @rows[row][column] = 1.0
  var filled = List<(Size, F64)>()
  for at in 0..=@in_column.size {
    edit cell = @rows[row][at]
    cell = if at != column and cell.abs() < 1.0e-12 { 0.0 } else { cell / rate }
    if cell != 0.0 { filled.push((at, cell)) }
  }

  // Going straight along a row takes about as long as picking out a quarter of its cells.
  (dense, dense_cells) = (copy @rows[row], @in_column.size / 4)
  effort.spend(:scanning_a_row_or_column, @rows.size + @in_column.size)
  for other in 0..@rows.size {
    edit cells = @rows[other]
    factor = cells[column]
    if other == row or factor == 0.0 { continue }
    cells[column] = 0.0
    if filled.size > dense_cells {
      subtract(edit cells, dense, factor)
    } else {
      for (at, amount) in filled { cells[at] -= factor * amount }
    }

    effort.spend(:solving_a_cell, min(filled.size, dense_cells))
  }

  swap(edit @in_row[row], edit @in_column[column])
}

fn subtract(edit cells: [F64], amounts: [F64], factor: F64) {
  require cells.size == amounts.size

  for at, amount in amounts { cells[at] -= factor * amount }
}
