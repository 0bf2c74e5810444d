// Cellular automata for any cell type, on square or hexagonal grids.

pub module

import ./src/cell_sets { CellSet }
import ./src/layouts
import ./src/neighborhoods
import ./src/repeats { RepeatFinder }
import ./src/wirings { Wiring }

pub type Tiling = neighborhoods.Tiling
pub type Distance = neighborhoods.Distance
pub type Offset = neighborhoods.Offset
pub type Radius = neighborhoods.Radius
pub type Neighborhood = neighborhoods.Neighborhood
pub type Side = layouts.Side
pub type Source<Cell> = layouts.Source<Cell>
pub type Edge<Cell> = layouts.Edge<Cell>
pub type Layout<Cell: Owned + Copy> = layouts.Layout<Cell>
pub type LayoutError = layouts.LayoutError

// Returns a cell's next state, given its state and its neighbors' in the neighborhood's order.
// It's a stored function and not a closure, so it's pure, and a step can tell whether it's the rule
// that the last step had. To give one a setting, store that with it, as in `diffuse(_, _, rate)`.
pub type Rule<Cell> = fn(Cell, [Cell]) -> Cell

pub data Change<Cell> { x: Int, y: Int, before: Cell, after: Cell }

// Where the grid is heading, if it's left to the same rule with no edits.
pub type Status =
  // The step changed something, and no repeat has been found so far.
  | changing
  // The step changed nothing.
  | frozen
  // The grid goes through a cycle of this many generations, which is at least 2.
  | repeating(Int)

// What a step did.
pub data Report<Cell> {
  // In reading order.
  changes: List<Change<Cell>>,
  // How many cells the rule was run on.
  visited: Size,
  status: Status,
}

pub data OutsideGrid { x: Int, y: Int }

OutsideGrid is Shown {
  fn text(self) -> Text { "({@x}, {@y}) is outside the grid" }
}

pub type Automaton<Cell: Owned + Copy + Equal> {
  wiring: Wiring<Cell>,
  // The whole grid, in reading order.
  pub readonly cells: List<Cell>,
  // How many steps have been taken.
  pub readonly generation: Int = 0,
  last_rule: Rule<Cell>? = none,
  // The cells that `last_rule` might change. It would leave every other cell as it is.
  awake: CellSet,
  repeats: RepeatFinder<Cell>,
}

// Returns a grid whose cells are all the same.
pub fn Automaton.new(take layout: Layout<Cell>, cell: Cell) -> Automaton<Cell> fails LayoutError {
  Automaton.filled_by(layout, (_, _) => cell)
}

// Returns a grid whose cells come from calling `cell_at` with each x and y, in reading order.
pub fn Automaton.filled_by(
  take layout: Layout<Cell>,
  cell_at: fn(Int, Int) -> Cell,
) -> Automaton<Cell> fails LayoutError {
  wiring = Wiring(layout)
  cells = List.filled_by(layout.cell_count(), index => {
    (x, y) = layout.position_of(index)
    cell_at(x, y)
  })

  Automaton { awake: CellSet(cells.size), repeats: RepeatFinder(cells), wiring, cells }
}

pub fn Automaton.layout(self) -> read Layout<Cell> { @wiring.layout }

// Returns none for a place outside the grid, whatever the edge shows there.
pub fn Automaton.get(self, x: Int, y: Int) -> read Cell? {
  if @layout().contains(x, y) { @cells[@layout().index_of(x, y)] } else { none }
}

// Replaces a cell between steps. Setting it to a value that's equal to its own does nothing.
pub fn Automaton.set(edit self, x: Int, y: Int, take cell: Cell) fails OutsideGrid {
  if not @layout().contains(x, y) { fail OutsideGrid { x, y } }
  index = @layout().index_of(x, y)
  if cell == @cells[index] { return }
  @write(index, cell)
  @repeats.restart(@cells)
}

// Advances every cell by one generation, all at once. A cell whose next state is equal to its
// current one keeps the current one.
pub fn Automaton.step(edit self, take rule: Rule<Cell>) -> ignorable Report<Cell> {
  var due = @awake.drain()

  // An area that was quiet under one rule needn't be under another.
  if @last_rule != rule {
    due = List.filled_by(@cells.size, index => index)
    @repeats.restart(@cells)
  }

  // Nothing is written until every cell has been read.
  changes = @changes_among(due, rule)
  for change in changes { @write(@layout().index_of(change.x, change.y), change.after) }
  @last_rule = rule
  @generation += 1
  @repeats.note_step(@cells)
  Report { status: status_of(changes.size, @repeats.period), changes, visited: due.size }
}

fn status_of(change_count: Size, period: Int?) -> Status {
  if change_count == 0 {
    :frozen
  } else if period is some(steps) {
    :repeating(steps)
  } else {
    :changing
  }
}

fn Automaton.changes_among(
  self,
  due: [Size],
  rule: fn(Cell, [Cell]) -> Cell,
) -> List<Change<Cell>> {
  var changes = List<Change<Cell>>(), neighbors = List<Cell>()
  for index in due {
    @wiring.gather(@cells, index, edit neighbors)
    before = @cells[index]
    after = rule(before, neighbors)
    if after != before {
      (x, y) = @layout().position_of(index)
      changes.push(Change { x, y, before, after })
    }
  }

  changes
}

fn Automaton.write(edit self, index: Size, take cell: Cell) {
  @repeats.note_write(index, cell)
  @cells[index] = cell
  @wiring.wake(index, edit @awake)
}
