// Cellular automata for any cell type, on square or hexagonal grids.

pub module

import ./src/layouts
import ./src/neighborhoods

pub type Tiling = neighborhoods.Tiling
pub type Distance = neighborhoods.Distance
pub type Offset = neighborhoods.Offset
pub type Radius = neighborhoods.Radius
pub type Neighborhood = neighborhoods.Neighborhood
pub type Side = layouts.Side
pub type Source<Cell> = layouts.Source<Cell>
pub type Edge<Cell> = layouts.Edge<Cell>
pub type Layout<Cell: Owned + Copy> = layouts.Layout<Cell>
pub type LayoutError = layouts.LayoutError

// Returns a cell's next state, given its state and its neighbors' in the neighborhood's order.
pub type Rule<Cell> = fn(Cell, [Cell]) -> Cell

pub data Change<Cell> { x: Int, y: Int, before: Cell, after: Cell }

// What a step did. The changes are in reading order.
pub data Report<Cell> { changes: List<Change<Cell>> }

pub data OutsideGrid { x: Int, y: Int }

OutsideGrid is Shown {
  fn text(self) -> Text { "({@x}, {@y}) is outside the grid" }
}

pub type Automaton<Cell: Owned + Copy + Equal> {
  pub readonly layout: Layout<Cell>,
  // The whole grid, in reading order.
  pub readonly cells: List<Cell>,
  // How many steps have been taken.
  pub readonly generation: Int = 0,
}

// Returns a grid whose cells are all the same.
pub fn Automaton.new(take layout: Layout<Cell>, cell: Cell) -> Automaton<Cell> fails LayoutError {
  Automaton.filled_by(layout, (_, _) => cell)
}

// Returns a grid whose cells come from calling `cell_at` with each x and y, in reading order.
pub fn Automaton.filled_by(
  take layout: Layout<Cell>,
  cell_at: fn(Int, Int) -> Cell,
) -> Automaton<Cell> fails LayoutError {
  layout.check()
  cells = List.filled_by(layout.width * layout.height, index => {
    (x, y) = layout.position_of(index)
    cell_at(x, y)
  })

  Automaton { layout, cells }
}

// Returns none for a place outside the grid, whatever the edge shows there.
pub fn Automaton.get(self, x: Int, y: Int) -> read Cell? {
  if @layout.contains(x, y) { @cells[@layout.index_of(x, y)] } else { none }
}

pub fn Automaton.set(edit self, x: Int, y: Int, take cell: Cell) fails OutsideGrid {
  if not @layout.contains(x, y) { fail OutsideGrid { x, y } }
  @cells[@layout.index_of(x, y)] = cell
}

// Advances every cell by one generation, all at once.
pub fn Automaton.step(edit self, take rule: Rule<Cell>) -> ignorable Report<Cell> {
  // Nothing is written until every cell has been read.
  changes = @changes_under(rule)
  for change in changes { @cells[@layout.index_of(change.x, change.y)] = change.after }
  @generation += 1
  Report { changes }
}

fn Automaton.changes_under(self, rule: fn(Cell, [Cell]) -> Cell) -> List<Change<Cell>> {
  var changes = List<Change<Cell>>(), neighbors = List<Cell>()
  for index, before in @cells {
    @layout.gather(@cells, index, edit neighbors)
    after = rule(before, neighbors)
    if after != before {
      (x, y) = @layout.position_of(index)
      changes.push(Change { x, y, before, after })
    }
  }

  changes
}
