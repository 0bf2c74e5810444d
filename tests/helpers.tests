// The rules and grids that several files of tests share.
import automata {
  Automaton, Chance, Edge, Layout, Neighborhood, Offset, Report, Rule, Side, certain,
}
import runtime

pub fn life(is_alive: Bool, neighbors: [Bool]) -> Bool {
  living = neighbors.count(neighbor => neighbor)
  living == 3 or (is_alive and living == 2)
}

pub fn keep<Cell: Owned + Copy>(cell: Cell, _neighbors: [Cell]) -> Cell { cell }

pub fn copy_neighbor<Cell: Owned + Copy>(_cell: Cell, neighbors: [Cell]) -> Cell { neighbors[0] }

pub fn toss(_is_heads: Bool, _neighbors: [Bool]) -> List<Chance<Bool>> { [(true, 1), (false, 1)] }

// Its list is empty, so a step under it fails.
pub fn refuse<Cell: Owned>(_cell: Cell, _neighbors: [Cell]) -> List<Chance<Cell>> { [] }

// Steps under a rule as it is, or under a rule of chance that gives the same states for certain.
pub fn step_either_way<Cell: Owned + Copy + Equal>(
  edit world: Automaton<Cell>,
  take rule: Rule<Cell>,
  is_plain: Bool,
) -> ignorable Report<Cell> {
  if is_plain { world.step(rule) } else { world.step_by_chance(for_certain<Cell>(_, _, rule), 1) }
}

fn for_certain<Cell: Owned>(cell: Cell, neighbors: [Cell], rule: Rule<Cell>) -> List<Chance<Cell>> {
  certain(rule(cell, neighbors))
}

pub fn torus<Cell: Owned + Copy>(side: Side, take neighborhood: Neighborhood) -> Layout<Cell> {
  Layout { width: side, height: side, neighborhood, edge: :wrap }
}

// A layout whose cells have no neighbors.
pub fn loners<Cell: Owned + Copy>(width: Side, height: Side) -> Layout<Cell> {
  Layout { width, height, neighborhood: Neighborhood.moore(0), edge: :wrap }
}

pub fn left_only() -> Neighborhood {
  Neighborhood { tiling: :square, offsets: [Offset { dx: -1, dy: 0 }] }
}

// Returns a row that wraps, in which each cell's only neighbor is the one to its left.
pub fn row_of(cells: [Int]) -> Automaton<Int> {
  layout = Layout<Int> { width: cells.size, height: 1, neighborhood: left_only(), edge: :wrap }
  Automaton.filled_by(layout, (x, _) => cells[x])
}

// Returns three living cells in a row, far from any edge.
pub fn blinker() -> Automaton<Bool> {
  Automaton.filled_by(torus<Bool>(20, Neighborhood.moore()), (x, y) => y == 5 and 4 <= x <= 6)
}

// Returns a square grid with Life's neighborhood, in which each # is a living cell.
pub fn drawn(rows: [Str], take edge: Edge<Bool>) -> Automaton<Bool> {
  layout = Layout {
    width: rows[0].size,
    height: rows.size,
    neighborhood: Neighborhood.moore(),
    edge,
  }

  Automaton.filled_by(layout, (x, y) => rows[y][x] == '#')
}

pub fn picture(world: Automaton<Bool>) -> List<Text> {
  world.cells.chunks(world.layout().width).map(row => {
    row.map(is_alive => if is_alive { "#" } else { "." }).join("")
  })
}

pub fn work_of<E>(action: fn() fails E) -> Int fails E {
  before = work_so_far()
  action()
  work_so_far() - before
}

fn work_so_far() -> Int {
  runtime.read(:test_steps) else panic("the test runner counts steps")
}
