// Replacing the edge in the middle of a run.
import automata { Automaton, Edge, Layout, LayoutError, Neighborhood, Offset, Side, Source }
import ./helpers { copy_neighbor, left_only, row_of, step_either_way, torus, toss }

fn stepped(edit world: Automaton<Int>) -> List<Int> {
  world.step(copy_neighbor)
  world.cells
}

test "an edge can be replaced before the first step" {
  var world = row_of([1, 2, 3, 4])
  world.set_edge(:fixed(9))
  expect world.cells == [1, 2, 3, 4] and world.generation == 0
  expect world.layout()
    == Layout { width: 4, height: 1, neighborhood: left_only(), edge: :fixed(9) }
  expect stepped(edit world) == [9, 1, 2, 3]
}

test "one edge can follow another" {
  var world = row_of([1, 2, 3, 4])
  expect stepped(edit world) == [4, 1, 2, 3]
  world.set_edge(:fixed(9))
  expect stepped(edit world) == [9, 4, 1, 2]
  world.set_edge(:mirror)
  expect stepped(edit world) == [4, 9, 4, 1]
  world.set_edge(:nearest)
  expect world.step(copy_neighbor).changes.size == 3
  expect world.cells == [4, 4, 9, 4] and world.generation == 4
}

test "the last edge that was accepted counts, and an earlier copy keeps its own" {
  var world = row_of([1, 2, 3, 4]), branch = copy world
  world.set_edge(:fixed(9))
  world.set_edge(:fixed(7))
  if each(false, true) {
    expect world.set_edge(:custom(leads_to_column(_, _, 4))) fails _
  }

  expect stepped(edit world) == [7, 1, 2, 3] and stepped(edit branch) == [4, 1, 2, 3]
}

fn mean(_cell: F64, neighbors: [F64]) -> F64 { (neighbors[0] + neighbors[1]) / 2.0 }

test "a wall can warm up" {
  offsets: List<Offset> = [Offset { dx: -1, dy: 0 }, Offset { dx: 1, dy: 0 }]
  neighborhood = Neighborhood { tiling: :square, offsets }
  var plate = Automaton(Layout<F64> { width: 3, height: 1, neighborhood, edge: :fixed(8.0) }, 0.0)
  plate.step(mean)
  expect plate.cells == [4.0, 0.0, 4.0]
  plate.set_edge(:fixed(16.0))
  plate.step(mean)
  expect plate.cells == [8.0, 4.0, 8.0]
}

fn leads_to_column(_x: Int, _y: Int, column: Int) -> Source<Int> { :cell(column, 0) }

test "a custom edge that leads nowhere is refused as it is for a new grid" {
  var world = row_of([1, 2, 3, 4])
  edge: Edge<Int> = :custom(leads_to_column(_, _, 4))
  expect Automaton(Layout { ..world.layout(), edge }, 0) fails :edge_leads_outside(-1, 0)
  expect world.set_edge(edge) fails :edge_leads_outside(-1, 0)
  expect world.layout().edge is :wrap and stepped(edit world) == [4, 1, 2, 3]
}

fn hexagons(height: Side) -> Automaton<Int> {
  Automaton(Layout { width: 4, height, neighborhood: Neighborhood.hexagonal(), edge: :fixed(1) }, 0)
}

test "hexagons can only begin to wrap at an even height" {
  var odd = hexagons(3), even = hexagons(4)
  expect odd.set_edge(:wrap) fails :odd_height
  expect odd.layout().edge is :fixed(1)
  odd.set_edge(:mirror)
  even.set_edge(:wrap)
  expect odd.layout().edge is :mirror and even.layout().edge is :wrap
}

test "luck goes on through new edges" {
  layout = torus<Bool>(10, Neighborhood.von_neumann())
  var steady = Automaton(layout, true), switched = Automaton(layout, true)
  for generation in 1..=20 {
    steady.step_by_chance(toss, 3)
    switched.step_by_chance(toss, 3)
    switched.set_edge(if generation % 2 == 1 { :mirror } else { :wrap })
    expect switched.cells == steady.cells
    expect switched.generation == steady.generation == generation
  }
}

test "a new edge thaws a frozen grid, from just the cells that look outside" {
  is_plain = each(true, false)
  var world = row_of([1, 2, 3, 4])
  world.set_edge(:nearest)
  while step_either_way(edit world, copy_neighbor, is_plain).status is not :frozen {}
  world.set_edge(:fixed(9))
  report = step_either_way(edit world, copy_neighbor, is_plain)
  expect world.cells == [9, 1, 1, 1] and report.visited == 1 and report.status == :changing
}

test "a cell wakes those that see it through the new edge, and not through the old one" {
  var world = row_of([1, 2, 3, 4])
  world.set_edge(:custom(leads_to_column(_, _, 2)))
  while world.step(copy_neighbor).status is not :repeating(_) {}
  world.set_edge(:nearest)
  while world.step(copy_neighbor).status is not :frozen {}
  world.set_edge(:wrap)
  expect world.step(copy_neighbor).status == :frozen

  var branch = copy world
  world.set(3, 0, 9)
  expect world.step(copy_neighbor).visited == 2 and world.cells[0] == 9
  branch.set(2, 0, 9)
  expect branch.step(copy_neighbor).visited == 2 and branch.cells[3] == 9
}

test "a grid that new edges bring back isn't repeating" {
  var world = row_of([1, 2, 3, 4])
  for wall in [4, 3, 2, 1, 4, 3, 2, 1] {
    world.set_edge(:fixed(wall))
    expect world.step(copy_neighbor).status == :changing
  }

  expect world.cells == [1, 2, 3, 4]
}

test "a new edge ends a repeat that was reported, even if it's taken back before the step" {
  var world = row_of([1, 2, 3, 4])
  while world.step(copy_neighbor).status is not :repeating(4) {}
  world.set_edge(:fixed(9))
  if each(false, true) { world.set_edge(:wrap) }
  expect world.step(copy_neighbor).status == :changing
}

test "an edge that's equal to the last, or is refused, doesn't put off the report" {
  edge: Edge<Int> = each(:wrap, :fixed(9), :custom(leads_to_column(_, _, 2)))
  var world = row_of([1, 2, 3, 4])
  world.set_edge(edge)
  var undisturbed = copy world
  for _ in 0..40 {
    world.set_edge(edge)
    expect world.set_edge(:custom(leads_to_column(_, _, 4))) fails _
    expect world.step(copy_neighbor) == undisturbed.step(copy_neighbor)
  }

  expect world.step(copy_neighbor).status is not :changing
}

fn flip<Cell: Owned + Copy + Equal>(cell: Cell, _neighbors: [Cell], off: Cell, on: Cell) -> Cell {
  if cell == off { on } else { off }
}

// Returns the status of a lone cell that has flipped 200 times beside a wall.
fn status_beside<Cell: Owned + Copy + Equal>(
  wall: Cell,
  off: Cell,
  on: Cell,
  sets_it_again: Bool,
) -> automata.Status {
  layout = Layout<Cell> { width: 1, height: 1, neighborhood: left_only(), edge: :fixed(wall) }
  var world = Automaton(layout, off), status = automata.Status.changing
  for _ in 0..200 {
    if sets_it_again { world.set_edge(:fixed(wall)) }
    status = world.step(flip<Cell>(_, _, off, on)).status
  }

  status
}

test "a wall of NaN is new each time that it's set, and a wall of none isn't" {
  expect status_beside(F64.nan(), 0.0, 1.0, sets_it_again: false) == :repeating(2)
  expect status_beside(F64.nan(), 0.0, 1.0, sets_it_again: true) == :changing
  expect status_beside<F64?>(none, 0.0, 1.0, sets_it_again: true) == :repeating(2)
}
