import automata { Automaton, Edge, Layout, Neighborhood, Offset, Tiling }
import ./helpers { copy_neighbor, drawn, life, loners, picture }
import ./model { Model }

test "after the first step, only a blinker's surroundings are visited" {
  layout = Layout<Bool> { width: 50, height: 40, neighborhood: Neighborhood.moore(), edge: :wrap }
  var world = Automaton.filled_by(layout, (x, y) => y == 0 and x < 3)
  expect world.step(life).visited == 2000

  // Four cells change each time. They and their readers make a 5 by 5 square without its corners.
  for _ in 0..5 { expect world.step(life).visited == 21 }
}

test "a still grid costs nothing, until a cell is really changed" {
  var world = drawn(["##....", "##....", "......", "......", "......", "......"], :fixed(false))
  world.step(life)
  world.set(0, 0, true)
  expect world.step(life).visited == 0
  world.set(4, 4, true)
  expect world.step(life).visited == 9 and world.get(4, 4) == false
}

fn grow(is_alive: Bool, neighbors: [Bool], needed: Int) -> Bool {
  is_alive or neighbors.count(neighbor => neighbor) >= needed
}

test "a new rule, or a new setting for the same one, wakes a quiet grid" {
  var world = drawn(["##..", "##..", "...."], :fixed(false))
  world.step(life)
  expect world.step(grow(_, _, 3)).visited == 12
  expect world.step(grow(_, _, 3)).visited == 0
  world.step(grow(_, _, 2))
  expect picture(world) == ["###.", "###.", "##.."]
}

test "in every small grid, a lone change wakes exactly the cells that read it" {
  edge: Edge<Int> = each(:wrap, :mirror, :nearest, :fixed(0))
  (tiling, width, height) = (each(Tiling.all), each(1..=3), each(1..=4))
  if tiling is :hexagonal and edge is :wrap and height % 2 == 1 { return }
  for dy in -4..=4 {
    for dx in -4..=4 {
      neighborhood = Neighborhood { tiling, offsets: [Offset { dx, dy }] }
      check_lone_changes(Layout { width, height, neighborhood, edge })
    }
  }
}

fn check_lone_changes(layout: Layout<Int>) {
  for y in 0..layout.height {
    for x in 0..layout.width {
      var model = Model { layout, rows: List.filled(layout.height, List.filled(layout.width, 0)) }
      model.rows[y][x] = 1
      model.step(copy_neighbor)

      var world = Automaton(layout, 0)
      world.step(copy_neighbor)
      world.set(x, y, 1)
      other_readers = model.cells().sum() - model.rows[y][x]
      expect world.step(copy_neighbor).visited == 1 + other_readers and world.cells == model.cells()
    }
  }
}

fn negate(cell: F64, _neighbors: [F64]) -> F64 { -cell }

test "a float zero keeps its sign, and a NaN always counts as changed" {
  var world = Automaton(loners<F64>(9, 1), 0.0)
  world.set(4, 0, 0.0 / 0.0)
  for _ in 0..3 {
    expect world.step(negate).changes.map(change => change.x) == [4]
  }

  expect world.cells[0].bits() == 0
}
