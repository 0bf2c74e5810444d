import automata {
  Automaton, Change, Layout, LayoutError, Neighborhood, Offset, OutsideGrid, Source,
}
import ./helpers { copy_neighbor, drawn, life, picture }

test "a blinker turns, and its changes come in reading order" {
  var world = drawn(["...", "###", "..."], :fixed(false))
  expect world.step(life).changes == [
    Change { x: 1, y: 0, before: false, after: true },
    Change { x: 0, y: 1, before: true, after: false },
    Change { x: 2, y: 1, before: true, after: false },
    Change { x: 1, y: 2, before: false, after: true },
  ]

  expect picture(world) == [".#.", ".#.", ".#."] and world.generation == 1
}

test "a glider crosses the corner of a torus" {
  var world = drawn(["......", "......", "......", "....#.", ".....#", "...###"], :wrap)
  for _ in 0..4 { world.step(life) }
  expect picture(world) == ["#...##", "......", "......", "......", ".....#", "#....."]
}

// Updating in place would smear one word along the row, in one direction or the other.
test "a cell reads its neighbor's old state, whichever side it's on" {
  (dx, expected) = each((-1, "c a b"), (1, "b c a"))
  neighborhood = Neighborhood { tiling: :square, offsets: [Offset { dx, dy: 0 }] }
  layout = Layout<Text> { width: 3, height: 1, neighborhood, edge: :wrap }
  var world = Automaton.filled_by(layout, (x, _) => ["a", "b", "c"][x])
  world.step(copy_neighbor)
  expect world.cells.join(" ") == expected
}

test "a place outside the grid can't be read or set, even if the edge wraps" {
  var world = drawn(["...", "..."], :wrap)
  world.set(2, 1, true)
  (x, y) = each((-1, 1), (3, 0), (0, -1), (0, 2), (Int.max_value(), Int.min_value()))
  expect world.set(x, y, true) fails OutsideGrid { .. }
  expect world.get(x, y) is none and world.get(2, 1) == true and picture(world) == ["...", "..#"]
}

test "hexagons can't wrap at an odd height" {
  layout = Layout<Bool> { width: 3, height: 3, neighborhood: Neighborhood.hexagonal(), edge: :wrap }
  expect Automaton(layout, false) fails :odd_height
  expect Automaton(Layout { ..layout, height: 4 }, false) succeeds
  expect Automaton(Layout { ..layout, edge: :mirror }, false) succeeds
}

test "above and below one row of mirrored hexagons, a place shows the cell on its left" {
  (dy, expected) = each((-1, [1, 1, 2, 3]), (1, [1, 2, 3, 3]))
  neighborhood = Neighborhood { tiling: :hexagonal, offsets: [Offset { dx: 0, dy }] }
  layout = Layout<Int> { width: 4, height: 1, neighborhood, edge: :mirror }
  var world = Automaton.filled_by(layout, (x, _) => x + 1)
  world.step(copy_neighbor)
  expect world.cells == expected
}

// This is the README's custom edge.
fn cylinder(x: Int, y: Int, width: Int, height: Int) -> Source<Bool> {
  if 0 <= y < height { :cell(x.floor_mod(width), y) } else { :value(false) }
}

fn on_a_cylinder(living: [(Int, Int)]) -> Automaton<Bool> {
  neighborhood = Neighborhood.moore()
  layout = Layout<Bool> {
    width: 40,
    height: 20,
    neighborhood,
    edge: :custom(cylinder(_, _, 40, 20)),
  }

  Automaton.filled_by(layout, (x, y) => living.has((x, y)))
}

test "a blinker turns across a cylinder's seam" {
  var world = on_a_cylinder([(39, 5), (0, 5), (1, 5)])
  world.step(life)
  expect world.cells == on_a_cylinder([(0, 4), (0, 5), (0, 6)]).cells
  expect world.step(life).status == :repeating(2)
}

test "a blinker dies at a cylinder's top" {
  var world = on_a_cylinder([(4, 0), (5, 0), (6, 0)])
  world.step(life)
  expect world.cells == on_a_cylinder([(5, 0), (5, 1)]).cells
  expect world.step(life).status == :changing and not world.cells.has(true)
  expect world.step(life).status == :frozen
}

fn forgets_the_bottom(x: Int, y: Int) -> Source<Bool> { :cell(x.floor_mod(2), max(y, 0)) }

test "a custom edge that leads outside is refused before any step" {
  expect drawn(["..", ".."], :custom(forgets_the_bottom)) fails :edge_leads_outside(-1, 2)
}

fn leads_to(_x: Int, _y: Int, column: Int, row: Int) -> Source<Bool> { :cell(column, row) }

// The first two of these would pass for another cell, if only their index were checked.
test "a custom edge is refused for a cell just past any side" {
  (column, row) = each((2, 0), (-1, 1), (0, -1), (1, 2))
  expect drawn(["..", ".."], :custom(leads_to(_, _, column, row))) fails :edge_leads_outside(-1, -1)
}

test "a failure's message says what's wrong, and where" {
  expect "{OutsideGrid { x: 3, y: -1 }}" == "(3, -1) is outside the grid"
  expect "{LayoutError.odd_height}" == "a hexagonal grid that wraps needs an even height"
  expect "{LayoutError.edge_leads_outside(-1, 2)}"
    == "the edge maps (-1, 2) to a cell outside the grid"
}

test "a grid is filled by one call for each cell, in reading order" {
  var calls = List<(Int, Int)>()
  layout = Layout<Int> { width: 3, height: 2, neighborhood: Neighborhood.moore(), edge: :wrap }
  world = Automaton.filled_by(layout, (x, y) => {
    calls.push((x, y))
    calls.size
  })

  expect calls == [(0, 0), (1, 0), (2, 0), (0, 1), (1, 1), (2, 1)]
  expect world.cells == [1, 2, 3, 4, 5, 6]
}

test "the longest offset works on a small grid" {
  far = (1 << 31) - 1
  offsets: List<Offset> = [Offset { dx: far, dy: -far }]
  layout = Layout<Text> {
    width: 3,
    height: 1,
    neighborhood: Neighborhood { tiling: :square, offsets },
    edge: :wrap,
  }

  var world = Automaton.filled_by(layout, (x, _) => ["a", "b", "c"][x])
  for _ in 0..2 { world.step(copy_neighbor) }
  expect world.cells.join(" ") == "c a b"
}

test "a copy of an automaton goes its own way" {
  var world = drawn(["...", "###", "..."], :fixed(false))
  world.step(life)
  var branch = copy world
  branch.set(1, 1, false)
  expect branch.step(life).status == :changing and picture(branch) == ["...", "...", "..."]
  expect world.step(life).status == :repeating(2)
}
