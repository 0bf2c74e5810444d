// What the README says about which edges keep a diffusing total.
import automata { Automaton, Edge, Layout, Neighborhood }

// Each cell moves halfway to its neighbors' mean.
fn diffuse(cell: F64, neighbors: [F64]) -> F64 {
  var total = 0.0
  for neighbor in neighbors { total += neighbor }
  (cell + total / F64(neighbors.size)) / 2.0
}

// Returns what 100 units in a corner have become after 200 steps.
fn total_after_spreading(take neighborhood: Neighborhood, take edge: Edge<F64>) -> Text {
  layout = Layout { width: 20, height: 20, neighborhood, edge }
  var world = Automaton.filled_by(layout, (x, y) => if (x, y) == (0, 0) { 100.0 } else { 0.0 })
  for _ in 0..200 { world.step(diffuse) }
  var total = 0.0
  for cell in world.cells { total += cell }
  total.to_fixed(1)
}

test "the nearest edge keeps a total on squares at radius 1, but not at 2 or on hexagons" {
  expect total_after_spreading(Neighborhood.von_neumann(1), :nearest) == "100.0"
  expect total_after_spreading(Neighborhood.moore(1), :nearest) == "100.0"
  expect total_after_spreading(Neighborhood.von_neumann(2), :nearest) == "141.7"
  expect total_after_spreading(Neighborhood.moore(2), :nearest) == "180.8"
  expect total_after_spreading(Neighborhood.hexagonal(1), :nearest) != "100.0"
}

test "a mirror doesn't keep a total, even at radius 1" {
  expect total_after_spreading(Neighborhood.von_neumann(1), :mirror) != "100.0"
}

fn add_up(_cell: Int, neighbors: [Int]) -> Int { neighbors.sum() }

// A total is kept exactly if every cell is read as many times as it has neighbors.
fn reads_every_cell_evenly(layout: Layout<Int>) -> Bool {
  for y in 0..layout.height {
    for x in 0..layout.width {
      var world = Automaton(layout, 0)
      world.set(x, y, 1)
      world.step(add_up)
      if world.cells.sum() != layout.neighborhood.offsets.size { return false }
    }
  }

  true
}

test "the nearest edge reads every square evenly at radius 1" {
  neighborhood = each(Neighborhood.von_neumann(), Neighborhood.moore())
  (width, height) = (each(1..=5), each(1..=5))
  expect reads_every_cell_evenly(Layout { width, height, neighborhood, edge: :nearest })
}

test "wrapping reads every cell evenly, in any built-in neighborhood" {
  (radius, width, height) = (each(1..=3), each(1, 2, 3, 7), each(2, 4, 8))
  neighborhood = each(
    Neighborhood.von_neumann(radius),
    Neighborhood.moore(radius),
    Neighborhood.hexagonal(radius),
  )
  expect reads_every_cell_evenly(Layout { width, height, neighborhood, edge: :wrap })
}
