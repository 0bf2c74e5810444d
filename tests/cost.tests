// A quiet area costs nothing. A report's `visited` only counts runs of the rule, so these tests
// count all the work that's done, in the test runner's own steps, which no machine's speed affects.
import automata { Automaton, Edge, Layout, Neighborhood, Offset, Rule, Side, Chance, certain }
import sim
import ./helpers { keep, life, refuse, torus, work_of }

const blinker_cells = [(3, 4), (4, 4), (5, 4)]
const glider_cells = [(4, 3), (5, 4), (3, 5), (4, 5), (5, 5)]

// Returns a torus that's past its first step, which has to visit every cell.
fn started(side: Side, living: [(Int, Int)]) -> Automaton<Bool> {
  layout = torus<Bool>(side, Neighborhood.moore())
  var world = Automaton.filled_by(layout, (x, y) => living.has((x, y)))
  world.step(life)
  world
}

fn work_of_steps(edit world: Automaton<Bool>, count: Int) -> Int {
  work_of(() => {
    for _ in 0..count { world.step(life) }
  })
}

// Both widths are whole words of cells, so the grids differ only in how much is quiet. The steps
// are enough for both saved grids to be retaken, and too few for the glider to reach an edge.
test "a glider takes the same work on a large grid as on a small one" {
  var small = started(64, glider_cells), large = started(256, glider_cells)
  work = work_of_steps(edit small, 200)
  expect work > 0 and work_of_steps(edit large, 200) == work
}

test "a step takes no more work late in a run than early on" {
  var world = started(16, each(blinker_cells[..], glider_cells[..], []))

  // By then the repeat has been found, which takes one comparison of whole grids.
  _ = work_of_steps(edit world, 128)
  early = work_of_steps(edit world, 128)
  _ = work_of_steps(edit world, 1024)
  expect work_of_steps(edit world, 128) <= early + early / 10
}

test "a grid that was busy and has died out takes no more work than one that never was" {
  scattered = List.filled_by(100, index => (index % 10 * 3, index / 10 * 3))
  var dead = started(32, scattered), empty = started(32, [])

  // This visits the cells that have just died.
  dead.step(life)
  empty.step(life)
  expect work_of_steps(edit dead, 200) == work_of_steps(edit empty, 200)
}

// As when a player builds a wall, one block for each frame.
fn work_of_building(side: Side) -> Int {
  var world = started(side, [])
  world.step(keep)
  work_of(() => {
    for x in 2..12 {
      world.set(x, 5, true)
      world.step(keep)
    }
  })
}

test "an edit that leaves the grid frozen takes the same work on a large grid as on a small one" {
  expect work_of_building(256) == work_of_building(64)
}

fn spread(is_alive: Bool, neighbors: [Bool]) -> Bool {
  is_alive or neighbors.any(neighbor => neighbor)
}

// Returns the most work that any one step takes, in the 200 after a fire has crossed the grid.
fn most_work_after_a_fire(side: Side) -> Int {
  var world = started(side, [])
  world.set(0, 0, true)
  while world.step(spread).status is not :frozen {}
  List.filled_by(200, _ => work_of(() => { world.step(spread) })).max() else panic("it has 200")
}

test "no step of a frozen grid pays for the fire that once crossed it" {
  expect most_work_after_a_fire(192) == most_work_after_a_fire(64)
}

// A living cell is uncertain, though it as good as never dies.
fn linger(is_alive: Bool, _neighbors: [Bool]) -> List<Chance<Bool>> {
  if is_alive { [(true, 1e15), (false, 1)] } else { certain(false) }
}

// Chance dies out halfway through. Neither a new seed nor a failed step may wake the quiet area.
fn work_of_lingering(side: Side) -> Int {
  var world = started(side, [])
  world.set(4, 4, true)
  world.step_by_chance(linger, 0)
  expect world.step_by_chance(refuse, 0) fails _
  work_of(() => {
    for seed in 0..200 {
      world.set(4, 4, seed < 100)
      world.step_by_chance(linger, seed)
    }
  })
}

test "an uncertain cell takes the same work on a large grid as on a small one" {
  expect work_of_lingering(256) == work_of_lingering(64)
}

// Returns the work of giving a quiet grid each kind of edge, with a step after each.
fn work_of_new_edges(width: Side, height: Side, take neighborhood: Neighborhood) -> Int {
  var world = Automaton(Layout<Bool> { width, height, neighborhood, edge: :wrap }, false)
  world.step(keep)
  edges: List<Edge<Bool>> = [:fixed(true), :mirror, :nearest, :custom(dark), :wrap]
  work_of(() => {
    for edge in edges {
      world.set_edge(edge)
      world.step(keep)
    }
  })
}

fn dark(_x: Int, _y: Int) -> automata.Source<Bool> { :value(false) }

// The larger grid has 4 times the rim, and 16 times the area.
test "a new edge takes work for the grid's rim, and not for its area" {
  neighborhood = each(Neighborhood.moore(), Neighborhood.hexagonal())
  expect work_of_new_edges(256, 256, neighborhood) <= 5 * work_of_new_edges(64, 64, neighborhood)
}

test "a new edge takes no work for a side that no cell looks past" {
  upward = Neighborhood { tiling: :square, offsets: [Offset { dx: 0, dy: -1 }] }
  expect work_of_new_edges(4, 4096, upward) == work_of_new_edges(4, 64, upward)
}

fn work_of_keeping_the_edge(side: Side) -> Int {
  var world = started(side, glider_cells)
  work_of(() => {
    for _ in 0..10 {
      world.set_edge(:wrap)
      world.step(life)
    }
  })
}

test "an edge that's equal to the last takes the same work on a large grid as on a small one" {
  expect work_of_keeping_the_edge(256) == work_of_keeping_the_edge(64)
}

// A run is some spells, each of which makes a few edits and then follows one rule for a while.
data Spell { edits: [(Coordinate, Coordinate); 3], rule: RuleName, steps: u8 }

type Coordinate = Int where 0 <= it < 32
type RuleName = life | spread | keep

table rule_named(name: RuleName) -> Rule<Bool> {
  :life   => life
  :spread => spread
  :keep   => keep
}

// About twice the most that an edit takes, or a step for each cell that it visits.
const work_per_cell = 1500

test "every edit and step takes work for the cells that it reaches alone" (spells: [Spell; 3]) {
  var world = started(32, [])
  for spell in spells {
    for (x, y) in spell.edits {
      is_alive = world.get(x, y) == true
      expect work_of(() => world.set(x, y, not is_alive)) <= work_per_cell
    }

    var has_repeated = false
    for _ in 0..spell.steps {
      var visited = 0, finds_repeat = false
      work = work_of(() => {
        report = world.step(rule_named(spell.rule))
        visited = report.visited
        finds_repeat = report.status is :repeating(_) and not replace(edit has_repeated, true)
      })

      expect finds_repeat or work <= work_per_cell * (1 + visited)
    }
  }
}

fn bytes_to_make(take edge: Edge<Int>) -> Int {
  layout = Layout { width: 256, height: 256, neighborhood: Neighborhood.moore(), edge }
  sim.bytes_allocated(() => { _ = Automaton(layout, 0) })
}

test "a new automaton takes no more memory than the README says" {
  grid_bytes = bytes_to_make(:fixed(0))
  expect grid_bytes <= 256 * 256 * (3 * 8 + 1)
  expect bytes_to_make(:wrap) - grid_bytes <= 4 * 255 * 120
}
