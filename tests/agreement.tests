// Runs the package beside the model, through random layouts, rules, edits and edges.
import automata {
  Automaton, BadWeights, Chance, ChanceRule, Change, Edge, Layout, LayoutError, Neighborhood,
  Offset, Rule, Source, Status, Tiling, certain,
}
import random
import ./model { Model }

// Sends each outside place to an unrelated cell or a value, so that nothing can be assumed of it.
fn scrambled(x: Int, y: Int, width: Int, height: Int) -> Source<Int> {
  if (x + y) % 5 == 0 { return :value(1) }
  :cell((3 * x + 7 * y).floor_mod(width), (5 * x - y).floor_mod(height))
}

fn random_edge(edit rng: random.Rng, width: Int, height: Int) -> Edge<Int> {
  match rng.below(5) {
    0 => :wrap
    1 => :mirror
    2 => :nearest
    3 => :fixed(rng.below(2))
    else => :custom(scrambled(_, _, width, height))
  }
}

// The offsets may be lopsided, repeated, zero, or longer than the grid.
fn random_offsets(edit rng: random.Rng, most: Int) -> List<Offset> {
  reach = [1, 2, 11][rng.below(3)]
  List.filled_by(rng.below(most + 1), _ => {
    Offset { dx: rng.below(2 * reach + 1) - reach, dy: rng.below(2 * reach + 1) - reach }
  })
}

fn small_layout(edit rng: random.Rng) -> Layout<Int> {
  width = 1 + rng.below(13)
  var height = 1 + rng.below(13)
  tiling = Tiling.all[rng.below(2)]
  edge = random_edge(edit rng, width, height)
  if tiling is :hexagonal and edge is :wrap { height = height.round_up(2) }
  offsets = random_offsets(edit rng, 5)
  Layout { width, height, neighborhood: Neighborhood { tiling, offsets }, edge }
}

// The package keeps cells in words of 64, so the widths fall on both sides of that and its double.
fn large_layout(edit rng: random.Rng, take neighborhood: Neighborhood) -> Layout<Int> {
  shapes = [
    (63, 17),
    (64, 16),
    (65, 15),
    (129, 9),
    (33, 35),
    (9, 131),
    (300, 2),
    (1, 300),
    (90, 70),
  ]
  (width, rows) = shapes[rng.below(shapes.size)]
  edge = random_edge(edit rng, width, rows)
  height = if neighborhood.tiling is :hexagonal and edge is :wrap { rows.round_up(2) } else { rows }
  Layout { width, height, neighborhood, edge }
}

// Each neighbor has its own weight, so a wrong order shows.
fn weighted(cell: Int, neighbors: [Int], states: Int) -> Int {
  var total = cell
  for index, neighbor in neighbors { total += (index + 1) * neighbor }
  total % states
}

fn copy_neighbor_if_any(cell: Int, neighbors: [Int]) -> Int { neighbors.first() else cell }

fn copy_highest(cell: Int, neighbors: [Int]) -> Int { max(cell, neighbors.max() else 0) }

// This one changes a cell whose neighbors are all quiet.
fn fade(cell: Int, _neighbors: [Int]) -> Int { max(cell - 1, 0) }

fn plain_rule(edit rng: random.Rng) -> Rule<Int> {
  match rng.below(5) {
    0 => copy_neighbor_if_any
    1 => copy_highest
    2 => fade
    else => weighted(_, _, 2 + rng.below(3))
  }
}

// Equal states are listed apart, and with no neighbors the list is empty.
fn vote(_cell: Int, neighbors: [Int]) -> List<Chance<Int>> { neighbors.map(state => (state, 1.0)) }

// Its uncertain cells mostly stay as they are.
fn creep(cell: Int, neighbors: [Int], odds: F64) -> List<Chance<Int>> {
  [(-1, 0.0), (cell, 1.0 - odds), (copy_highest(cell, neighbors), odds)]
}

// Chance dies out, and leaves zeros and ones that go around a cycle.
fn calm_down(cell: Int, neighbors: [Int]) -> List<Chance<Int>> {
  if cell > 1 {
    [(cell - 1, 1), (cell, 2)]
  } else {
    certain(copy_neighbor_if_any(cell, neighbors) % 2)
  }
}

// Chance comes and goes, and a step may fail after others under the same rule have succeeded.
fn flicker(cell: Int, neighbors: [Int]) -> List<Chance<Int>> {
  if cell == 2 {
    return [(0, 1), (2, 1), (3, F64(2 - copy_neighbor_if_any(0, neighbors)))]
  }

  certain(if cell == 0 { 0 } else { cell % 3 + 1 })
}

type AnyRule = plain(Rule<Int>) | chance(ChanceRule<Int>)

// Which rules a run draws from, and whether it replaces its edge as well.
type Mix = only_plain | with_chance | with_chance_and_edges

fn random_rule(edit rng: random.Rng, mix: Mix) -> AnyRule {
  if mix is :only_plain { return :plain(plain_rule(edit rng)) }
  match rng.below(5) {
    0 => :chance(vote)
    1 => :chance(creep(_, _, [0.1, 0.5, 1.0][rng.below(3)]))
    2 => :chance(calm_down)
    3 => :chance(flicker)
    else => :plain(plain_rule(edit rng))
  }
}

fn differences(before: Model, after: Model) -> List<Change<Int>> {
  var changes = List<Change<Int>>()
  for y, row in before.rows {
    for x, cell in row {
      next = after.rows[y][x]
      if next != cell { changes.push(Change { x, y, before: cell, after: next }) }
    }
  }

  changes
}

// Starts from a nearly empty grid, so that there are quiet areas to get wrong.
fn random_model(edit rng: random.Rng, take layout: Layout<Int>, sparseness: Int) -> Model {
  rows = List.filled_by(layout.height, _ => {
    List.filled_by(layout.width, _ => if rng.below(sparseness) == 0 { 1 + rng.below(3) } else { 0 })
  })

  Model { layout, rows }
}

// Keeps every grid since the last edit, new rule, new edge or uncertain cell, and so sees a repeat
// the moment it happens.
type History { first_seen: Map<List<Int>, Int>, steps: Int = 0, first_repeat: Repeat? = none }

type Repeat { step: Int, period: Int }

fn History.new(model: Model) -> History {
  History { first_seen: Map.of_pairs([(model.cells(), 0)]) }
}

fn History.add(edit self, model: Model) {
  @steps += 1
  period = @steps - @first_seen.get_or_insert(model.cells(), @steps)
  if period > 0 and @first_repeat is none { @first_repeat = Repeat { step: @steps, period } }
}

fn History.allows(self, status: Status) -> Bool {
  Repeat { step, period } = @first_repeat else return status == :changing
  if period == 1 { return status == :frozen }
  deadline = if period <= 32 { step + 31 } else { 3 * step }
  status == :repeating(period) or (status == :changing and @steps < deadline)
}

// Offers both an edge, and returns whether they took it in place of a different one. A custom edge
// may be made for a grid with one more row, and so lead outside.
fn offer_edge(edit rng: random.Rng, edit world: Automaton<Int>, edit model: Model) -> Bool {
  edge = random_edge(edit rng, model.layout.width, model.layout.height + rng.below(2))
  if not model.accepts(edge) {
    expect Automaton(Layout { ..model.layout, edge }, 0) fails LayoutError(wanted)
      and world.set_edge(edge) fails LayoutError(found)
      and found == wanted
    return false
  }

  world.set_edge(edge)
  replace(edit model.layout.edge, edge) != edge
}

// Before each step, there's a new rule with a chance of 1 in `calm`, and likewise some edits and
// some edges.
fn run_beside_model(edit rng: random.Rng, take start: Model, steps: Int, calm: Int, mix: Mix) {
  var model = start, rule = random_rule(edit rng, mix), history = History(model)
  var last_rule: AnyRule? = none
  var world = Automaton.filled_by(model.layout, (x, y) => model.rows[y][x])

  // The cells that have changed since the last step began, and those that it left to luck.
  var stirred = Set<(Int, Int)>(), uncertain = Set<(Int, Int)>()
  var has_new_edge = false
  for _ in 0..steps {
    if rng.below(calm) == 0 { rule = random_rule(edit rng, mix) }
    edit_count = if rng.below(calm) == 0 { 1 + rng.below(3) } else { 0 }
    for _ in 0..edit_count {
      (x, y, cell) = (rng.below(model.layout.width), rng.below(model.layout.height), rng.below(4))
      world.set(x, y, cell)
      if replace(edit model.rows[y][x], cell) != cell {
        history = History(model)
        stirred.add((x, y))
      }
    }

    while mix is :with_chance_and_edges and rng.below(calm) == 0 {
      if offer_edge(edit rng, edit world, edit model) {
        history = History(model)
        has_new_edge = true
      }

      expect world.cells == model.cells() and world.generation == model.generation
      expect world.layout() == model.layout
    }

    due = if last_rule == rule {
      model.count_due(stirred, uncertain, has_new_edge)
    } else {
      world.cells.size
    }

    before = copy model
    report = match rule {
      :plain(plain) => {
        model.step(plain)
        uncertain.clear()
        world.step(plain)
      }
      :chance(chance) => {
        seed = rng.below(5) - 2
        uncertain = model.step_by_chance(chance, seed) catch failure {
          expect world.step_by_chance(chance, seed) fails BadWeights(found) and found == failure
          expect world.cells == model.cells() and world.generation == model.generation

          // Going back to the last rule shows whether the failure left any trace.
          rule = last_rule else rule
          continue
        }

        world.step_by_chance(chance, seed)
      }
    }

    expect world.cells == model.cells() and report.changes == differences(before, model)
    expect report.visited == due and report.uncertain == uncertain.size
    if replace(edit last_rule, rule) != rule { history = History(before) }
    if uncertain.is_empty() { history.add(model) } else { history = History(model) }
    expect history.allows(report.status)
    stirred = Set.of(report.changes.map(change => (change.x, change.y)))
    has_new_edge = false
  }
}

fn run_small(seed: Int, steps: Int, calm: Int, mix: Mix) {
  var rng = random.new(seed)
  model = random_model(edit rng, small_layout(edit rng), sparseness: 10)
  run_beside_model(edit rng, model, steps, calm, mix)
}

test "every step agrees with the model, through edits, new rules and new edges" {
  run_small(each(0..600), steps: 40, calm: 5, mix: each(Mix.all))
}

test "long runs that are seldom disturbed agree with the model" {
  run_small(each(1000..1150), steps: 400, calm: 500, mix: each(Mix.all))
}

// The seeds above never change, so this is the test that `stet test --for` explores with.
test "a run from any seed agrees with the model" (seed: Int) {
  for mix in Mix.all { run_small(seed, steps: 80, calm: 20, mix: mix) }
}

fn run_large(edit rng: random.Rng, take neighborhood: Neighborhood) {
  model = random_model(edit rng, large_layout(edit rng, neighborhood), sparseness: 150)
  run_beside_model(edit rng, model, steps: 20, calm: 6, mix: each(Mix.all))
}

test "large grids with the built-in neighborhoods agree with the model" {
  radius = each(1..=3)
  neighborhoods = [
    Neighborhood.moore(radius),
    Neighborhood.von_neumann(radius),
    Neighborhood.hexagonal(radius),
  ]
  kind = each(0..3)
  var rng = random.new(100 * radius + 10 * kind + each(0..8))
  run_large(edit rng, neighborhoods[kind])
}

test "large grids with many offsets agree with the model" {
  var rng = random.new(each(2000..2040))
  tiling = Tiling.all[rng.below(2)]
  run_large(edit rng, Neighborhood { tiling, offsets: random_offsets(edit rng, 24) })
}
