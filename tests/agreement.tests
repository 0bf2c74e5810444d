// Runs the package beside the model, through random layouts, rules and edits.
import automata { Automaton, Change, Edge, Layout, Neighborhood, Offset, Rule, Source, Tiling }
import random
import ./model { Model }

// Sends each outside place to an unrelated cell or a value, so that nothing can be assumed of it.
fn scrambled(x: Int, y: Int, width: Int, height: Int) -> Source<Int> {
  if (x + y) % 5 == 0 { return :value(1) }
  :cell((3 * x + 7 * y).floor_mod(width), (5 * x - y).floor_mod(height))
}

fn random_layout(edit rng: random.Rng) -> Layout<Int> {
  width = 1 + rng.below(8)
  var height = 1 + rng.below(8)
  tiling = Tiling.all[rng.below(2)]
  edge: Edge<Int> = match rng.below(5) {
    0 => :wrap
    1 => :mirror
    2 => :nearest
    3 => :fixed(rng.below(2))
    else => :custom(scrambled(_, _, width, height))
  }

  if tiling is :hexagonal and edge is :wrap { height = height.round_up(2) }

  // The offsets may be lopsided, repeated, zero, or longer than the grid.
  reach = [1, 2, 11][rng.below(3)]
  offsets = List.filled_by(rng.below(6), _ => {
    Offset { dx: rng.below(2 * reach + 1) - reach, dy: rng.below(2 * reach + 1) - reach }
  })

  Layout { width, height, neighborhood: Neighborhood { tiling, offsets }, edge }
}

// Each neighbor has its own weight, so a wrong order shows.
fn weighted(cell: Int, neighbors: [Int], states: Int) -> Int {
  var total = cell
  for index, neighbor in neighbors { total += (index + 1) * neighbor }
  total % states
}

fn drift(cell: Int, neighbors: [Int]) -> Int { neighbors.first() else cell }

fn spread(cell: Int, neighbors: [Int]) -> Int { max(cell, neighbors.max() else 0) }

// This one changes a cell whose neighbors are all quiet.
fn fade(cell: Int, _neighbors: [Int]) -> Int { max(cell - 1, 0) }

fn random_rule(edit rng: random.Rng) -> Rule<Int> {
  match rng.below(5) {
    0 => drift
    1 => spread
    2 => fade
    else => weighted(_, _, 2 + rng.below(3))
  }
}

fn differences(before: Model, after: Model) -> List<Change<Int>> {
  var changes = List<Change<Int>>()
  for y, row in before.rows {
    for x, cell in row {
      next = after.rows[y][x]
      if next != cell { changes.push(Change { x, y, before: cell, after: next }) }
    }
  }

  changes
}

// Starts from a nearly empty grid, so that there are quiet areas to get wrong.
fn random_model(edit rng: random.Rng) -> Model {
  layout = random_layout(edit rng)
  rows = List.filled_by(layout.height, _ => {
    List.filled_by(layout.width, _ => if rng.below(10) == 0 { 1 + rng.below(3) } else { 0 })
  })

  Model { layout, rows }
}

test "every step gives the model's grid and changes, through edits and new rules" {
  var rng = random.new(each(0..600))
  var model = random_model(edit rng), rule = random_rule(edit rng)
  var world = Automaton.filled_by(model.layout, (x, y) => model.rows[y][x])
  for _ in 0..40 {
    if rng.below(12) == 0 { rule = random_rule(edit rng) }
    while rng.below(5) == 0 {
      (x, y) = (rng.below(model.layout.width), rng.below(model.layout.height))
      model.rows[y][x] = rng.below(4)
      world.set(x, y, model.rows[y][x])
    }

    before = copy model
    model.step(rule)
    expect world.step(rule).changes == differences(before, model)
    expect world.cells == model.cells()
  }
}
