// Two automata: Life on a torus, which ends up repeating, and a forest fire on hexagons, which
// burns out.
import automata { Automaton, Layout, Neighborhood, Report, Rule }
import random

fn life(is_alive: Bool, neighbors: [Bool]) -> Bool {
  living = neighbors.count(neighbor => neighbor)
  living == 3 or (is_alive and living == 2)
}

// A row of ten cells grows into the pentadecathlon, whose period is 15.
fn show_life() {
  layout = Layout<Bool> { width: 20, height: 11, neighborhood: Neighborhood.moore(), edge: :wrap }
  var world = Automaton.filled_by(layout, (x, y) => y == 5 and 5 <= x < 15)
  Console.print("Life, from a row of ten cells")
  run_until_settled(edit world, life)
  draw(world, is_alive => if is_alive { '#' } else { '.' })
}

// A fire holds the number of steps that it has left.
type Land = water | tree | fire(Int) | ash

fn burn(land: Land, neighbors: [Land], burn_time: Int) -> Land {
  match land {
    :tree => if neighbors.any(neighbor => neighbor is :fire(_)) { :fire(burn_time) } else { :tree }
    :fire(left) => if left > 1 { :fire(left - 1) } else { :ash }
    :water | :ash => land
  }
}

fn land_symbol(land: Land) -> Char {
  match land {
    :water => '~'
    :tree => 'T'
    :fire(_) => '*'
    :ash => '.'
  }
}

fn show_fire() {
  layout = Layout<Land> {
    width: 30,
    height: 13,
    neighborhood: Neighborhood.hexagonal(),
    edge: :fixed(:water),
  }

  var rng = random.new(7)
  var forest =
    Automaton.filled_by(layout, (_, _) => if rng.below(100) < 62 { :tree } else { :water })
  forest.set(15, 6, :fire(2))

  // The rule's setting is stored with it, and each _ is an argument that the package supplies.
  rule = burn(_, _, 2)
  for _ in 0..6 { forest.step(rule) }
  Console.print("A forest fire, 6 generations after the spark")
  draw(forest, land_symbol)
  run_until_settled(edit forest, rule)
  draw(forest, land_symbol)
}

// Some automata take longer to settle than anyone could wait, so this gives up at some point.
fn run_until_settled<Cell: Owned + Copy + Equal>(
  edit world: Automaton<Cell>,
  take rule: Rule<Cell>,
) {
  for _ in 0..1000 {
    ending = match world.step(rule).status {
      :changing => continue
      :frozen => "it has frozen"
      :repeating(period) => "it repeats every {period} steps"
    }

    Console.print("At generation {world.generation}, {ending}")
    return
  }

  Console.print("At generation {world.generation}, it's still changing")
}

fn draw<Cell: Owned + Copy + Equal>(world: Automaton<Cell>, symbol: fn(Cell) -> Char) {
  layout = world.layout()
  for y, row in world.cells.chunks(layout.width).list() {
    indent = if layout.neighborhood.tiling is :hexagonal and y % 2 == 1 { " " } else { "" }
    Console.print(indent + row.map(cell => "{symbol(cell)}").join(" "))
  }

  Console.print("")
}

fn main() {
  show_life()
  show_fire()
}
