// Two automata: Life on a torus, which ends up repeating, and a forest fire on hexagons, which
// spreads by chance and burns out.
import automata { Automaton, Chance, Layout, Neighborhood, Report, certain }
import random

fn life(is_alive: Bool, neighbors: [Bool]) -> Bool {
  living = neighbors.count(neighbor => neighbor)
  living == 3 or (is_alive and living == 2)
}

// A row of ten cells grows into the pentadecathlon, whose period is 15.
fn show_life() {
  layout = Layout<Bool> { width: 20, height: 11, neighborhood: Neighborhood.moore(), edge: :wrap }
  var world = Automaton.filled_by(layout, (x, y) => y == 5 and 5 <= x < 15)
  Console.print("Life, from a row of ten cells")
  run_until_settled(edit world, (edit grid) => grid.step(life))
  draw(world, is_alive => if is_alive { '#' } else { '.' })
}

// A fire holds the number of steps that it has left.
type Land = water | tree | fire(Int) | ash

// A tree is likelier to catch the more fires it's beside, and with none, it's certain to stay.
fn burn(land: Land, neighbors: [Land], burn_time: Int) -> List<Chance<Land>> {
  match land {
    :tree => [(:fire(burn_time), F64(neighbors.count(near => near is :fire(_)))), (:tree, 0.5)]
    :fire(left) => certain(if left > 1 { :fire(left - 1) } else { :ash })
    :water | :ash => certain(land)
  }
}

fn land_symbol(land: Land) -> Char {
  match land {
    :water => '~'
    :tree => 'T'
    :fire(_) => '*'
    :ash => '.'
  }
}

fn show_fire() {
  layout = Layout<Land> {
    width: 30,
    height: 13,
    neighborhood: Neighborhood.hexagonal(),
    edge: :fixed(:water),
  }

  var rng = random.new(7)
  var forest =
    Automaton.filled_by(layout, (_, _) => if rng.below(100) < 62 { :tree } else { :water })
  forest.set(15, 6, :fire(2))

  // The rule's setting is stored with it, and each _ is an argument that the package supplies.
  rule = burn(_, _, 2)
  seed = 1
  for _ in 0..6 { forest.step_by_chance(rule, seed) }
  Console.print("A forest fire, 6 generations after the spark")
  draw(forest, land_symbol)
  run_until_settled(edit forest, (edit grid) => grid.step_by_chance(rule, seed))
  draw(forest, land_symbol)
}

// Some automata take longer to settle than anyone could wait, so this gives up at some point.
fn run_until_settled<Cell: Owned + Copy + Equal, E>(
  edit world: Automaton<Cell>,
  step: fn(edit Automaton<Cell>) -> Report<Cell> fails E,
) fails E {
  for _ in 0..1000 {
    ending = match step(edit world).status {
      :changing => continue
      :frozen => "it has frozen"
      :repeating(period) => "it repeats every {period} steps"
    }

    Console.print("At generation {world.generation}, {ending}")
    return
  }

  Console.print("At generation {world.generation}, it's still changing")
}

fn draw<Cell: Owned + Copy + Equal>(world: Automaton<Cell>, symbol: fn(Cell) -> Char) {
  layout = world.layout()
  for y, row in world.cells.chunks(layout.width).list() {
    indent = if layout.neighborhood.tiling is :hexagonal and y % 2 == 1 { " " } else { "" }
    Console.print(indent + row.map(cell => "{symbol(cell)}").join(" "))
  }

  Console.print("")
}

fn main() {
  show_life()
  show_fire()
}
