#!/bin/sh
# Releases programs whose claims rest on the package's. Such a release proves the package's claims
# again, for its own cells and rules, and without supposing that those rules return. A case that
# would take this script past a minute goes in the one of the same name in slow/.
. test/helpers/user_project.sh

release_and_expect '[2, 2]' <<'END'
import local/automata { Automaton, Layout, Neighborhood }

fn add(cell: Int, neighbors: [Int]) -> Int { cell + neighbors[0] }

type Game { world: Automaton<Int> }
  claim @world.is_valid()

fn Game.tick(edit self) { @world.step(add) }

fn main() {
  layout = Layout<Int> { width: 2, height: 1, neighborhood: Neighborhood.moore(), edge: :wrap }
  var game = Game { world: Automaton.new(layout, 1) }
  game.tick()
  Console.print("{game.world.cells}")
}
END

# Every call keeps the claim, with rules and an edge that might panic in each of the usual ways.
release_and_expect '12 [2, 2] [1.5, 1.5]' <<'END'
import local/automata { Automaton, Chance, ChanceRule, Layout, Neighborhood, Rule, Source }

data Tank { liters: Int, label: Text = "", weight: F64 = 0.0 }

type Game<Cell: Owned + Copy + Equal> { world: Automaton<Cell> }
  claim @world.is_valid()

fn Game.new(cell: Cell) -> Game<Cell> {
  layout = Layout<Cell> { width: 2, height: 1, neighborhood: Neighborhood.moore(), edge: :wrap }
  var game = Game { world: Automaton(layout, cell) }
  game.world.set(0, 0, cell)
  game.world.set_edge(:custom(leads_to<Cell>(_, _, Frozen.of([1, 0, 1, 0]))))
  game
}

fn Game.play(edit self, take rule: Rule<Cell>) {
  claim @world.generation == old @world.generation + 1

  @world.step(rule)
}

fn Game.gamble(edit self, take rule: ChanceRule<Cell>) {
  claim if succeeds { @world.generation == old @world.generation + 1 }

  @world.step_by_chance(rule, 1)
}

fn leads_to<Cell>(x: Int, _y: Int, columns: Frozen<List<Int>>) -> Source<Cell> {
  :cell(columns[x + 1], 0)
}

fn fill(tank: Tank, neighbors: [Tank], shares: Map<Text, Int>) -> Tank {
  require neighbors.size == 8

  share = shares.get(tank.label) else panic("every label has a share")
  Tank { ..tank, liters: tank.liters + neighbors[0].liters / share }
}

fn add(cell: Int, neighbors: [Int]) -> List<Chance<Int>> { [(cell + neighbors[0], 1.0)] }

fn warm(cell: F64, neighbors: [F64], rate: F64) -> F64 { cell + rate * neighbors[0] }

fn flicker(cell: F64, neighbors: [F64]) -> List<Chance<F64>> { [(cell, 1.0), (neighbors[0], 1.0)] }

// One cell type has only a plain rule, one has only a rule of chance, and one has both.
fn main() {
  var tanks = Game(Tank { liters: 8 }), counts = Game(1), plate = Game(1.0)
  tanks.play(fill(_, _, Map.of_pairs([("", 2)])))
  counts.gamble(add)
  plate.play(warm(_, _, 0.5))
  plate.gamble(flicker)
  Console.print("{tanks.world.cells[0].liters} {counts.world.cells} {plate.world.cells}")
}
END

# A setting's own `equals` might panic too, and this one isn't even transitive.
release_and_expect '[3, 3]' <<'END'
import local/automata { Automaton, Chance, Layout, Neighborhood, Source }

type Rate { thousandths: Int }

Rate is Equal {
  fn equals(self, other: Self) -> Bool { (@thousandths - other.thousandths).abs() <= 1 }
}

fn add(cell: Int, neighbors: [Int], rate: Rate) -> Int { cell + neighbors[0] * rate.thousandths }

fn sure_add(cell: Int, neighbors: [Int], rate: Rate) -> List<Chance<Int>> {
  [(add(cell, neighbors, rate), 1.0)]
}

fn wall(_x: Int, _y: Int, rate: Rate) -> Source<Int> { :value(rate.thousandths) }

type Game { world: Automaton<Int> }
  claim @world.is_valid()

fn Game.tick(edit self, rate: Rate) {
  @world.set_edge(:custom(wall(_, _, rate)))
  @world.step(add(_, _, rate))
  @world.step_by_chance(sure_add(_, _, rate), 1)
}

fn main() {
  layout = Layout<Int> { width: 2, height: 1, neighborhood: Neighborhood.moore(), edge: :wrap }
  var game = Game { world: Automaton.new(layout, 1) }
  game.tick(Rate { thousandths: 1 })
  Console.print("{game.world.cells}")
}
END

# A text has a limit on its size, which the proofs have to know.
release_and_expect '["aa", "aa"]' <<'END'
import local/automata { Automaton, Layout, Neighborhood }

fn join(cell: Text, neighbors: [Text]) -> Text { cell + neighbors[0] }

type Game { world: Automaton<Text> }
  claim @world.is_valid()

fn Game.tick(edit self) { @world.step(join) }

fn main() {
  layout = Layout<Text> { width: 2, height: 1, neighborhood: Neighborhood.moore(), edge: :wrap }
  var game = Game { world: Automaton.new(layout, "a") }
  game.tick()
  Console.print("{game.world.cells}")
}
END

# A release is slow if a proof needs its longer search, so this has to pass without that.
cat > src/main.stet <<'END'
import local/automata { Automaton, Chance, Layout, Neighborhood }

fn join(cell: Text, neighbors: [Text]) -> List<Chance<Text>> { [(cell + neighbors[0], 1.0)] }

fn tick(edit world: Automaton<Text>) {
  claim if (old world).is_valid() { world.is_valid() }

  world.step_by_chance(join, 1)
}

fn main() {
  layout = Layout<Text> { width: 2, height: 1, neighborhood: Neighborhood.moore(), edge: :wrap }
  var world = Automaton.new(layout, "a")
  tick(edit world)
}
END

stet prove < /dev/null
