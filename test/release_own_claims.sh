#!/bin/sh
# Releases programs whose claims, if they have any, don't rest on the package's. A user's release can
# be left with proofs that the package's own never meet, such as for a rule that might panic.
. test/helpers/user_project.sh

# This one has no claims.
release_and_expect 'p2:1 new:1 p1:1
changing
changing
repeating(3)
new
new p2 new' <<'END'
import local/automata { Automaton, Layout, Neighborhood, Offset, Source }

// The cell owns memory, and holds a float, which needn't equal itself.
data Parcel { label: Text, weight: F64, hops: Int }

// This might panic in three ways: by its own words, by an index and by an overflow.
fn convey(_parcel: Parcel, neighbors: [Parcel], hop: Int) -> Parcel {
  arriving = neighbors[0]
  if arriving.weight < 0.0 { panic("a parcel can't weigh less than nothing") }
  Parcel { ..arriving, hops: arriving.hops + hop }
}

// So might the edge.
fn loop_back(x: Int, y: Int, width: Int) -> Source<Parcel> { :cell(x.floor_mod(width), y) }

fn main() {
  neighborhood = Neighborhood { tiling: :square, offsets: [Offset { dx: -1, dy: 0 }] }
  layout = Layout<Parcel> { width: 3, height: 1, neighborhood, edge: :custom(loop_back(_, _, 3)) }
  var belt = Automaton.filled_by(layout, (x, _) => Parcel { label: "p{x}", weight: 1.5, hops: 0 })
  belt.set(0, 0, Parcel { label: "new", weight: 2.0, hops: 0 })
  belt.step(convey(_, _, 1))
  Console.print(belt.cells.map(parcel => "{parcel.label}:{parcel.hops}").join(" "))
  for _ in 0..3 { Console.print("{belt.step(convey(_, _, 0)).status}") }
  Console.print(belt.get(1, 0)?.label else "nothing")
  belt.set_edge(:custom(loop_back(_, _, 2)))
  belt.step(convey(_, _, 0))
  Console.print(belt.cells.map(parcel => parcel.label).join(" "))
}
END

# A program's own claim is about each call that's given its type, and so reaches into the package.
release_and_expect '1 [2, 0, 1]' <<'END'
import local/automata { Automaton, Layout, Neighborhood }

fn copy_neighbor_if_any(cell: Int, neighbors: [Int]) -> Int { neighbors.first() else cell }

type Game { world: Automaton<Int>, turns: Int = 0 }
  claim @turns >= 0

fn Game.tick(edit self) {
  @world.step(copy_neighbor_if_any)
  @turns += 1
}

fn main() {
  layout = Layout<Int> { width: 3, height: 1, neighborhood: Neighborhood.moore(), edge: :wrap }
  var game = Game { world: Automaton.filled_by(layout, (x, _) => x) }
  game.tick()
  Console.print("{game.turns} {game.world.cells}")
}
END

# This one makes every call with several kinds of cell and rule, and is left with no claim to prove
# but its own.
release_and_expect '9' <<'END'
import local/automata { Automaton, Chance, ChanceRule, Layout, Neighborhood, Rule, Source }

type Tank { liters: Int, label: Text = "", weight: F64 = 0.0 }
  claim @liters >= 0

type Game<Cell: Owned + Copy + Equal> { world: Automaton<Cell>, turns: Int = 0 }
  claim @turns >= 0

fn play<Cell: Owned + Copy + Equal>(take cell: Cell, take rule: Rule<Cell>) -> Int {
  claim if succeeds { result == 1 }

  neighborhood = Neighborhood.von_neumann()
  layout = Layout<Cell> { width: 2, height: 2, neighborhood, edge: :custom(ring<Cell>(_, _, 2)) }
  var game = Game { world: Automaton(layout, cell) }
  game.world = Automaton.filled_by(game.world.layout(), (_, _) => cell)
  game.world.set(0, 0, game.world.get(1, 1) else cell)
  game.world.set_edge(:fixed(cell))
  game.world.step(rule)
  game.turns += 1
  game.turns
}

fn gamble<Cell: Owned + Copy + Equal>(take cell: Cell, take rule: ChanceRule<Cell>) -> Int {
  claim if succeeds { result == 1 }

  neighborhood = Neighborhood.von_neumann()
  layout = Layout<Cell> { width: 2, height: 2, neighborhood, edge: :wrap }
  var game = Game { world: Automaton(layout, cell) }
  game.world.set(0, 0, automata.choose(automata.certain(cell), 1, 0, 0, 0))
  game.world.set_edge(:mirror)
  game.world.step_by_chance(rule, 1)
  game.turns += 1
  game.turns
}

fn vote<Cell: Owned + Copy>(_cell: Cell, neighbors: [Cell]) -> List<Chance<Cell>> {
  neighbors.map(neighbor => (neighbor, 1.0))
}

fn leak(tank: Tank, neighbors: [Tank], share: Int) -> List<Chance<Tank>> {
  require neighbors.size == 4

  [(fill(tank, neighbors, share), 1), (tank, 3)]
}

fn ring<Cell>(x: Int, y: Int, side: Int) -> Source<Cell> {
  :cell(x.floor_mod(side), y.floor_mod(side))
}

fn copy_neighbor_if_any<Cell: Owned + Copy>(cell: Cell, neighbors: [Cell]) -> Cell {
  neighbors.first() else cell
}

fn add(cell: Int, neighbors: [Int]) -> Int {
  require neighbors.size == 4

  cell + neighbors.sum()
}

fn fill(tank: Tank, neighbors: [Tank], share: Int) -> Tank {
  Tank { ..tank, liters: max(0, neighbors[0].liters / share) }
}

fn main() {
  turns = play(true, copy_neighbor_if_any)
    + play(1, add)
    + play(Tank { liters: 8 }, fill(_, _, 2))
    + play(Set.of([1]), copy_neighbor_if_any)
    + gamble(true, vote)
    + gamble(0.5, vote)
    + gamble(7, vote)
    + gamble(Tank { liters: 8 }, leak(_, _, 2))
    + gamble("a".lower_ascii(), vote)
  Console.print("{turns}")
}
END

# This has a line for each claim that the release needed, which begins with the claim's file.
stet prove -v < /dev/null > "$folder/proved" 2>&1
grep -q '^src/main.stet:.* proved' "$folder/proved"
if grep '^deps/' "$folder/proved"; then
  echo "a user's release had to prove these claims of the package" >&2
  exit 1
fi
