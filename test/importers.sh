#!/bin/sh
# A program that has claims of its own, and makes every call of the package with several kinds of
# cell and rule, is left with no claim to prove but its own.
set -eu

package=$PWD
folder=$(mktemp -d)
trap 'rm -rf "$folder"' EXIT

stet new "$folder/user" tool empty > /dev/null
cd "$folder/user"
stet add "$package" local/automata

cat > src/main.stet <<'END'
import local/automata { Automaton, Chance, ChanceRule, Layout, Neighborhood, Rule, Source }

type Tank { liters: Int, label: Text = "", weight: F64 = 0.0 }
  claim @liters >= 0

type Game<Cell: Owned + Copy + Equal> { world: Automaton<Cell>, turns: Int = 0 }
  claim @turns >= 0

fn play<Cell: Owned + Copy + Equal>(take cell: Cell, take rule: Rule<Cell>) -> Int {
  claim if succeeds { result == 1 }

  neighborhood = Neighborhood.von_neumann()
  layout = Layout<Cell> { width: 2, height: 2, neighborhood, edge: :custom(ring<Cell>(_, _, 2)) }
  var game = Game { world: Automaton(layout, cell) }
  game.world = Automaton.filled_by(game.world.layout(), (_, _) => cell)
  game.world.set(0, 0, game.world.get(1, 1) else cell)
  game.world.set_edge(:fixed(cell))
  game.world.step(rule)
  game.turns += 1
  game.turns
}

fn gamble<Cell: Owned + Copy + Equal>(take cell: Cell, take rule: ChanceRule<Cell>) -> Int {
  claim if succeeds { result == 1 }

  neighborhood = Neighborhood.von_neumann()
  layout = Layout<Cell> { width: 2, height: 2, neighborhood, edge: :wrap }
  var game = Game { world: Automaton(layout, cell) }
  game.world.set(0, 0, automata.choose(automata.certain(cell), 1, 0, 0, 0))
  game.world.set_edge(:mirror)
  game.world.step_by_chance(rule, 1)
  game.turns += 1
  game.turns
}

fn vote<Cell: Owned + Copy>(_cell: Cell, neighbors: [Cell]) -> List<Chance<Cell>> {
  neighbors.map(neighbor => (neighbor, 1.0))
}

fn leak(tank: Tank, neighbors: [Tank], share: Int) -> List<Chance<Tank>> {
  require neighbors.size == 4

  [(fill(tank, neighbors, share), 1), (tank, 3)]
}

fn ring<Cell>(x: Int, y: Int, side: Int) -> Source<Cell> {
  :cell(x.floor_mod(side), y.floor_mod(side))
}

fn drift<Cell: Owned + Copy>(cell: Cell, neighbors: [Cell]) -> Cell { neighbors.first() else cell }

fn add(cell: Int, neighbors: [Int]) -> Int {
  require neighbors.size == 4

  cell + neighbors.sum()
}

fn fill(tank: Tank, neighbors: [Tank], share: Int) -> Tank {
  Tank { ..tank, liters: max(0, neighbors[0].liters / share) }
}

fn main() {
  turns = play(true, drift)
    + play(1, add)
    + play(Tank { liters: 8 }, fill(_, _, 2))
    + play(Set.of([1]), drift)
    + gamble(true, vote)
    + gamble(0.5, vote)
    + gamble(7, vote)
    + gamble(Tank { liters: 8 }, leak(_, _, 2))
    + gamble("a".lower_ascii(), vote)
  Console.print("{turns}")
}
END

stet release -o out/program < /dev/null
test "$(out/program < /dev/null)" = 9

# This has a line for each claim that the release needed, which begins with the claim's file.
stet prove -v < /dev/null > "$folder/proved" 2>&1
grep -q '^src/main.stet:.* proved' "$folder/proved"
if grep '^deps/' "$folder/proved"; then
  echo "a user's release had to prove these claims of the package" >&2
  exit 1
fi
