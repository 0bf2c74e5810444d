#!/bin/sh
# Releases a program that relies on the claims of every call, for cells of many shapes.
# It takes over a minute, so run it by hand, from the project's top.
set -eu

package=$PWD
folder=$(mktemp -d)
trap 'rm -rf "$folder"' EXIT

stet new "$folder/user" tool empty > /dev/null
cd "$folder/user"
stet add "$package" local/automata

cat > src/main.stet <<'END'
import local/automata { Automaton, Chance, Layout, Neighborhood }

fn drift<Cell: Owned + Copy>(_cell: Cell, neighbors: [Cell]) -> Cell { neighbors[0] }

fn sure_drift<Cell: Owned + Copy>(_cell: Cell, neighbors: [Cell]) -> List<Chance<Cell>> {
  [(neighbors[0], 1.0)]
}

fn play<Cell: Owned + Copy + Equal>(cell: Cell) -> Automaton<Cell> {
  claim if succeeds { result.is_valid() and result.generation == 2 }

  layout = Layout<Cell> { width: 2, height: 1, neighborhood: Neighborhood.moore(), edge: :wrap }
  var world = Automaton(layout, cell)
  world.set(0, 0, cell)
  world.set_edge(:fixed(cell))
  world.step(drift)
  world.step_by_chance(sure_drift, 1)
  world
}

type Tree = leaf | branch(List<Tree>)

type Exactly { number: F64 }

// The README asks for an `equals` that can't panic, as this one can't.
Exactly is Equal {
  fn equals(self, other: Self) -> Bool { @number.bits() == other.number.bits() }
}

fn main() {
  steps = play<List<Int>>([1]).generation
    + play<(Text?, Int)>(("a", 1)).generation
    + play(Frozen.of(Map.of_pairs([(1, 2)]))).generation
    + play(Tree.leaf).generation
    + play(Exactly { number: 0.0 }).generation
  Console.print("{steps}")
}
END

stet release -o out/program < /dev/null
test "$(out/program < /dev/null)" = 10
