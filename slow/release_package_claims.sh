#!/bin/sh
# The cases of test/release_package_claims.sh that are too slow for the gate. Run this by hand, from
# the project's top.
. test/helpers/user_project.sh

# This relies on the claims of every call, for cells of many shapes.
release_and_expect '10' <<'END'
import local/automata { Automaton, Chance, Layout, Neighborhood }

fn copy_neighbor<Cell: Owned + Copy>(_cell: Cell, neighbors: [Cell]) -> Cell { neighbors[0] }

fn sure_copy_neighbor<Cell: Owned + Copy>(_cell: Cell, neighbors: [Cell]) -> List<Chance<Cell>> {
  [(neighbors[0], 1.0)]
}

fn play<Cell: Owned + Copy + Equal>(cell: Cell) -> Automaton<Cell> {
  claim if succeeds { result.is_valid() and result.generation == 2 }

  layout = Layout<Cell> { width: 2, height: 1, neighborhood: Neighborhood.moore(), edge: :wrap }
  var world = Automaton(layout, cell)
  world.set(0, 0, cell)
  world.set_edge(:fixed(cell))
  world.step(copy_neighbor)
  world.step_by_chance(sure_copy_neighbor, 1)
  world
}

type Tree = leaf | branch(List<Tree>)

type Exactly { number: F64 }

// The README asks for an `equals` that can't panic, as this one can't.
Exactly is Equal {
  fn equals(self, other: Self) -> Bool { @number.bits() == other.number.bits() }
}

fn main() {
  steps = play<List<Int>>([1]).generation
    + play<(Text?, Int)>(("a", 1)).generation
    + play(Frozen.of(Map.of_pairs([(1, 2)]))).generation
    + play(Tree.leaf).generation
    + play(Exactly { number: 0.0 }).generation
  Console.print("{steps}")
}
END
