// This file is only here for the proofs. Generic code is proved for the cell types and the stored
// functions that it's given, so this gives it lookup tables, which can stand for any rule of either
// kind and any custom edge on a grid of Ints.

import ./automata { Automaton, Chance, ChanceRule, Edge, Layout, Rule, Source }

pub fn any_rule(table: Map<(Int, List<Int>), Int>) -> Rule<Int> { look_up_state(_, _, table) }

fn look_up_state(cell: Int, neighbors: [Int], table: Map<(Int, List<Int>), Int>) -> Int {
  table.get((cell, copy neighbors)) else cell
}

pub fn any_chance_rule(table: Map<(Int, List<Int>), List<Chance<Int>>>) -> ChanceRule<Int> {
  look_up_chances(_, _, table)
}

fn look_up_chances(
  cell: Int,
  neighbors: [Int],
  table: Map<(Int, List<Int>), List<Chance<Int>>>,
) -> List<Chance<Int>> {
  table.get((cell, copy neighbors)) else automata.certain(cell)
}

pub fn any_edge(table: Map<(Int, Int), Source<Int>>) -> Edge<Int> {
  :custom(look_up_source(_, _, table))
}

fn look_up_source(x: Int, y: Int, table: Map<(Int, Int), Source<Int>>) -> Source<Int> {
  table.get((x, y)) else :value(0)
}

pub fn any_grid(layout: Layout<Int>, cells: [Int]) -> Automaton<Int> fails automata.LayoutError {
  claim if succeeds {
    every index, cell in result.cells { cell == cells[index] }
  }

  Automaton.filled_by(layout, (x, y) => cells[y * layout.width + x])
}

pub fn any_step(edit world: Automaton<Int>, take rule: Rule<Int>) { world.step(rule) }

pub fn any_step_by_chance(edit world: Automaton<Int>, take rule: ChanceRule<Int>, seed: i128)
    fails automata.BadWeights {
  world.step_by_chance(rule, seed)
}

pub fn any_choice(possible: [Chance<Int>], seed: i128, generation: Int, x: Int, y: Int) -> Int
    fails automata.BadWeights {
  automata.choose(possible, seed, generation, x, y)
}

pub fn any_uniform_grid(layout: Layout<Int>, cell: Int) -> Automaton<Int>
    fails automata.LayoutError {
  Automaton.new(layout, cell)
}

pub fn any_look(world: Automaton<Int>, x: Int, y: Int) -> Int? { world.get(x, y) }

pub fn any_edit(edit world: Automaton<Int>, x: Int, y: Int, cell: Int) fails automata.OutsideGrid {
  world.set(x, y, cell)
}

pub fn any_new_edge(edit world: Automaton<Int>, take edge: Edge<Int>) fails automata.LayoutError {
  world.set_edge(edge)
}

// Floats are here too, since walls that are equal needn't be the same, as with 0.0 and -0.0.
pub fn any_new_wall(edit plate: Automaton<F64>, degrees: F64) fails automata.LayoutError {
  plate.set_edge(:fixed(degrees))
}
