// The two kinds of rule, and the definitions of what a rule makes of a grid.

import ./cell_sets { is_ascending }
import ./chances { BadWeights, Chance, Luck, has_problem, has_rivals, is_sound, picked_at }
import ./layouts { Layout }

pub type AnyRule<Cell> =
  | plain(fn(Cell, [Cell]) -> Cell)
  | chance(fn(Cell, [Cell]) -> List<Chance<Cell>>)

// Code and definitions alike run a rule only through these two, which return none for a rule of the
// other kind. To a proof, an optional result is also none if the call panics. So the definitions
// hold up in a user's release, where nothing shows that the rule returns.

pub fn AnyRule.state_for<Cell: Owned>(self, cell: Cell, neighbors: [Cell]) -> Cell? {
  claim if self is :plain(rule) { identical(result, some(rule(cell, neighbors))) }

  if self is :plain(rule) { some(rule(cell, neighbors)) } else { none }
}

pub fn AnyRule.chances_for<Cell: Owned>(
  self,
  cell: Cell,
  neighbors: [Cell],
) -> List<Chance<Cell>>? {
  claim if self is :chance(rule) { identical(result, some(rule(cell, neighbors))) }

  if self is :chance(rule) { some(rule(cell, neighbors)) } else { none }
}

// What the rule makes of one cell of a grid.
pub spec fn outcome<Cell: Owned + Copy + Equal>(
  layout: Layout<Cell>,
  cells: [Cell],
  index: Int,
  rule: AnyRule<Cell>,
) -> Cell {
  require 0 <= index < cells.size == layout.width * layout.height

  rule.state_for(cells[index], layout.neighbors(cells, index)) else cells[index]
}

// The list that a rule of chance gives one cell of a grid.
pub spec fn chances_at<Cell: Owned + Copy + Equal>(
  layout: Layout<Cell>,
  cells: [Cell],
  index: Int,
  rule: AnyRule<Cell>,
) -> List<Chance<Cell>> {
  require 0 <= index < cells.size == layout.width * layout.height

  rule.chances_for(cells[index], layout.neighbors(cells, index)) else []
}

// What luck makes of one cell of a grid.
pub spec fn chance_outcome<Cell: Owned + Copy + Equal>(
  layout: Layout<Cell>,
  cells: [Cell],
  index: Int,
  rule: AnyRule<Cell>,
  luck: Luck,
) -> Cell {
  require 0 <= index < cells.size == layout.width * layout.height

  possible = chances_at(layout, cells, index, rule)
  at = picked_at(possible, luck, index % layout.width, index / layout.width)

  // The fallback is for lists that are refused, since a definition has to cover those too.
  if 0 <= at < possible.size { possible[at].0 } else { cells[index] }
}

// The list has the index of each uncertain cell once, and nothing else.
pub spec fn lists_uncertain<Cell: Owned + Copy + Equal>(
  indexes: [Size],
  layout: Layout<Cell>,
  cells: [Cell],
  rule: AnyRule<Cell>,
) -> Bool {
  require cells.size == layout.width * layout.height, cells.size <= Size.max_items()

  is_ascending(indexes)
    and (every index in indexes { index < cells.size })
    and every index in 0..cells.size {
      indexes.has(index) == has_rivals(chances_at(layout, cells, index, rule))
    }
}

// The failure is true of its cell, and every cell before that has a good list.
pub spec fn is_first_failure<Cell: Owned + Copy + Equal>(
  failure: BadWeights,
  layout: Layout<Cell>,
  cells: [Cell],
  rule: AnyRule<Cell>,
) -> Bool {
  require cells.size == layout.width * layout.height

  index = failure.y * layout.width + failure.x
  layout.contains(failure.x, failure.y)
    and 0 <= index < cells.size
    and not is_sound(chances_at(layout, cells, index, rule))
    and has_problem(chances_at(layout, cells, index, rule), failure.problem)
    and every earlier in 0..index { is_sound(chances_at(layout, cells, earlier, rule)) }
}
