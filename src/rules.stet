// The two kinds of rule, and the definitions of what a rule makes of a grid.

import ./cell_sets { is_ascending }
import ./chances { BadWeights, Chance, Luck, has_problem, has_rivals, is_sound, picked_at }
import ./layouts { Layout }

// A user's rule. It's kept in a record, since a proof would take a bare function that's passed to
// `answer` for a closure, and look inside the call.
pub data Stored<Cell, Answer> { rule: fn(Cell, [Cell]) -> Answer }

pub type StoredPlain<Cell> = Stored<Cell, Cell>
pub type StoredChance<Cell> = Stored<Cell, List<Chance<Cell>>>
pub type AnyRule<Cell> = plain(StoredPlain<Cell>) | chance(StoredChance<Cell>)

// Code and definitions alike run a rule only through this. It never returns none, but to a proof,
// an optional result is none if the call panics. So the definitions hold up in a user's release,
// where nothing shows that the rule returns.
pub fn Stored.answer<Cell: Owned, Answer: Owned>(self, cell: Cell, neighbors: [Cell]) -> Answer? {
  claim identical(result, some(@rule(cell, neighbors)))

  some(@rule(cell, neighbors))
}

// What a plain rule makes of one cell of a grid.
pub spec fn outcome<Cell: Owned + Copy + Equal>(
  layout: Layout<Cell>,
  cells: [Cell],
  index: Int,
  rule: StoredPlain<Cell>,
) -> Cell {
  require 0 <= index < cells.size == layout.width * layout.height

  // The fallback is for a rule that panics, since a definition has to cover that too.
  rule.answer(cells[index], layout.neighbors(cells, index)) else cells[index]
}

// The list that a rule of chance gives one cell of a grid.
pub spec fn chances_at<Cell: Owned + Copy + Equal>(
  layout: Layout<Cell>,
  cells: [Cell],
  index: Int,
  rule: StoredChance<Cell>,
) -> List<Chance<Cell>> {
  require 0 <= index < cells.size == layout.width * layout.height

  // The fallback is for a rule that panics, as in `outcome`.
  rule.answer(cells[index], layout.neighbors(cells, index)) else []
}

// What luck makes of one cell of a grid.
pub spec fn chance_outcome<Cell: Owned + Copy + Equal>(
  layout: Layout<Cell>,
  cells: [Cell],
  index: Int,
  rule: StoredChance<Cell>,
  luck: Luck,
) -> Cell {
  require 0 <= index < cells.size == layout.width * layout.height

  possible = chances_at(layout, cells, index, rule)
  at = picked_at(possible, luck, index % layout.width, index / layout.width)

  // The fallback is for lists that are refused, since a definition has to cover those too.
  if 0 <= at < possible.size { possible[at].0 } else { cells[index] }
}

// The list has the index of each uncertain cell once, and nothing else.
pub spec fn lists_uncertain<Cell: Owned + Copy + Equal>(
  indexes: [Size],
  layout: Layout<Cell>,
  cells: [Cell],
  rule: StoredChance<Cell>,
) -> Bool {
  require cells.size == layout.width * layout.height, cells.size <= Size.max_items()

  is_ascending(indexes)
    and (every index in indexes { index < cells.size })
    and every index in 0..cells.size {
      indexes.has(index) == has_rivals(chances_at(layout, cells, index, rule))
    }
}

// The failure is true of its cell, and every cell before that has a good list.
pub spec fn is_first_failure<Cell: Owned + Copy + Equal>(
  failure: BadWeights,
  layout: Layout<Cell>,
  cells: [Cell],
  rule: StoredChance<Cell>,
) -> Bool {
  require cells.size == layout.width * layout.height

  index = failure.y * layout.width + failure.x
  layout.contains(failure.x, failure.y)
    and 0 <= index < cells.size
    and not is_sound(chances_at(layout, cells, index, rule))
    and has_problem(chances_at(layout, cells, index, rule), failure.problem)
    and every earlier in 0..index { is_sound(chances_at(layout, cells, earlier, rule)) }
}
