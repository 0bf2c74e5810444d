// Why a step may skip the sleepers, which are the cells that aren't awake. This has only
// definitions and lemmas, so none of it is compiled.

import ./cell_sets { CellSet }
import ./chances { only_gives }
import ./layouts { Layout }
import ./rules { AnyRule, chances_at, outcome }

// The rule would leave this cell of the grid as it is. Under a rule of chance, no luck could change
// it, or make a step fail there.
pub spec fn is_quiet<Cell: Owned + Copy + Equal>(
  layout: Layout<Cell>,
  cells: [Cell],
  index: Int,
  rule: AnyRule<Cell>,
) -> Bool {
  require 0 <= index < cells.size == layout.width * layout.height

  match rule {
    :plain(plain) => outcome(layout, cells, index, plain) == cells[index]
    :chance(chance) => only_gives(chances_at(layout, cells, index, chance), cells[index])
  }
}

pub spec fn sleepers_are_quiet<Cell: Owned + Copy + Equal>(
  layout: Layout<Cell>,
  cells: [Cell],
  awake: CellSet,
  rule: AnyRule<Cell>,
) -> Bool {
  require cells.size == layout.width * layout.height

  every index in 0..cells.size { awake.has(index) or is_quiet(layout, cells, index, rule) }
}

// The cell is awake, and so is every cell that reads it.
pub spec fn is_woken<Cell: Owned + Copy>(layout: Layout<Cell>, index: Int, awake: CellSet) -> Bool {
  awake.has(index) and every reader in 0..layout.width * layout.height {
    if layout.reads(reader, index) { awake.has(reader) }
  }
}

// This is why skipping is safe: a cell that's still asleep would get the answer that it got before.
pub proof fn sleepers_stay_quiet<Cell: Owned + Copy + Equal>(
  layout: Layout<Cell>,
  before: [Cell],
  after: [Cell],
  awake: CellSet,
  rule: AnyRule<Cell>,
) {
  require before.size == after.size == layout.width * layout.height
  require sleepers_are_quiet(layout, before, awake, rule)
  require every index in 0..before.size {
    identical(before[index], after[index]) or is_woken(layout, index, awake)
  }

  claim sleepers_are_quiet(layout, after, awake, rule)

  // If any of its neighbors had changed, that would have woken it.
  prove every reader in 0..before.size {
    awake.has(reader)
      or identical(layout.neighbors(before, reader), layout.neighbors(after, reader))
  }
}

// And it's safe after a new edge, since a cell that's still asleep never looks outside.
pub proof fn sleepers_ignore_the_edge<Cell: Owned + Copy + Equal>(
  before: Layout<Cell>,
  after: Layout<Cell>,
  cells: [Cell],
  awake: CellSet,
  rule: AnyRule<Cell>,
) {
  require identical(after, Layout { ..before, edge: after.edge })
  require cells.size == before.width * before.height
  require sleepers_are_quiet(before, cells, awake, rule)
  require every index in 0..cells.size { awake.has(index) or not after.looks_outside(index) }

  claim sleepers_are_quiet(after, cells, awake, rule)
}
