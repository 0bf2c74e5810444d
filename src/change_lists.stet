// A cell's change, and the definitions of what makes a list of changes right.

import ./layouts { Layout }

pub data Change<Cell> { x: Int, y: Int, before: Cell, after: Cell }

// The list has each cell whose next state differs, once and in reading order, and nothing else.
pub spec fn lists_changes<Cell: Owned + Copy + Equal>(
  changes: [Change<Cell>],
  layout: Layout<Cell>,
  cells: [Cell],
  next: fn(Int) -> Cell,
) -> Bool {
  in_reading_order(changes, layout)
    and (every change in changes { is_true_change(change, layout, cells, next) })
    and every index in 0..cells.size {
      next(index) == cells[index] or mentions(changes, layout, index)
    }
}

pub spec fn is_true_change<Cell: Owned + Copy + Equal>(
  change: Change<Cell>,
  layout: Layout<Cell>,
  cells: [Cell],
  next: fn(Int) -> Cell,
) -> Bool {
  index = change.index_in(layout)
  layout.contains(change.x, change.y)
    and 0 <= index < cells.size
    and identical(change.before, cells[index])
    and identical(change.after, next(index))
    and change.after != change.before
}

// The second grid is the first with these changes made, and no others.
pub spec fn are_made<Cell: Owned + Copy>(
  changes: [Change<Cell>],
  layout: Layout<Cell>,
  before: [Cell],
  after: [Cell],
) -> Bool {
  after.size == before.size
    and (not in_reading_order(changes, layout) or every change in changes {
      identical(after.get(change.index_in(layout)), some(change.after))
    })
    and every index in 0..after.size {
      mentions(changes, layout, index) or identical(after[index], before[index])
    }
}

pub spec fn in_reading_order<Cell: Owned + Copy>(
  changes: [Change<Cell>],
  layout: Layout<Cell>,
) -> Bool {
  every j in 0..changes.size {
    every i in 0..j { changes[i].index_in(layout) < changes[j].index_in(layout) }
  }
}

pub spec fn mentions<Cell: Owned + Copy>(
  changes: [Change<Cell>],
  layout: Layout<Cell>,
  index: Int,
) -> Bool {
  any change in changes { change.index_in(layout) == index }
}

// The cell is one of those that changed, or reads one.
pub spec fn is_near_a_change<Cell: Owned + Copy>(
  changes: [Change<Cell>],
  layout: Layout<Cell>,
  index: Int,
) -> Bool {
  any change in changes { layout.is_affected(index, change.index_in(layout)) }
}

pub spec fn Change.index_in<Cell: Owned + Copy>(self, layout: Layout<Cell>) -> Int {
  @y * layout.width + @x
}
