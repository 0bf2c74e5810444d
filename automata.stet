// Cellular automata for any cell type, on square or hexagonal grids.

pub module

// Keep `proved require` out of this package. A user's release would have to prove it again for
// their own rule, and that fails for any rule that might panic. Use a claim with a condition.

import ./src/cell_sets { CellSet, is_ascending }
import ./src/layouts
import ./src/neighborhoods
import ./src/repeats { RepeatFinder, has_repeat }
import ./src/wirings { Wiring }

pub type Tiling = neighborhoods.Tiling
pub type Distance = neighborhoods.Distance
pub type Offset = neighborhoods.Offset
pub type Radius = neighborhoods.Radius
pub type Neighborhood = neighborhoods.Neighborhood
pub type Side = layouts.Side
pub type Source<Cell> = layouts.Source<Cell>
pub type Edge<Cell> = layouts.Edge<Cell>
pub type Layout<Cell: Owned + Copy> = layouts.Layout<Cell>
pub type LayoutError = layouts.LayoutError

// Returns a cell's next state, given its state and its neighbors' in the neighborhood's order.
// It's a stored function and not a closure, so it's pure, and a step can tell whether it's the rule
// that the last step had. To give one a setting, store that with it, as in `diffuse(_, _, rate)`.
pub type Rule<Cell> = fn(Cell, [Cell]) -> Cell

pub data Change<Cell> { x: Int, y: Int, before: Cell, after: Cell }

// Where the grid is heading, if it's left to the same rule with no edits.
pub type Status =
  // The step changed something, and no repeat has been found so far.
  | changing
  // The step changed nothing.
  | frozen
  // The grid goes through a cycle of this many generations, which is at least 2.
  | repeating(Int)

// What a step did.
pub data Report<Cell> {
  // In reading order.
  changes: List<Change<Cell>>,
  // How many cells the rule was run on.
  visited: Size,
  status: Status,
}

pub data OutsideGrid { x: Int, y: Int }

OutsideGrid is Shown {
  fn text(self) -> Text { "({@x}, {@y}) is outside the grid" }
}

pub type Automaton<Cell: Owned + Copy + Equal> {
  wiring: Wiring<Cell>,
  // The whole grid, in reading order.
  pub readonly cells: List<Cell>,
  // How many steps have been taken.
  pub readonly generation: Int = 0,
  last_rule: Rule<Cell>? = none,
  // The cells that `last_rule` might change. It would leave every other cell as it is.
  awake: CellSet,
  repeats: RepeatFinder<Cell>,
}
  claim @cells.size == @wiring.layout.width * @wiring.layout.height
  claim if @last_rule is some(rule) { sleepers_are_quiet(@wiring.layout, @cells, @awake, rule) }
  claim @repeats.follows(@cells) and identical(@repeats.history.last(), some(@cells))

// Returns a grid whose cells are all the same.
pub fn Automaton.new(take layout: Layout<Cell>, cell: Cell) -> Automaton<Cell> fails LayoutError {
  Automaton.filled_by(layout, (_, _) => cell)
}

// Returns a grid whose cells come from calling `cell_at` with each x and y, in reading order.
pub fn Automaton.filled_by(
  take layout: Layout<Cell>,
  cell_at: fn(Int, Int) -> Cell,
) -> Automaton<Cell> fails LayoutError {
  wiring = Wiring(layout)
  cells = List.filled_by(layout.cell_count(), index => {
    (x, y) = layout.position_of(index)
    cell_at(x, y)
  })

  Automaton { awake: CellSet(cells.size), repeats: RepeatFinder(cells), wiring, cells }
}

pub fn Automaton.layout(self) -> read Layout<Cell> { @wiring.layout }

// Returns none for a place outside the grid, whatever the edge shows there.
pub fn Automaton.get(self, x: Int, y: Int) -> read Cell? {
  if @layout().contains(x, y) { @cells[@layout().index_of(x, y)] } else { none }
}

// Replaces a cell between steps. Setting it to a value that's equal to its own does nothing.
pub fn Automaton.set(edit self, x: Int, y: Int, take cell: Cell) fails OutsideGrid {
  claim fails == not @layout().contains(x, y)
  claim every index, before in old @cells {
    is_replaced = succeeds and index == y * @layout().width + x and old cell != before
    identical(@cells[index], if is_replaced { old cell } else { before })
  }

  claim identical(@cells, old @cells) or identical(@repeats.history, [@cells])

  if not @layout().contains(x, y) { fail OutsideGrid { x, y } }
  index = @layout().index_of(x, y)
  if cell == @cells[index] { return }
  @repeats.write(edit @cells, index, cell)
  @wiring.wake(index, edit @awake)
  @repeats.restart(@cells)
  proof if @last_rule is some(rule) {
    sleepers_stay_quiet(@wiring.layout, old @cells, @cells, @awake, rule)
  }
}

// Advances every cell by one generation, all at once. A cell whose next state is equal to its
// current one keeps the current one, and likewise a rule that's equal to the last one.
pub fn Automaton.step(edit self, take rule: Rule<Cell>) -> ignorable Report<Cell> {
  spec used = if old @last_rule is some(last) and last == old rule { last } else { old rule }

  // Every cell, skipped or not, ends up as the rule says from the previous generation alone.
  claim every index, before in old @cells {
    after = outcome(@layout(), old @cells, index, used)
    identical(@cells[index], if after != before { after } else { before })
  }

  claim lists_changes(result.changes, @layout(), old @cells, used)
  claim (result.status is :frozen) == result.changes.is_empty()
  claim identical(@layout(), (old self).layout()) and @generation == old @generation + 1

  // A repeat is between two grids that this rule made one from the other, with no edits.
  claim if result.status is :repeating(steps) { has_repeat(@repeats.history, steps) }
  claim identical(
    @repeats.history,
    (if old @last_rule == old rule { old @repeats.history } else { [old @cells] }) + [@cells],
  )

  // The last rule is taken out until the step is done, so that if this one panics and the program
  // goes on, the next step visits every cell.
  var in_force = rule, due = @awake.drain()
  if @last_rule.take() is some(last) and last == in_force {
    in_force = last
  } else {
    // An area that was quiet under one rule needn't be under another.
    due = List.filled_by(@cells.size, index => index)
    @repeats.restart(@cells)
  }

  // Nothing is written until every cell has been read.
  changes = changes_among(due, @wiring, @cells, in_force)
  apply(changes, @wiring, edit @cells, edit @awake, edit @repeats)
  proof sleepers_stay_quiet(@wiring.layout, old @cells, @cells, @awake, in_force)
  @last_rule = in_force
  @generation += 1
  @repeats.note_step(@cells)
  Report { status: status_of(changes.size, @repeats.period), changes, visited: due.size }
}

fn status_of(change_count: Size, period: Int?) -> Status {
  if change_count == 0 { return :frozen }
  if period is some(steps) { :repeating(steps) } else { :changing }
}

fn changes_among<Cell: Owned + Copy + Equal>(
  due: [Size],
  wiring: Wiring<Cell>,
  cells: [Cell],
  rule: Rule<Cell>,
) -> List<Change<Cell>> {
  spec layout = wiring.layout
  require cells.size == wiring.layout.cell_count()
  claim if is_ascending(due)
      and every index in 0..cells.size { due.has(index) or is_quiet(layout, cells, index, rule) } {
    lists_changes(result, layout, cells, rule)
  }

  var changes = List<Change<Cell>>(), neighbors = List<Cell>()
  for done, index in due {
    invariant every change in changes { is_true_change(change, layout, cells, rule) }
    invariant if is_ascending(due) {
      in_reading_order(changes, layout)
        and every change in changes { done > 0 and change.index_in(layout) <= due[done - 1] }
    }

    invariant every seen in due[..done] {
      seen < cells.size and (is_quiet(layout, cells, seen, rule) or mentions(changes, layout, seen))
    }

    wiring.gather(cells, index, edit neighbors)
    before = cells[index]
    after = rule(before, neighbors)
    if after != before {
      (x, y) = wiring.layout.position_of(index)
      changes.push(Change { x, y, before, after })
    }
  }

  changes
}

fn apply<Cell: Owned + Copy + Equal>(
  changes: [Change<Cell>],
  wiring: Wiring<Cell>,
  edit cells: List<Cell>,
  edit awake: CellSet,
  edit repeats: RepeatFinder<Cell>,
) {
  spec layout = wiring.layout
  require cells.size == wiring.layout.cell_count()
  claim if (old repeats).follows(old cells) { repeats.follows(cells) }
  claim identical(repeats.history, old repeats.history)
  claim cells.size == old cells.size
  claim every change in changes { is_woken(layout, change.index_in(layout), awake) }
  claim if in_reading_order(changes, layout) {
    every change in changes {
      identical(cells.get(change.index_in(layout)), some(change.after))
    }
  }

  claim every index in 0..cells.size {
    mentions(changes, layout, index) or identical(cells[index], old cells[index])
  }

  for done, change in changes {
    invariant if (old repeats).follows(old cells) { repeats.follows(cells) }
    invariant identical(repeats.history, old repeats.history)
    invariant cells.size == old cells.size
    invariant if in_reading_order(changes, layout) {
      every made in changes[..done] {
        identical(cells.get(made.index_in(layout)), some(made.after))
      }
    }

    invariant every made in changes[..done] { is_woken(layout, made.index_in(layout), awake) }
    invariant every index in 0..cells.size {
      mentions(changes, layout, index) or identical(cells[index], old cells[index])
    }

    index = wiring.layout.index_of(change.x, change.y)
    repeats.write(edit cells, index, change.after)
    wiring.wake(index, edit awake)
  }
}

// The claims above are written in terms of these definitions, which are never compiled.

// What the rule makes of one cell of a grid.
spec fn outcome<Cell: Owned + Copy + Equal>(
  layout: Layout<Cell>,
  cells: [Cell],
  index: Int,
  rule: Rule<Cell>,
) -> Cell {
  require 0 <= index < cells.size == layout.width * layout.height

  rule(cells[index], layout.neighbors(cells, index))
}

spec fn is_quiet<Cell: Owned + Copy + Equal>(
  layout: Layout<Cell>,
  cells: [Cell],
  index: Int,
  rule: Rule<Cell>,
) -> Bool {
  require 0 <= index < cells.size == layout.width * layout.height

  outcome(layout, cells, index, rule) == cells[index]
}

spec fn sleepers_are_quiet<Cell: Owned + Copy + Equal>(
  layout: Layout<Cell>,
  cells: [Cell],
  awake: CellSet,
  rule: Rule<Cell>,
) -> Bool {
  require cells.size == layout.width * layout.height

  every index in 0..cells.size { awake.has(index) or is_quiet(layout, cells, index, rule) }
}

// The list has each cell that the rule changes, once and in reading order, and nothing else.
spec fn lists_changes<Cell: Owned + Copy + Equal>(
  changes: [Change<Cell>],
  layout: Layout<Cell>,
  cells: [Cell],
  rule: Rule<Cell>,
) -> Bool {
  require cells.size == layout.width * layout.height

  in_reading_order(changes, layout)
    and (every change in changes { is_true_change(change, layout, cells, rule) })
    and every index in 0..cells.size {
      is_quiet(layout, cells, index, rule) or mentions(changes, layout, index)
    }
}

spec fn is_true_change<Cell: Owned + Copy + Equal>(
  change: Change<Cell>,
  layout: Layout<Cell>,
  cells: [Cell],
  rule: Rule<Cell>,
) -> Bool {
  require cells.size == layout.width * layout.height

  index = change.index_in(layout)
  layout.contains(change.x, change.y)
    and 0 <= index < cells.size
    and identical(change.before, cells[index])
    and identical(change.after, outcome(layout, cells, index, rule))
    and change.after != change.before
}

spec fn in_reading_order<Cell: Owned + Copy>(
  changes: [Change<Cell>],
  layout: Layout<Cell>,
) -> Bool {
  every j in 0..changes.size {
    every i in 0..j { changes[i].index_in(layout) < changes[j].index_in(layout) }
  }
}

spec fn mentions<Cell: Owned + Copy>(
  changes: [Change<Cell>],
  layout: Layout<Cell>,
  index: Int,
) -> Bool {
  any change in changes { change.index_in(layout) == index }
}

spec fn Change.index_in<Cell: Owned + Copy>(self, layout: Layout<Cell>) -> Int {
  @y * layout.width + @x
}

spec fn is_woken<Cell: Owned + Copy>(layout: Layout<Cell>, index: Int, awake: CellSet) -> Bool {
  awake.has(index) and every reader in 0..layout.width * layout.height {
    if layout.reads(reader, index) { awake.has(reader) }
  }
}

// This is why skipping is safe. A cell that's still asleep sees just what it saw before.
proof fn sleepers_stay_quiet<Cell: Owned + Copy + Equal>(
  layout: Layout<Cell>,
  before: [Cell],
  after: [Cell],
  awake: CellSet,
  rule: Rule<Cell>,
) {
  require before.size == after.size == layout.width * layout.height
  require sleepers_are_quiet(layout, before, awake, rule)
  require every index in 0..before.size {
    identical(before[index], after[index]) or is_woken(layout, index, awake)
  }

  claim sleepers_are_quiet(layout, after, awake, rule)

  prove every reader in 0..before.size {
    awake.has(reader)
      or identical(layout.neighbors(before, reader), layout.neighbors(after, reader))
  }
}
