// The two halves of a step: working out the changes from one generation, and then making them.

import ./cell_sets { CellSet, is_ascending }
import ./chances {
  BadWeights, Chance, Luck, has_problem, has_rivals, is_sound, only_gives, pick, picked_at,
}
import ./layouts { Layout }
import ./repeats { RepeatFinder }
import ./wirings { Wiring }

pub data Change<Cell> { x: Int, y: Int, before: Cell, after: Cell }

pub type AnyRule<Cell> =
  | plain(fn(Cell, [Cell]) -> Cell)
  | chance(fn(Cell, [Cell]) -> List<Chance<Cell>>)

// Code and definitions alike run a rule only through these two, which return none for a rule of the
// other kind. To a proof, an optional result is also none if the call panics. So the definitions
// hold up in a user's release, where nothing shows that the rule returns.

fn AnyRule.state_for<Cell: Owned>(self, cell: Cell, neighbors: [Cell]) -> Cell? {
  claim if self is :plain(rule) { identical(result, some(rule(cell, neighbors))) }

  if self is :plain(rule) { some(rule(cell, neighbors)) } else { none }
}

fn AnyRule.chances_for<Cell: Owned>(self, cell: Cell, neighbors: [Cell]) -> List<Chance<Cell>>? {
  claim if self is :chance(rule) { identical(result, some(rule(cell, neighbors))) }

  if self is :chance(rule) { some(rule(cell, neighbors)) } else { none }
}

// Runs a plain rule on each cell that's due, and returns what it would change.
pub fn changes_among<Cell: Owned + Copy + Equal>(
  due: [Size],
  wiring: Wiring<Cell>,
  cells: [Cell],
  rule: AnyRule<Cell>,
) -> List<Change<Cell>> {
  spec layout = wiring.layout
  require cells.size == wiring.layout.cell_count()
  claim if wiring.is_valid()
      and is_ascending(due)
      and every index in 0..cells.size { due.has(index) or is_quiet(layout, cells, index, rule) } {
    lists_changes(result, layout, cells, at => outcome(layout, cells, at, rule))
  }

  var changes = List<Change<Cell>>(), neighbors = List<Cell>()
  for done, index in due {
    invariant if wiring.is_valid() {
      every change in changes {
        is_true_change(change, layout, cells, at => outcome(layout, cells, at, rule))
      }
    }

    invariant if is_ascending(due) {
      in_reading_order(changes, layout)
        and every change in changes { done > 0 and change.index_in(layout) <= due[done - 1] }
    }

    invariant if wiring.is_valid() {
      every seen in due[..done] {
        seen < cells.size
          and (is_quiet(layout, cells, seen, rule) or mentions(changes, layout, seen))
      }
    }

    wiring.gather(cells, index, edit neighbors)
    before = cells[index]
    after = rule.state_for(before, neighbors) else panic("the rule is a plain one")
    if after != before {
      (x, y) = wiring.layout.position_of(index)
      changes.push(Change { x, y, before, after })
    }
  }

  changes
}

// What a step would change, and the indexes of the cells that it left to luck.
pub data Update<Cell> { changes: List<Change<Cell>>, uncertain: List<Size> }

// Runs a rule of chance on each cell that's due, and chooses from its list.
pub fn draw_among<Cell: Owned + Copy + Equal>(
  due: [Size],
  wiring: Wiring<Cell>,
  cells: [Cell],
  rule: AnyRule<Cell>,
  luck: Luck,
) -> Update<Cell> fails BadWeights {
  spec layout = wiring.layout
  require cells.size == wiring.layout.cell_count()
  spec skips_safely = wiring.is_valid()
    and is_ascending(due)
    and every index in 0..cells.size { due.has(index) or is_settled(layout, cells, index, rule) }

  claim if skips_safely and fails BadWeights(failure) {
    is_first_failure(failure, layout, cells, rule)
  }

  claim if skips_safely and succeeds {
    lists_changes(
      result.changes,
      layout,
      cells,
      at => chance_outcome(layout, cells, at, rule, luck),
    )
  }

  claim if skips_safely and succeeds {
    every index in 0..cells.size {
      possible = chances_at(layout, cells, index, rule)
      is_sound(possible) and result.uncertain.has(index) == has_rivals(possible)
    }
  }

  claim if skips_safely and succeeds {
    every index in 0..cells.size {
      result.uncertain.has(index)
        or mentions(result.changes, layout, index)
        or is_settled(layout, cells, index, rule)
    }
  }

  claim if skips_safely and succeeds {
    is_ascending(result.uncertain) and every index in result.uncertain { index < cells.size }
  }

  var changes = List<Change<Cell>>(), uncertain = List<Size>(), neighbors = List<Cell>()
  for done, index in due {
    invariant if skips_safely {
      every change in changes {
        is_true_change(change, layout, cells, at => chance_outcome(layout, cells, at, rule, luck))
      }
    }

    invariant if skips_safely {
      in_reading_order(changes, layout)
        and every change in changes { done > 0 and change.index_in(layout) <= due[done - 1] }
    }

    invariant if skips_safely {
      is_ascending(uncertain) and every seen in uncertain {
        done > 0
          and seen <= due[done - 1]
          and seen < cells.size
          and has_rivals(chances_at(layout, cells, seen, rule))
      }
    }

    invariant if skips_safely {
      every seen in due[..done] {
        seen < cells.size
          and is_sound(chances_at(layout, cells, seen, rule))
          and (uncertain.has(seen) or not has_rivals(chances_at(layout, cells, seen, rule)))
          and (chance_outcome(layout, cells, seen, rule, luck) == cells[seen]
            or mentions(changes, layout, seen))
          and (uncertain.has(seen)
            or mentions(changes, layout, seen)
            or is_settled(layout, cells, seen, rule))
      }
    }

    wiring.gather(cells, index, edit neighbors)
    before = cells[index]
    possible = rule.chances_for(before, neighbors) else panic("the rule is one of chance")
    (x, y) = wiring.layout.position_of(index)
    picked = pick(possible, luck, x, y)
    if picked.is_uncertain { uncertain.push(index) }
    after = possible[picked.at].0
    if after != before { changes.push(Change { x, y, before, after }) }
  }

  Update { changes, uncertain }
}

// Makes the changes, and wakes the cells that the next step has to visit because of them.
pub fn apply<Cell: Owned + Copy + Equal>(
  changes: [Change<Cell>],
  wiring: Wiring<Cell>,
  edit cells: List<Cell>,
  edit awake: CellSet,
  edit repeats: RepeatFinder<Cell>,
) {
  spec layout = wiring.layout
  require cells.size == wiring.layout.cell_count()
  claim if (old repeats).follows(old cells) { repeats.follows(cells) }
  claim identical(repeats.history, old repeats.history)
  claim cells.size == old cells.size
  claim every index: Int {
    if (old awake).has(index) { awake.has(index) }
  }

  claim if wiring.is_valid() {
    every change in changes { is_woken(layout, change.index_in(layout), awake) }
  }

  claim every index: Int {
    if wiring.is_valid() and awake.has(index) {
      (old awake).has(index) or is_near_a_change(changes, layout, index)
    }
  }

  claim if in_reading_order(changes, layout) {
    every change in changes {
      identical(cells.get(change.index_in(layout)), some(change.after))
    }
  }

  claim every index in 0..cells.size {
    mentions(changes, layout, index) or identical(cells[index], old cells[index])
  }

  for done, change in changes {
    invariant if wiring.is_valid() {
      every made in changes[..done] { is_woken(layout, made.index_in(layout), awake) }
    }

    index = wiring.layout.index_of(change.x, change.y)
    repeats.write(edit cells, index, change.after)
    wiring.wake(index, edit awake)
  }
}

// The claims here and in automata.stet are written in terms of these definitions, which are never
// compiled.

// What the rule makes of one cell of a grid.
pub spec fn outcome<Cell: Owned + Copy + Equal>(
  layout: Layout<Cell>,
  cells: [Cell],
  index: Int,
  rule: AnyRule<Cell>,
) -> Cell {
  require 0 <= index < cells.size == layout.width * layout.height

  rule.state_for(cells[index], layout.neighbors(cells, index)) else cells[index]
}

pub spec fn is_quiet<Cell: Owned + Copy + Equal>(
  layout: Layout<Cell>,
  cells: [Cell],
  index: Int,
  rule: AnyRule<Cell>,
) -> Bool {
  require 0 <= index < cells.size == layout.width * layout.height

  outcome(layout, cells, index, rule) == cells[index]
}

// The list that a rule of chance gives one cell of a grid.
pub spec fn chances_at<Cell: Owned + Copy + Equal>(
  layout: Layout<Cell>,
  cells: [Cell],
  index: Int,
  rule: AnyRule<Cell>,
) -> List<Chance<Cell>> {
  require 0 <= index < cells.size == layout.width * layout.height

  rule.chances_for(cells[index], layout.neighbors(cells, index)) else []
}

// What luck makes of one cell of a grid.
pub spec fn chance_outcome<Cell: Owned + Copy + Equal>(
  layout: Layout<Cell>,
  cells: [Cell],
  index: Int,
  rule: AnyRule<Cell>,
  luck: Luck,
) -> Cell {
  require 0 <= index < cells.size == layout.width * layout.height

  possible = chances_at(layout, cells, index, rule)
  at = picked_at(possible, luck, index % layout.width, index / layout.width)

  // The fallback is for lists that are refused, since a definition has to cover those too.
  if 0 <= at < possible.size { possible[at].0 } else { cells[index] }
}

// No luck could change the cell, or make a step fail there.
pub spec fn is_settled<Cell: Owned + Copy + Equal>(
  layout: Layout<Cell>,
  cells: [Cell],
  index: Int,
  rule: AnyRule<Cell>,
) -> Bool {
  require 0 <= index < cells.size == layout.width * layout.height

  only_gives(chances_at(layout, cells, index, rule), cells[index])
}

pub spec fn sleepers_are_quiet<Cell: Owned + Copy + Equal>(
  layout: Layout<Cell>,
  cells: [Cell],
  awake: CellSet,
  rule: AnyRule<Cell>,
) -> Bool {
  require cells.size == layout.width * layout.height

  every index in 0..cells.size {
    awake.has(index) or leaves_alone(rule, cells[index], layout.neighbors(cells, index))
  }
}

spec fn leaves_alone<Cell: Owned + Copy + Equal>(
  rule: AnyRule<Cell>,
  cell: Cell,
  neighbors: [Cell],
) -> Bool {
  opaque

  require neighbors.size <= Size.max_items()

  match rule {
    :plain(_) => (rule.state_for(cell, neighbors) else cell) == cell
    :chance(_) => only_gives(rule.chances_for(cell, neighbors) else [], cell)
  }
}

// The list has the index of each uncertain cell once, and nothing else.
pub spec fn lists_uncertain<Cell: Owned + Copy + Equal>(
  indexes: [Size],
  layout: Layout<Cell>,
  cells: [Cell],
  rule: AnyRule<Cell>,
) -> Bool {
  require cells.size == layout.width * layout.height, cells.size <= Size.max_items()

  is_ascending(indexes)
    and (every index in indexes { index < cells.size })
    and every index in 0..cells.size {
      indexes.has(index) == has_rivals(chances_at(layout, cells, index, rule))
    }
}

// The failure is true of its cell, and every cell before that has a good list.
pub spec fn is_first_failure<Cell: Owned + Copy + Equal>(
  failure: BadWeights,
  layout: Layout<Cell>,
  cells: [Cell],
  rule: AnyRule<Cell>,
) -> Bool {
  require cells.size == layout.width * layout.height

  index = failure.y * layout.width + failure.x
  layout.contains(failure.x, failure.y)
    and 0 <= index < cells.size
    and not is_sound(chances_at(layout, cells, index, rule))
    and has_problem(chances_at(layout, cells, index, rule), failure.problem)
    and every earlier in 0..index { is_sound(chances_at(layout, cells, earlier, rule)) }
}

// The list has each cell whose next state differs, once and in reading order, and nothing else.
pub spec fn lists_changes<Cell: Owned + Copy + Equal>(
  changes: [Change<Cell>],
  layout: Layout<Cell>,
  cells: [Cell],
  next: fn(Int) -> Cell,
) -> Bool {
  in_reading_order(changes, layout)
    and (every change in changes { is_true_change(change, layout, cells, next) })
    and every index in 0..cells.size {
      next(index) == cells[index] or mentions(changes, layout, index)
    }
}

spec fn is_true_change<Cell: Owned + Copy + Equal>(
  change: Change<Cell>,
  layout: Layout<Cell>,
  cells: [Cell],
  next: fn(Int) -> Cell,
) -> Bool {
  index = change.index_in(layout)
  layout.contains(change.x, change.y)
    and 0 <= index < cells.size
    and identical(change.before, cells[index])
    and identical(change.after, next(index))
    and change.after != change.before
}

spec fn in_reading_order<Cell: Owned + Copy>(
  changes: [Change<Cell>],
  layout: Layout<Cell>,
) -> Bool {
  every j in 0..changes.size {
    every i in 0..j { changes[i].index_in(layout) < changes[j].index_in(layout) }
  }
}

spec fn mentions<Cell: Owned + Copy>(
  changes: [Change<Cell>],
  layout: Layout<Cell>,
  index: Int,
) -> Bool {
  any change in changes { change.index_in(layout) == index }
}

// The cell is one of those that changed, or reads one.
pub spec fn is_near_a_change<Cell: Owned + Copy>(
  changes: [Change<Cell>],
  layout: Layout<Cell>,
  index: Int,
) -> Bool {
  any change in changes { layout.is_affected(index, change.index_in(layout)) }
}

spec fn Change.index_in<Cell: Owned + Copy>(self, layout: Layout<Cell>) -> Int {
  @y * layout.width + @x
}

spec fn is_woken<Cell: Owned + Copy>(layout: Layout<Cell>, index: Int, awake: CellSet) -> Bool {
  awake.has(index) and every reader in 0..layout.width * layout.height {
    if layout.reads(reader, index) { awake.has(reader) }
  }
}

// This is why skipping is safe: a cell that's still asleep would get the answer that it got before.
pub proof fn sleepers_stay_quiet<Cell: Owned + Copy + Equal>(
  layout: Layout<Cell>,
  before: [Cell],
  after: [Cell],
  awake: CellSet,
  rule: AnyRule<Cell>,
) {
  require before.size == after.size == layout.width * layout.height
  require sleepers_are_quiet(layout, before, awake, rule)
  require every index in 0..before.size {
    identical(before[index], after[index]) or is_woken(layout, index, awake)
  }

  claim sleepers_are_quiet(layout, after, awake, rule)

  // If any of its neighbors had changed, that would have woken it.
  prove every reader in 0..before.size {
    awake.has(reader)
      or identical(layout.neighbors(before, reader), layout.neighbors(after, reader))
  }
}

// And it's safe after a new edge, since a cell that's still asleep never looks outside.
pub proof fn sleepers_ignore_the_edge<Cell: Owned + Copy + Equal>(
  before: Layout<Cell>,
  after: Layout<Cell>,
  cells: [Cell],
  awake: CellSet,
  rule: AnyRule<Cell>,
) {
  require identical(after, Layout { ..before, edge: after.edge })
  require cells.size == before.width * before.height
  require sleepers_are_quiet(before, cells, awake, rule)
  require every index in 0..cells.size { awake.has(index) or not after.looks_outside(index) }

  claim sleepers_are_quiet(after, cells, awake, rule)
}
