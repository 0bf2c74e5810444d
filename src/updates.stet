// The two halves of a step: working out the changes from one generation, and then making them.

import ./cell_sets { CellSet, is_ascending }
import ./chances { BadWeights, Luck, has_rivals, is_sound, pick }
import ./change_lists {
  Change, are_made, in_reading_order, is_near_a_change, is_true_change, lists_changes, mentions,
}
import ./repeats { RepeatFinder }
import ./rules { StoredChance, StoredPlain, chance_outcome, chances_at, is_first_failure, outcome }
import ./sleepers { is_quiet, is_woken }
import ./wirings { Wiring }

// Runs a plain rule on each cell that's due, and returns what it would change.
pub fn changes_among<Cell: Owned + Copy + Equal>(
  due: [Size],
  wiring: Wiring<Cell>,
  cells: [Cell],
  rule: StoredPlain<Cell>,
) -> List<Change<Cell>> {
  spec layout = wiring.layout
  require cells.size == wiring.layout.cell_count()
  claim if wiring.is_valid() and is_ascending(due) and every index in 0..cells.size {
    due.has(index) or is_quiet(layout, cells, index, :plain(rule))
  } {
    lists_changes(result, layout, cells, at => outcome(layout, cells, at, rule))
  }

  var changes = List<Change<Cell>>(), neighbors = List<Cell>()
  for done, index in due {
    invariant if wiring.is_valid() {
      every change in changes {
        is_true_change(change, layout, cells, at => outcome(layout, cells, at, rule))
      }
    }

    invariant if is_ascending(due) {
      in_reading_order(changes, layout)
        and every change in changes { done > 0 and change.index_in(layout) <= due[done - 1] }
    }

    invariant if wiring.is_valid() {
      every seen in due[..done] {
        seen < cells.size
          and (outcome(layout, cells, seen, rule) == cells[seen] or mentions(changes, layout, seen))
      }
    }

    wiring.gather(cells, index, edit neighbors)
    before = cells[index]
    after = rule.answer(before, neighbors) else panic("the rule has returned")
    if after != before {
      (x, y) = wiring.layout.position_of(index)
      changes.push(Change { x, y, before, after })
    }
  }

  changes
}

// What a step would change, and the indexes of the cells that it left to luck.
pub data Update<Cell> { changes: List<Change<Cell>>, uncertain: List<Size> }

// Runs a rule of chance on each cell that's due, and chooses from its list.
pub fn draw_among<Cell: Owned + Copy + Equal>(
  due: [Size],
  wiring: Wiring<Cell>,
  cells: [Cell],
  rule: StoredChance<Cell>,
  luck: Luck,
) -> Update<Cell> fails BadWeights {
  spec layout = wiring.layout
  require cells.size == wiring.layout.cell_count()
  spec skips_safely = wiring.is_valid() and is_ascending(due) and every index in 0..cells.size {
    due.has(index) or is_quiet(layout, cells, index, :chance(rule))
  }

  claim if skips_safely and fails BadWeights(failure) {
    is_first_failure(failure, layout, cells, rule)
  }

  claim if skips_safely and succeeds {
    lists_changes(
      result.changes,
      layout,
      cells,
      at => chance_outcome(layout, cells, at, rule, luck),
    )
  }

  claim if skips_safely and succeeds {
    every index in 0..cells.size {
      possible = chances_at(layout, cells, index, rule)
      is_sound(possible) and result.uncertain.has(index) == has_rivals(possible)
    }
  }

  claim if skips_safely and succeeds {
    every index in 0..cells.size {
      result.uncertain.has(index)
        or mentions(result.changes, layout, index)
        or is_quiet(layout, cells, index, :chance(rule))
    }
  }

  claim if skips_safely and succeeds {
    is_ascending(result.uncertain) and every index in result.uncertain { index < cells.size }
  }

  var changes = List<Change<Cell>>(), uncertain = List<Size>(), neighbors = List<Cell>()
  for done, index in due {
    invariant if skips_safely {
      every change in changes {
        is_true_change(change, layout, cells, at => chance_outcome(layout, cells, at, rule, luck))
      }
    }

    invariant if skips_safely {
      in_reading_order(changes, layout)
        and every change in changes { done > 0 and change.index_in(layout) <= due[done - 1] }
    }

    invariant if skips_safely {
      is_ascending(uncertain) and every seen in uncertain {
        done > 0
          and seen <= due[done - 1]
          and seen < cells.size
          and has_rivals(chances_at(layout, cells, seen, rule))
      }
    }

    invariant if skips_safely {
      every seen in due[..done] {
        seen < cells.size
          and is_sound(chances_at(layout, cells, seen, rule))
          and (uncertain.has(seen) or not has_rivals(chances_at(layout, cells, seen, rule)))
          and (chance_outcome(layout, cells, seen, rule, luck) == cells[seen]
            or mentions(changes, layout, seen))
          and (uncertain.has(seen)
            or mentions(changes, layout, seen)
            or is_quiet(layout, cells, seen, :chance(rule)))
      }
    }

    wiring.gather(cells, index, edit neighbors)
    before = cells[index]
    possible = rule.answer(before, neighbors) else panic("the rule has returned")
    (x, y) = wiring.layout.position_of(index)
    picked = pick(possible, luck, x, y)
    if picked.is_uncertain { uncertain.push(index) }
    after = possible[picked.at].0
    if after != before { changes.push(Change { x, y, before, after }) }
  }

  Update { changes, uncertain }
}

// Makes the changes, and wakes the cells that the next step has to visit because of them.
pub fn apply<Cell: Owned + Copy + Equal>(
  changes: [Change<Cell>],
  wiring: Wiring<Cell>,
  edit cells: List<Cell>,
  edit awake: CellSet,
  edit repeats: RepeatFinder<Cell>,
) {
  spec layout = wiring.layout
  require cells.size == wiring.layout.cell_count()
  claim if (old repeats).follows(old cells) { repeats.follows(cells) }
  claim identical(repeats.history, old repeats.history)
  claim are_made(changes, layout, old cells, cells)
  claim every index: Int {
    if (old awake).has(index) { awake.has(index) }
  }

  claim if wiring.is_valid() {
    every change in changes { is_woken(layout, change.index_in(layout), awake) }
  }

  claim every index: Int {
    if wiring.is_valid() and awake.has(index) {
      (old awake).has(index) or is_near_a_change(changes, layout, index)
    }
  }

  for done, change in changes {
    invariant if wiring.is_valid() {
      every made in changes[..done] { is_woken(layout, made.index_in(layout), awake) }
    }

    index = wiring.layout.index_of(change.x, change.y)
    repeats.write(edit cells, index, change.after)
    wiring.wake(index, edit awake)
  }
}
