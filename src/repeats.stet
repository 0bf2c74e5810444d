// Notices when a grid comes back to an earlier state, by comparing it with two saved copies. A cell
// type needs no hash for that, and a long run needs no more memory than a short one.

import ./marks { Marks, block_size }

// The longest period that's found promptly.
const short_period = 32

// This is Brent's method: `distant` is kept twice as long each time, so it ends up inside any cycle
// and outlasts it. That alone would be as slow to notice a blinker as the run has been long, so
// `recent` is retaken at a steady pace.
pub type RepeatFinder<Cell: Owned + Copy + Equal> {
  recent: Snapshot<Cell>,
  distant: Snapshot<Cell>,
  distant_lifetime: Int = 2 * short_period,
  pub readonly period: Int? = none,
  // Every grid since the last restart, with the latest one last.
  pub readonly history: ProofOnly<List<Grid<Cell>>>,
}

// A proof's own lists and texts have no limit on their size. Inside a record they have code's,
// which a user's release has to know if its cells are lists or texts.
pub data Grid<Cell> { cells: List<Cell> }

pub fn RepeatFinder.new(cells: [Cell]) -> RepeatFinder<Cell> {
  claim result.follows(cells) and identical(result.history, [Grid { cells }])

  RepeatFinder {
    recent: Snapshot(cells),
    distant: Snapshot(cells),
    history: proof_only([Grid { cells }]),
  }
}

// Replaces a cell of the grid. Every write has to go through here.
pub fn RepeatFinder.write(edit self, edit cells: List<Cell>, index: Size, take cell: Cell) {
  claim if (old self).follows(old cells) { @follows(cells) }
  claim identical(@history, old @history)
  claim cells.size == old cells.size and every at in 0..cells.size {
    identical(cells[at], if at == index { old cell } else { old cells[at] })
  }

  @recent.note_write(cells, index, cell)
  @distant.note_write(cells, index, cell)
  cells[index] = cell
}

// Forgets the past, which says nothing about the future after an edit, a new rule or a new edge.
pub fn RepeatFinder.restart(edit self, cells: [Cell]) {
  claim if (old self).follows(cells) { @follows(cells) }
  claim identical(@history, [Grid { cells }]) and @period is none

  @recent.retake(cells)
  @distant.retake(cells)
  @distant_lifetime = 2 * short_period
  @period = none
  @history = proof_only([Grid { cells }])
}

// Looks at the grid that a step has made. A period that's been found stands until a restart.
pub fn RepeatFinder.note_step(edit self, cells: [Cell], is_frozen: Bool) {
  spec is_as_told =
    not is_frozen or (old @history.last() is some(last) and are_equal(last.cells, cells))
  claim if (old self).follows(cells) and is_as_told { @follows(cells) }
  claim identical(@history, old @history + [Grid { cells }])
  claim if (old self).follows(cells) and @period is none { has_no_overdue_cycle(@history) }

  @history = proof_only(@history + [Grid { cells }])
  @recent.age += 1
  @distant.age += 1

  // A frozen grid needs no comparison, which would cost a whole grid's time after every edit.
  if @period is none {
    @period = if is_frozen {
      1
    } else {
      @recent.age_if_equal(cells) else @distant.age_if_equal(cells)
    }
  }

  if @recent.age == short_period { @recent.retake(cells) }
  if @distant.age == @distant_lifetime {
    @distant.retake(cells)
    @distant_lifetime *= 2
  }
}

// The grid from `age` steps ago. It saves a cell just before that's first written, and shares the
// rest with the grid, so that neither ruling out a match nor retaking it has to visit any cells.
type Snapshot<Cell: Owned + Copy + Equal> {
  age: Int = 0,
  written: Marks,
  // Only the cells that have been written mean anything here.
  saved: List<Cell>,
  // How many of those differ from the grid's.
  differing_count: Size = 0,
  cells: ProofOnly<List<Cell>>,
}

fn Snapshot.new(cells: [Cell]) -> Snapshot<Cell> {
  Snapshot { written: Marks(cells.size), saved: cells, cells: proof_only(cells) }
}

// Call this before the grid's cell is replaced.
fn Snapshot.note_write(edit self, cells: [Cell], index: Size, cell: Cell) {
  claim identical(@cells, old @cells) and @age == old @age
  claim if (old self).follows(cells) { @follows(cells.with_item_at(index, cell)) }

  if @written.has(index) {
    @differing_count -= Int(@saved[index] != cells[index])
  } else {
    @written.add(index)
    @saved[index] = cells[index]
  }

  @differing_count += Int(@saved[index] != cell)
  proof if (old self).follows(cells) {
    before = (old self).differences(cells)
    differs = @cells[index] != cell
    prove @differences(cells.with_item_at(index, cell)) == before.with_item_at(index, differs)
  }
}

fn Snapshot.retake(edit self, cells: [Cell]) {
  claim if (old self).follows(cells) { @follows(cells) }
  claim identical(@cells, cells) and @age == 0

  @written.clear()
  @differing_count = 0
  @age = 0
  @cells = proof_only(cells)
}

// The count only saves time. It's the comparison of the whole grids that decides.
fn Snapshot.age_if_equal(self, cells: [Cell]) -> Int? {
  claim if @follows(cells) {
    result == if are_equal(@cells, cells) { some(@age) } else { none }
  }

  if @differing_count > 0 { return none }
  for at in 0..cells.size.ceil_div(block_size) {
    // The blocks so far are equal. Without this, the proof needs a long search.
    invariant if @follows(cells) {
      every index in 0..min(at * block_size, cells.size) { @cells[index] == cells[index] }
    }

    if not @is_block_equal(cells, at) { return none }
  }

  @age
}

fn Snapshot.is_block_equal(self, cells: [Cell], at: Size) -> Bool {
  claim if @follows(cells) {
    result == every index in at * block_size..min((at + 1) * block_size, cells.size) {
      @cells[index] == cells[index]
    }
  }

  (start, end) = (at * block_size, min((at + 1) * block_size, cells.size))

  // A shared cell is compared too, since a NaN doesn't equal itself.
  if not @written.has_any_in_block(at) { return cells[start..end] == cells[start..end] }
  for index in start..end {
    earlier = if @written.has(index) { @saved[index] } else { cells[index] }
    if earlier != cells[index] { return false }
  }

  true
}

// The claims here and in automata.stet are written in terms of these definitions.

// Two whole grids that are this many steps apart are equal, and none between them equals the first.
pub spec fn has_repeat<Cell: Owned + Copy + Equal>(history: [Grid<Cell>], steps: Int) -> Bool {
  steps > 0 and any later in steps..history.size {
    are_equal(history[later - steps].cells, history[later].cells)
      and is_unmatched(history, later - steps, later)
  }
}

// No cycle has gone on for so long that the README says it's been reported. The numbers are the
// README's, and deliberately not `short_period`.
pub spec fn has_no_overdue_cycle<Cell: Owned + Copy + Equal>(history: [Grid<Cell>]) -> Bool {
  every start: Size {
    every period: Size {
      first_repeat = start + period
      deadline = if period <= 32 { first_repeat + 31 } else { 3 * first_repeat }
      if cycles(history, start, period) { history.size - 1 < deadline }
    }
  }
}

// From `start` on, each grid has come back after `period` steps, as far as the history goes.
spec fn cycles<Cell: Owned + Copy + Equal>(
  history: [Grid<Cell>],
  start: Size,
  period: Size,
) -> Bool {
  period > 0 and every later in start + period..history.size {
    are_equal(history[later - period].cells, history[later].cells)
  }
}

// The grid at `first` doesn't come back before `end`.
spec fn is_unmatched<Cell: Owned + Copy + Equal>(
  history: [Grid<Cell>],
  first: Int,
  end: Int,
) -> Bool {
  require 0 <= first < end <= history.size

  every later in first + 1..end { not are_equal(history[first].cells, history[later].cells) }
}

spec fn are_equal<Cell: Owned + Copy + Equal>(earlier: [Cell], later: [Cell]) -> Bool {
  earlier.size == later.size and every index, cell in earlier { cell == later[index] }
}

// The finder has been told of every write that led to this grid, and all that it holds is true of
// its history.
pub spec fn RepeatFinder.follows(self, cells: [Cell]) -> Bool {
  @recent.follows(cells) and @distant.follows(cells) and @fits_history()
}

// Until a period is found, neither snapshot has matched, and nor did the one that each replaced.
spec fn RepeatFinder.fits_history(self) -> Bool {
  recent_at = @history.size - 1 - @recent.age
  distant_at = @history.size - 1 - @distant.age
  @recent.is_from(@history)
    and @distant.is_from(@history)
    and @recent.age < short_period
    and @distant.age < @distant_lifetime
    and @distant_lifetime == distant_at + 2 * short_period
    and if @period is some(steps) {
      has_repeat(@history, steps)
    } else {
      is_unmatched(@history, recent_at, @history.size)
        and is_unmatched(@history, distant_at, @history.size)
        and rules_out(@history, recent_at - short_period, short_period)
        and rules_out(@history, @distant_lifetime / 2 - 2 * short_period, @distant_lifetime / 2)
    }
}

// No cycle of up to `lifetime` steps had begun by the grid at `taken`. That's what a snapshot has
// shown, once it's been given up without a match.
spec fn rules_out<Cell: Owned + Copy + Equal>(
  history: [Grid<Cell>],
  taken: Int,
  lifetime: Int,
) -> Bool {
  every start: Size {
    every period: Size {
      if start <= taken and period <= lifetime { not cycles(history, start, period) }
    }
  }
}

spec fn Snapshot.follows(self, cells: [Cell]) -> Bool {
  @cells.size == @saved.size == cells.size
    and @differing_count == @differences(cells).count(differs => differs)
    and every index in 0..cells.size {
      identical(@cells[index], if @written.covers(index) { @saved[index] } else { cells[index] })
    }
}

// For each cell, whether it's been written and now differs.
spec fn Snapshot.differences(self, cells: [Cell]) -> [Bool] {
  require @cells.size == cells.size

  range_list(0, cells.size).map(index => @written.covers(index) and @cells[index] != cells[index])
}

spec fn Snapshot.is_from(self, history: [Grid<Cell>]) -> Bool {
  0 <= @age < history.size and identical(@cells, history[history.size - 1 - @age].cells)
}
