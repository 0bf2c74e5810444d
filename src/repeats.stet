// Notices when a grid comes back to an earlier state, by comparing it with two saved copies. A cell
// type needs no hash for that, and a long run needs no more memory than a short one.

import ./cell_sets { CellSet }

// The longest period that's found promptly.
const short_period = 32

// This is Brent's method: `distant` is kept twice as long each time, so it ends up inside any cycle
// and outlasts it. That alone would be as slow to notice a blinker as the run has been long, so
// `recent` is retaken at a steady pace.
pub type RepeatFinder<Cell: Owned + Copy + Equal> {
  recent: Snapshot<Cell>,
  distant: Snapshot<Cell>,
  distant_lifetime: Int = 2 * short_period,
  pub readonly period: Int? = none,
}

pub fn RepeatFinder.new(cells: [Cell]) -> RepeatFinder<Cell> {
  RepeatFinder { recent: Snapshot(cells), distant: Snapshot(cells) }
}

// Has to be told of each cell that's written.
pub fn RepeatFinder.note_write(edit self, index: Size, cell: Cell) {
  @recent.note_write(index, cell)
  @distant.note_write(index, cell)
}

// Forgets the past, which says nothing about the future after an edit or under a new rule.
pub fn RepeatFinder.restart(edit self, cells: [Cell]) {
  @recent.retake(cells)
  @distant.retake(cells)
  @distant_lifetime = 2 * short_period
  @period = none
}

// Looks at the grid that a step has made. A period that's been found stands until a restart.
pub fn RepeatFinder.note_step(edit self, cells: [Cell]) {
  @recent.age += 1
  @distant.age += 1
  if @period is none {
    @period = @recent.age_if_equal(cells) else @distant.age_if_equal(cells)
  }

  if @recent.age == short_period { @recent.retake(cells) }
  if @distant.age == @distant_lifetime {
    @distant.retake(cells)
    @distant_lifetime *= 2
  }
}

// A copy of the grid from `age` steps ago. It follows the writes since then, so that neither ruling
// out a match nor retaking it has to visit the quiet cells.
type Snapshot<Cell: Owned + Copy + Equal> {
  cells: List<Cell>,
  age: Int = 0,
  written: CellSet,
  differs: List<Bool>,
  differing_count: Size = 0,
}

fn Snapshot.new(cells: [Cell]) -> Snapshot<Cell> {
  Snapshot { cells, written: CellSet(cells.size), differs: List.filled(cells.size, false) }
}

fn Snapshot.note_write(edit self, index: Size, cell: Cell) {
  @written.add(index)
  differs = cell != @cells[index]
  @differing_count += Int(differs) - Int(@differs[index])
  @differs[index] = differs
}

fn Snapshot.retake(edit self, cells: [Cell]) {
  for index in @written.drain() {
    @cells[index] = cells[index]
    @differs[index] = false
  }

  @differing_count = 0
  @age = 0
}

// The count only saves time. It's the comparison of the whole grids that decides.
fn Snapshot.age_if_equal(self, cells: [Cell]) -> Int? {
  if @differing_count == 0 and @cells == cells { @age } else { none }
}
