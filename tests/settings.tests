// When a rule's or an edge's settings count as the same as those in force.
import automata { Automaton, Chance, Report, Source, certain }
import ./helpers { blinker, life, loners, refuse, row_of, step_either_way, work_of }

fn fall_if_negative(cell: F64, _neighbors: [F64], zero: F64) -> F64 {
  if 1.0 / zero > 0.0 { cell } else { cell - 1.0 }
}

// Otherwise the awake cells would follow the new rule, and the skipped ones the old.
test "a setting that's equal to the last one counts as the last one, in every cell" {
  is_plain = each(true, false)
  var world = Automaton(loners<F64>(3, 1), 5.0)
  step_either_way(edit world, fall_if_negative(_, _, 0.0), is_plain)
  for cell in [6.0, 7.0] {
    world.set(0, 0, cell)
    step_either_way(edit world, fall_if_negative(_, _, -0.0), is_plain)
    expect world.cells == [cell, 5.0, 5.0]
  }
}

fn life_ignoring(is_alive: Bool, neighbors: [Bool], _setting: F64) -> Bool {
  life(is_alive, neighbors)
}

test "a setting of NaN makes every step's rule a new one" {
  is_plain = each(true, false)
  var world = blinker()
  for _ in 0..100 {
    report = step_either_way(edit world, life_ignoring(_, _, F64.nan()), is_plain)
    expect report.visited == 400 and report.changes.size == 4 and report.status == :changing
  }

  expect world.cells == blinker().cells
}

// The test runner counts work for a list of Ints even when it's compared with itself, so this holds
// pairs.
type Table = Frozen<List<(Int, Bool)>>

const table_size = 20_000

// Two of these are equal if their tables are. The zero's sign shows which of them is in force.
data Settings { table: Table, zero: F64 }

// The table shares no memory with any other, and only its last number depends on the shift.
fn Settings.new(shift: Int, zero: F64) -> Settings {
  Settings { table: Frozen.of(List.filled(table_size - 1, (0, true)) + [(shift, true)]), zero }
}

fn shift_of(table: Table, zero: F64) -> Int { table[table_size - 1].0 + Int(1.0 / zero < 0.0) }

fn add_shift(_cell: Int, neighbors: [Int], table: Table, zero: F64) -> Int {
  (neighbors[0] + shift_of(table, zero)) % 3
}

fn sure_add_shift(cell: Int, neighbors: [Int], table: Table, zero: F64) -> List<Chance<Int>> {
  certain(add_shift(cell, neighbors, table, zero))
}

fn wall(_x: Int, _y: Int, table: Table, zero: F64) -> Source<Int> { :value(shift_of(table, zero)) }

type Call = step | step_by_chance | set_edge

fn make(edit world: Automaton<Int>, call: Call, settings: Settings) -> Report<Int>? {
  Settings { table, zero } = settings
  match call {
    :step => world.step(add_shift(_, _, table, zero))
    :step_by_chance => world.step_by_chance(sure_add_shift(_, _, table, zero), 1)
    :set_edge => {
      world.set_edge(:custom(wall(_, _, table, zero)))
      none
    }
  }
}

fn lead_outside(x: Int, y: Int) -> Source<Int> { :cell(x, y) }

// Something that a program may do between the calls that have settings.
type Aside = nothing | edit_a_cell | fail_a_step | offer_a_bad_edge | go_on_with_a_copy

fn Aside.happen(self, edit world: Automaton<Int>) {
  match self {
    :nothing => {}
    :edit_a_cell => world.set(1, 0, 2)
    :fail_a_step => { expect world.step_by_chance(refuse, 1) fails _ }
    :offer_a_bad_edge => { expect world.set_edge(:custom(lead_outside)) fails _ }
    :go_on_with_a_copy => world = copy world
  }
}

// A turn loads its settings, and then makes the same call with them several times.
data Turn { call: Call, is_shifted: Bool, is_negative: Bool, asides: [Aside; 3] }

fn Turn.load(self) -> Settings {
  Settings(Int(@is_shifted), if @is_negative { -0.0 } else { 0.0 })
}

test "only the first call with a table pays to compare it" (turns: [Turn; 8]) {
  var world = row_of([0, 0, 0, 0])
  for turn in turns {
    settings = turn.load()
    _ = make(edit world, turn.call, settings)
    for aside in turn.asides {
      aside.happen(edit world)
      expect work_of(() => { _ = make(edit world, turn.call, settings) }) < table_size / 4
    }
  }
}

// `steady` is never given equal settings, but only the very ones that it has in force.
test "settings that are equal never change a cell or a report" (turns: [Turn; 12]) {
  var world = row_of([0, 0, 0, 0]), steady = row_of([0, 0, 0, 0])
  var rule: (Call, Settings)? = none, edge: (Call, Settings)? = none
  for turn in turns {
    settings = turn.load()
    edit last = if turn.call is :set_edge { edge } else { rule }
    if last != (turn.call, settings) { last = (turn.call, settings) }
    (_, in_force) = last else panic("it has just been set")
    for aside in turn.asides {
      expect make(edit world, turn.call, settings) == make(edit steady, turn.call, in_force)
      expect world.cells == steady.cells
      aside.happen(edit world)
      aside.happen(edit steady)
    }
  }
}

// This isn't transitive: 0 equals 1, and 1 equals 2, but 0 doesn't equal 2.
type Roughly { number: Int }

Roughly is Equal {
  fn equals(self, other: Self) -> Bool { (@number - other.number).abs() <= 1 }
}

fn become(_cell: Int, _neighbors: [Int], state: Roughly) -> Int { state.number }

fn rough_wall(_x: Int, _y: Int, state: Roughly) -> Source<Int> { :value(state.number) }

test "a setting counts as the same if it equals the one in force, or the one before it" {
  var world = row_of([0, 0, 0, 0])
  for (number, in_force) in [(0, 0), (1, 0), (-1, 0), (-2, 0), (2, 2), (-1, -1)] {
    world.set_edge(:custom(rough_wall(_, _, Roughly { number })))
    world.step(become(_, _, Roughly { number }))
    expect world.cells[0] == in_force
    expect world.layout().edge is :custom(source_of) and source_of(-1, 0) == :value(in_force)
  }
}
