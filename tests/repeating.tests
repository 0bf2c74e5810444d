import automata { Automaton, Layout, Neighborhood, Report, Rule, Status }
import ./helpers { blinker, drawn, keep, life, loners, step_either_way }

// Steps until something is reported, and returns that with the generation that it came in.
fn settle<Cell: Owned + Copy + Equal>(
  edit world: Automaton<Cell>,
  take rule: Rule<Cell>,
) -> (Status, Int) {
  loop {
    status = world.step(rule).status
    if status is not :changing { return (status, world.generation) }
  }
}

test "a grid is frozen from the first step that changes nothing" {
  var world = drawn(["##.", "#..", "..."], :fixed(false))
  expect settle(edit world, life) == (:frozen, 2)
  expect world.step(life).status == :frozen
}

test "a repeat goes on being reported" {
  var world = drawn(["...", "###", "..."], :fixed(false))
  expect settle(edit world, life) == (:repeating(2), 2)
  for _ in 0..100 { expect world.step(life).status == :repeating(2) }
}

test "a glider repeats only when it's back where it began" {
  blank = ".........."
  var world =
    drawn([".#........", "..#.......", "###......."].list() + List.filled(7, blank), :wrap)
  expect settle(edit world, life) == (:repeating(40), 40)
}

test "a grid that an edit puts back isn't repeating" {
  var world = drawn(["#.", ".."], :fixed(false))
  for _ in 0..5 {
    expect world.step(life).status == :changing
    world.set(0, 0, true)
  }
}

test "a cell that's set and put back counts as an edit" {
  is_plain = each(true, false)
  var world = blinker()
  for _ in 0..3 { step_either_way(edit world, life, is_plain) }
  expect step_either_way(edit world, life, is_plain)
    is Report { visited: 21, status: :repeating(2), .. }

  for is_alive in [true, false] { world.set(15, 15, is_alive) }
  expect step_either_way(edit world, life, is_plain)
    is Report { visited: 30, status: :changing, .. }
  expect step_either_way(edit world, life, is_plain)
    is Report { visited: 21, status: :repeating(2), .. }
}

fn add(cell: Int, _neighbors: [Int], amount: Int) -> Int { cell + amount }

fn counter() -> Automaton<Int> { Automaton(loners<Int>(1, 1), 0) }

test "a grid that another rule puts back isn't repeating" {
  var world = counter()
  for amount in [1, -1, 1, -1, -1] { expect world.step(add(_, _, amount)).status == :changing }
}

// Counts up to `start`, and then goes around a cycle of `period` states.
fn count(cell: Int, _neighbors: [Int], start: Int, period: Int) -> Int {
  if cell + 1 == start + period { start } else { cell + 1 }
}

// The counter has to be at 0. The deadline is counted from there, whatever came before.
fn expect_cycle_in_time(edit world: Automaton<Int>, start: Int, period: Int) {
  first_generation = world.generation
  (status, generation) = settle(edit world, count(_, _, start, period))
  first_repeat = start + period
  expect status == :repeating(period)
  expect first_repeat
    <= generation - first_generation
    <= if period <= 32 { first_repeat + 31 } else { 3 * first_repeat }
}

test "a cycle is found in time with its exact period, wherever it starts" {
  start = each(0, 1, 31, 32, 33, 64, 65, 192, 193, 1000)
  period = each(2, 3, 31, 32, 33, 64, 65, 128, 129, 1025)
  var world = counter()
  expect_cycle_in_time(edit world, start, period)
}

// The search keeps a grid for longer and longer as a run goes on, and has to begin again short.
test "a cycle is found just as soon after a long run and an edit" {
  (start, period, run) = (each(0, 1, 65), each(2, 32, 33, 65), each(31, 64, 200, 4100))
  var world = counter()
  for _ in 0..run { world.step(count(_, _, start, period)) }
  for cell in [-1, 0] { world.set(0, 0, cell) }
  expect_cycle_in_time(edit world, start, period)
}

test "a cycle is found just as soon after a long run under another rule" {
  (start, period, run) = (each(0, 1, 65), each(2, 32, 33, 65), each(31, 64, 200, 4100))

  // The first rule either leaves the counter frozen at 0, or brings it there with no repeat.
  amount = each(0, 1)
  var world = counter()
  world.set(0, 0, -run * amount)
  for _ in 0..run { world.step(add(_, _, amount)) }
  expect_cycle_in_time(edit world, start, period)
}

test "an edit that changes nothing, or is refused, doesn't put off the report" {
  var world = drawn(["...", "###", "..."], :fixed(false))
  world.step(life)
  world.set(1, 1, true)
  expect world.set(3, 0, true) fails _
  expect world.step(life).status == :repeating(2)
}

test "a grid with a NaN never equals an earlier one, and can once the NaN is gone" {
  layout = Layout<F64> { width: 2, height: 1, neighborhood: Neighborhood.moore(), edge: :wrap }
  var world = Automaton(layout, 0.0 / 0.0)
  for _ in 0..100 { expect world.step(keep).status == :changing }
  for x in 0..2 { world.set(x, 0, F64(x)) }
  expect settle(edit world, subtract_from(_, _, 1.0)) == (:repeating(2), 102)
}

fn subtract_from(cell: F64, _neighbors: [F64], total: F64) -> F64 { total - cell }

// The README's way to tell floats apart by their bits.
type Bits { value: F64 }

Bits is Equal {
  fn equals(self, other: Bits) -> Bool { @value.bits() == other.value.bits() }
}

fn negate_numbers(cell: Bits, _neighbors: [Bits], no_data: Bits) -> Bits {
  if cell == no_data { cell } else { Bits { value: -cell.value } }
}

test "with an `equals` of its own, a NaN can be a quiet cell or a setting, and a zero can turn" {
  no_data = Bits { value: 0.0 / 0.0 }
  var world = Automaton(loners<Bits>(3, 1), no_data)
  expect settle(edit world, negate_numbers(_, _, no_data)) == (:frozen, 1)
  world.set(0, 0, Bits { value: 0.0 })
  expect settle(edit world, negate_numbers(_, _, no_data)) == (:repeating(2), 3)
  expect world.step(negate_numbers(_, _, no_data)).visited == 1
}
