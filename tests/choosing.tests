// Which state a list yields, for a seed, a generation and a place.
import automata { BadWeights, Chance, WeightProblem, certain, choose }

// Returns how often each of the states 0, 1 and 2 is chosen, along a row of 40,000 cells.
fn tally(chances: [Chance<Int>]) -> [Int; 3] {
  var counts = [0; 3]
  for x in 0..40_000 { counts[choose(chances, 1, 0, x, 0)] += 1 }
  counts
}

test "a state's odds are its share of the weights, however large or small they are" {
  least = F64.from_bits(1)
  unit = each(1.0, 0.001, least, F64.max_value() / 8.0)
  counts = tally([(0, unit), (1, 0.0), (2, 3.0 * unit)])
  expect 9700 <= counts[0] <= 10_300 and counts[1] == 0
}

test "a state that's listed twice has both weights" {
  expect 29_700 <= tally([(0, 1.0), (1, 1.0), (0, 2.0)])[0] <= 30_300
}

test "a state with no weight is never chosen" (weights: List<u8>, seed: i128, x: Int, y: Int) {
  chances = List.filled_by(weights.size, at => (at, F64(weights[at] % 3)))
  if weights.all(weight => weight % 3 == 0) {
    expect choose(chances, seed, 0, x, y) fails BadWeights { problem: :empty | :zero_total, .. }
  } else {
    expect weights[choose(chances, seed, 0, x, y)] % 3 > 0
  }
}

test "a certain state is chosen under any luck" (seed: i128, generation: Int, x: Int, y: Int) {
  expect choose(certain(5), seed, generation, x, y) == 5
  expect choose([(1.0, -0.0), (0.0, 1.0), (-0.0, 9.0)], seed, generation, x, y).bits() == 0
}

// These were worked out apart from the package, from the published SplitMix64 and xoshiro256**.
test "luck is the same in every build" {
  chances = List.filled_by(4096, state => (state, 1.0))
  expect choose(chances, 0, 0, 0, 0) == 3242
  expect choose(chances, 1, 0, 0, 0) == 101
  expect choose(chances, -7, 19, 9, 3) == 182
  expect choose(chances, 1 << 126, 0, 0, 0) == 444
  expect choose(chances, Int.max_value(), 1 << 40, (1 << 31) - 2, 5) == 1755

  // These two seeds have the same low 64 bits.
  expect choose(chances, u64.max_value(), 1, 2, 3) == 1017
  expect choose(chances, -1, 1, 2, 3) == 3142
}

// A search found these places, whose luck is within a billionth of each end of its range.
test "odds of one in a billion can come up, at either end of a list" {
  expect choose([(true, 1e-9), (false, 1.0)], 1, 0, 85_421, 4734)
  expect choose([(false, 1e9), (true, 1.0)], 1, 0, 85_311, 24_507)
  expect not choose([(true, 1e-10), (false, 1.0)], 1, 0, 85_421, 4734)
  expect not choose([(false, 1e11), (true, 1.0)], 1, 0, 85_311, 24_507)
}

test "no two nearby seeds, generations or places share their luck" {
  chances = List.filled_by(256, state => (state, 1.0))
  var runs = Set<List<Int>>()
  for code in 0..256 {
    (seed, generation, x, y) = (code % 4 - 2, code / 4 % 4, code / 16 % 4, code / 64)
    expect runs.add(List.filled_by(4, dx => choose(chances, seed, generation, x + dx, y)))
  }
}

fn problem_of(weights: [F64]) -> WeightProblem? {
  _ = choose(weights.map(weight => (true, weight)), 1, 0, 0, 0) catch e { return e.problem }
  none
}

test "a bad list is refused for its first fault" {
  (infinity, most) = (F64.infinity(), F64.max_value())
  expect problem_of([]) == :empty
  expect problem_of([2.0, -1.0]) == :negative and problem_of([-infinity]) == :negative
  expect problem_of([1.0, infinity]) == :infinite
  expect problem_of([1.0, F64.nan()]) == :not_a_number
  expect problem_of([0.0, -0.0]) == :zero_total
  expect problem_of([most, most]) == :infinite_total
  expect problem_of([most, most, infinity, -1.0]) == :infinite
  expect problem_of([most, 1.0, -0.0]) is none
}

test "a refusal's message says what's wrong, and where" {
  expect choose([(0, -1.0)], 1, 0, 2, 5) fails BadWeights { x: 2, y: 5, problem: :negative }
  expect WeightProblem.all.map(problem => "{BadWeights { x: 2, y: 5, problem }}") == [
    "the cell at (2, 5) has no possible state",
    "the cell at (2, 5) has a negative weight",
    "the cell at (2, 5) has an infinite weight",
    "the cell at (2, 5) has a weight that isn't a number",
    "the cell at (2, 5) has weights that add up to zero",
    "the cell at (2, 5) has weights that add up to infinity",
  ]
}
