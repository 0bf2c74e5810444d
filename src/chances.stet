// A cell's possible next states, each with a weight, and how luck chooses among them.

import random

// A state, and its weight.
pub type Chance<Cell> = (Cell, F64)

pub type WeightProblem = empty | negative | infinite | not_a_number | zero_total | infinite_total

// The cell at this column and row was given a list that can't be chosen from.
pub data BadWeights { x: Int, y: Int, problem: WeightProblem }

BadWeights is Shown {
  fn text(self) -> Text {
    fault = match @problem {
      :empty => "no possible state"
      :negative => "a negative weight"
      :infinite => "an infinite weight"
      :not_a_number => "a weight that isn't a number"
      :zero_total => "weights that add up to zero"
      :infinite_total => "weights that add up to infinity"
    }

    "the cell at ({@x}, {@y}) has {fault}"
  }
}

// The luck of one generation under one seed. Users replay runs by it, so it must never change.
//
// A seed has 128 bits, so one word can't keep them all apart. `key` is different for each low half,
// and `salt` for each high half that goes with it.
pub type Luck { key: u64, salt: u64 }

pub fn Luck.new(seed: i128, generation: Int) -> Luck {
  (high, low) = (u64.wrap(seed >> 64), u64.wrap(seed))
  key = stir(stir(low, 0), generation)

  // A row's key is one stir from `key`, so the salt is two, or it could cancel one out.
  Luck { key, salt: if high == 0 { 0 } else { stir(stir(key ^ high, 0), 0) } }
}

// Returns a number that's at least 0 and less than 1, in steps of 2^-53.
fn Luck.at(self, x: Int, y: Int) -> F64 {
  var rng = random.stream(stir(@key, y) ^ @salt, x)
  rng.float()
}

// This scrambles the sum of the key and a multiple of the number, so a change in one can make up
// for a change in the other. Stir a key that the user chose with 0 before any other number.
fn stir(key: u64, number: Int) -> u64 {
  var rng = random.stream(key, number)
  rng.next()
}

// The position of the state that was chosen, and whether other luck could have led to another.
pub data Pick { at: Size, is_uncertain: Bool }

// Chooses for the cell at this column and row.
pub fn pick<Cell: Equal>(chances: [Chance<Cell>], luck: Luck, x: Int, y: Int) -> Pick
    fails BadWeights {
  claim fails == not is_sound(chances)
  claim if fails BadWeights(failure) {
    failure.x == x and failure.y == y and has_problem(chances, failure.problem)
  }

  claim if succeeds { result.at < chances.size and chances[result.at].1 > 0.0 }
  claim if succeeds { result.is_uncertain == has_rivals(chances) }
  claim if succeeds { result.at == picked_at(chances, luck, x, y) }

  if problem_with(chances) is some(problem) { fail BadWeights { x, y, problem } }
  first = chances.find_where(((_, weight)) => weight > 0.0) else panic("the total is above zero")
  is_uncertain =
    chances[first + 1..].any(((state, weight)) => weight > 0.0 and state != chances[first].0)

  Pick {
    at: if is_uncertain { landing(chances, first, luck.at(x, y)) } else { first },
    is_uncertain,
  }
}

fn problem_with<Cell>(chances: [Chance<Cell>]) -> WeightProblem? {
  claim (result is none) == is_sound(chances)
  claim if result is some(problem) { has_problem(chances, problem) }

  if chances.is_empty() { return :empty }
  for (_, weight) in chances {
    if weight.is_nan() { return :not_a_number }
    if weight < 0.0 { return :negative }
    if not weight.is_finite() { return :infinite }
  }

  total = total_of(chances)
  if total == 0.0 { :zero_total } else if total.is_finite() { none } else { :infinite_total }
}

fn total_of<Cell>(chances: [Chance<Cell>]) -> F64 {
  claim identical(result, weight_of(chances))

  var total = 0.0
  for (_, weight) in chances { total += weight }

  total
}

// The states' shares lie end to end from 0 to 1, and this returns the one that the roll lands in.
// `first` is the first that has any weight.
fn landing<Cell>(chances: [Chance<Cell>], first: Size, roll: F64) -> Size {
  claim result == (last_reached(chances, chances.size, roll) else first)

  total = total_of(chances)
  var landed = first, passed = 0.0
  for at, (_, weight) in chances {
    invariant identical(passed, weight_of(chances[..at]))

    // Scaling the roll up to the total instead would round it badly if the weights are tiny.
    if weight > 0.0 and passed / total <= roll { landed = at }
    passed += weight
  }

  landed
}

// The claims here and in automata.stet are written in terms of these definitions.

// The weights' total, added up in the list's order.
spec fn weight_of<Cell>(chances: [Chance<Cell>]) -> F64 {
  claim result == 0.0 or any chance in chances { chance.1 != 0.0 }

  last = chances.last() else return 0.0
  weight_of(chances[..chances.size - 1]) + last.1
}

// The list can be chosen from.
pub spec fn is_sound<Cell>(chances: [Chance<Cell>]) -> Bool {
  opaque

  chances.size > 0
    and (every chance in chances { chance.1 >= 0.0 and chance.1.is_finite() })
    and weight_of(chances) != 0.0
    and weight_of(chances).is_finite()
}

pub spec fn has_problem<Cell>(chances: [Chance<Cell>], problem: WeightProblem) -> Bool {
  opaque

  match problem {
    :empty => chances.size == 0
    :negative => any chance in chances { chance.1 < 0.0 }
    :infinite => any chance in chances { chance.1 == F64.infinity() }
    :not_a_number => any chance in chances { chance.1.is_nan() }
    :zero_total => weight_of(chances) == 0.0
    :infinite_total => not weight_of(chances).is_finite()
  }
}

// Two unequal states have weights above zero, which is what makes a cell uncertain.
pub spec fn has_rivals<Cell: Equal>(chances: [Chance<Cell>]) -> Bool {
  opaque

  any j in 0..chances.size {
    any i in 0..j {
      chances[i].1 > 0.0 and chances[j].1 > 0.0 and chances[i].0 != chances[j].0
    }
  }
}

// Of the first `count` states, the last one that has a share which begins at or before the roll.
spec fn last_reached<Cell>(chances: [Chance<Cell>], count: Int, roll: F64) -> Int? {
  require 0 <= count <= chances.size
  claim if result is some(at) { 0 <= at < count and chances[at].1 > 0.0 }

  if count == 0 { return none }
  at = count - 1
  is_reached = chances[at].1 > 0.0 and weight_of(chances[..at]) / weight_of(chances) <= roll
  if is_reached { at } else { last_reached(chances, at, roll) }
}

// The position of the state that a good list yields.
pub spec fn picked_at<Cell: Equal>(chances: [Chance<Cell>], luck: Luck, x: Int, y: Int) -> Int {
  opaque

  claim if is_sound(chances) { 0 <= result < chances.size and chances[result].1 > 0.0 }

  first = chances.find_where(((_, weight)) => weight > 0.0) else return 0
  if has_rivals(chances) {
    last_reached(chances, chances.size, luck.at(x, y)) else first
  } else {
    first
  }
}

// The list is good, and every state that it could yield equals this one.
pub spec fn only_gives<Cell: Equal>(chances: [Chance<Cell>], state: Cell) -> Bool {
  opaque

  claim if result {
    is_sound(chances) and not has_rivals(chances) and state == state
  }

  is_sound(chances) and every chance in chances {
    if chance.1 > 0.0 { chance.0 == state }
  }
}
