// Steps under rules of chance.
import automata { Automaton, BadWeights, Chance, Neighborhood, Report, certain, choose }
import ./helpers { drawn, keep, life, loners, step_either_way, torus, toss }

fn sure_life(is_alive: Bool, neighbors: [Bool]) -> List<Chance<Bool>> {
  next = life(is_alive, neighbors)
  [true, false].map(state => (state, if state == next { 2.5 } else { 0.0 }))
}

test "a rule of chance with no chance in it reports what the plain rule does" {
  var plain = drawn([".....", ".....", ".###.", ".....", "....."], :wrap), world = copy plain
  for seed in 0..100 {
    report = world.step_by_chance(sure_life, seed)
    expect report == plain.step(life) and report.uncertain == 0
  }
}

test "a switch between a plain rule and a rule of chance is a new rule" {
  var world = drawn([".....", ".....", ".###.", ".....", "....."], :wrap)
  for _ in 0..5 {
    for report in [world.step(life), world.step_by_chance(sure_life, 1)] {
      expect report.visited == 25 and report.status == :changing
    }
  }
}

type Land = tree | ember | ash

fn smolder(land: Land, neighbors: [Land]) -> List<Chance<Land>> {
  if land is :tree and neighbors.has(:ember) { [(:ember, 1), (:tree, 1e15)] } else { certain(land) }
}

test "waiting isn't freezing" {
  var world = Automaton<Land>.new(torus(1000, Neighborhood.von_neumann()), :tree)
  world.set(500, 500, :ember)
  for step in 0..=100 {
    visited = if step == 0 { 1_000_000 } else { 4 }
    expect world.step_by_chance(smolder, 1)
      == Report { changes: [], visited, status: :changing, uncertain: 4 }
  }

  world.set(500, 500, :ash)
  expect world.step_by_chance(smolder, 1) == Report { changes: [], visited: 5, status: :frozen }
}

test "a coin doesn't repeat" {
  var world = Automaton(loners<Bool>(1, 1), true)
  for _ in 0..1000 {
    expect world.step_by_chance(toss, 1)
      is Report { visited: 1, uncertain: 1, status: :changing, .. }
  }
}

type Part = on | off | fuse | spent

table blink_and_burn(part: Part, _neighbors: [Part]) -> List<Chance<Part>> {
  :on    | _ => certain(:off)
  :off   | _ => certain(:on)
  :fuse  | _ => [(:fuse, 9), (:spent, 1)]
  :spent | _ => certain(:spent)
}

test "a repeat is found once chance has died out" {
  seed = each(0..50)
  var world = Automaton<Part>.filled_by(loners(2, 1), (x, _) => if x == 0 { :on } else { :fuse })
  while world.get(1, 0) != :spent {
    expect world.step_by_chance(blink_and_burn, seed).status == :changing
  }

  for later in 1..200 {
    match world.step_by_chance(blink_and_burn, seed).status {
      :changing => expect later < 33
      :repeating(period) => expect period == 2 and later > 1
      :frozen => expect false
    }
  }
}

type Color = red | blue

fn follow(_color: Color, neighbors: [Color]) -> List<Chance<Color>> {
  neighbors.map(color => (color, 1.0))
}

test "equal states are one" {
  seed = each(0..50)
  var world = Automaton<Color>.new(torus(9, Neighborhood.von_neumann()), :red), dotted = copy world
  expect world.step_by_chance(follow, seed) == Report { changes: [], visited: 81, status: :frozen }
  expect world.step_by_chance(follow, seed + 1).visited == 0

  dotted.set(4, 4, :blue)
  expect dotted.step_by_chance(follow, seed).uncertain == 4 and dotted.get(4, 4) == :red
}

fn list_nan(_cell: F64, _neighbors: [F64], times: Size) -> List<Chance<F64>> {
  List.filled(times, (F64.nan(), 1.0))
}

test "a NaN is certain if it's listed once, and uncertain if it's listed twice" {
  (times, uncertain) = each((1, 0), (2, 1))
  var world = Automaton(loners<F64>(1, 1), 0.0)
  for _ in 0..3 {
    report = world.step_by_chance(list_nan(_, _, times), 1)
    expect report.changes.size == 1 and report.uncertain == uncertain and report.status == :changing
  }
}

type Letter = a | b | c

const letters: List<Chance<Letter>> = [(:a, 1), (:b, 0), (:c, 3)]

fn any_letter(_letter: Letter, _neighbors: [Letter]) -> List<Chance<Letter>> { letters }

// Two unrelated cells match with odds of 1/16 + 9/16.
fn are_unrelated(these: [Letter], those: [Letter]) -> Bool {
  var matches = 0
  for index, letter in these { matches += Int(letter == those[index]) }
  0.622 <= F64(matches) / F64(these.size) <= 0.628
}

test "the odds are fair, and neighboring cells, generations and seeds have unrelated luck" {
  var world = Automaton<Letter>.new(loners(1000, 1000), :b), other = copy world
  world.step_by_chance(any_letter, 1)
  first = copy world.cells
  expect not first.has(:b) and 248_000 <= first.count(letter => letter is :a) <= 252_000
  expect are_unrelated(first[1..], first) and are_unrelated(first[1000..], first)

  world.step_by_chance(any_letter, 1)
  other.step_by_chance(any_letter, 2)
  expect are_unrelated(first, world.cells) and are_unrelated(first, other.cells)
  expect are_unrelated(world.cells, other.cells)
}

test "luck belongs to the place" {
  var small = Automaton<Letter>.new(torus(10, Neighborhood.von_neumann()), :a)
  var large = Automaton<Letter>.new(loners(50, 30), :c)
  for generation in 0..20 {
    small.set(generation % 10, 3, :b)
    large.set(2, generation, :b)
    small.step_by_chance(any_letter, -7)
    large.step_by_chance(any_letter, -7)
    for index, letter in small.cells {
      (x, y) = (index % 10, index / 10)
      expect large.get(x, y) == letter and choose(letters, -7, generation, x, y) == letter
    }
  }
}

table botch(cell: Int, _neighbors: [Int]) -> List<Chance<Int>> {
  0 | _ => certain(5)
  1 | _ => [(1, -1)]
  _ | _ => []
}

test "a failed step leaves no trace" {
  is_plain = each(true, false)
  cells = [0, 0, 1, 2, 0, 0, 0, 0, 0]
  var world = Automaton<Int>.filled_by(loners(3, 3), (x, y) => cells[3 * y + x])
  step_either_way(edit world, keep, is_plain)
  expect world.step_by_chance(botch, 1) fails BadWeights { x: 2, y: 0, problem: :negative }
  expect world.cells == cells and world.generation == 1

  report = step_either_way(edit world, keep, is_plain)
  expect report.visited == 0 and report.status == :frozen
}
