// Runs large grids, both busy and quiet, and checks each run's answer and its time. A time is
// judged against another from the same run, and only fails at several times what the README gives,
// so that a slow or busy machine still passes.
import automata { Automaton, Chance, Layout, Neighborhood, Report, Side, Source, certain, choose }
import random
import runtime

data CheckFailed { reason: Text }

CheckFailed is Shown {
  fn text(self) -> Text { @reason }
}

fn check(holds: Bool, reason: Str) {
  if not holds { fail CheckFailed { reason } }
}

// Prints and returns the CPU time that the work took.
fn timed<E>(label: Str, work: fn() fails E) -> Duration fails E {
  start = cpu_micros()
  work()
  time = 1us * (cpu_micros() - start)
  Console.print("{label}: {time.ms()} ms")
  time
}

fn cpu_micros() -> Int {
  runtime.read(:cpu_micros) else panic("a native program has a CPU clock")
}

fn life(is_alive: Bool, neighbors: [Bool]) -> Bool {
  living = neighbors.count(neighbor => neighbor)
  living == 3 or (is_alive and living == 2)
}

fn life_layout(side: Side) -> Layout<Bool> {
  Layout { width: side, height: side, neighborhood: Neighborhood.moore(), edge: :wrap }
}

// The loop that a user would write without the package.
fn plain_life(cells: [Bool], side: Side) -> List<Bool> {
  var neighbors = List<Bool>()
  List.filled_by(cells.size, index => {
    (x, y) = (index % side, index / side)
    neighbors.clear()
    for dy in -1..=1 {
      for dx in -1..=1 {
        if (dx, dy) == (0, 0) { continue }
        neighbors.push(cells[(y + dy).floor_mod(side) * side + (x + dx).floor_mod(side)])
      }
    }

    life(cells[index], neighbors)
  })
}

fn check_soup() {
  var rng = random.new(1)
  var world = Automaton.filled_by(life_layout(1000), (_, _) => rng.below(3) == 0)
  var plain = copy world.cells
  time = timed("1000 x 1000 soup, 30 steps", () => {
    for _ in 0..30 { world.step(life) }
  })

  plain_time = timed("the same by a plain loop", () => {
    for _ in 0..30 { plain = plain_life(plain, 1000) }
  })

  check(world.cells == plain, "the soup differs from the plain loop's")
  check(time < plain_time * 8, "the soup took over 8 times as long as the plain loop")
}

// The package's claims are proved for each rule in this file, which takes one that can't panic.
fn diffuse(cell: F64, neighbors: [F64]) -> F64 {
  var total = 0.0
  for neighbor in neighbors { total += neighbor }
  (cell + total / F64(neighbors.size)) / 2.0
}

fn plain_diffusion(cells: [F64], side: Side) -> List<F64> {
  var next = List.filled(cells.size, 0.0)
  for y in 0..side {
    for x in 0..side {
      (above, below) = (cells[max(y - 1, 0) * side + x], cells[min(y + 1, side - 1) * side + x])
      (left, right) = (cells[y * side + max(x - 1, 0)], cells[y * side + min(x + 1, side - 1)])
      next[y * side + x] = diffuse(cells[y * side + x], [above, left, right, below])
    }
  }

  next
}

// This is a bad case for the package: the rule is cheap, and every cell changes in every step.
fn check_diffusion() {
  neighborhood = Neighborhood.von_neumann()
  layout = Layout<F64> { width: 512, height: 512, neighborhood, edge: :nearest }
  var rng = random.new(2)
  var world = Automaton.filled_by(layout, (_, _) => rng.float())
  var plain = copy world.cells
  time = timed("512 x 512 diffusion, 100 steps", () => {
    for _ in 0..100 { world.step(diffuse) }
  })

  plain_time = timed("the same by a plain loop", () => {
    for _ in 0..100 { plain = plain_diffusion(plain, 512) }
  })

  check(world.cells == plain, "the diffusion differs from the plain loop's")
  check(time < plain_time * 100, "the diffusion took over 100 times as long as the plain loop")
}

fn check_quiet_grid() {
  glider = [(1, 0), (2, 1), (0, 2), (1, 2), (2, 2)]
  var world = Automaton.filled_by(life_layout(4096), (x, y) => glider.has((x, y)))
  full_step = timed("4096 x 4096 with a glider, the first step", () => { world.step(life) })
  quiet_steps = timed("50,000 more steps", () => {
    for _ in 0..50_000 { world.step(life) }
  })

  // A glider moves one cell diagonally in 4 steps, so that's 4 * side to get around a torus.
  check(world.step(life).status == :repeating(4 * 4096), "the glider's repeat wasn't reported")
  check(quiet_steps < full_step * 2, "50,000 quiet steps took longer than two full ones")

  // By now the glider is over 200 cells from any edge.
  new_edges = timed("20 more, each after a new edge", () => {
    for turn in 0..20 {
      world.set_edge(if turn % 2 == 0 { :mirror } else { :wrap })
      world.step(life)
    }
  })

  check(world.cells.count(is_alive => is_alive) == 5, "the glider didn't survive the new edges")
  check(new_edges < full_step, "20 new edges took longer than a full step")
}

type Table = Frozen<List<Int>>

fn load_table(last: Int) -> Table {
  Frozen.of(List.filled_by(9_999_999, index => index) + [last])
}

fn life_with(is_alive: Bool, neighbors: [Bool], _table: Table) -> Bool { life(is_alive, neighbors) }

fn sure_life_with(is_alive: Bool, neighbors: [Bool], _table: Table) -> List<Chance<Bool>> {
  certain(life(is_alive, neighbors))
}

fn wall_with(_x: Int, _y: Int, _table: Table) -> Source<Bool> { :value(false) }

// What has the table as a setting.
type Holder = rule | rule_of_chance | edge

fn step_with(edit world: Automaton<Bool>, holder: Holder, table: Table) -> ignorable Report<Bool> {
  match holder {
    :rule => world.step(life_with(_, _, table))
    :rule_of_chance => world.step_by_chance(sure_life_with(_, _, table), 1)
    :edge => {
      world.set_edge(:custom(wall_with(_, _, table)))
      world.step(life)
    }
  }
}

fn check_table(holder: Holder) {
  var world = Automaton.filled_by(life_layout(40), (x, y) => y == 20 and 19 <= x <= 21)
  (first, again) = (load_table(last: 0), load_table(last: 0))
  for _ in 0..40 { step_with(edit world, holder, first) }

  blink = "the blinker didn't go on as before"
  before = timed("a blinker with 10 million numbers in its {holder}, 1000 steps", () => {
    for _ in 0..1000 { step_with(edit world, holder, first) }
  })

  check(is_blinking(step_with(edit world, holder, again)), blink)
  after = timed("999 after the first with an equal table", () => {
    for _ in 0..999 {
      check(is_blinking(step_with(edit world, holder, again)), blink)
    }
  })

  check(after < before * 10 + 20ms, "an equal table made the later steps 10 times as slow")

  // A new edge wakes only the rim.
  report = step_with(edit world, holder, load_table(last: 1))
  due = if holder is :edge { 21 + 4 * 39 } else { 1600 }
  check(report.visited == due and report.status == :changing, "a different table went unnoticed")
}

fn is_blinking(report: Report<Bool>) -> Bool {
  report.visited == 21 and report.status == :repeating(2)
}

type Land = tree | fire | ash

// Each fire beside a tree adds 1 to the weight of its catching, and lightning adds its own.
fn burn(land: Land, neighbors: [Land], lightning: F64) -> List<Chance<Land>> {
  match land {
    :tree => [(:fire, lightning + F64(neighbors.count(near => near is :fire))), (:tree, 0.5)]
    :fire => certain(:ash)
    :ash => [(:tree, 1000.0 * lightning), (:ash, 1)]
  }
}

fn forest(side: Side) -> Automaton<Land> {
  neighborhood = Neighborhood.von_neumann()
  var world =
    Automaton(Layout<Land> { width: side, height: side, neighborhood, edge: :nearest }, :tree)
  world.set(side / 2, side / 2, :fire)
  world
}

// A user's own loop, which replays a run by asking for each cell's choice.
fn plain_fire(cells: [Land], side: Side, lightning: F64, generation: Int) -> List<Land> {
  var next = List<Land>()
  for y in 0..side {
    for x in 0..side {
      (above, below) = (cells[max(y - 1, 0) * side + x], cells[min(y + 1, side - 1) * side + x])
      (left, right) = (cells[y * side + max(x - 1, 0)], cells[y * side + min(x + 1, side - 1)])
      possible = burn(cells[y * side + x], [above, left, right, below], lightning)
      next.push(choose(possible, 1, generation, x, y))
    }
  }

  next
}

// Returns the time that the package took, and then the plain loop's.
fn check_fire(label: Str, lightning: F64) -> (Duration, Duration) {
  var world = forest(512)
  var plain = copy world.cells
  time = timed("512 x 512 fire {label}, 100 steps", () => {
    for _ in 0..100 { world.step_by_chance(burn(_, _, lightning), 1) }
  })

  plain_time = timed("the same by a plain loop", () => {
    for generation in 0..100 { plain = plain_fire(plain, 512, lightning, generation) }
  })

  check(
    world.cells == plain and plain.has(:fire),
    "the fire differs from the plain loop's, or is out",
  )
  (time, plain_time)
}

fn check_fires() {
  (calm, plain_calm) = check_fire("from one spark", 0.0)
  check(calm < plain_calm / 5, "the spark took over a fifth as long as the plain loop")

  // Every cell that isn't burning is uncertain, so nothing is skipped.
  (stormy, plain_stormy) = check_fire("under lightning", 1e-6)
  check(stormy < plain_stormy * 6, "the lightning took over 6 times as long as the plain loop")
}

fn main() {
  check_soup()
  check_diffusion()
  check_quiet_grid()
  for holder in Holder.all { check_table(holder) }
  check_fires()
}
