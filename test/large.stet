// Times Life on large grids, both busy and quiet, and checks that each run ends as it should.
import automata { Automaton, Layout, Neighborhood, Side }
import random

fn life(is_alive: Bool, neighbors: [Bool]) -> Bool {
  living = neighbors.count(neighbor => neighbor)
  living == 3 or (is_alive and living == 2)
}

fn torus(side: Side) -> Layout<Bool> {
  Layout { width: side, height: side, neighborhood: Neighborhood.moore(), edge: :wrap }
}

fn timed<Result, E>(label: Str, work: fn() -> Result fails E) -> Result fails E {
  start = Clock.monotonic()
  result = work()
  Console.print("{label}: {(Clock.monotonic() - start).ms()} ms")
  result
}

// The loop that a user would write without the package.
fn plain_step(cells: [Bool], side: Side) -> List<Bool> {
  var neighbors = List<Bool>()
  List.filled_by(cells.size, index => {
    (x, y) = (index % side, index / side)
    neighbors.clear()
    for dy in -1..=1 {
      for dx in -1..=1 {
        if (dx, dy) == (0, 0) { continue }
        neighbors.push(cells[(y + dy).floor_mod(side) * side + (x + dx).floor_mod(side)])
      }
    }

    life(cells[index], neighbors)
  })
}

fn soup_matches_plain_loop() -> Bool {
  var rng = random.new(1)
  var world = Automaton.filled_by(torus(1000), (_, _) => rng.below(3) == 0)
  var plain = copy world.cells
  timed("1000 x 1000 soup, 30 steps", () => {
    for _ in 0..30 { world.step(life) }
  })

  timed("the same by a plain loop", () => {
    for _ in 0..30 { plain = plain_step(plain, 1000) }
  })

  world.cells == plain
}

// A glider moves one cell diagonally in 4 steps, so that's 4 * side to get around a torus.
fn glider_comes_home() -> Bool {
  glider = [(1, 0), (2, 1), (0, 2), (1, 2), (2, 2)]
  var world = timed("4096 x 4096 with a glider, setup", () => {
    Automaton.filled_by(torus(4096), (x, y) => glider.has((x, y)))
  })

  _ = timed("its first step", () => { world.step(life) })
  timed("50,000 more steps", () => {
    for _ in 0..50_000 { world.step(life) }
  })

  world.step(life).status == :repeating(4 * 4096)
}

fn main() -> u8 {
  if soup_matches_plain_loop() and glider_comes_home() { return 0 }
  Log.line("a run ended with the wrong answer")
  1
}
