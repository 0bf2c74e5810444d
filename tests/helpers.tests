import automata { Automaton, Edge, Layout, Neighborhood }
import runtime

pub fn life(is_alive: Bool, neighbors: [Bool]) -> Bool {
  living = neighbors.count(neighbor => neighbor)
  living == 3 or (is_alive and living == 2)
}

// Returns a square grid with Life's neighborhood, in which each # is a living cell.
pub fn drawn(rows: [Str], take edge: Edge<Bool>) -> Automaton<Bool> {
  layout = Layout {
    width: rows[0].size,
    height: rows.size,
    neighborhood: Neighborhood.moore(),
    edge,
  }

  Automaton.filled_by(layout, (x, y) => rows[y][x] == '#')
}

pub fn picture(world: Automaton<Bool>) -> List<Text> {
  world.cells.chunks(world.layout().width).map(row => {
    row.map(is_alive => if is_alive { "#" } else { "." }).join("")
  })
}

pub fn work_of<E>(action: fn() fails E) -> Int fails E {
  before = work_so_far()
  action()
  work_so_far() - before
}

fn work_so_far() -> Int {
  runtime.read(:test_steps) else panic("the test runner counts steps")
}
