// A slow automaton that updates every cell in every step. It's written from the spec and the
// README, and calls none of the package's code but `choose`, for a cell's luck.
import automata { BadWeights, ChanceRule, Edge, Layout, Offset, Rule, Source, choose }

pub data Model { layout: Layout<Int>, rows: List<List<Int>>, generation: Int = 0 }

pub fn Model.cells(self) -> List<Int> { @rows.flat_map(row => row) }

pub fn Model.step(edit self, take rule: Rule<Int>) {
  @rows = List.filled_by(@layout.height, y => {
    List.filled_by(@layout.width, x => {
      rule(@rows[y][x], @layout.neighborhood.offsets.map(offset => @neighbor(x, y, offset)))
    })
  })

  @generation += 1
}

// Returns the places of the uncertain cells. It works from the last cell to the first, since the
// order mustn't matter.
pub fn Model.step_by_chance(edit self, take rule: ChanceRule<Int>, seed: Int) -> Set<(Int, Int)> {
  var next = copy @rows, uncertain = Set<(Int, Int)>(), first_failure: BadWeights? = none
  for y in reverse 0..@layout.height {
    for x in reverse 0..@layout.width {
      neighbors = @layout.neighborhood.offsets.map(offset => @neighbor(x, y, offset))
      chances = rule(@rows[y][x], neighbors)
      next[y][x] = choose(chances, seed, @generation, x, y) catch e {
        first_failure = e
        continue
      }

      states = Set.of(chances.filter(chance => chance.1 > 0.0).map(chance => chance.0))
      if states.size > 1 { uncertain.add((x, y)) }
    }
  }

  if first_failure is some(failure) { fail failure }
  @rows = next
  @generation += 1
  uncertain
}

// Whether a new grid of this size and neighborhood could have the edge.
pub fn Model.accepts(self, take edge: Edge<Int>) -> Bool {
  if edge is :wrap and @layout.neighborhood.tiling is :hexagonal {
    return not is_odd(@layout.height)
  }

  trial = Model { ..self, layout: Layout { ..@layout, edge } }
  for y in 0..@layout.height {
    for x in 0..@layout.width {
      for offset in @layout.neighborhood.offsets {
        :cell(column, row) = trial.source(x, y, offset) else continue
        if not @is_inside((column, row)) { return false }
      }
    }
  }

  true
}

// Counts the cells that were uncertain, that are at one of these places, that read one, or that
// look at a new edge.
pub fn Model.count_due(
  self,
  places: Set<(Int, Int)>,
  uncertain: Set<(Int, Int)>,
  has_new_edge: Bool,
) -> Int {
  var count = 0
  for y in 0..@layout.height {
    for x in 0..@layout.width {
      is_affected = places.has((x, y)) or @layout.neighborhood.offsets.any(offset => {
        (has_new_edge and not @is_inside(@target(x, y, offset)))
          or (@source(x, y, offset) is :cell(column, row) and places.has((column, row)))
      })

      if is_affected or uncertain.has((x, y)) { count += 1 }
    }
  }

  count
}

fn Model.neighbor(self, x: Int, y: Int, offset: Offset) -> Int {
  match @source(x, y, offset) {
    :cell(column, row) => @rows[row][column]
    :value(value) => value
  }
}

fn Model.is_inside(self, place: (Int, Int)) -> Bool {
  0 <= place.0 < @layout.width and 0 <= place.1 < @layout.height
}

fn Model.source(self, x: Int, y: Int, offset: Offset) -> Source<Int> {
  (column, row) = @target(x, y, offset)
  @shown_at(column, row)
}

fn Model.target(self, x: Int, y: Int, offset: Offset) -> (Int, Int) {
  var column = x + offset.dx, row = y
  is_hexagonal = @layout.neighborhood.tiling is :hexagonal

  // Walk a row at a time, down and to the right or up and to the left.
  while row < y + offset.dy {
    if is_hexagonal and is_odd(row) { column += 1 }
    row += 1
  }

  while row > y + offset.dy {
    if is_hexagonal and not is_odd(row) { column -= 1 }
    row -= 1
  }

  (column, row)
}

fn Model.shown_at(self, x: Int, y: Int) -> Source<Int> {
  (width, height) = (@layout.width, @layout.height)
  if 0 <= x < width and 0 <= y < height { return :cell(x, y) }
  match @layout.edge {
    :wrap => :cell(wrapped(x, width), wrapped(y, height))
    :nearest => :cell(max(0, min(x, width - 1)), max(0, min(y, height - 1)))
    :fixed(value) => :value(value)
    :mirror => {
      column = match @layout.neighborhood.tiling {
        :square => bounced(x, width - 1)
        :hexagonal => {
          last_center = if height == 1 { 2 * width - 2 } else { 2 * width - 1 }
          bounced(2 * x + Int(is_odd(y)), last_center) / 2
        }
      }

      :cell(column, bounced(y, height - 1))
    }
    :custom(source_of) => source_of(x, y)
  }
}

fn is_odd(n: Int) -> Bool { n % 2 != 0 }

fn wrapped(n: Int, size: Int) -> Int {
  if n < 0 { wrapped(n + size, size) } else if n >= size { wrapped(n - size, size) } else { n }
}

fn bounced(n: Int, last: Int) -> Int {
  if last == 0 { return 0 }
  if n < 0 { bounced(-n, last) } else if n > last { bounced(2 * last - n, last) } else { n }
}
