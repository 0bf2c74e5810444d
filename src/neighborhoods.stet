// The shape of a grid's cells, and which of them count as a cell's neighbors.

// The longest side that a grid can have, and the farthest that a cell can look. It keeps the
// product of two coordinates inside an Int.
pub const max_side = (1 << 31) - 1

pub type Distance = Int where -max_side <= it <= max_side
pub type Radius = Int where 0 <= it <= max_side

// Cells are addressed by column x and row y in both tilings, from the top left. In a hexagonal
// grid, the odd rows sit half a cell to the right of the even ones.
pub type Tiling = square | hexagonal

// The way from a cell to a neighbor: dx cells to the right, and then dy rows down. Among hexagons
// "down" means down and to the right, so that an offset is the same direction from every row.
pub data Offset { dx: Distance, dy: Distance }

pub fn Offset.reversed(self) -> Offset { Offset { dx: -@dx, dy: -@dy } }

// A rule gets a cell's neighbors in the order of these offsets. They needn't be symmetric.
pub data Neighborhood { tiling: Tiling, offsets: List<Offset> }

// The squares within `radius` king's moves, in reading order. There are 8 at radius 1.
pub fn Neighborhood.moore(radius: Radius = 1) -> Neighborhood {
  claim result.tiling is :square and in_reading_order(result.offsets)
  claim every offset: Offset {
    moves = max(offset.dx.abs(), offset.dy.abs())
    result.offsets.has(offset) == (1 <= moves <= radius)
  }

  Neighborhood { tiling: :square, offsets: offsets_within(radius, (_, _) => true) }
}

// The squares within `radius` straight moves, in reading order. There are 4 at radius 1.
pub fn Neighborhood.von_neumann(radius: Radius = 1) -> Neighborhood {
  claim result.tiling is :square and in_reading_order(result.offsets)
  claim every offset: Offset {
    moves = offset.dx.abs() + offset.dy.abs()
    result.offsets.has(offset) == (1 <= moves <= radius)
  }

  offsets = offsets_within(radius, (dx, dy) => dx.abs() + dy.abs() <= radius)
  Neighborhood { tiling: :square, offsets }
}

// The hexagons within `radius` moves, in reading order. There are 6 at radius 1.
pub fn Neighborhood.hexagonal(radius: Radius = 1) -> Neighborhood {
  claim result.tiling is :hexagonal and in_reading_order(result.offsets)
  claim every offset: Offset {
    moves = (offset.dx.abs() + offset.dy.abs() + (offset.dx + offset.dy).abs()) / 2
    result.offsets.has(offset) == (1 <= moves <= radius)
  }

  offsets = offsets_within(radius, (dx, dy) => (dx + dy).abs() <= radius)
  Neighborhood { tiling: :hexagonal, offsets }
}

fn offsets_within(radius: Radius, is_wanted: pure fn(Distance, Distance) -> Bool) -> List<Offset> {
  // Even von Neumann's has this many, so a radius that's too large stops here, before the search.
  var offsets = List<Offset>()
  offsets.reserve(2 * radius * (radius + 1))
  for dy in -radius..radius + 1 {
    for dx in -radius..radius + 1 {
      invariant every offset: Offset {
        offsets.has(offset)
          == ((offset.dy < dy or (offset.dy == dy and offset.dx < dx))
            and offset.is_around(radius)
            and is_wanted(offset.dx, offset.dy))
      }

      if (dx, dy) != (0, 0) and is_wanted(dx, dy) { offsets.push(Offset { dx, dy }) }
    }
  }

  offsets
}

spec fn Offset.is_around(self, radius: Radius) -> Bool { 1 <= max(@dx.abs(), @dy.abs()) <= radius }

// This also means that no offset is listed twice.
spec fn in_reading_order(offsets: [Offset]) -> Bool {
  every j in 0..offsets.size {
    every i in 0..j {
      offsets[i].dy < offsets[j].dy
        or (offsets[i].dy == offsets[j].dy and offsets[i].dx < offsets[j].dx)
    }
  }
}

// Returns the place that an offset leads to from a cell. It may be outside the grid.
pub fn Tiling.follow(self, x: Distance, y: Distance, offset: Offset) -> (Int, Int) {
  claim result.1 == y + offset.dy
  claim if self is :square { result.0 == x + offset.dx }

  // Each row down takes a hexagon's center half a cell to the right.
  claim if self is :hexagonal {
    half_cells(result.0, result.1) == half_cells(x, y) + 2 * offset.dx + offset.dy
  }

  to_y = y + offset.dy
  match self {
    :square => (x + offset.dx, to_y)
    :hexagonal => (x + offset.dx + to_y.floor_div(2) - y.floor_div(2), to_y)
  }
}

// How far to the right a hexagon's center is.
pub spec fn half_cells(x: Int, y: Int) -> Int { 2 * x + y.floor_mod(2) }
