// A grid's size and edge, which decide what a cell sees when it looks at any place.

import ./neighborhoods { Neighborhood, Offset, half_cells, max_side }

pub type Side = Int where 1 <= it <= max_side

// What a place shows: the grid's cell at a column and a row, or a value that never changes.
pub type Source<Cell> = cell(Int, Int) | value(Cell)

// What a cell sees when it looks past the edge of the grid.
pub type Edge<Cell> =
  // The opposite side, as on a torus.
  | wrap
  // The grid reflected about its outermost cells, so that square column -1 shows column 1.
  | mirror
  // The closest row and column, so that column -1 shows column 0.
  | nearest
  | fixed(Cell)
  // Whatever the function returns for a column and a row that are outside the grid.
  | custom(fn(Int, Int) -> Source<Cell>)

pub data Layout<Cell: Owned + Copy> {
  width: Side,
  height: Side,
  neighborhood: Neighborhood,
  edge: Edge<Cell>,
}

pub type LayoutError =
  // Hexagons can only wrap at an even height. Otherwise two even rows would meet at the seam, and a
  // cell there wouldn't be its neighbor's neighbor.
  | odd_height
  // A custom edge was asked about this column and row, and named a cell that the grid doesn't have.
  | edge_leads_outside(Int, Int)

LayoutError is Shown {
  fn text(self) -> Text {
    match self {
      :odd_height => "a hexagonal grid that wraps needs an even height"
      :edge_leads_outside(x, y) => "the edge maps ({x}, {y}) to a cell outside the grid"
    }
  }
}

pub fn Layout.cell_count(self) -> Size { @width * @height }

pub fn Layout.contains(self, x: Int, y: Int) -> Bool { 0 <= x < @width and 0 <= y < @height }

// Numbers a place in reading order, without checking that it's inside the grid.
pub fn Layout.index_of(self, x: Int, y: Int) -> Size { y * @width + x }

// Returns the column and row of an index, without checking that the grid has it.
pub fn Layout.position_of(self, index: Size) -> (Int, Int) { (index % @width, index / @width) }

pub fn Layout.has_uneven_seam(self) -> Bool {
  @neighborhood.tiling is :hexagonal and @edge is :wrap and @height % 2 == 1
}

// Returns what a cell sees when it looks at a place, inside the grid or out.
pub fn Layout.seen_at(self, cells: [Cell], x: Int, y: Int) -> Cell {
  if @contains(x, y) { return cells[@index_of(x, y)] }
  match @beyond_edge(x, y) {
    :cell(column, row) => cells[@index_of(column, row)]
    :value(value) => value
  }
}

// Returns what a place outside the grid shows.
pub fn Layout.beyond_edge(self, x: Int, y: Int) -> Source<Cell> {
  claim if @edge is :wrap | :mirror | :nearest {
    result is :cell(column, row) and 0 <= column < @width and 0 <= row < @height
  }

  claim if @edge is :wrap and result is :cell(column, row) {
    (x - column) % @width == 0 and (y - row) % @height == 0
  }

  claim if @edge is :mirror and result is :cell(column, row) {
    is_mirror_image(row, y, @height - 1) and match @neighborhood.tiling {
      :square => is_mirror_image(column, x, @width - 1)

      // A single row ends at its own last center, and an image that lands between two centers shows
      // the one on its left.
      :hexagonal if @height == 1 => is_mirror_image(2 * column, half_cells(x, y), 2 * @width - 2)
        or is_mirror_image(2 * column + 1, half_cells(x, y), 2 * @width - 2)
      :hexagonal => is_mirror_image(half_cells(column, row), half_cells(x, y), 2 * @width - 1)
    }
  }

  claim if @edge is :nearest and result is :cell(column, row) {
    is_closest(column, x, @width) and is_closest(row, y, @height)
  }

  claim if @edge is :fixed(value) { result is :value(shown) and identical(shown, value) }
  claim if @edge is :custom(source_of) { identical(result, source_of(x, y)) }

  match @edge {
    :wrap => :cell(x.floor_mod(@width), y.floor_mod(@height))
    :mirror => :cell(@mirrored_column(x, y), reflect(y, @height - 1))
    :nearest => :cell(x.clamp(0, @width - 1), y.clamp(0, @height - 1))
    :fixed(value) => :value(value)
    :custom(source_of) => source_of(x, y)
  }
}

// Hexagons are reflected in half cells, since that's how far apart their columns of centers are.
// The rightmost center is in an odd row, if the grid has one.
fn Layout.mirrored_column(self, x: Int, y: Int) -> Int {
  match @neighborhood.tiling {
    :square => reflect(x, @width - 1)
    :hexagonal => reflect(2 * x + y.floor_mod(2), 2 * (@width - 1) + Int(@height > 1)) / 2
  }
}

// Bounces a coordinate between mirrors at 0 and at `last`, until it lands between them.
fn reflect(coordinate: Int, last: Size) -> Int {
  claim 0 <= result <= last and is_mirror_image(result, coordinate, last)
  claim last == 0 or result.floor_mod(2) == coordinate.floor_mod(2)

  if last == 0 { return 0 }
  phase = coordinate.floor_mod(2 * last)
  if phase <= last { phase } else { 2 * last - phase }
}

// Mirrors at 0 and at `last` show a coordinate again every 2 * last, both forward and reversed.
spec fn is_mirror_image(image: Int, coordinate: Int, last: Int) -> Bool {
  if last <= 0 { return image == 0 }
  (coordinate - image) % (2 * last) == 0 or (coordinate + image) % (2 * last) == 0
}

spec fn is_closest(found: Int, coordinate: Int, size: Int) -> Bool {
  every other in 0..size { (found - coordinate).abs() <= (other - coordinate).abs() }
}

// The definitions below say, for the proofs, what it is for one cell to read another.

// The place that a cell looks at by an offset.
pub spec fn Layout.target(self, reader: Int, offset: Offset) -> (Int, Int) {
  require 0 <= reader < @width * @height

  @neighborhood.tiling.follow(reader % @width, reader / @width, offset)
}

pub spec fn Layout.source(self, reader: Int, offset: Offset) -> Source<Cell> {
  require 0 <= reader < @width * @height

  (x, y) = @target(reader, offset)
  if @contains(x, y) { :cell(x, y) } else { @beyond_edge(x, y) }
}

// The cell has a neighbor outside the grid, so the edge has a say in what it sees.
pub spec fn Layout.looks_outside(self, reader: Int) -> Bool {
  0 <= reader < @width * @height and any offset in @neighborhood.offsets {
    (x, y) = @target(reader, offset)
    not @contains(x, y)
  }
}

pub spec fn Layout.reads_by(self, reader: Int, offset: Offset, index: Int) -> Bool {
  require 0 <= reader < @width * @height

  @source(reader, offset) is :cell(x, y) and index == y * @width + x
}

pub spec fn Layout.reads(self, reader: Int, index: Int) -> Bool {
  require 0 <= reader < @width * @height

  any offset in @neighborhood.offsets { @reads_by(reader, offset, index) }
}

// The cell at `index` is the one that changed, or reads it.
pub spec fn Layout.is_affected(self, index: Int, changed: Int) -> Bool {
  0 <= index < @width * @height and (index == changed or @reads(index, changed))
}

pub spec fn Layout.neighbor(self, cells: [Cell], reader: Int, offset: Offset) -> Cell {
  require 0 <= reader < cells.size == @width * @height

  match @source(reader, offset) {
    // The fallback is for layouts that are refused, since a definition has to cover those too.
    :cell(x, y) => cells.get(y * @width + x) else cells[reader]
    :value(value) => value
  }
}

pub spec fn Layout.neighbors(self, cells: [Cell], reader: Int) -> [Cell] {
  require 0 <= reader < cells.size == @width * @height

  @neighborhood.offsets.map(offset => @neighbor(cells, reader, offset))
}

// Hexagons don't wrap at an odd height, and no cell looks through the edge at one that isn't there.
pub spec fn Layout.is_valid(self) -> Bool {
  not (@neighborhood.tiling is :hexagonal and @edge is :wrap and @height % 2 != 0)
    and every reader in 0..@width * @height {
      every offset in @neighborhood.offsets { @stays_inside(reader, offset) }
    }
}

pub spec fn Layout.stays_inside(self, reader: Int, offset: Offset) -> Bool {
  require 0 <= reader < @width * @height

  if @source(reader, offset) is :cell(x, y) { 0 <= x < @width and 0 <= y < @height } else { true }
}
