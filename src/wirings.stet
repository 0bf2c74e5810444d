// Which cells read which. A step needs that both ways: what a cell sees, to run the rule on it, and
// which cells see it, to revisit them when it changes. Those two sets can differ, since a
// neighborhood may be lopsided and an edge may lead anywhere.

import ./cell_sets { CellSet }
import ./layouts { Layout, LayoutError }
import ./neighborhoods { Offset }
import ./stencils { Stencil }

pub type Wiring<Cell: Owned + Copy> {
  pub readonly layout: Layout<Cell>,
  forward: Stencil,
  backward: Stencil,
  // Direct readers are found by following each offset backward. An edge can't be run backward, so
  // this lists, for each cell that's seen through the edge, the cells that see it that way.
  edge_readers: Map<Size, List<Size>>,
}

// This is true of a new wiring, and nothing changes one.
pub spec fn Wiring.is_valid(self) -> Bool {
  @forward.fits(@layout, @layout.neighborhood.offsets)
    and @backward.fits(@layout, @layout.neighborhood.offsets.map(offset => offset.reversed()))
    and lists_only_readers(@edge_readers, @layout)
    and every reader in 0..@layout.width * @layout.height {
      every offset in @layout.neighborhood.offsets {
        is_listed(@edge_readers, @layout, reader, offset)
      }
    }
}

spec fn lists_only_readers<Cell: Owned + Copy>(
  edge_readers: Map<Size, List<Size>>,
  layout: Layout<Cell>,
) -> Bool {
  every index, readers in edge_readers {
    every reader in readers { layout.is_affected(reader, index) }
  }
}

// If this look reaches a cell through the edge, the grid has that cell, and its list has the
// reader.
spec fn is_listed<Cell: Owned + Copy>(
  edge_readers: Map<Size, List<Size>>,
  layout: Layout<Cell>,
  reader: Int,
  offset: Offset,
) -> Bool {
  require 0 <= reader < layout.width * layout.height

  (to_x, to_y) = layout.target(reader, offset)
  if layout.contains(to_x, to_y) { return true }
  :cell(x, y) = layout.beyond_edge(to_x, to_y) else return true
  layout.contains(x, y)
    and edge_readers.get(y * layout.width + x) is some(readers)
    and any listed in readers { listed == reader }
}

// Fails unless every cell can see all of its neighbors.
pub fn Wiring.new(take layout: Layout<Cell>) -> Wiring<Cell> fails LayoutError {
  claim if succeeds { result.is_valid() and identical(result.layout, old layout) }
  claim fails == not (old layout).is_valid()

  if layout.has_uneven_seam() { fail :odd_height }
  forward = Stencil(layout, layout.neighborhood.offsets)
  backward = Stencil(layout, layout.neighborhood.offsets.map(offset => offset.reversed()))
  Wiring { edge_readers: find_edge_readers(layout, forward), forward, backward, layout }
}

fn find_edge_readers<Cell: Owned + Copy>(
  layout: Layout<Cell>,
  forward: Stencil,
) -> Map<Size, List<Size>> fails LayoutError {
  spec fits = forward.fits(layout, layout.neighborhood.offsets)
  claim if succeeds and fits {
    every reader in 0..layout.width * layout.height {
      every offset in layout.neighborhood.offsets { is_listed(result, layout, reader, offset) }
    }
  }

  claim if succeeds { lists_only_readers(result, layout) }
  claim if fits {
    succeeds == every reader in 0..layout.width * layout.height {
      every offset in layout.neighborhood.offsets { layout.stays_inside(reader, offset) }
    }
  }

  var readers = Map<Size, List<Size>>()
  var reader = forward.skip_covered(layout, 0)
  while reader < layout.cell_count() {
    invariant if fits {
      every done in 0..min(reader, layout.width * layout.height) {
        every other in layout.neighborhood.offsets { is_listed(readers, layout, done, other) }
      }
    }

    decreases layout.cell_count() - reader

    (x, y) = layout.position_of(reader)
    for at, offset in layout.neighborhood.offsets {
      invariant if fits {
        every done in 0..reader {
          every other in layout.neighborhood.offsets { is_listed(readers, layout, done, other) }
        }
      }

      // The lists have no cell that doesn't belong, and every look so far that does.
      invariant lists_only_readers(readers, layout)
      invariant every done in layout.neighborhood.offsets[..at] {
        is_listed(readers, layout, reader, done)
      }

      (to_x, to_y) = layout.neighborhood.tiling.follow(x, y, offset)
      if layout.contains(to_x, to_y) { continue }
      :cell(column, row) = layout.beyond_edge(to_x, to_y) else continue
      if not layout.contains(column, row) { fail :edge_leads_outside(to_x, to_y) }
      readers.get_or_insert(layout.index_of(column, row), []).push(reader)
    }

    reader = forward.skip_covered(layout, reader + 1)
  }

  readers
}

// Replaces the contents of `neighbors` with what one cell sees.
pub fn Wiring.gather(self, cells: [Cell], index: Size, edit neighbors: List<Cell>) {
  require index < cells.size == @layout.cell_count()
  claim if @is_valid() { identical(neighbors, @layout.neighbors(cells, index)) }

  neighbors.clear()
  (x, y) = @layout.position_of(index)
  if @forward.covers(x, y) {
    for at, stride in @forward.strides(y) {
      // Without these steps, the proof adds seconds to a user's release.
      invariant if @is_valid() { @has_gathered(neighbors, cells, index, at) }

      // The stride leads where the offset does.
      proof if @is_valid() {
        @forward.stride_is_right(@layout, @layout.neighborhood.offsets, index, at)
      }

      neighbors.push(cells[index + stride])
    }

    return
  }

  for at, offset in @layout.neighborhood.offsets {
    // As above.
    invariant if @is_valid() { @has_gathered(neighbors, cells, index, at) }

    (to_x, to_y) = @layout.neighborhood.tiling.follow(x, y, offset)
    neighbors.push(@layout.seen_at(cells, to_x, to_y))
  }
}

// The list has what the cell sees by the first `count` offsets.
spec fn Wiring.has_gathered(
  self,
  neighbors: [Cell],
  cells: [Cell],
  index: Int,
  count: Int,
) -> Bool {
  require 0 <= index < cells.size == @layout.width * @layout.height

  neighbors.size == count <= @layout.neighborhood.offsets.size and every at in 0..count {
    identical(neighbors[at], @layout.neighbor(cells, index, @layout.neighborhood.offsets[at]))
  }
}

// Adds a changed cell to `awake`, along with every cell that reads it.
pub fn Wiring.wake(self, changed: Size, edit awake: CellSet) {
  require changed < @layout.cell_count()
  claim awake.has(changed)
  claim every index: Int {
    if (old awake).has(index) { awake.has(index) }
  }

  claim every reader in 0..@layout.cell_count() {
    if @is_valid() and @layout.reads(reader, changed) { awake.has(reader) }
  }

  claim every index: Int {
    if @is_valid() and awake.has(index) {
      (old awake).has(index) or @layout.is_affected(index, changed)
    }
  }

  awake.add(changed)
  if @edge_readers.get(changed) is some(readers) {
    for reader in readers { awake.add(reader) }
  }

  @wake_direct_readers(changed, edit awake)
  prove every reader in 0..@layout.cell_count() {
    every offset in @layout.neighborhood.offsets {
      if @is_valid() and @layout.reads_by(reader, offset, changed) { awake.has(reader) }
    }
  } by {
    reading_runs_backward(@layout, reader, offset, changed)
  }
}

// Adds to `awake` every cell that has a neighbor outside the grid.
pub fn Wiring.wake_rim(self, edit awake: CellSet) {
  claim every index: Int {
    if @is_valid() {
      awake.has(index) == ((old awake).has(index) or @layout.looks_outside(index))
    }
  }

  var reader = @forward.skip_covered(@layout, 0)
  while reader < @layout.cell_count() {
    invariant every index: Int {
      if @is_valid() {
        awake.has(index)
          == ((old awake).has(index) or (index < reader and @layout.looks_outside(index)))
      }
    }

    decreases @layout.cell_count() - reader

    (x, y) = @layout.position_of(reader)
    looks_outside = @layout.neighborhood.offsets.any(offset => {
      (to_x, to_y) = @layout.neighborhood.tiling.follow(x, y, offset)
      not @layout.contains(to_x, to_y)
    })

    if looks_outside { awake.add(reader) }
    reader = @forward.skip_covered(@layout, reader + 1)
  }
}

fn Wiring.wake_direct_readers(self, changed: Size, edit awake: CellSet) {
  require changed < @layout.cell_count()
  claim every index: Int {
    if (old awake).has(index) { awake.has(index) }
  }

  claim if @is_valid() {
    every offset in @layout.neighborhood.offsets {
      holds_target(awake, @layout, changed, offset.reversed())
    }
  }

  claim every index: Int {
    if @is_valid() and awake.has(index) {
      (old awake).has(index) or @layout.is_affected(index, changed)
    }
  }

  (x, y) = @layout.position_of(changed)
  if @backward.covers(x, y) {
    for at, stride in @backward.strides(y) {
      invariant if @is_valid() {
        every done in @layout.neighborhood.offsets[..at] {
          holds_target(awake, @layout, changed, done.reversed())
        }
      }

      proof if @is_valid() {
        reversed = @layout.neighborhood.offsets.map(offset => offset.reversed())
        @backward.stride_is_right(@layout, reversed, changed, at)
        backward_leads_to_a_reader(@layout, changed, @layout.neighborhood.offsets[at])
      }

      awake.add(changed + stride)
    }

    return
  }

  for offset in @layout.neighborhood.offsets {
    (from_x, from_y) = @layout.neighborhood.tiling.follow(x, y, offset.reversed())
    proof backward_leads_to_a_reader(@layout, changed, offset)
    if @layout.contains(from_x, from_y) { awake.add(@layout.index_of(from_x, from_y)) }
  }
}

spec fn holds_target<Cell: Owned + Copy>(
  set: CellSet,
  layout: Layout<Cell>,
  index: Int,
  offset: Offset,
) -> Bool {
  require 0 <= index < layout.width * layout.height

  (x, y) = layout.target(index, offset)
  if layout.contains(x, y) { set.has(y * layout.width + x) } else { true }
}

// If a cell reads another directly, then the reversed offset leads back to it.
proof fn reading_runs_backward<Cell: Owned + Copy>(
  layout: Layout<Cell>,
  reader: Int,
  offset: Offset,
  index: Int,
) {
  require 0 <= reader < layout.width * layout.height

  to = layout.target(reader, offset)
  claim if layout.contains(to.0, to.1) and index == to.1 * layout.width + to.0 {
    layout.target(index, offset.reversed()) == (reader % layout.width, reader / layout.width)
  }
}

// And the other way around: a cell that the reversed offset leads to reads this one.
proof fn backward_leads_to_a_reader<Cell: Owned + Copy>(
  layout: Layout<Cell>,
  index: Int,
  offset: Offset,
) {
  require 0 <= index < layout.width * layout.height

  from = layout.target(index, offset.reversed())
  reader = from.1 * layout.width + from.0
  claim if layout.contains(from.0, from.1) {
    0 <= reader < layout.width * layout.height and layout.reads_by(reader, offset, index)
  }
}
