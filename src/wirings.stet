// Which cells read which. A step needs that both ways: what a cell sees, to run the rule on it, and
// which cells see it, to revisit them when it changes. Those two sets can differ, since a
// neighborhood may be lopsided and an edge may lead anywhere.

import ./cell_sets { CellSet }
import ./layouts { Layout, LayoutError }
import ./stencils { Stencil }

pub type Wiring<Cell: Owned + Copy> {
  pub readonly layout: Layout<Cell>,
  forward: Stencil,
  backward: Stencil,
  // Direct readers are found by following each offset backward. An edge can't be run backward, so
  // this lists, for each cell that's seen through the edge, the cells that see it that way.
  edge_readers: Map<Size, List<Size>>,
}

// Fails unless every cell can see all of its neighbors.
pub fn Wiring.new(take layout: Layout<Cell>) -> Wiring<Cell> fails LayoutError {
  if layout.has_uneven_seam() { fail :odd_height }
  forward = Stencil(layout, layout.neighborhood.offsets)
  backward = Stencil(layout, layout.neighborhood.offsets.map(offset => offset.reversed()))
  Wiring { edge_readers: find_edge_readers(layout, forward), forward, backward, layout }
}

fn find_edge_readers<Cell: Owned + Copy>(
  layout: Layout<Cell>,
  forward: Stencil,
) -> Map<Size, List<Size>> fails LayoutError {
  var readers = Map<Size, List<Size>>()
  for reader in 0..layout.cell_count() {
    (x, y) = layout.position_of(reader)
    if forward.covers(x, y) { continue }
    for offset in layout.neighborhood.offsets {
      (to_x, to_y) = layout.neighborhood.tiling.follow(x, y, offset)
      if layout.contains(to_x, to_y) { continue }
      :cell(column, row) = layout.beyond_edge(to_x, to_y) else continue
      if not layout.contains(column, row) { fail :edge_leads_outside(to_x, to_y) }
      readers.get_or_insert(layout.index_of(column, row), []).push(reader)
    }
  }

  readers
}

// Replaces the contents of `neighbors` with what one cell sees.
pub fn Wiring.gather(self, cells: [Cell], index: Size, edit neighbors: List<Cell>) {
  neighbors.clear()
  (x, y) = @layout.position_of(index)
  if @forward.covers(x, y) {
    for stride in @forward.strides(y) { neighbors.push(cells[index + stride]) }
    return
  }

  for offset in @layout.neighborhood.offsets {
    (to_x, to_y) = @layout.neighborhood.tiling.follow(x, y, offset)
    neighbors.push(@layout.seen_at(cells, to_x, to_y))
  }
}

// Adds a changed cell to `awake`, along with every cell that reads it.
pub fn Wiring.wake(self, changed: Size, edit awake: CellSet) {
  awake.add(changed)
  if @edge_readers.get(changed) is some(readers) {
    for reader in readers { awake.add(reader) }
  }

  (x, y) = @layout.position_of(changed)
  if @backward.covers(x, y) {
    for stride in @backward.strides(y) { awake.add(changed + stride) }
    return
  }

  for offset in @layout.neighborhood.offsets {
    (from_x, from_y) = @layout.neighborhood.tiling.follow(x, y, offset.reversed())
    if @layout.contains(from_x, from_y) { awake.add(@layout.index_of(from_x, from_y)) }
  }
}
