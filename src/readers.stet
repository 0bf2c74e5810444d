// Finds the cells that read a given cell, which are the ones to revisit when it changes. They
// aren't always its neighbors: a neighborhood may be lopsided, and an edge may lead anywhere.

import ./cell_sets { CellSet }
import ./layouts { Layout }
import ./neighborhoods { Offset }

// Direct readers are found by following each offset backward. An edge can't be run backward, so
// this lists, for each cell that's seen through the edge, the cells that see it that way.
pub type Readers { through_edge: Map<Size, List<Size>> }

pub fn Readers.new<Cell: Owned + Copy>(layout: Layout<Cell>) -> Readers {
  var through_edge = Map<Size, List<Size>>()
  for reader in 0..layout.cell_count() {
    (x, y) = layout.position_of(reader)
    for offset in layout.neighborhood.offsets {
      (to_x, to_y) = layout.neighborhood.tiling.follow(x, y, offset)
      if not layout.contains(to_x, to_y) and layout.beyond_edge(to_x, to_y) is :cell(column, row) {
        through_edge.get_or_insert(layout.index_of(column, row), []).push(reader)
      }
    }
  }

  Readers { through_edge }
}

// Adds a changed cell to `awake`, along with every cell that reads it.
pub fn Readers.wake<Cell: Owned + Copy>(
  self,
  layout: Layout<Cell>,
  changed: Size,
  edit awake: CellSet,
) {
  awake.add(changed)
  (x, y) = layout.position_of(changed)
  for offset in layout.neighborhood.offsets {
    backward = Offset { dx: -offset.dx, dy: -offset.dy }
    (from_x, from_y) = layout.neighborhood.tiling.follow(x, y, backward)
    if layout.contains(from_x, from_y) { awake.add(layout.index_of(from_x, from_y)) }
  }

  if @through_edge.get(changed) is some(readers) {
    for reader in readers { awake.add(reader) }
  }
}
