// A shortcut for the cells that are far enough from the edge for all of their offsets to stay in
// the grid. From such a cell, following an offset is just adding a stride to its index.

import ./layouts { Layout }
import ./neighborhoods { Offset }

pub type Stencil {
  // The shortcut is for the columns in left..right, and the rows in top..bottom.
  left: Int,
  right: Int,
  top: Int,
  bottom: Int,
  // These differ only among hexagons.
  even_row_strides: List<Int>,
  odd_row_strides: List<Int>,
}

pub fn Stencil.new<Cell: Owned + Copy>(layout: Layout<Cell>, offsets: [Offset]) -> Stencil {
  claim result.fits(layout, offsets)

  var stencil = Stencil {
    left: 0,
    right: layout.width,
    top: 0,
    bottom: layout.height,
    even_row_strides: [],
    odd_row_strides: [],
  }

  for offset in offsets {
    (even_dx, _) = layout.neighborhood.tiling.follow(0, 0, offset)
    (odd_dx, _) = layout.neighborhood.tiling.follow(0, 1, offset)
    stencil.left = max(stencil.left, -min(even_dx, odd_dx))
    stencil.right = min(stencil.right, layout.width - max(even_dx, odd_dx))
    stencil.top = max(stencil.top, -offset.dy)
    stencil.bottom = min(stencil.bottom, layout.height - offset.dy)
    stencil.even_row_strides.push(offset.dy * layout.width + even_dx)
    stencil.odd_row_strides.push(offset.dy * layout.width + odd_dx)
  }

  stencil
}

pub fn Stencil.covers(self, x: Int, y: Int) -> Bool { @left <= x < @right and @top <= y < @bottom }

// Returns the first index from this one on that the stencil doesn't cover, or the number of cells
// if there's none. It takes constant time, so a walk along the rim pays nothing for the rest.
pub fn Stencil.skip_covered<Cell: Owned + Copy>(self, layout: Layout<Cell>, index: Size) -> Size {
  claim result >= index and not @covers(result % layout.width, result / layout.width)
  claim every skipped in index..result { @covers(skipped % layout.width, skipped / layout.width) }

  (x, y) = layout.position_of(index)
  if not @covers(x, y) { return index }
  if @right < layout.width { return layout.index_of(@right, y) }
  layout.index_of(0, if @left > 0 { y + 1 } else { @bottom })
}

// Returns a stride for each offset, which is right for the cells of row y that the stencil covers.
pub fn Stencil.strides(self, y: Int) -> [Int] {
  if y % 2 == 0 { @even_row_strides } else { @odd_row_strides }
}

// The shortcut leads where the offset does, and that's inside the grid.
pub proof fn Stencil.stride_is_right<Cell: Owned + Copy>(
  self,
  layout: Layout<Cell>,
  offsets: [Offset],
  index: Size,
  at: Size,
) {
  require @fits(layout, offsets), index < layout.cell_count(), at < offsets.size

  spec (x, y) = (index % layout.width, index / layout.width)

  require @covers(x, y)

  to_x = layout.target(index, offsets[at]).0
  to_y = layout.target(index, offsets[at]).1
  claim @strides(y).size == offsets.size
  claim layout.contains(to_x, to_y) and index + @strides(y)[at] == to_y * layout.width + to_x
}

pub spec fn Stencil.fits<Cell: Owned + Copy>(
  self,
  layout: Layout<Cell>,
  offsets: [Offset],
) -> Bool {
  @even_row_strides.size == offsets.size
    and @odd_row_strides.size == offsets.size
    and every at, offset in offsets {
      even_dx = layout.neighborhood.tiling.follow(0, 0, offset).0
      odd_dx = layout.neighborhood.tiling.follow(0, 1, offset).0
      @left + min(even_dx, odd_dx) >= 0
        and @right + max(even_dx, odd_dx) <= layout.width
        and @top + offset.dy >= 0
        and @bottom + offset.dy <= layout.height
        and @even_row_strides[at] == offset.dy * layout.width + even_dx
        and @odd_row_strides[at] == offset.dy * layout.width + odd_dx
    }
}
