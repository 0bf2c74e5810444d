import ./neighborhoods { Neighborhood, Tiling }

// The offsets leave a rim on any choice of the four sides, or leave no cell covered.
test "skipping stops at the very next cell that isn't covered" {
  (tiling, width, height) = (each(Tiling.all), each(1, 2, 5), each(1, 4))
  offsets: List<Offset> = [
    Offset { dx: each(0, -2), dy: 0 },
    Offset { dx: each(0, 1), dy: 0 },
    Offset { dx: 0, dy: each(0, -1) },
    Offset { dx: 0, dy: each(0, 2) },
  ]

  neighborhood = Neighborhood { tiling, offsets }
  layout = Layout<Bool> { width, height, neighborhood, edge: :mirror }
  stencil = Stencil(layout, offsets)
  for index in 0..=width * height {
    var next = index
    while stencil.covers(next % width, next / width) { next += 1 }
    expect stencil.skip_covered(layout, index) == next <= width * height
  }
}
