fn places_around(neighborhood: Neighborhood, x: Distance, y: Distance) -> List<(Int, Int)> {
  neighborhood.offsets.map(offset => neighborhood.tiling.follow(x, y, offset))
}

test "a square's neighbors come in reading order" {
  expect places_around(Neighborhood.von_neumann(), 5, 5) == [(5, 4), (4, 5), (6, 5), (5, 6)]
  expect places_around(Neighborhood.moore(), 0, 0)
    == [(-1, -1), (0, -1), (1, -1), (-1, 0), (1, 0), (-1, 1), (0, 1), (1, 1)]
}

test "a hexagon's neighbors lean left from an even row, and right from an odd one" {
  hexagons = Neighborhood.hexagonal()
  expect places_around(hexagons, 5, 0) == [(4, -1), (5, -1), (4, 0), (6, 0), (4, 1), (5, 1)]
  expect places_around(hexagons, 5, 1) == [(5, 0), (6, 0), (4, 1), (6, 1), (5, 2), (6, 2)]
}

test "each radius has the textbook number of neighbors" {
  radius = each(0..5)
  expect Neighborhood.moore(radius).offsets.size == 4 * radius * (radius + 1)
  expect Neighborhood.von_neumann(radius).offsets.size == 2 * radius * (radius + 1)
  expect Neighborhood.hexagonal(radius).offsets.size == 3 * radius * (radius + 1)
}

test "two moves among hexagons reach just the neighborhood of radius 2" {
  y = each(0..4)
  var reached = Set<(Int, Int)>()
  for (near_x, near_y) in places_around(Neighborhood.hexagonal(), 3, y) {
    reached.extend(places_around(Neighborhood.hexagonal(), near_x, near_y))
  }

  expect reached == Set.of(places_around(Neighborhood.hexagonal(2), 3, y) + [(3, y)])
}
