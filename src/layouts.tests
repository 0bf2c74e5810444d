fn squares(width: Side, height: Side, take edge: Edge<Char>) -> Layout<Char> {
  Layout { width, height, neighborhood: Neighborhood.moore(), edge }
}

fn hexagons(width: Side, height: Side, take edge: Edge<Char>) -> Layout<Char> {
  Layout { width, height, neighborhood: Neighborhood.hexagonal(), edge }
}

// Draws the grid with a margin around it. Its own cells are lettered in reading order.
fn picture(layout: Layout<Char>, margin: Size) -> List<Text> {
  var rows = List<Text>()
  for y in -margin..layout.height + margin {
    var row = ""
    for x in -margin..layout.width + margin {
      source = if layout.contains(x, y) {
        Source<Char>.cell(x, y)
      } else {
        layout.beyond_edge(x, y)
      }

      row.push_char(match source {
        :cell(column, line) => Char(u8(97 + line * layout.width + column))
        :value(value) => value
      })
    }

    rows.push(row)
  }

  rows
}

expect picture(squares(3, 2, :wrap), 1) == ["fdefd", "cabca", "fdefd", "cabca"]
expect picture(squares(3, 2, :mirror), 1) == ["edefe", "babcb", "edefe", "babcb"]
expect picture(squares(3, 2, :nearest), 1) == ["aabcc", "aabcc", "ddeff", "ddeff"]
expect picture(squares(3, 2, :fixed('#')), 1) == ["#####", "#abc#", "#def#", "#####"]

test "a look that's longer than the grid wraps or bounces again" {
  expect picture(squares(3, 1, :wrap), 5).all(row => row == "bcabcabcabcab")
  expect picture(squares(3, 1, :mirror), 5).all(row => row == "babcbabcbabcb")
}

// The left mirror runs through the even rows' first cells, and the right one through the odd rows'
// last cells.
test "hexagons are mirrored about the outermost centers" {
  expect picture(hexagons(3, 2, :mirror), 1) == ["ddefe", "babcc", "ddefe", "babcc"]
}

test "a single row of hexagons is mirrored about both of its end cells" {
  expect picture(hexagons(4, 1, :mirror), 2)[2] == "cbabcdcb"
}

fn cylinder(x: Int, y: Int, width: Int, height: Int) -> Source<Char> {
  if 0 <= y < height { :cell(x.floor_mod(width), y) } else { :value('#') }
}

test "a custom edge can treat each side in its own way" {
  expect picture(squares(3, 2, :custom(cylinder(_, _, 3, 2))), 1)
    == ["#####", "cabca", "fdefd", "#####"]
}

test "the built-in edges show a cell of the grid" (width: Side, height: Side, x: i32, y: i32) {
  edge: Edge<Char> = each(:wrap, :mirror, :nearest)
  for layout in [squares(width, height, edge), hexagons(width, height, edge)] {
    expect layout.beyond_edge(x, y) is :cell(column, row) and layout.contains(column, row)
  }
}
