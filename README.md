# automata

Cellular automata for any cell type, on square or hexagonal grids. You bring the cell, the neighborhood, the edge and a rule. Each step updates all cells at once, skips the quiet areas, returns the changes, and says whether the grid has frozen or begun repeating.

Add it to your project with `stet add DIR local/automata`, where DIR is this folder.

```stet
import local/automata { Automaton, Layout, Neighborhood }

fn life(is_alive: Bool, neighbors: [Bool]) -> Bool {
  living = neighbors.count(neighbor => neighbor)
  living == 3 or (is_alive and living == 2)
}

fn main() {
  layout = Layout<Bool> { width: 40, height: 20, neighborhood: Neighborhood.moore(), edge: :wrap }
  var world = Automaton.new(layout, false)
  for x in 4..7 { world.set(x, 5, true) }

  for _ in 0..100 {
    report = world.step(life)
    for change in report.changes { Console.print("({change.x}, {change.y}) is {change.after}") }
    if report.status is not :changing {
      Console.print("{report.status}")  // For this blinker, that's repeating(2).
      break
    }
  }
}
```

demo/main.stet is a longer program, with a forest fire on hexagons.

## The calls

| Call | What it does |
|-|-|
| `Automaton.new(layout, cell)` | Makes a grid whose cells are all the same. |
| `Automaton.filled_by(layout, (x, y) => …)` | Makes a grid from a function. |
| `step(rule)` | Advances one generation. Its report has the `changes` in reading order, the `status`, and how many cells were `visited`. |
| `get(x, y)` | Returns a cell, or none outside the grid. |
| `set(x, y, cell)` | Replaces a cell between steps, and fails outside the grid. An edit isn't among the next step's changes. |
| `cells`, `generation`, `layout()` | The whole grid in reading order, the number of steps so far, and the layout. |

**Cells** can be of any type that can be copied and compared with `==`, and values that are equal count as the same. So a cell whose next state equals its current one is left alone, even if that's 0.0 against -0.0. If a rule tells equal values apart, by a zero's sign or a Map's order, then the grid can differ from a plain loop's, and can leave a cycle that's still reported. A NaN equals nothing, so a grid that holds one never freezes or repeats. To be exact about floats, wrap them in a type whose own `equals` compares their `bits()`.

**Rules** are named functions and not closures, which keeps them pure. Pass a setting as in `world.step(burn(_, _, burn_time))`. The rule or its settings may differ from one step to the next, and that step then visits every cell. Settings are compared with `==`, and if they're equal, the earlier ones stay in force. A NaN among them makes every step's rule a new one, so nothing is skipped and no repeat is found. For randomness, or behavior that depends on the place, keep a seed or the terrain in the cell. To go on after a rule panics, step a copy inside `tasks.isolated`, and keep it if the step returns.

**Neighborhoods** are `Neighborhood.moore(radius)`, `von_neumann(radius)` and `hexagonal(radius)`, which give a rule its neighbors in reading order. The radius defaults to 1. For your own, list the offsets in the order that you want, as in `Neighborhood { tiling: :square, offsets: [Offset { dx: -1, dy: 0 }, Offset { dx: 1, dy: 0 }] }`.

Cells are addressed by column x and row y, from the top left. Among hexagons, the odd rows sit half a cell to the right, and an offset's dy goes down and to the right, so the six nearest are:

        (0, -1)   (1, -1)
    (-1, 0)   cell   (1, 0)
        (-1, 1)   (0, 1)

**Edges** say what a cell sees outside the grid.

| Edge | Left of the row `abcd` | |
|-|-|-|
| `:wrap` | `cd` | Hexagons need an even height, or making the grid fails. |
| `:mirror` | `cb` | The mirrors run through the centers of the outermost cells. |
| `:nearest` | `aa` | A look of any length stops at the outermost row and column. |
| `:fixed(z)` | `zz` | |
| `:custom(f)` | | `f(x, y)` returns `:cell(column, row)` or `:value(cell)`. Making the grid fails if it names a cell outside. |

For example, `:custom(cylinder(_, _, 40, 20))` wraps from side to side only:

```stet
fn cylinder(x: Int, y: Int, width: Int, height: Int) -> automata.Source<Bool> {
  if 0 <= y < height { :cell(x.floor_mod(width), y) } else { :value(false) }
}
```

For diffusion that has to keep its total, use `:wrap`, or `:nearest` with `moore(1)` or `von_neumann(1)`. At a larger radius or on hexagons, `:nearest` shows some cells more often than others, as `:mirror` does, so the total drifts. On 20 × 20, with each cell moving halfway to its neighbors' mean, 100 units in a corner become 141.7 in 200 steps with `von_neumann(2)`, and 180.8 with `moore(2)`.

**The status** is `:frozen` whenever a step changes nothing. It's `:repeating(period)`, with the shortest period, once the whole grid has compared equal to an earlier one. That may be late, since only two earlier grids are kept: by under 32 steps if the period is at most 32, and otherwise by at most twice the steps that it took to repeat. An edit that changes a cell, or a different rule, starts the search afresh.

## Cost

The first step visits every cell. After that, a step visits only the cells that changed and those that read them. The step that finds a repeat also compares two whole grids. Every step copies and compares the rule's settings, so wrap a large table in `Frozen`, which saves the copy, and the comparison too unless it holds floats.

So the package pays off where most of the grid is quiet. Where it's all busy, a hand-written loop is faster, and the cheaper the rule, the wider the gap. These times are from an optimized build of test/large.stet:

| Grid | A step takes about | Against a hand-written loop |
|-|-|-|
| Life on 4096 × 4096, with a lone glider | 1 µs | |
| Life on 1000 × 1000, from a random soup | 20 ms | twice as long |
| Diffusion of floats on 512 × 512 with four neighbors, where every cell changes | 10 ms | 9 to 35 times as long, by how tight the loop is; about 25 for the one in that file |

An automaton holds three copies of the grid and about 1 more byte a cell. Each cell that's seen through the edge takes about 100 bytes more, and an index for each look at it beyond the first few. That adds up at a large radius: wrapping 256 × 256 takes about 20 MB at radius 13, and 1.2 GB at 50. A step also needs an index for each cell that it visits, and a `Change` for each that it changes. Neighbors are copied for the rule, so wrap a large cell in `Frozen`. A side can be from 1 to 2^31 - 1 cells, but a grid or a radius that's far too large for memory panics at once, as a list of that size would.

## What's proved, and what's tested

These are proved, for grids of Ints under any rule and any edge, and for the cells and rules of the demo and test/large.stet, which include floats. Other cell types run the same code, but are only tested. The proofs assume that the rule doesn't panic, and are about the calls that return.

**Stepping**
- After a step, every cell is what the rule makes of it and its neighbors in the previous generation, whether it was visited or skipped. That holds after edits and changes of rule too.
- The changes are exactly the cells that changed, each once and in reading order, with their old and new states.
- Under the last step's rule, a step visits only the cells that have changed since that step began, and those that read them.
- A step that stops where it would first run the rule leaves the grid as it was, and all of this still holds for later steps. That's where a rule's panic would leave it.

**The status**
- It's `:frozen` exactly when nothing changed.
- If it's `:repeating(period)`, two whole grids that many steps apart were equal, with no edit or change of rule since the first, and no grid between them equaled the first.
- If the grid has been going around a cycle for as long as the limits above allow, it isn't `:changing`. The limits count from the last edit or change of rule.

**Grids**
- Making a grid fails exactly when hexagons wrap at an odd height, or a cell looks through a custom edge at a cell that isn't there.
- `new` gives every cell its value, and `filled_by` puts each in its place, which is proved for a function that reads a list.
- `get` returns the cell at its place, or none exactly when that's outside the grid. `set` changes no cell but its own, and fails exactly when that's outside the grid.
- A built-in neighborhood has exactly the other cells within its radius, each once and in reading order. An offset leads the same way from every row.
- Each edge shows what the table above says, and wrapping, mirrored and nearest edges always show a cell of the grid.

**Only tested**
- The work that each edit and step does apart from its visits, which doesn't grow with the quiet area or with what came before, and the `visited` that it reports. tests/cost.tests counts the work, and the memory of a new grid.
- The times above. test/large.stet fails only if one is several times worse, beside another from the same run. The memory of a running grid was measured by hand.
- That what's far too large for memory panics at once, in tests/oversized.tests.
- Which edges keep a diffusing total, in tests/diffusion.tests.
- Going on after a real panic, by `tasks.isolated`.
- That a program which imports the package can be released, with its own cell type, a rule that might panic, and claims of its own. test/release.sh and test/importers.sh release some, and this page's example.

The main test, tests/agreement.tests, runs random layouts, rules and edits beside a slow model that updates every cell and remembers every grid. Its grids go up to 90 × 70 or 300 on one side, with the built-in neighborhoods up to radius 3 and others of up to 24 offsets.

**Checked at run time** are the indexes and arithmetic that aren't proved safe, and the ranges of sides and offsets, which panic if they're broken. So a program that says `must not panic` can't use the package, though one that says `must only panic explicitly` can.
