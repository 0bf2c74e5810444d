# automata

Cellular automata for any cell type, on square or hexagonal grids. You bring the cell, the neighborhood, the edge and a rule. Each step updates all cells at once, skips the quiet areas, returns the changes, and says whether the grid has frozen or begun repeating.

Add it to your project with `stet add DIR local/automata`, where DIR is this folder.

```stet
import local/automata { Automaton, Layout, Neighborhood }

fn life(is_alive: Bool, neighbors: [Bool]) -> Bool {
  living = neighbors.count(neighbor => neighbor)
  living == 3 or (is_alive and living == 2)
}

fn main() {
  layout = Layout<Bool> { width: 40, height: 20, neighborhood: Neighborhood.moore(), edge: :wrap }
  var world = Automaton.new(layout, false)
  for x in 4..7 { world.set(x, 5, true) }

  for _ in 0..100 {
    report = world.step(life)
    for change in report.changes { Console.print("({change.x}, {change.y}) is {change.after}") }
    if report.status is not :changing {
      Console.print("{report.status}")  // For this blinker, that's repeating(2).
      break
    }
  }
}
```

demo/main.stet is a longer program, with a forest fire that spreads by chance on hexagons.

## The calls

| Call | What it does |
|-|-|
| `Automaton.new(layout, cell)` | Makes a grid whose cells are all the same. |
| `Automaton.filled_by(layout, (x, y) => …)` | Makes a grid from a function. |
| `step(rule)` | Advances one generation. Its report has the `changes` in reading order, the `status`, and how many cells were `visited` and how many `uncertain`, which is 0 under a plain rule. |
| `step_by_chance(rule, seed)` | Does the same under a rule of chance, and fails if its weights are bad. |
| `certain(state)` | Makes the list that gives one state for certain. |
| `choose(list, seed, generation, x, y)` | Returns the state that a list yields there, and fails if its weights are bad. |
| `get(x, y)` | Returns a cell, or none outside the grid. |
| `set(x, y, cell)` | Replaces a cell between steps, and fails outside the grid. An edit isn't among the next step's changes. |
| `set_edge(edge)` | Replaces the edge between steps, and fails for one that a new grid would be refused for. |
| `is_valid()` | Is for your claims. It's true of a new automaton, every call keeps it true, and most of a step's claims depend on it. |
| `cells`, `generation`, `layout()` | The whole grid in reading order, the number of steps so far, and the layout. |

**Cells** can be of any type that can be copied and compared with `==`, and values that are equal count as the same. So a cell whose next state equals its current one is left alone, even if that's 0.0 against -0.0. If a rule tells equal values apart, by a zero's sign or a Map's order, then the grid can differ from a plain loop's, and can leave a cycle that's still reported. A NaN equals nothing, so a grid that holds one never freezes or repeats. To be exact about floats, wrap them in a type whose own `equals` compares their `bits()`.

**Rules** are named functions and not closures, which keeps them pure. Pass a setting as in `world.step(burn(_, _, burn_time))`. The rule or its settings may differ from one step to the next, and that step then visits every cell. Settings are compared with `==`, and if they're equal, the earlier ones stay in force. A NaN among them makes every step's rule a new one, so nothing is skipped and no repeat is found. A setting also counts as the same if it equals the one that was passed just before it. So don't give a setting of a rule or an edge an `equals` with a tolerance, or it could creep any distance and never come into force. For randomness, see Chance, below. For behavior that depends on the place, keep the terrain in the cell. To go on after a rule panics, step a copy inside `tasks.isolated`, and keep it if the step returns.

**Neighborhoods** are `Neighborhood.moore(radius)`, `von_neumann(radius)` and `hexagonal(radius)`, which give a rule its neighbors in reading order. The radius defaults to 1. For your own, list the offsets in the order that you want, as in `Neighborhood { tiling: :square, offsets: [Offset { dx: -1, dy: 0 }, Offset { dx: 1, dy: 0 }] }`.

Cells are addressed by column x and row y, from the top left. Among hexagons, the odd rows sit half a cell to the right, and an offset's dy goes down and to the right, so the six nearest are:

        (0, -1)   (1, -1)
    (-1, 0)   cell   (1, 0)
        (-1, 1)   (0, 1)

**Edges** say what a cell sees outside the grid.

| Edge | Left of the row `abcd` | |
|-|-|-|
| `:wrap` | `cd` | Hexagons need an even height, or making the grid fails. |
| `:mirror` | `cb` | The mirrors run through the centers of the outermost cells. |
| `:nearest` | `aa` | A look of any length stops at the outermost row and column. |
| `:fixed(z)` | `zz` | |
| `:custom(f)` | | `f(x, y)` returns `:cell(column, row)` or `:value(cell)`. Making the grid fails if it names a cell outside. |

For example, `:custom(cylinder(_, _, 40, 20))` wraps from side to side only:

```stet
fn cylinder(x: Int, y: Int, width: Int, height: Int) -> automata.Source<Bool> {
  if 0 <= y < height { :cell(x.floor_mod(width), y) } else { :value(false) }
}
```

For diffusion that has to keep its total, use `:wrap`, or `:nearest` with `moore(1)` or `von_neumann(1)`. At a larger radius or on hexagons, `:nearest` shows some cells more often than others, as `:mirror` does, so the total drifts. On 20 × 20, with each cell moving halfway to its neighbors' mean, 100 units in a corner become 141.7 in 200 steps with `von_neumann(2)`, and 180.8 with `moore(2)`.

**The status** is `:frozen` whenever a step changes nothing and has no uncertain cell. It's `:repeating(period)`, with the shortest period, once the whole grid has compared equal to an earlier one. That may be late, since only two earlier grids are kept: by under 32 steps if the period is at most 32, and otherwise by at most twice the steps that it took to repeat. An edit that changes a cell, a different rule or edge, or a step with an uncertain cell starts the search afresh. Anything else is `:changing`, even a step that by luck changed nothing.

## Chance

A rule of chance sees what a plain rule does, and returns the possible next states, each with a weight.

```stet
import local/automata { Automaton, Chance, Layout, Neighborhood, certain }

type Land = tree | fire | ash

fn burn(land: Land, neighbors: [Land], odds: F64) -> List<Chance<Land>> {
  match land {
    :tree if neighbors.has(:fire) => [(:fire, odds), (:tree, 1.0 - odds)]
    :fire => certain(:ash)
    :tree | :ash => certain(land)
  }
}

fn main() {
  layout = Layout<Land> { width: 64, height: 64, neighborhood: Neighborhood.moore(), edge: :wrap }
  var forest = Automaton.new(layout, :tree)
  forest.set(32, 32, :fire)

  seed = 1
  while forest.step_by_chance(burn(_, _, 0.3), seed).status is :changing {}
  burned = forest.cells.count(land => land is :ash)
  Console.print("{burned} trees burned in {forest.generation} steps")
}
```

**Odds** are a state's share of the weights, which needn't add up to 1. Weight zero is never chosen. Luck comes in steps of 2^-53, so only a share near 10^-16 or below is lost to rounding.

**Luck** depends only on the seed, the generation, and the cell's column and row, and is the same in every build. The seed is any integer, and one will do for a whole run. To replay a step in your own loop, give `choose` each cell's list and the `generation` from before that step, so 0 for the first. The list's order is part of the choice.

**Different seeds** have unrelated luck, whatever their signs, sizes or spacing, so number your trials as you like. Two share a run only by a fluke, about as rare as two random 64-bit numbers matching, unless the run leaves little to luck. A seed from 0 to 2^64 - 1 has the luck that it always had. A negative or larger one has had its luck changed once, so a run from before this promise won't replay with it.

**A cell is uncertain** in a step if two unequal states have weights above zero, whichever is chosen. It's visited again in the next step, but if it stayed as it was, it isn't among the changes and doesn't wake its readers. Other settings, or a switch between `step` and `step_by_chance`, make a different rule. A different seed doesn't.

**Bad weights** fail the step with `BadWeights { x, y, problem }`, for the first such cell in reading order, and leave the automaton as if the step had never been tried. The problem is `:empty` for a list with no states, `:negative`, `:infinite` or `:not_a_number` for a weight, and `:zero_total` or `:infinite_total` for their sum.

## Changing the edge

`set_edge` takes any edge that a new grid does, and cells see it from the next step on. Here the walls around a plate are warm by day and cool by night:

```stet
import local/automata { Automaton, Layout, Neighborhood }

fn conduct(degrees: F64, neighbors: [F64]) -> F64 { (degrees + neighbors.sum()) / 5.0 }

fn main() {
  neighborhood = Neighborhood.von_neumann()
  var plate = Automaton(Layout<F64> { width: 9, height: 9, neighborhood, edge: :fixed(10.0) }, 10.0)
  for wall in [30.0, 5.0] {
    plate.set_edge(:fixed(wall))
    for _ in 0..50 { plate.step(conduct) }
    center = plate.get(4, 4) else panic("the plate has a center")
    Console.print("With walls at {wall}, the center reaches {center.to_fixed(1)}")
  }
}
```

The cells and the generation stay as they are, so a run by chance goes on with its luck. If you call it several times between steps, the last edge that was accepted is used. An edge that a new grid would be refused for fails with the same `LayoutError`, and changes nothing.

Edges are compared with `==`, and a custom one by its function and settings. If the new one is equal to the current one, the current one stays in force, and no cell or report is affected. So you can set the edge before every step, and still be told of a repeat while it holds steady.

The exception is an edge that holds a NaN, which equals nothing. It's new each time that you set it, so setting it before every step hides a repeat, and a loop that waits for one never ends. Set such an edge once and leave it alone. Or, for a wall of "no data", make the cells `F64?` and set `:fixed(none)`.

## Cost

The first step visits every cell. After that, a step visits only the cells that changed, those that read them and those that were uncertain. After a new edge, it also visits the cells that look outside the grid, and `set_edge` itself takes time for just that rim. The step that finds a repeat also compares two whole grids. Every step copies and compares the rule's settings, so wrap a large table in `Frozen`, which saves the copy, and the comparison too unless it holds floats or a type with its own `equals`. The same goes for `set_edge` and a custom edge's settings. If you load an equal table and pass that from then on, only the first call that succeeds with it pays to compare it, and the automaton holds on to both tables. Each switch between two equal tables is such a first call.

So the package pays off where most of the grid is quiet. Where it's all busy, a hand-written loop is faster, and the cheaper the rule, the wider the gap. These times are from an optimized build of test/large.stet:

| Grid | A step takes about | Against a hand-written loop |
|-|-|-|
| Life on 4096 × 4096, with a lone glider | 1 µs | |
| The same with a new edge before each step, counting `set_edge` | 4 ms | |
| Life on 1000 × 1000, from a random soup | 20 ms | twice as long |
| Diffusion of floats on 512 × 512 with four neighbors, where every cell changes | 10 ms | 9 to 35 times as long, by how tight the loop is; about 25 for the one in that file |
| A fire from one spark on 512 × 512, spreading by chance | 0.2 ms, over its first 100 steps | a fortieth as long |
| The same under lightning, where nearly every cell is uncertain | 15 ms | 1.3 times as long as one that calls `choose` |

Where every cell is uncertain, as under lightning, nothing is skipped, however small the odds. Each step runs the rule, makes its list and draws for every cell, at about 60 ns each, and the status is always `:changing`. The report still lists only the real changes. To keep a forest quiet, leave lightning out of the rule, and `set` the cells that it strikes.

An automaton holds three copies of the grid and about 1 more byte a cell. Each cell that's seen through the edge takes about 100 bytes more, and an index for each look at it beyond the first few. That adds up at a large radius: wrapping 256 × 256 takes about 20 MB at radius 13, and 1.2 GB at 50. `set_edge` holds that for both edges until it returns. A step also needs an index for each cell that it visits, another for each that's uncertain, and a `Change` for each that it changes. Neighbors are copied for the rule, so wrap a large cell in `Frozen`. A side can be from 1 to 2^31 - 1 cells, but a grid or a radius that's far too large for memory panics at once, as a list of that size would.

## Releasing

A program can be released with claims of its own, such as that its automaton `is_valid()`, under a rule of either kind that might panic. But once a claim reaches one of the package's calls, Stet proves that call's claims again for your cells and rules. That's so however small the claim is, and for a plain rule as much as for a rule of chance. These times were measured by hand, on four cores:

| The program claims | Its first release takes about |
|-|-|
| Nothing | 2 s |
| Only things that are apart from the automaton | 5 s |
| Anything of a function that takes a step, even just that it adds 1 to the generation | 10 s |
| That the automaton stays valid through every call, with both kinds of rule | 15 to 30 s |

Each further cell type adds to that. Later releases reuse the proofs that an edit didn't affect.

There's one limit. If your cell type has its own `equals`, write it so that it can't panic: compare its fields or their `bits()`, and don't subtract or index. Otherwise such a claim can take minutes to release, and one that needs `is_valid()` is refused, with the line of `equals` that might panic.

## What's proved, and what's tested

The next four lists are proved for grids of Ints, under any rule, plain or of chance, and any edge. For Bools, floats and the forests' cells, only the calls and rules that the demo, test/large.stet and proved.stet use are proved. For floats, that's `filled_by`, `set_edge` and a step of diffusion, but not `set` or a step by chance. Everything else runs the same code, but is only tested.

The proofs assume that your rule and your custom edge return without a panic. They also go by `==`. So a cell, rule or edge that equals the current one doesn't replace it, and one that holds a NaN counts as new each time it's given. Nor does a rule or an edge that equals the last one to count as the same, which is no different unless its `equals` has a tolerance.

**Stepping**
- After a step, every cell is what the rule makes of it and its neighbors in the previous generation, whether it was visited or skipped. Under a rule of chance, that's what `choose` gives for its list. That holds after edits and changes of rule, edge or seed too.
- The changes are exactly the cells that changed, each once and in reading order, with their old and new states.
- If the rule is the same as last time, a step visits only the cells that the last step or a later edit changed, those that read them and those that were uncertain. After a new edge, it may also visit those that look outside.
- A plain step that's stopped just before it runs the rule leaves the grid as it was, and later steps still give the right grid. Going on after a real panic is only tested, on a copy inside `tasks.isolated`.

**Chance**
- A state with no weight is never chosen. A cell that isn't uncertain gets the first state in its list whose weight is above zero.
- A step fails exactly when some cell's list is bad, whether that cell would be visited or skipped. It names the first such cell and a fault that its list has, and leaves the automaton just as it was.
- `uncertain` is the number of uncertain cells in the whole grid, and 0 under a plain rule.

**The status**
- It's `:frozen` exactly when nothing changed and no cell was uncertain. Then no luck could have changed any cell.
- If it's `:repeating(period)`, then at some point the whole grid came back after that many steps and no sooner, and nothing has disturbed it since that cycle began. A disturbance is an edit, a change of rule or edge, or a step with an uncertain cell.
- A grid that keeps going around a cycle is reported under 32 steps late if the period is at most 32. Otherwise it's late by at most twice the steps that it took to repeat, counting from the last disturbance.

**Grids**
- Making a grid fails exactly when hexagons wrap at an odd height, or a cell looks through a custom edge at a cell that isn't there.
- `new` gives every cell its value. `filled_by` puts each cell in its place if your function reads them from a list. Other functions are only tested.
- `get` returns the cell at its place, or none exactly when that's outside the grid. `set` changes no cell but its own, and fails exactly when that's outside the grid.
- `set_edge` never changes a cell, the generation, the size or the neighborhood. It refuses a new edge exactly when making a grid with it would fail, and otherwise the layout has that edge. An edge that's refused leaves the automaton just as it was. So does one that equals the current one, except that it's kept to compare the next with.
- A built-in neighborhood has exactly the other cells within its radius, each once and in reading order. An offset leads the same way from every row.
- Each edge shows what the table of edges says, and wrapping, mirrored and nearest edges always show a cell of the grid.

**Only tested**
- That the odds are fair, even at one in a billion, that neighboring cells and generations have unrelated luck, as different seeds do, and that a seed's numbers don't change. See tests/choosing.tests, tests/chance.tests and tests/seeds.tests.
- That `set_edge` fails with the same error as making the grid does.
- The work that each edit, new edge and step does apart from its visits, which doesn't grow with the quiet area or with what came before, and the `visited` that it reports. tests/cost.tests counts the work, and the memory of a new grid.
- That a table which is loaded again is compared just once, in tests/settings.tests and test/large.stet.
- The times above. test/large.stet fails only if one is several times worse, beside another from the same run. The memory of a running grid was measured by hand.
- That what's far too large for memory panics at once, in tests/oversized.tests.
- Which edges keep a diffusing total, in tests/diffusion.tests.
- That a program which imports the package can be released, with its own cell type, a rule of either kind that might panic, and claims of its own. The release scripts in test/ and slow/ release some, and this page's examples.

The main test, tests/agreement.tests, runs random layouts, rules of both kinds, seeds, failed steps, edits and new edges beside a slow model that updates every cell and remembers every grid. The model takes its luck from `choose`. Its grids go up to 90 × 70 or 300 on one side, with the built-in neighborhoods up to radius 3 and others of up to 24 offsets.

**Checked at run time** are the indexes and arithmetic that aren't proved safe, and the ranges of sides and offsets, which panic if they're broken. So a program that says `must not panic` can't use the package, though one that says `must only panic explicitly` can.
