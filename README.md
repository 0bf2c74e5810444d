# automata

This package runs cellular automata, which are grids where each cell's next state depends on its neighbors, as in the game of Life, a forest fire or spreading heat. You choose the type of cell, a square or hexagonal grid, what happens at the edge, and a rule. Each step updates all the cells at once, skips the quiet areas, returns the changes, and says whether the grid has frozen or begun repeating.

## Getting started

In your project, run `stet add DIR local/automata`, where DIR is this folder. Then put this in src/main.stet, and run it with `stet run src/main.stet`. It steps three living cells under the rule of Life until they repeat.

```stet
import local/automata { Automaton, Layout, Neighborhood }

fn life(is_alive: Bool, neighbors: [Bool]) -> Bool {
  living = neighbors.count(neighbor => neighbor)
  living == 3 or (is_alive and living == 2)
}

fn main() {
  layout = Layout<Bool> { width: 40, height: 20, neighborhood: Neighborhood.moore(), edge: :wrap }
  var world = Automaton.new(layout, false)
  for x in 4..7 { world.set(x, 5, true) }

  for _ in 0..100 {
    report = world.step(life)
    for change in report.changes { Console.print("({change.x}, {change.y}) is {change.after}") }
    if report.status is not :changing {
      Console.print("{report.status}")
      break
    }
  }
}
```

It prints:

```text
(5, 4) is true
(4, 5) is false
(6, 5) is false
(5, 6) is true
(5, 4) is false
(4, 5) is true
(6, 5) is true
(5, 6) is false
repeating(2)
```

For a longer program, run `stet run demo/main.stet` in this folder. It draws a pattern of Life, and a forest fire on hexagons.

## Using it

**Cells** can be of any type that can be copied and compared with `==`. Each has a column x and a row y, counted from the top left.

**A neighborhood** says which cells a rule sees. `Neighborhood.moore()` has the eight squares around a cell, `von_neumann()` has the four that share a side with it, and `hexagonal()` has six hexagons. Each takes a radius, which defaults to 1, and gives the neighbors in reading order. For your own, list the offsets in the order that you want, as in `Neighborhood { tiling: :square, offsets: [Offset { dx: -1, dy: 0 }, Offset { dx: 1, dy: 0 }] }`.

Among hexagons, the odd rows sit half a cell to the right, and an offset's dy goes down and to the right. So the six nearest are:

        (0, -1)   (1, -1)
    (-1, 0)   cell   (1, 0)
        (-1, 1)   (0, 1)

**A rule** takes a cell and its neighbors, and returns the cell's next state. It's a named function and not a closure, which keeps it pure. To give it a setting, write `world.step(burn(_, _, burn_time))`. You can change the rule or its settings between steps. For behavior that depends on the place, keep the terrain in the cell.

**A step's report** has the `changes` in reading order, the number of cells that were `visited`, and the `status`:
- `:frozen` means that the step changed nothing, and that no luck could have.
- `:repeating(period)` means that the whole grid has come back, and gives the shortest period.
- `:changing` covers everything else.

| Call | What it does |
|-|-|
| `Automaton.new(layout, cell)` | Makes a grid whose cells are all the same. |
| `Automaton.filled_by(layout, (x, y) => …)` | Makes a grid from a function. |
| `step(rule)` | Advances one generation, and returns a report. |
| `step_by_chance(rule, seed)` | Does the same under a rule of chance. |
| `get(x, y)` | Returns a cell, or none outside the grid. |
| `set(x, y, cell)` | Replaces a cell, and fails outside the grid. An edit isn't among the next step's changes. |
| `set_edge(edge)` | Replaces the edge. |
| `cells`, `generation`, `layout()` | Give the whole grid in reading order, the number of steps so far, and the layout. |
| `is_valid()` | Is for your own claims. It's true of a new automaton, every call keeps it true, and most of a step's claims depend on it. |

### Edges

The edge says what a cell sees outside the grid.

| Edge | Left of the row `abcd` | |
|-|-|-|
| `:wrap` | `cd` | Hexagons need an even height, or making the grid fails. |
| `:mirror` | `cb` | The mirrors run through the centers of the outermost cells. |
| `:nearest` | `aa` | A look of any length stops at the outermost row and column. |
| `:fixed(z)` | `zz` | Every place outside shows the same value. |
| `:custom(f)` | | `f(x, y)` returns `:cell(column, row)` or `:value(cell)`. Making the grid fails if it names a cell outside. |

This custom edge wraps from side to side only, so a cell in the corner spreads to the far side, but not to the bottom:

```stet
import local/automata { Automaton, Edge, Layout, Neighborhood, Source }

fn cylinder(x: Int, y: Int, width: Int, height: Int) -> Source<Bool> {
  if 0 <= y < height { :cell(x.floor_mod(width), y) } else { :value(false) }
}

fn spread(is_alive: Bool, neighbors: [Bool]) -> Bool { is_alive or neighbors.has(true) }

fn main() {
  neighborhood = Neighborhood.von_neumann()
  edge: Edge<Bool> = :custom(cylinder(_, _, 40, 20))
  var world = Automaton.new(Layout { width: 40, height: 20, neighborhood, edge }, false)
  world.set(0, 0, true)
  for change in world.step(spread).changes { Console.print("({change.x}, {change.y})") }
}
```

It prints:

```text
(1, 0)
(39, 0)
(0, 1)
```

`set_edge` replaces the edge from the next step on, and leaves the cells and the generation as they are. Here the walls around a plate are warm by day and cool by night:

```stet
import local/automata { Automaton, Layout, Neighborhood }

fn conduct(degrees: F64, neighbors: [F64]) -> F64 { (degrees + neighbors.sum()) / 5.0 }

fn main() {
  neighborhood = Neighborhood.von_neumann()
  layout = Layout<F64> { width: 9, height: 9, neighborhood, edge: :fixed(10.0) }
  var plate = Automaton.new(layout, 10.0)
  for wall in [30.0, 5.0] {
    plate.set_edge(:fixed(wall))
    for _ in 0..50 { plate.step(conduct) }
    center = plate.get(4, 4) else panic("the plate has a center")
    Console.print("With walls at {wall}, the center reaches {center.to_fixed(1)}")
  }
}
```

It prints:

```text
With walls at 30, the center reaches 25.7
With walls at 5, the center reaches 9.8
```

An edge that a new grid would be refused for fails with the same `LayoutError`, and changes nothing, so a step uses the last one that was accepted. An edge that equals the current one affects no cell or report, so you can set it before every step and still be told of a repeat.

### Chance

A rule of chance returns the possible next states, each with a weight. `certain(state)` makes a list with just one.

```stet
import local/automata { Automaton, Chance, Layout, Neighborhood, certain }

type Land = tree | fire | ash

fn burn(land: Land, neighbors: [Land], odds: F64) -> List<Chance<Land>> {
  match land {
    :tree if neighbors.has(:fire) => [(:fire, odds), (:tree, 1.0 - odds)]
    :fire => certain(:ash)
    :tree | :ash => certain(land)
  }
}

fn main() {
  layout = Layout<Land> { width: 64, height: 64, neighborhood: Neighborhood.moore(), edge: :wrap }
  var forest = Automaton.new(layout, :tree)
  forest.set(32, 32, :fire)

  seed = 1
  while forest.step_by_chance(burn(_, _, 0.3), seed).status is :changing {}
  burned = forest.cells.count(land => land is :ash)
  Console.print("{burned} trees burned in {forest.generation} steps")
}
```

It prints:

```text
2986 trees burned in 112 steps
```

**A state's odds** are its share of the weights, which needn't add up to 1.

**Luck** depends only on the seed, the generation and the cell's place, and is the same in every build. The seed is any integer, and one will do for a whole run. Different seeds have unrelated luck, so number your trials as you like. To replay a step in your own loop, call `choose(list, seed, generation, x, y)` with the generation from before that step, which is 0 for the first. The list's order is part of the choice.

**A cell is uncertain** if two unequal states have weights above zero. The report's `uncertain` counts those cells, and while there are any, the status is `:changing`, even if by luck nothing changed.

**Bad weights** fail a step or `choose` with `BadWeights { x, y, problem }`. The problem is `:empty` for a list with no states, `:negative`, `:infinite` or `:not_a_number` for a weight, and `:zero_total` or `:infinite_total` for their sum.

## What's proved, and what's tested

The next four lists are proved for grids of Ints, under any rule of either kind and any edge. For Bools, floats and the forests' cells, only the calls and rules that the demo, test/large.stet and proved.stet use are proved. For floats, that's `filled_by`, `set_edge` and a step of diffusion. Other cells run the same code, but are only tested. The proofs assume that your rule and your edge don't panic, and they go by `==`, as Limits explains.

**Stepping**
- After a step, every cell is what the rule makes of the previous generation, whether it was visited or skipped. Under a rule of chance, that's what `choose` gives for its list. That holds after edits and changes of rule, edge or seed too.
- The changes are exactly the cells that changed, each once and in reading order, with their old and new states.
- If the rule is the same as last time, a step visits only the cells that the last step or a later edit changed, those that read them and those that were uncertain. After a new edge, it may also visit those that look outside.
- A plain step has changed nothing just before it runs the rule, or just after.

**Chance**
- A state with no weight is never chosen. A cell that isn't uncertain gets the first state in its list whose weight is above zero.
- A step fails exactly when some cell's list is bad, even a cell that would be skipped. It names the first such cell in reading order and a fault that its list has, and leaves the automaton as it was.
- `uncertain` is the number of uncertain cells in the whole grid, and 0 under a plain rule.

**The status**
- It's `:frozen` exactly when nothing changed and no cell was uncertain. Then no luck could have changed any cell.
- If it's `:repeating(period)`, the whole grid came back after that many steps and no sooner, and nothing has disturbed it since. A disturbance is an edit that changes a cell, a new rule or edge, or a step with an uncertain cell.
- A cycle is reported under 32 steps late if its period is at most 32. Otherwise it's late by at most twice the steps that it took to repeat, counting from the last disturbance.

**Grids**
- Making a grid fails exactly when hexagons wrap at an odd height, or a cell looks through a custom edge at a cell that isn't there.
- `new` gives every cell its value. `filled_by` puts each cell in its place if your function reads them from a list. Other functions are only tested.
- `get` returns the cell at its place, and `set` changes no cell but its own. They return none or fail exactly when the place is outside the grid.
- `set_edge` never changes a cell, the generation, the size or the neighborhood. It refuses a new edge exactly when making a grid with it would fail, and otherwise the layout has that edge. A refused edge leaves the automaton as it was. So does an equal one, except that it's kept to compare the next with.
- A built-in neighborhood has exactly the other cells within its radius, each once and in reading order. An offset leads the same way from every row.
- Each edge shows what the table of edges says, and wrapping, mirrored and nearest edges always show a cell of the grid.

**These are only tested:**
- The odds are fair, even at one in a billion. Different places, generations and seeds have unrelated luck, and a seed's luck doesn't change.
- `set_edge` fails with the same error as making the grid does.
- A program can go on after a panic in a copy, and what's far too large for memory panics at once.
- `visited` is right, the rest of a call's work doesn't grow with the quiet area or the length of the run, and a reloaded table is compared just once.
- A program that imports the package can be released, and this page's examples print what's shown.
- What Limits says of diffusion, time and memory is true. A test fails only if a step is several times slower than it says. The times to release and to step a copy, and the memory of a running grid, were only measured by hand.

The main test, tests/agreement.tests, runs random layouts, rules, seeds, failed steps, edits and edges beside a slow model that updates every cell and takes its luck from `choose`. Its grids go up to 90 × 70 or 300 on one side, with the built-in neighborhoods up to radius 3 and others of up to 24 offsets. To check everything, run `stet prove --thorough` and `stet test --thorough --scripts`.

## Limits

### Equal values count as the same
- A cell whose next state equals its current one is left alone, even if that's 0.0 against -0.0. Likewise an equal rule or edge doesn't replace the one in force, and those are equal if their functions and settings are. If your rule tells equal values apart, by a zero's sign or a Map's order, the grid can differ from a plain loop's, and can leave a cycle that's still reported.
- A NaN equals nothing, so a grid that holds one never freezes or repeats. A NaN among a rule's settings makes every step's rule new, so nothing is skipped and no repeat is found. To be exact about floats, wrap them in a type whose own `equals` compares their `bits()`.
- An edge that holds a NaN is new each time that you set it, so setting it before every step hides a repeat, and a loop that waits for one never ends. Set it once. Or, for a wall of "no data", make the cells `F64?` and set `:fixed(none)`.
- A setting's own `equals` may not have a tolerance. A rule or an edge also counts as the same if it equals the last one that did, so such a setting could creep any distance and never come into force.

### Repeats, luck and diffusion
- A repeat may be reported late, within the bounds above, since only two earlier grids are kept.
- Luck comes in steps of 2^-53, so a share near 10^-16 or below is lost to rounding.
- Two seeds can share a run by a fluke, about as rare as two random 64-bit numbers matching, or if the run leaves little to luck.
- An early version gave other luck to seeds that are negative or above 2^64 - 1, so its runs with those don't replay.
- To keep a diffusing total, use `:wrap`, or `:nearest` with `moore(1)` or `von_neumann(1)`. At a larger radius or on hexagons, `:nearest` shows some cells more often than others, as `:mirror` does, so the total drifts. On 20 × 20, with each cell moving halfway to its neighbors' mean, 100 units in a corner become 141.7 in 200 steps with `von_neumann(2)`, and 180.8 with `moore(2)`.

### Panics
- To go on after a rule panics, step a copy inside `tasks.isolated`, and keep it if the step returns. That costs the whole grid, which is about 22 ms a step for a blinker on 4096 × 4096.
- A side can be from 1 to 2^31 - 1 cells, but a grid or a radius that's far too large for memory panics at once.
- The ranges of sides and offsets are checked at run time, as are the indexes and arithmetic that aren't proved safe. So a program that says `must not panic` can't use the package, though one that says `must only panic explicitly` can.

### Time
The first step visits every cell, and so does one with a new rule. Other settings make a rule new, and so does a switch between `step` and `step_by_chance`, but a new seed doesn't. The step that finds a repeat compares two whole grids, and a new edge takes time for the grid's rim.

The package pays off where most of the grid is quiet. Where it's all busy, a hand-written loop is faster, and the cheaper the rule, the wider the gap. These times are from an optimized build of test/large.stet:

| Grid | A step takes about | Against a hand-written loop |
|-|-|-|
| Life on 4096 × 4096, with a lone glider | 1 µs | |
| The same with a new edge before each step, counting `set_edge` | 4 ms | |
| Life on 1000 × 1000, from a random soup | 20 ms | twice as long |
| Diffusion of floats on 512 × 512 with four neighbors, where every cell changes | 10 ms | 9 to 35 times as long, by how tight the loop is; about 25 for the one in that file |
| A fire from one spark on 512 × 512, spreading by chance | 0.2 ms, over its first 100 steps | a fortieth as long |
| The same under lightning, where nearly every cell is uncertain | 15 ms | 1.3 times as long as one that calls `choose` |

- An uncertain cell is visited again in the next step, however small its odds, at about 60 ns. If it stayed as it was, it doesn't wake its readers. To keep a forest quiet, leave lightning out of the rule, and `set` the cells that it strikes.
- Every step copies and compares the rule's settings, as `set_edge` does a custom edge's. So wrap a large table in `Frozen`, which saves the copy, and the comparison too unless it holds floats or a type with its own `equals`.
- If you load an equal table and pass that from then on, only the first call that succeeds with it pays to compare it, and the automaton holds on to both. Each switch between two equal tables pays again.
- Neighbors are copied for the rule, so wrap a large cell in `Frozen` too.

### Memory
An automaton holds three copies of the grid and about 1 more byte a cell. A step also needs an index for each cell that it visits, another for each that's uncertain, and a `Change` for each that it changes.

Each cell that's seen through the edge takes about 100 bytes more, and an index for each look at it beyond the first few. So wrapping 256 × 256 takes about 20 MB at radius 13, and 1.2 GB at 50. `set_edge` holds that for both edges until it returns.

### Releasing
You write no proof for the package, even if your program has claims of its own and its rule might panic. But once any claim of yours reaches one of the package's calls, Stet proves that call's claims again for your cells and rules. On four cores, that takes:

| The program claims | Its first release takes about |
|-|-|
| Nothing | 2 s |
| Only things that are apart from the automaton | 5 s |
| Anything of a function that takes a step of either kind, even just that it adds 1 to the generation | 10 s |
| That the automaton stays valid through every call, with both kinds of rule | 15 to 30 s |

Each further cell type adds to that, and later releases reuse the proofs that an edit didn't affect.

If your cell type has its own `equals`, write it so that it can't panic: compare its fields or their `bits()`, and don't subtract or index. Otherwise such a claim can take minutes to release, and one that needs `is_valid()` is refused, with the line of `equals` that might panic.
