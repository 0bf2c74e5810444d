# Reviews

## 2027-01-06, at fd027e9
**No bug found.**

### Tried
All from programs that import the package.
- 20,000 random runs, 3.2 million steps in all, beside a newly written full update: squares and hexagons, lopsided and empty neighborhoods, every edge, edits, both kinds of rule, new seeds, bad weights, and new and refused edges. The grids, counts, errors and periods agreed, and no period up to 32 was reported late.
- Eleven cell types through new edges and both kinds of step, released under `must only panic explicitly`. They included an optional, an empty record, a tree, a Map, `Frozen` text and types with their own `equals`.
- Custom edges that differ only in a setting or its position, a panic in an edge and in a rule of chance under `tasks.isolated`, offsets of 2^31 - 1, and a grid of a million by a million, which stops at once.
- Times for each new edge and for quiet steps, on square, thin and tall grids of up to 4 million cells. They follow the rim and the changes, as README.md says.
- Luck: the seeds -5000 to 4999 give 10,000 different runs, and nearby seeds, generations and places showed no correlation.

### Gaps, for the owner to decide
None of these breaks a rule in README.md or NOTES.md, but each could hurt a user. The first four come from what was already settled or described.
1. **A rule that tells equal values apart gets wrong answers with no warning.** A 1 × 1 float grid at 0.0, under a rule that takes 0.0 to 1, 1 to -0.0 and anything else up by 2, goes 1, -0.0, 2, 4, 6, and is `:repeating(2)` from the second step on. Edges now share this: `set_edge(:fixed(-0.0))` on a wall of 0.0 does nothing, so the rule `neighbors[0].atan2(-1.0)` gives π where a new grid gives -π.
2. **A NaN hides a freeze or a repeat,** so a loop that waits for one never ends. That's so for a cell or a rule's setting, and now for a wall that's set before every step. A cell that flips beside `:fixed(NaN)` is `:repeating(2)` if the edge is left alone, but still `:changing` after 200 steps if the same edge is set each time. README.md recommends setting it each time, without this exception.
3. **`:mirror` and `:nearest` can lose or make heat.** In README.md's diffusion, 100 units become 28.1 with `:mirror` and `von_neumann(1)`, and 176.8 with `:nearest` on hexagons.
4. **Some costs are high.** On 256 × 256 with `moore(50)`, each switch between `:wrap` and `:mirror` takes 5 s, twice a full step, and memory peaks at 3 GB. slow/importers.sh, which releases a small program with claims and rules of chance, takes 2 min 36 s.
5. **Seeds that are far apart can give the very same run,** and no page says so. 0 and 2^126 gave the same 20 steps of coin tosses on 10 × 10, as did 2^63 and 2^125. That would matter to someone who numbers their experiments in a seed's top bits. Changing it would change runs that users replay.

## 2027-01-06, at 08b71cb
**One bug found: a release that's refused.** No grid or report was wrong. This review looked where the one above didn't.

### Bug: a program that claims its automaton is valid can't be released if its rule indexes a neighbor
Add the package to a new tool, and run `stet release` with this as src/main.stet:

```stet
import local/automata { Automaton, Layout, Neighborhood }

fn add(cell: Int, neighbors: [Int]) -> Int { cell + neighbors[0] }

type Game { world: Automaton<Int> }
  claim @world.is_valid()

fn Game.tick(edit self) { @world.step(add) }

fn main() {
  layout = Layout<Int> { width: 2, height: 1, neighborhood: Neighborhood.moore(), edge: :wrap }
  var game = Game { world: Automaton.new(layout, 1) }
  game.tick()
  Console.print("{game.world.cells}")
}
```

- **The right answer** is a release that prints `[2, 2]`. Rule 7 in NOTES.md leaves a user "nothing of the package's to prove", "even if its rule might panic or it has claims of its own". The claim is true: automata.stet says that every method keeps `is_valid`, and every cell here has eight neighbors.
- **What happened:** after two minutes, the release failed with "src/main.stet:6: not proved: it depends on `sleepers_are_quiet`, which isn't proved", which is a definition of the package's, and "It couldn't prove that `neighbors[0]` is in range". It also fails with float cells, and with `require neighbors.size == 8` in the rule.
- **How far it goes:** it's released if `neighbors[0]` becomes `neighbors.sum()` or `(neighbors.first() else panic("no neighbor"))`. Every program that didn't name `is_valid` was released. README.md doesn't list `is_valid`, but it's public, and a step's claims about the cells depend on it.

### Tried
All from programs that import the package.
- Known answers: the R-pentomino's 116 cells, the acorn's 633, hexagonal growth across a seam, a glider's period of 4,023,892 on 1009 × 997, and rings with a period of 510,510. By chance, an Ising magnet gave 0.9116 for an exact 0.9113, and directed percolation died out just below its threshold and lived just above it.
- The same runs by chance, with changing edges and twelve seeds out to the ends of i128, in development, optimized, JavaScript and Wasm builds, and under `tasks.map`. All agreed.
- Every switch among 22 rules that look alike: the same name or body, generic instances, methods, defaults, and rules as settings. Also a table edited between steps, the grid as its own rule's setting, and an automaton made as a constant.
- A million steps of text cells with new edges and refused edits, of which a third failed. Memory didn't grow.
- Releases whose own claims or guards rest on what `new`, `set`, `set_edge` or a step promises, and one under `must terminate`.

### More gaps, for the owner to decide
6. **Gap 5 also reaches ordinary Int seeds.** The 1000 different seeds `Int.wrap(u64(i) *% 0x9E3779B97F4A7C15)`, a common way to spread seeds out, give only 530 different runs of 20 coin tosses on 10 × 10. For example, 4354685564936845354 and -5382687378899015554, for i = 2 and 6, give the same run. A modeler would count nearly every trial twice, with no warning. Left as u64s, they give 1000 runs. It isn't listed as a bug because only neighboring seeds are promised unrelated luck.
7. **A release that relies on the package's claims does prove them, and is slow even with a plain rule.** Claiming only that a step adds 1 to the generation took 2 minutes under `cell + neighbors[0]` on floats, and 30 s under a rule that can't panic, with several releases running at once. With no claim, a release takes a second. README.md warns only about rules of chance.
8. **`Frozen` doesn't save the comparison once a table is loaded again.** After a `Frozen` table of 10 million Ints is replaced by an equal one, every later step of a blinker takes 4 ms in place of 1 µs, though the same new table is passed each time.
9. **README.md's way to survive a rule's panic costs the whole grid.** Stepping a copy inside `tasks.isolated` takes 29 ms for a blinker on 4096 × 4096, in place of 2 µs. Its section on cost doesn't say so.
