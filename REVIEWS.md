# Reviews

## 2027-01-06, at fd027e9
**No bug found.**

### Tried
All from programs that import the package.
- 20,000 random runs, 3.2 million steps in all, beside a newly written full update: squares and hexagons, lopsided and empty neighborhoods, every edge, edits, both kinds of rule, new seeds, bad weights, and new and refused edges. The grids, counts, errors and periods agreed, and no period up to 32 was reported late.
- Eleven cell types through new edges and both kinds of step, released under `must only panic explicitly`. They included an optional, an empty record, a tree, a Map, `Frozen` text and types with their own `equals`.
- Custom edges that differ only in a setting or its position, a panic in an edge and in a rule of chance under `tasks.isolated`, offsets of 2^31 - 1, and a grid of a million by a million, which stops at once.
- Times for each new edge and for quiet steps, on square, thin and tall grids of up to 4 million cells. They follow the rim and the changes, as README.md says.
- Luck: the seeds -5000 to 4999 give 10,000 different runs, and nearby seeds, generations and places showed no correlation.

### Gaps, for the owner to decide
None of these breaks a rule in README.md or NOTES.md, but each could hurt a user. The first four come from what was already settled or described.
1. **A rule that tells equal values apart gets wrong answers with no warning.** A 1 × 1 float grid at 0.0, under a rule that takes 0.0 to 1, 1 to -0.0 and anything else up by 2, goes 1, -0.0, 2, 4, 6, and is `:repeating(2)` from the second step on. Edges now share this: `set_edge(:fixed(-0.0))` on a wall of 0.0 does nothing, so the rule `neighbors[0].atan2(-1.0)` gives π where a new grid gives -π.
2. **A NaN hides a freeze or a repeat,** so a loop that waits for one never ends. That's so for a cell or a rule's setting, and now for a wall that's set before every step. A cell that flips beside `:fixed(NaN)` is `:repeating(2)` if the edge is left alone, but still `:changing` after 200 steps if the same edge is set each time. README.md recommends setting it each time, without this exception.
3. **`:mirror` and `:nearest` can lose or make heat.** In README.md's diffusion, 100 units become 28.1 with `:mirror` and `von_neumann(1)`, and 176.8 with `:nearest` on hexagons.
4. **Some costs are high.** On 256 × 256 with `moore(50)`, each switch between `:wrap` and `:mirror` takes 5 s, twice a full step, and memory peaks at 3 GB. slow/importers.sh, which releases a small program with claims and rules of chance, takes 2 min 36 s.
5. **Seeds that are far apart can give the very same run,** and no page says so. 0 and 2^126 gave the same 20 steps of coin tosses on 10 × 10, as did 2^63 and 2^125. That would matter to someone who numbers their experiments in a seed's top bits. Changing it would change runs that users replay.
