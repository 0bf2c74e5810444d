# Notes

## Open questions about the spec
- **May the rule differ from one step to the next?** The spec passes it to each step, so we take it that it may. A step whose rule isn't the last step's revisits every cell, and starts looking for a repeat afresh.
- **How soon must a repeat be reported?** The spec doesn't say. Reporting it at once would take memory for every past generation, so the report may come late, within the bounds that README.md gives.
- **Where does a mirror stand?** We put it through the centers of the outermost cells, the one place where it fits hexagons too. The other common reading, in which the outermost cell sees itself, is the `nearest` edge.
- **Are two values that are `==` the same?** We take them to be, for cells and for a rule's settings, and keep the earlier one. It shows only with values such as 0.0 and -0.0, or two Maps in different orders, under a rule that tells them apart. Then the grid can differ from a full update's, and a repeat can go on being reported after the grid has left it. And since a NaN isn't `==` to itself, a cell that holds one always counts as changed, and a setting as a new rule. Stet has no finer comparison at run time, so the alternative is to ask each user for one. The rules below all go by `==`.
- **How large a radius has to be cheap?** Every look through the edge is listed, whatever the edge, so memory grows with the cube of the radius, to 1.2 GB at 50 on 256 × 256. The alternative is to work out a built-in edge's readers at each change, which takes code and a proof for each edge.

## Rules that must always hold
1. Every cell reads only the previous generation, so the order of visits never matters.
2. Skipping quiet areas gives exactly the grid that updating everything would, whatever the neighborhood and the edge, and even after I edit cells or switch rules, or a rule's panic cuts a step short.
3. The changes that a step returns are exactly the cells that changed, each once.
4. I'm told that the grid has frozen exactly when a step changes nothing.
5. A repeat is announced only after two whole grids compare equal, and a grid that repeats is always found out, as soon after an edit or a new rule as from a fresh start.
6. A quiet area costs nothing: a step revisits only the cells that changed and those that read them, and its time doesn't grow with the rest of the grid or the length of the run. Only a step that has a new rule, or that finds a repeat, goes over the whole grid, and an edit never does.
7. A program that imports the package can be released with nothing of the package's to prove, whatever its cell type, and even if its rule might panic or it has claims of its own.

## Other rules
- A cell isn't its own neighbor in the built-in neighborhoods. A custom one may list (0, 0), or an offset twice.
- A look that's longer than the grid wraps or bounces as often as it takes, so on a small grid a cell may see itself, or one neighbor twice.
- Above and below a single row of mirrored hexagons, a place lies between two cells, and shows the left one.
- A step counts as a generation even if it changes nothing, and an edit doesn't.
- A copy of an automaton is independent of the original, and remembers the same past.
