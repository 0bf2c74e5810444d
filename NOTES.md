# Notes

## Rules that must always hold
These all go by `==`: values that are equal are the same.
1. Every cell reads only the previous generation, so the order of visits never matters.
2. A cell's luck depends only on the seed, the generation and its place, and different seeds have unrelated luck, however I pick them. No seed's luck ever changes, so the same start, rules, edits, edges and seeds give the same run in every build and every later version.
3. Skipping quiet areas gives exactly the grid that updating everything would, whatever the neighborhood and the edge, and even after I edit cells or switch rules, edges or seeds, or a rule's panic cuts a step short.
4. The changes that a step returns are exactly the cells that changed, each once.
5. I'm told that the grid has frozen exactly when a step changes nothing and has no uncertain cell.
6. A repeat is announced only after two whole grids compare equal, with no new edge or uncertain cell between them. A grid that repeats is always found out, as soon after an edit, a new rule, a new edge or the last uncertain cell as from a fresh start. So I'm never told that a grid has frozen or is repeating while luck could still take it somewhere else.
7. I write no proof for the package to release a program that imports it, whatever my cell type and my kind of rule, and even if my rule might panic or I have claims of my own. The one exception is a claim that needs `is_valid()`, for a cell type whose own `equals` might panic.
8. A quiet area costs nothing: a step revisits only the cells that changed, those that read them, those that were uncertain and, after a new edge, those that look outside the grid. Its time doesn't grow with the rest of the grid or the length of the run. Only a step that has a new rule, or that finds a repeat, goes over the whole grid. An edit or a new edge never does, and a new seed isn't a new rule.
9. A state with no weight is never chosen.
10. A call that fails, such as a step with bad weights or an edge that's refused, leaves the automaton as if I had never made it.
11. Replacing the edge never changes a cell or the generation. Passing an equal edge or setting never changes a cell or a report.

## Other rules
- A custom neighborhood may list (0, 0), or an offset twice.
- A look that's longer than the grid wraps or bounces as often as it takes, so on a small grid a cell may see itself, or one neighbor twice.
- Above and below a single row of mirrored hexagons, a place lies between two cells, and shows the left one.
- A step counts as a generation even if it changes nothing, and an edit doesn't.
- An edge that's replaced and then put back before the next step still counts as a new edge, just as a cell that's set and put back counts as an edit.
- A copy of an automaton is independent of the original, and remembers the same past.
- A list with several faults is refused for its first bad weight, and for its total only if every weight is good. Minus infinity counts as negative, and -0.0 as zero.
- A NaN that's a list's only possible state is certain. Listed twice, it's uncertain, since it doesn't equal itself.
