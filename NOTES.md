# Notes

## Open questions about the spec
- May a setting's own `equals` have a tolerance? I took it that it may not. To compare a reloaded table only once, a rule or an edge has to count as the same if it equals the one passed just before it. So a setting that creeps by less than its tolerance at each call never comes into force. Stet can't tell such a setting from a table, so the alternative is to compare a reloaded table at every call.
- Must a program be able to claim `is_valid()` if its cell type's own `equals` might panic? It can't be released, and rule 7 now says so. Allowing it would take a wrapper around every comparison of cells, in the steps' inner loops and in the claims.

## Rules that must always hold
These all go by `==`: values that are equal are the same.
1. Every cell reads only the previous generation, and its luck depends only on the seed, the generation and its place. So the order of visits never matters, and the same start, rules, edits, edges and seeds give the same run in every build.
2. Skipping quiet areas gives exactly the grid that updating everything would, whatever the neighborhood and the edge, and even after I edit cells or switch rules, edges or seeds, or a rule's panic cuts a step short.
3. The changes that a step returns are exactly the cells that changed, each once.
4. I'm told that the grid has frozen exactly when a step changes nothing and has no uncertain cell.
5. A repeat is announced only after two whole grids compare equal, with no new edge or uncertain cell between them. A grid that repeats is always found out, as soon after an edit, a new rule, a new edge or the last uncertain cell as from a fresh start. So I'm never told that a grid has frozen or is repeating while luck could still take it somewhere else.
6. A quiet area costs nothing: a step revisits only the cells that changed, those that read them, those that were uncertain and, after a new edge, those that look outside the grid. Its time doesn't grow with the rest of the grid or the length of the run. Only a step that has a new rule, or that finds a repeat, goes over the whole grid. An edit or a new edge never does, and a new seed isn't a new rule.
7. A program that imports the package can be released with nothing of the package's to prove, whatever its cell type and its kind of rule, and even if its rule might panic or it has claims of its own. Any claim on a function that takes a step, under either kind of rule, makes its first release take about 10 s in place of 2. If the cell type's own `equals` might panic, such a claim can take minutes, and one that needs `is_valid()` is refused.
8. A state with no weight is never chosen.
9. A step that fails for bad weights leaves the automaton as if it had never been tried.
10. Replacing the edge never changes a cell or the generation.
11. A refused edge leaves the automaton as if I had never asked.
12. Different seeds have unrelated luck, however I pick them.
13. A run with a seed from 0 to 2^64 - 1 replays exactly as it always has, and no other seed's luck changes again.
14. Passing an equal setting or edge never changes a cell or a report.

## Other rules
- A cell isn't its own neighbor in the built-in neighborhoods. A custom one may list (0, 0), or an offset twice.
- A look that's longer than the grid wraps or bounces as often as it takes, so on a small grid a cell may see itself, or one neighbor twice.
- Above and below a single row of mirrored hexagons, a place lies between two cells, and shows the left one.
- A step counts as a generation even if it changes nothing, and an edit doesn't.
- An edge that's replaced and then put back before the next step still counts as a new edge, just as a cell that's set and put back counts as an edit.
- A copy of an automaton is independent of the original, and remembers the same past.
- A list with several faults is refused for its first bad weight, and for its total only if every weight is good. Minus infinity counts as negative, and -0.0 as zero.
- If the states with weights above zero are all equal, the first of them is chosen, whatever the luck.
- A NaN that's a list's only possible state is certain. Listed twice, it's uncertain, since it doesn't equal itself.
