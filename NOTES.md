# Notes

## Open questions about the spec
- **May the report gain a field?** It has to say how many cells were uncertain, even under a plain rule, and programs with plain rules have to build unchanged. We gave `Report` the field `uncertain`, which defaults to 0, so code that reads, builds or compares reports is unaffected. But a pattern that lists all three old fields now needs a `..`, and a report that's printed whole shows the fourth. The alternative is a second type of report for steps by chance, which no code could share with the first.
- **Does "released as easily" include the time?** A release with a rule of chance needs nothing more from its author, but can take minutes longer in the cases that README.md gives. The alternative is to claim less about steps by chance.

## Rules that must always hold
These all go by `==`: values that are equal are the same.
1. Every cell reads only the previous generation, and its luck depends only on the seed, the generation and its place. So the order of visits never matters, and the same start, rules, edits and seeds give the same run in every build.
2. Skipping quiet areas gives exactly the grid that updating everything would, whatever the neighborhood and the edge, and even after I edit cells or switch rules or seeds, or a rule's panic cuts a step short.
3. The changes that a step returns are exactly the cells that changed, each once.
4. I'm told that the grid has frozen exactly when a step changes nothing and has no uncertain cell.
5. A repeat is announced only after two whole grids compare equal, with no uncertain cell in any step between them. A grid that repeats is always found out, as soon after an edit, a new rule or the last uncertain cell as from a fresh start. So I'm never told that a grid has frozen or is repeating while luck could still take it somewhere else.
6. A quiet area costs nothing: a step revisits only the cells that changed, those that read them and those that were uncertain, and its time doesn't grow with the rest of the grid or the length of the run. Only a step that has a new rule, or that finds a repeat, goes over the whole grid. An edit never does, and a new seed isn't a new rule.
7. A program that imports the package can be released with nothing of the package's to prove, whatever its cell type and its kind of rule, and even if its rule might panic or it has claims of its own.
8. A state with no weight is never chosen.
9. A step that fails for bad weights leaves the automaton as if it had never been tried.

## Other rules
- A cell isn't its own neighbor in the built-in neighborhoods. A custom one may list (0, 0), or an offset twice.
- A look that's longer than the grid wraps or bounces as often as it takes, so on a small grid a cell may see itself, or one neighbor twice.
- Above and below a single row of mirrored hexagons, a place lies between two cells, and shows the left one.
- A step counts as a generation even if it changes nothing, and an edit doesn't.
- A copy of an automaton is independent of the original, and remembers the same past.
- A list with several faults is refused for its first bad weight, and for its total only if every weight is good. Minus infinity counts as negative, and -0.0 as zero.
- If the states with weights above zero are all equal, the first of them is chosen, whatever the luck.
- A NaN that's a list's only possible state is certain. Listed twice, it's uncertain, since it doesn't equal itself.
