// Cellular automata for any cell type, on square or hexagonal grids.

pub module

// Keep `proved require` out of this package, and keep claims about every value off its generic
// types. A user's release would have to prove those again for their own cell and rule, and that
// often fails. Use a claim with a condition, such as `is_valid`. The scripts in test/ check this.

import ./src/cell_sets { CellSet, is_ascending }
import ./src/chances { Luck, has_rivals, is_sound, pick, picked_at }
import ./src/change_lists { are_made, in_reading_order, is_near_a_change, lists_changes, mentions }
import ./src/layouts
import ./src/neighborhoods
import ./src/repeats { Grid, RepeatFinder, has_no_overdue_cycle, has_repeat }
import ./src/rules {
  AnyRule, Stored, chance_outcome, chances_at, is_first_failure, lists_uncertain, outcome,
}
import ./src/sleepers {
  is_quiet, sleepers_are_quiet, sleepers_ignore_the_edge, sleepers_stay_quiet,
}
import ./src/twins { Twin }
import ./src/updates { Update }
import ./src/wirings { Wiring }

pub type Tiling = neighborhoods.Tiling
pub type Distance = neighborhoods.Distance
pub type Offset = neighborhoods.Offset
pub type Radius = neighborhoods.Radius
pub type Neighborhood = neighborhoods.Neighborhood
pub type Side = layouts.Side
pub type Source<Cell> = layouts.Source<Cell>
pub type Edge<Cell> = layouts.Edge<Cell>
pub type Layout<Cell: Owned + Copy> = layouts.Layout<Cell>
pub type LayoutError = layouts.LayoutError
pub type Change<Cell> = change_lists.Change<Cell>
pub type Chance<Cell> = chances.Chance<Cell>
pub type BadWeights = chances.BadWeights
pub type WeightProblem = chances.WeightProblem

// Returns a cell's next state, given its state and its neighbors' in the neighborhood's order.
// It's a stored function and not a closure, so it's pure, and a step can tell whether it's the rule
// that the last step had. To give one a setting, store that with it, as in `diffuse(_, _, rate)`.
pub type Rule<Cell> = fn(Cell, [Cell]) -> Cell

// Returns a cell's possible next states, each with a weight, as in `[(:fire, 0.3), (:tree, 0.7)]`.
// It's given what a plain rule is, and takes settings in the same way.
pub type ChanceRule<Cell> = fn(Cell, [Cell]) -> List<Chance<Cell>>

// Where the grid is heading, if it's left to the same rule and edge with no edits.
pub type Status =
  // The step changed something or had an uncertain cell, and no repeat has been found so far.
  | changing
  // The step changed nothing, and had no uncertain cell.
  | frozen
  // The grid goes through a cycle of this many generations, which is at least 2.
  | repeating(Int)

// What a step did.
pub data Report<Cell> {
  // In reading order.
  changes: List<Change<Cell>>,
  // How many cells the rule was run on.
  visited: Size,
  status: Status,
  // How many cells had two unequal states with weights above zero, whichever was chosen.
  uncertain: Size = 0,
}

pub data OutsideGrid { x: Int, y: Int }

OutsideGrid is Shown {
  fn text(self) -> Text { "({@x}, {@y}) is outside the grid" }
}

pub type Automaton<Cell: Owned + Copy + Equal> {
  wiring: Wiring<Cell>,
  edge_twin: Twin<Edge<Cell>> = Twin.new(),
  // The whole grid, in reading order.
  pub readonly cells: List<Cell>,
  // How many steps have been taken.
  pub readonly generation: Int = 0,
  last_rule: AnyRule<Cell>? = none,
  rule_twin: Twin<AnyRule<Cell>> = Twin.new(),
  // The cells that `last_rule` might change. It would leave every other cell as it is, for certain.
  awake: CellSet,
  repeats: RepeatFinder<Cell>,
}
  // `finish_step` is only half of a step, so it has a claim of its own for this.
  claim every method except [finish_step] {
    if (old self).is_valid() { @is_valid() }
  }

// This is true of a new automaton, and every method keeps it true.
pub spec fn Automaton.is_valid(self) -> Bool {
  @wiring.is_valid()
    and @cells.size == @wiring.layout.width * @wiring.layout.height
    and @repeats.follows(@cells)
    and identical(@repeats.history.last(), some(Grid { cells: @cells }))
    and if @last_rule is some(rule) {
      // A step that's given the twin runs the last rule instead, so the two are of one kind.
      sleepers_are_quiet(@wiring.layout, @cells, @awake, rule)
        and (@rule_twin.latest is none or (@rule_twin.latest is :plain(_)) == (rule is :plain(_)))
    } else {
      true
    }
}

// Returns a grid whose cells are all the same.
pub fn Automaton.new(take layout: Layout<Cell>, cell: Cell) -> Automaton<Cell> fails LayoutError {
  claim if succeeds {
    every filled in result.cells { identical(filled, cell) }
  }

  claim if succeeds {
    result.is_valid() and identical(result.layout(), old layout) and result.generation == 0
  }

  claim fails == not (old layout).is_valid()

  Automaton.filled_by(layout, (_, _) => cell)
}

// Returns a grid whose cells come from calling `cell_at` with each x and y, in reading order.
pub fn Automaton.filled_by(
  take layout: Layout<Cell>,
  cell_at: fn(Int, Int) -> Cell,
) -> Automaton<Cell> fails LayoutError {
  claim if succeeds {
    result.is_valid() and identical(result.layout(), old layout) and result.generation == 0
  }

  claim if succeeds {
    result.last_rule is none and identical(result.repeats.history, [Grid { cells: result.cells }])
  }

  claim if succeeds {
    result.rule_twin.latest is none and result.edge_twin.latest is none
  }

  claim fails == not (old layout).is_valid()

  // The room comes first, so that a grid that's too large stops here, before each cell is wired.
  var cells = List<Cell>()
  cells.reserve(layout.cell_count())
  wiring = Wiring(layout)
  for index in 0..layout.cell_count() {
    (x, y) = layout.position_of(index)
    cells.push(cell_at(x, y))
  }

  Automaton { awake: CellSet(cells.size), repeats: RepeatFinder(cells), wiring, cells }
}

pub fn Automaton.layout(self) -> read Layout<Cell> { @wiring.layout }

// Returns none for a place outside the grid, whatever the edge shows there.
pub fn Automaton.get(self, x: Int, y: Int) -> read Cell? {
  claim (result is not none) == (0 <= x < @layout().width and 0 <= y < @layout().height)
  claim if result is some(cell) { identical(cell, @cells[y * @layout().width + x]) }

  if @layout().contains(x, y) { @cells[@layout().index_of(x, y)] } else { none }
}

// Replaces a cell between steps. Setting it to a value that's equal to its own does nothing.
pub fn Automaton.set(edit self, x: Int, y: Int, take cell: Cell) fails OutsideGrid {
  claim fails == not (0 <= x < @layout().width and 0 <= y < @layout().height)
  claim every index, before in old @cells {
    is_replaced = succeeds and index == y * @layout().width + x and old cell != before
    identical(@cells[index], if is_replaced { old cell } else { before })
  }

  claim identical(@layout(), (old self).layout()) and @generation == old @generation
  claim identical(@last_rule, old @last_rule)
  claim identical(@rule_twin, old @rule_twin) and identical(@edge_twin, old @edge_twin)

  // It wakes no more than its own cell and that cell's readers.
  claim every index: Int {
    if (old self).is_valid() and @awake.has(index) {
      (old @awake).has(index) or @layout().is_affected(index, y * @layout().width + x)
    }
  }

  // The search for a repeat starts afresh if a cell has changed, and otherwise carries on.
  claim if succeeds and old cell != (old @cells)[y * @layout().width + x] {
    identical(@repeats.history, [Grid { cells: @cells }])
  } else {
    identical(self, old self)
  }

  if not @layout().contains(x, y) { fail OutsideGrid { x, y } }
  index = @layout().index_of(x, y)
  if cell == @cells[index] { return }
  @repeats.write(edit @cells, index, cell)
  @wiring.wake(index, edit @awake)
  @repeats.restart(@cells)
  proof if (old self).is_valid() and @last_rule is some(rule) {
    sleepers_stay_quiet(@wiring.layout, old @cells, @cells, @awake, rule)
  }
}

// Replaces the edge between steps. It fails for one that a new grid would be refused for, and then
// changes nothing. If the edge is equal to its own, its own stays in force.
pub fn Automaton.set_edge(edit self, take edge: Edge<Cell>) fails LayoutError {
  spec wanted = Layout { ..(old self).layout(), edge: old edge }
  spec is_new = not (old @edge_twin).counts_as_same(old edge, (old self).layout().edge)

  claim identical(@cells, old @cells) and @generation == old @generation
  claim identical(@last_rule, old @last_rule) and identical(@rule_twin, old @rule_twin)
  claim fails == (is_new and not wanted.is_valid())

  // A new edge is in force, and the search for a repeat starts afresh. An equal one only becomes
  // the twin, and one that's refused leaves no trace.
  claim if fails {
    identical(self, old self)
  } else if is_new {
    identical(@layout(), wanted)
      and identical(@repeats.history, [Grid { cells: @cells }])
      and @edge_twin.latest is none
  } else {
    identical(self, Automaton { ..old self, edge_twin: @edge_twin })
      and identical(@edge_twin.latest, some(old edge))
  }

  // It wakes no more than the cells that look outside.
  claim every index: Int {
    if @awake.has(index) { (old @awake).has(index) or @layout().looks_outside(index) }
  }

  if @edge_twin.matches(edge, in_force: @layout().edge) {
    @edge_twin.remember(edge)
    return
  }

  // This may fail or panic, so it comes before anything else is touched.
  @wiring = Wiring(Layout { ..@layout(), edge })
  @edge_twin.forget()
  @wiring.wake_rim(edit @awake)
  @repeats.restart(@cells)
  proof if (old self).is_valid() and @last_rule is some(rule) {
    sleepers_ignore_the_edge((old self).layout(), @layout(), @cells, @awake, rule)
  }
}

// Both steps begin with `plan_step`, work out their changes, and end with `finish_step`. They
// differ only in the middle, where a rule of chance needs luck, can leave cells uncertain, and can
// fail. Only the finish writes anything, so a failure or a rule's panic leaves no trace.

// Advances every cell by one generation, all at once. A cell whose next state is equal to its
// current one keeps the current one, and likewise a rule that's equal to the last one.
pub fn Automaton.step(edit self, take rule: Rule<Cell>) -> ignorable Report<Cell> {
  spec was_valid = (old self).is_valid()
  spec stored = Stored { rule: old rule }
  spec was_same_rule = (old self).is_last_rule(:plain(stored))
  spec used = if was_same_rule and old @last_rule is some(:plain(last)) { last } else { stored }

  // Every cell, skipped or not, ends up as the rule says from the previous generation alone.
  claim if was_valid {
    every index, before in old @cells {
      after = outcome(@layout(), old @cells, index, used)
      identical(@cells[index], if after != before { after } else { before })
    }
  }

  claim if was_valid {
    lists_changes(
      result.changes,
      @layout(),
      old @cells,
      at => outcome(@layout(), old @cells, at, used),
    )
  }

  claim (result.status is :frozen) == result.changes.is_empty()
  claim result.uncertain == 0
  claim identical(@layout(), (old self).layout()) and @generation == old @generation + 1
  claim @has_recorded_step(old self, :plain(stored), was_same_rule, result)
  claim if was_valid { @history_supports(result.status) }

  // The automaton is untouched both just before the rule is run and just after.
  claim before Automaton<Cell>.rule_to_run(so_far, _, _) { identical(so_far, old self) }
  claim before Automaton<Cell>.finish_step(so_far, _, _, _, _) { identical(so_far, old self) }

  // Under the last step's rule, only the cells that are awake are visited. And only those that
  // change or read a change are left awake.
  claim before Wiring.gather(_, _, index, _) { not was_same_rule or (old @awake).has(index) }

  claim every index: Int {
    if was_valid and @awake.has(index) { is_near_a_change(result.changes, @layout(), index) }
  }

  given: AnyRule<Cell> = :plain(Stored { rule })
  (is_same_rule, due) = @plan_step(given)
  :plain(in_force) = @rule_to_run(given, is_same_rule) else panic("equal rules are of one kind")
  changes = updates.changes_among(due, @wiring, @cells, in_force)
  @finish_step(given, is_same_rule, Update { changes, uncertain: [] }, visited: due.size)
}

// Advances every cell by one generation, to the state that `choose` gives for its list. If a list
// is bad, this fails for the first such cell in reading order, and changes nothing.
pub fn Automaton.step_by_chance(
  edit self,
  take rule: ChanceRule<Cell>,
  seed: i128,
) -> ignorable Report<Cell> fails BadWeights {
  spec was_valid = (old self).is_valid()
  spec stored = Stored { rule: old rule }
  spec was_same_rule = (old self).is_last_rule(:chance(stored))
  spec used = if was_same_rule and old @last_rule is some(:chance(last)) { last } else { stored }

  // It fails exactly when some cell's list is bad, skipped or not, and then leaves no trace.
  claim if fails { identical(self, old self) }
  claim if was_valid and fails BadWeights(failure) {
    is_first_failure(failure, @layout(), old @cells, used)
  }

  claim if was_valid and succeeds {
    every index in 0..@cells.size { is_sound(chances_at(@layout(), old @cells, index, used)) }
  }

  // Every cell, skipped or not, ends up as its list and its luck say.
  claim if was_valid and succeeds {
    every index, before in old @cells {
      after = chance_outcome(@layout(), old @cells, index, used, Luck(seed, old @generation))
      identical(@cells[index], if after != before { after } else { before })
    }
  }

  claim if was_valid and succeeds {
    lists_changes(result.changes, @layout(), old @cells, at => {
      chance_outcome(@layout(), old @cells, at, used, Luck(seed, old @generation))
    })
  }

  claim if was_valid and succeeds {
    any indexes: List<Size> {
      lists_uncertain(indexes, @layout(), old @cells, used) and result.uncertain == indexes.size
    }
  }

  claim if succeeds {
    (result.status is :frozen) == (result.changes.is_empty() and result.uncertain == 0)
  }

  claim identical(@layout(), (old self).layout())
  claim if succeeds { @generation == old @generation + 1 }
  claim if succeeds {
    @has_recorded_step(old self, :chance(stored), was_same_rule, result)
  }

  claim if was_valid and succeeds { @history_supports(result.status) }

  // Under the last step's rule, whatever the seed, only the cells that are awake are visited. And
  // only those that are uncertain, change or read a change are left awake.
  claim before Wiring.gather(_, _, index, _) { not was_same_rule or (old @awake).has(index) }
  claim every index in 0..@cells.size {
    if was_valid and succeeds and @awake.has(index) {
      is_near_a_change(result.changes, @layout(), index)
        or has_rivals(chances_at(@layout(), old @cells, index, used))
    }
  }

  // No luck could move a grid that's called frozen, and none had a say in one that's repeating.
  claim if was_valid and succeeds and result.status is :frozen {
    every index in 0..@cells.size { is_quiet(@layout(), @cells, index, :chance(used)) }
  }

  claim if succeeds and result.status is :repeating(_) { result.uncertain == 0 }

  given: AnyRule<Cell> = :chance(Stored { rule })
  (is_same_rule, due) = @plan_step(given)
  :chance(in_force) = @rule_to_run(given, is_same_rule) else panic("equal rules are of one kind")
  update = updates.draw_among(due, @wiring, @cells, in_force, Luck(seed, @generation))
  @finish_step(given, is_same_rule, update, visited: due.size)
}

// The plan and the finish are inline, since a step of a frozen grid is a fifth slower otherwise.

// Returns whether the rule counts as the last step's, and the cells to run it on. An area that was
// quiet under one rule needn't be under another, so for a new rule that's all of them.
inline fn Automaton.plan_step(self, given: AnyRule<Cell>) -> (Bool, List<Size>) {
  claim result.0 == @is_last_rule(given) and is_ascending(result.1)
  claim if @is_valid() {
    (@rule_to_run(given, result.0) is :plain(_)) == (given is :plain(_))
  }

  claim every index in result.1 { not result.0 or @awake.has(index) }
  claim if @is_valid() {
    every index in 0..@cells.size {
      result.1.has(index) or is_quiet(@layout(), @cells, index, @rule_to_run(given, result.0))
    }
  }

  if @last_rule is some(last) and @rule_twin.matches(given, in_force: last) {
    return (true, @awake.members())
  }

  (false, List.filled_by(@cells.size, index => index))
}

fn Automaton.rule_to_run(self, given: AnyRule<Cell>, is_same_rule: Bool) -> read AnyRule<Cell> {
  if is_same_rule and @last_rule is some(last) { last } else { given }
}

// Puts the rule in force, makes the changes and looks for a repeat.
inline fn Automaton.finish_step(
  edit self,
  take given: AnyRule<Cell>,
  is_same_rule: Bool,
  take update: Update<Cell>,
  visited: Size,
) -> Report<Cell> {
  spec layout = old @wiring.layout
  spec used = (old self).rule_to_run(old given, is_same_rule)

  // The update has every cell that the rule wouldn't leave alone.
  spec is_complete = (old self).is_valid()
    and is_same_rule == (old self).is_last_rule(old given)
    and in_reading_order(old update.changes, layout)
    and every index in 0..old @cells.size {
      (old update.uncertain).has(index)
        or mentions(old update.changes, layout, index)
        or is_quiet(layout, old @cells, index, used)
    }

  claim if is_complete { @is_valid() and @history_supports(result.status) }
  claim @has_recorded_step(old self, old given, is_same_rule, result)
  claim identical(@wiring, old @wiring) and @generation == old @generation + 1
  claim identical(result.changes, old update.changes)
    and result.uncertain == old update.uncertain.size
  claim (result.status is :frozen) == (result.changes.is_empty() and result.uncertain == 0)
  claim if result.status is :repeating(_) { result.uncertain == 0 }
  claim are_made(result.changes, @layout(), old @cells, @cells)
  claim every index: Int {
    if is_complete and @awake.has(index) {
      is_near_a_change(result.changes, @layout(), index)
        or any left in old update.uncertain { left == index }
    }
  }

  Update { changes, uncertain } = take update
  if is_same_rule {
    @rule_twin.remember(given)
  } else {
    @last_rule = given
    @rule_twin.forget()
    @repeats.restart(@cells)
  }

  @awake.reset_to(uncertain)
  updates.apply(changes, @wiring, edit @cells, edit @awake, edit @repeats)

  // A cell that's still asleep was quiet, and nothing that it reads has changed.
  proof if is_complete {
    prove sleepers_are_quiet(layout, old @cells, @awake, used)
    sleepers_stay_quiet(layout, old @cells, @cells, @awake, used)
  }

  @generation += 1
  is_frozen = changes.is_empty() and uncertain.is_empty()

  // A frozen grid isn't compared, so this shows that it equals the last one, as a NaN wouldn't.
  prove if is_complete and is_frozen {
    every index in 0..@cells.size { old @cells[index] == @cells[index] }
  }

  // The grids before a step that had any luck in it needn't lead the same way again.
  if uncertain.is_empty() {
    @repeats.note_step(@cells, is_frozen)
  } else {
    @repeats.restart(@cells)
  }

  status = status_of(is_frozen, @repeats.period)
  Report { changes, visited, status, uncertain: uncertain.size }
}

// After a step, the rule that it ran is in force, and the history has its grid. The search for a
// repeat starts afresh before a step with a new rule, and after one with an uncertain cell.
spec fn Automaton.has_recorded_step(
  self,
  before: Automaton<Cell>,
  given: AnyRule<Cell>,
  is_same_rule: Bool,
  report: Report<Cell>,
) -> Bool {
  earlier = if is_same_rule { before.repeats.history } else { [Grid { cells: before.cells }] }
  latest = Grid { cells: @cells }
  identical(@repeats.history, if report.uncertain == 0 { earlier + [latest] } else { [latest] })
    and identical(@last_rule, if is_same_rule { before.last_rule } else { some(given) })
    and identical(@rule_twin.latest, if is_same_rule { some(given) } else { none })
    and identical(@edge_twin, before.edge_twin)
}

// A repeat is between two grids that one rule made one from the other, with no edits, and it's
// reported in time.
spec fn Automaton.history_supports(self, status: Status) -> Bool {
  match status {
    :repeating(steps) => has_repeat(@repeats.history, steps)
    :changing => has_no_overdue_cycle(@repeats.history)
    :frozen => true
  }
}

// It's inline for the same reason as `Twin.counts_as_same`.
inline spec fn Automaton.is_last_rule(self, rule: AnyRule<Cell>) -> Bool {
  @last_rule is some(last) and @rule_twin.counts_as_same(rule, last)
}

fn status_of(is_frozen: Bool, period: Int?) -> Status {
  if is_frozen { return :frozen }
  if period is some(steps) { :repeating(steps) } else { :changing }
}

// Returns the list that gives one state for certain.
pub fn certain<Cell: Owned>(take state: Cell) -> List<Chance<Cell>> { [(state, 1.0)] }

// Returns the state that a list yields at a column and a row, in a step by chance that's given this
// seed and begins at this generation.
pub fn choose<Cell: Owned + Copy + Equal>(
  possible: [Chance<Cell>],
  seed: i128,
  generation: Int,
  x: Int,
  y: Int,
) -> Cell fails BadWeights {
  claim fails == not is_sound(possible)
  claim if succeeds {
    chosen = possible[picked_at(possible, Luck(seed, generation), x, y)]
    identical(result, chosen.0) and chosen.1 > 0.0
  }

  possible[pick(possible, Luck(seed, generation), x, y).at].0
}
