// What a rule's panic leaves behind.
import sim
import tasks
import ./tests/helpers { drawn, keep, life, picture }

fn turned_blinker() -> Automaton<Bool> {
  var world = drawn([".....", ".....", ".###.", ".....", "....."], :fixed(false))
  world.step(life)
  world
}

// Stet doesn't let a test look at a value that a panic interrupted. But the rule runs just after
// `begin_step`, and before anything else is written, so stopping there leaves the same automaton.
test "after a step that was cut short, the next one gives the full update's grid" {
  var world = turned_blinker()
  _ = world.begin_step(if each(false, true) { :plain(life) } else { :plain(keep) })
  expect picture(world) == [".....", "..#..", "..#..", "..#..", "....."] and world.generation == 1

  report = world.step(life)
  expect picture(world) == [".....", ".....", ".###.", ".....", "....."] and world.generation == 2
  expect report.changes.size == 4 and report.status == :changing
  expect world.step(life).status == :repeating(2)
}

fn refuse_the_living(is_alive: Bool, _neighbors: [Bool]) -> Bool {
  if is_alive { panic("a living cell") }
  true
}

test "a program that steps a copy in isolation can go on after its rule panics" {
  sim.allow_panics(1)
  var world = turned_blinker()
  expect tasks.isolated(() => {
    var draft = copy world
    draft.step(refuse_the_living)
    draft
  }) fails tasks.StopReport { reason: :panic, .. }

  expect world.step(life).status == :repeating(2) and world.generation == 2
}
