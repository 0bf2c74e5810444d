// What a rule's panic leaves behind.
import ./tests/helpers { drawn, keep, life, picture }

fn turned_blinker() -> Automaton<Bool> {
  var world = drawn([".....", ".....", ".###.", ".....", "....."], :fixed(false))
  world.step(life)
  world
}

// Stet doesn't let a test look at a value that a panic interrupted. But the rule runs just after
// `begin_step`, and before anything else is written, so stopping there leaves the same automaton.
test "after a step that was cut short, the next one gives the full update's grid" {
  var world = turned_blinker()
  _ = world.begin_step(if each(false, true) { :plain(life) } else { :plain(keep) })
  expect picture(world) == [".....", "..#..", "..#..", "..#..", "....."] and world.generation == 1

  report = world.step(life)
  expect picture(world) == [".....", ".....", ".###.", ".....", "....."] and world.generation == 2
  expect report.changes.size == 4 and report.status == :changing
  expect world.step(life).status == :repeating(2)
}
