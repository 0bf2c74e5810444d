// Going on after a rule or an edge panics.
import automata { Source }
import sim
import tasks { StopReport }
import ./helpers { blinker, life, step_either_way }

fn panic_if_alive(is_alive: Bool, _neighbors: [Bool]) -> Bool {
  if is_alive { panic("a living cell") }
  true
}

fn panic_outside(_x: Int, _y: Int) -> Source<Bool> { panic("a look outside") }

test "a program that steps a copy in isolation can go on after its rule panics" {
  sim.allow_panics(1)
  var world = blinker()
  world.step(life)
  expect tasks.isolated(() => {
    var draft = copy world
    draft.step(panic_if_alive)
    draft
  }) fails StopReport { reason: :panic, .. }

  expect world.step(life).status == :repeating(2) and world.generation == 2
}

test "it can go on after a rule of chance panics, or a custom edge does" {
  sim.allow_panics(2)
  var world = blinker()
  step_either_way(edit world, life, is_plain: false)
  expect tasks.isolated(() => {
    var draft = copy world
    step_either_way(edit draft, panic_if_alive, is_plain: false)
    draft
  }) fails StopReport { reason: :panic, .. }

  expect tasks.isolated(() => {
    var draft = copy world
    draft.set_edge(:custom(panic_outside))
    draft
  }) fails StopReport { reason: :panic, .. }

  report = step_either_way(edit world, life, is_plain: false)
  expect world.generation == 2 and report.visited == 21 and report.status == :repeating(2)
}
