// What's too large for memory stops at once, as a list of that size does.
import automata { Automaton, Layout, Neighborhood }
import sim
import tasks { StopReport }

// The memory limit stands in for the machine's, and the CPU limit for a user's patience.
const limits = tasks.Limits { cpu: :total(500ms), memory: 16 << 20 }

fn make_within_limits(layout: Layout<Bool>) {
  sim.allow_panics(1)
  tasks.isolated(limits, () => { _ = Automaton(layout, false) })
}

test "a grid of a million by a million runs out of memory at once" {
  (side, neighborhood) = (1_000_000, Neighborhood.moore())
  layout = Layout<Bool> { width: side, height: side, neighborhood, edge: :fixed(false) }
  expect make_within_limits(layout) fails StopReport { reason: :memory, .. }
}
