// What's too large for memory stops at once, as a list of that size does.
import automata { Automaton, Edge, Layout, Neighborhood, Radius, Side }
import sim
import tasks { StopReport }

// The memory limit stands in for the machine's, and the CPU limit for a user's patience.
const limits = tasks.Limits { cpu: :total(500ms), memory: 16 << 20 }

fn make_within_limits(layout: Layout<Bool>) {
  sim.allow_panics(1)
  tasks.isolated(limits, () => { _ = Automaton(layout, false) })
}

test "a grid of a million by a million runs out of memory at once" {
  (side, neighborhood) = (1_000_000, Neighborhood.moore())
  layout = Layout<Bool> { width: side, height: side, neighborhood, edge: :fixed(false) }
  expect make_within_limits(layout) fails StopReport { reason: :memory, .. }
}

// A grid's cells are one list, and no list can be asked for more items than a Size holds.
fn reason_to_stop(item_count: Int) -> tasks.StopReason {
  if Size.of(item_count) is none { :panic } else { :memory }
}

test "any grid that's too large stops at once" (width: Side, height: Side, radius: SmallRadius) {
  if width * height <= 4 * limits.memory { return }
  edge: Edge<Bool> = each(:wrap, :mirror, :nearest, :fixed(false))
  layout = Layout { width, height, neighborhood: Neighborhood.moore(radius), edge }
  expect make_within_limits(layout) fails StopReport { reason, .. }
    and reason == reason_to_stop(width * height)
}

type SmallRadius = Int where 0 <= it <= 2

test "any built-in neighborhood that's too large runs out of memory at once" (radius: Radius) {
  if radius < 10_000 { return }
  sim.allow_panics(1)
  kind = each(0..3)
  expect tasks.isolated(limits, () => {
    _ = match kind {
      0 => Neighborhood.moore(radius)
      1 => Neighborhood.von_neumann(radius)
      else => Neighborhood.hexagonal(radius)
    }
  }) fails StopReport { reason: :memory, .. }
}
