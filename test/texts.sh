#!/bin/sh
# Programs whose cells are texts can rely on the package's claims. A text has a limit on its size,
# which their proofs have to know. slow/shapes.sh tries other shapes of cell.
set -eu

package=$PWD
folder=$(mktemp -d)
trap 'rm -rf "$folder"' EXIT

stet new "$folder/user" tool empty > /dev/null
cd "$folder/user"
stet add "$package" local/automata

cat > src/main.stet <<'END'
import local/automata { Automaton, Layout, Neighborhood }

fn join(cell: Text, neighbors: [Text]) -> Text { cell + neighbors[0] }

type Game { world: Automaton<Text> }
  claim @world.is_valid()

fn Game.tick(edit self) { @world.step(join) }

fn main() {
  layout = Layout<Text> { width: 2, height: 1, neighborhood: Neighborhood.moore(), edge: :wrap }
  var game = Game { world: Automaton.new(layout, "a") }
  game.tick()
  Console.print("{game.world.cells}")
}
END

stet release -o out/program < /dev/null
test "$(out/program < /dev/null)" = '["aa", "aa"]'

# A release is slow if a proof needs its longer search, so this has to pass without that.
cat > src/main.stet <<'END'
import local/automata { Automaton, Chance, Layout, Neighborhood }

fn join(cell: Text, neighbors: [Text]) -> List<Chance<Text>> { [(cell + neighbors[0], 1.0)] }

fn tick(edit world: Automaton<Text>) {
  claim if (old world).is_valid() { world.is_valid() }

  world.step_by_chance(join, 1)
}

fn main() {
  layout = Layout<Text> { width: 2, height: 1, neighborhood: Neighborhood.moore(), edge: :wrap }
  var world = Automaton.new(layout, "a")
  tick(edit world)
}
END

stet prove < /dev/null
