#!/bin/sh
# Releases programs whose own claims rest on the package's. Such a release proves the package's claims
# again, for its own cells and rules, and without supposing that those rules return.
set -eu

package=$PWD
folder=$(mktemp -d)
trap 'rm -rf "$folder"' EXIT

stet new "$folder/user" tool empty > /dev/null
cd "$folder/user"
stet add "$package" local/automata

# Releases the program on the standard input, and compares what it prints with the argument.
release_and_expect() {
  cat > src/main.stet
  stet release -o out/program < /dev/null
  test "$(out/program < /dev/null)" = "$1"
}

release_and_expect '[2, 2]' <<'END'
import local/automata { Automaton, Layout, Neighborhood }

fn add(cell: Int, neighbors: [Int]) -> Int { cell + neighbors[0] }

type Game { world: Automaton<Int> }
  claim @world.is_valid()

fn Game.tick(edit self) { @world.step(add) }

fn main() {
  layout = Layout<Int> { width: 2, height: 1, neighborhood: Neighborhood.moore(), edge: :wrap }
  var game = Game { world: Automaton.new(layout, 1) }
  game.tick()
  Console.print("{game.world.cells}")
}
END
