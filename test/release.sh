#!/bin/sh
# Adds the package to a new project, and releases programs that import it. A user's release can be
# left with proofs that the package's own never meet, such as for a rule that might panic.
set -eu

package=$PWD
folder=$(mktemp -d)
trap 'rm -rf "$folder"' EXIT

stet new "$folder/user" tool empty > /dev/null
cd "$folder/user"
stet add "$package" local/automata

# Releases src/main.stet, and compares what it prints with the standard input.
release_and_expect() {
  stet release -o out/program < /dev/null
  out/program < /dev/null > "$folder/printed"
  diff - "$folder/printed"
}

cat > src/main.stet <<'END'
import local/automata { Automaton, Layout, Neighborhood, Offset, Source }

// The cell owns memory, and holds a float, which needn't equal itself.
data Parcel { label: Text, weight: F64, hops: Int }

// This might panic in three ways: by its own words, by an index and by an overflow.
fn convey(_parcel: Parcel, neighbors: [Parcel], hop: Int) -> Parcel {
  arriving = neighbors[0]
  if arriving.weight < 0.0 { panic("a parcel can't weigh less than nothing") }
  Parcel { ..arriving, hops: arriving.hops + hop }
}

// So might the edge.
fn loop_back(x: Int, y: Int, width: Int) -> Source<Parcel> { :cell(x.floor_mod(width), y) }

fn main() {
  neighborhood = Neighborhood { tiling: :square, offsets: [Offset { dx: -1, dy: 0 }] }
  layout = Layout<Parcel> { width: 3, height: 1, neighborhood, edge: :custom(loop_back(_, _, 3)) }
  var belt = Automaton.filled_by(layout, (x, _) => Parcel { label: "p{x}", weight: 1.5, hops: 0 })
  belt.set(0, 0, Parcel { label: "new", weight: 2.0, hops: 0 })
  belt.step(convey(_, _, 1))
  Console.print(belt.cells.map(parcel => "{parcel.label}:{parcel.hops}").join(" "))
  for _ in 0..3 { Console.print("{belt.step(convey(_, _, 0)).status}") }
  Console.print(belt.get(1, 0)?.label else "nothing")
  belt.set_edge(:custom(loop_back(_, _, 2)))
  belt.step(convey(_, _, 0))
  Console.print(belt.cells.map(parcel => parcel.label).join(" "))
}
END

release_and_expect <<'END'
p2:1 new:1 p1:1
changing
changing
repeating(3)
new
new p2 new
END

# A program's own claim is about each call that's given its type, and so reaches into the package.
cat > src/main.stet <<'END'
import local/automata { Automaton, Layout, Neighborhood }

fn drift(cell: Int, neighbors: [Int]) -> Int { neighbors.first() else cell }

type Game { world: Automaton<Int>, turns: Int = 0 }
  claim @turns >= 0

fn Game.tick(edit self) {
  @world.step(drift)
  @turns += 1
}

fn main() {
  layout = Layout<Int> { width: 3, height: 1, neighborhood: Neighborhood.moore(), edge: :wrap }
  var game = Game { world: Automaton.filled_by(layout, (x, _) => x) }
  game.tick()
  Console.print("{game.turns} {game.world.cells}")
}
END

release_and_expect <<'END'
1 [2, 0, 1]
END

# Callers copy the README's examples, so those have to release too. Each begins with an import.
readme_program() {
  awk -v wanted="$1" '
    /^```/ { is_code = /stet/; next }
    is_code && /^import/ { number++ }
    is_code && number == wanted
  ' "$package/README.md" > src/main.stet
}

readme_program 1
release_and_expect <<'END'
(5, 4) is true
(4, 5) is false
(6, 5) is false
(5, 6) is true
(5, 4) is false
(4, 5) is true
(6, 5) is true
(5, 6) is false
repeating(2)
END

readme_program 2
release_and_expect <<'END'
2986 trees burned in 112 steps
END

readme_program 3
release_and_expect <<'END'
With walls at 30, the center reaches 25.7
With walls at 5, the center reaches 9.8
END
