// Different seeds have unrelated luck, and those from 0 to 2^64 - 1 replay as they always have.
import automata { Automaton, Chance, Layout, Neighborhood, Side, certain }

// Multiplying by this is the usual way to spread seeds out. It's also the generator's own stride.
const golden_ratio: u64 = 0x9E3779B97F4A7C15

fn torus<Cell: Owned + Copy>(side: Side, radius: automata.Radius) -> Layout<Cell> {
  Layout { width: side, height: side, neighborhood: Neighborhood.moore(radius), edge: :wrap }
}

fn toss(_is_heads: Bool, _neighbors: [Bool]) -> List<Chance<Bool>> { [(true, 1), (false, 1)] }

// Returns each grid of coins that a run gives, one after another.
fn coin_run(seed: i128, side: Side = 10, steps: Int = 20) -> List<Bool> {
  var world = Automaton(torus<Bool>(side, radius: 0), false), coins = List<Bool>()
  for _ in 0..steps {
    world.step_by_chance(toss, seed)
    coins.extend(world.cells)
  }

  coins
}

fn count_runs(seeds: [i128]) -> Int { Set.of(seeds.map(seed => coin_run(seed))).size }

test "seeds that are far apart give different runs" {
  expect coin_run(4354685564936845354) != coin_run(-5382687378899015554)
  expect coin_run(0) != coin_run(1 << 126)
  expect coin_run(1 << 63) != coin_run(1 << 125)
  expect coin_run(-1) != coin_run(u64.max_value())
}

test "seeds that are spread by the golden ratio each give their own run" {
  expect count_runs(List.filled_by(1000, i => i128(Int.wrap(u64(i) *% golden_ratio)))) == 1000
}

test "zero and the powers of two each give their own run" {
  expect count_runs(List.filled_by(127, power => i128(1) << power) + [0]) == 128
}

type Land = tree | fire | ash

fn burn(land: Land, neighbors: [Land], odds: F64) -> List<Chance<Land>> {
  match land {
    :tree if neighbors.has(:fire) => [(:fire, odds), (:tree, 1.0 - odds)]
    :fire => certain(:ash)
    :tree | :ash => certain(land)
  }
}

// Returns how many trees burn in the README's forest, and in how many steps.
fn forest_fire(seed: i128) -> (Int, Int) {
  var forest = Automaton(torus<Land>(64, radius: 1), :tree)
  forest.set(32, 32, :fire)
  while forest.step_by_chance(burn(_, _, 0.3), seed).status is :changing {}
  (forest.cells.count(land => land is :ash), forest.generation)
}

test "a forest burns as it always has" {
  expect forest_fire(0) == (2886, 97)
  expect forest_fire(1) == (2986, 112)
  expect forest_fire(4354685564936845354) == (2701, 96)
  expect forest_fire(u64.max_value()) == (4, 3)
}
