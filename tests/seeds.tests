// Different seeds have unrelated luck, and those from 0 to 2^64 - 1 replay as they always have.
import automata { Automaton, Chance, Neighborhood, Side, certain, choose }
import random
import ./helpers { loners, torus, toss }

// Multiplying by this is the usual way to spread seeds out. It's also the generator's own stride.
const golden_ratio: u64 = 0x9E3779B97F4A7C15

// Returns each grid of coins that a run gives, one after another.
fn coin_run(seed: i128, side: Side = 10, steps: Int = 20) -> List<Bool> {
  var world = Automaton(loners<Bool>(side, side), false), coins = List<Bool>()
  for _ in 0..steps {
    world.step_by_chance(toss, seed)
    coins.extend(world.cells)
  }

  coins
}

fn count_runs(seeds: [i128]) -> Int { Set.of(seeds.map(seed => coin_run(seed))).size }

const far_pairs: List<(i128, i128)> = [
  (4354685564936845354, -5382687378899015554),
  (0, 1 << 126),
  (1 << 63, 1 << 125),
  (-1, (1 << 64) - 1),
]

test "seeds that are far apart give different runs, which agree in half of their cells" {
  (seed, other) = each(far_pairs)
  expect coin_run(seed) != coin_run(other)

  (these, those) = (coin_run(seed, side: 1000, steps: 1), coin_run(other, side: 1000, steps: 1))
  var matches = 0
  for index, coin in these { matches += Int(coin == those[index]) }
  expect 497_500 <= matches <= 502_500
}

test "the seeds around zero each give their own run" {
  set_time_limit(120s)
  expect count_runs(List.filled_by(10_000, i => i128(i - 5000))) == 10_000
}

test "seeds that are spread by the golden ratio each give their own run" {
  expect count_runs(List.filled_by(1000, i => i128(Int.wrap(u64(i) *% golden_ratio)))) == 1000
}

test "zero and the powers of two each give their own run" {
  expect count_runs(List.filled_by(127, power => i128(1) << power) + [0]) == 128
}

const any_byte: List<Chance<u8>> = List.filled_by(256, byte => (u8(byte), 1.0))

// Returns 64 bits of a generation's luck, so two that are unrelated as good as never match.
fn sample(seed: i128, generation: Int = 0) -> List<u8> {
  List.filled_by(8, x => choose(any_byte, seed, generation, x, 0))
}

fn are_all_different(seeds: [i128]) -> Bool {
  Set.of(seeds.map(seed => sample(seed))).size == Set.of(seeds).size
}

fn seed_of(high: u64, low: u64) -> i128 { (i128(Int.wrap(high)) << 64) + i128(low) }

// Every power of two, its multiple of the golden ratio, and the negatives of both.
fn spacings() -> List<u64> {
  List.filled_by(64, power => u64(1) << power).flat_map(step => {
    [step, 0 -% step, step *% golden_ratio, 0 -% step *% golden_ratio]
  })
}

test "no change in a seed's low half makes up for one in its high half" (
  high: u64,
  low: u64,
  at: u8,
) {
  other_high = high +% spacings()[at]
  others = spacings().map(spacing => seed_of(other_high, low +% spacing))
  expect are_all_different(others + [seed_of(high, low), seed_of(other_high, low)])
}

test "seeds that are made of the same parts have different luck" (a: u64, b: u64) {
  halves = [0, 1, a, b, a ^ b, a +% b].flat_map(half => [half, ~half, stir(half, 0)])
  expect are_all_different(halves.flat_map(high => halves.map(low => seed_of(high, low))))
}

test "no seed's run is another's from a later generation" (low: u64) {
  var samples = Set<List<u8>>()
  for high in -1..=1 {
    for stride in 0..9 {
      seed = seed_of(u64.wrap(high), low +% u64(stride) *% golden_ratio)
      for generation in 0..3 { expect samples.add(sample(seed, generation)) }
    }
  }
}

fn stir(key: u64, number: Int) -> u64 {
  var rng = random.stream(key, number)
  rng.next()
}

// Users replay runs by this formula, so it's written out here, apart from the package's.
test "a seed below 2^64 has the luck that it always had" (
  seed: u64,
  generation: Int,
  x: Int,
  y: Int,
) {
  bits = stir(stir(stir(stir(seed, 0), generation), y), x)
  expect choose(any_byte, seed, generation, x, y) == u8(bits >> 56)
}

type Land = tree | fire | ash

fn burn(land: Land, neighbors: [Land], odds: F64) -> List<Chance<Land>> {
  match land {
    :tree if neighbors.has(:fire) => [(:fire, odds), (:tree, 1.0 - odds)]
    :fire => certain(:ash)
    :tree | :ash => certain(land)
  }
}

// Returns how many trees burn in the README's forest, and in how many steps.
fn forest_fire(seed: i128) -> (Int, Int) {
  var forest = Automaton(torus<Land>(64, Neighborhood.moore()), :tree)
  forest.set(32, 32, :fire)
  while forest.step_by_chance(burn(_, _, 0.3), seed).status is :changing {}
  (forest.cells.count(land => land is :ash), forest.generation)
}

test "a forest burns as it always has" {
  expect forest_fire(0) == (2886, 97)
  expect forest_fire(1) == (2986, 112)
  expect forest_fire(4354685564936845354) == (2701, 96)
  expect forest_fire(u64.max_value()) == (4, 3)
}

test "a forest burns the same in every version under a negative or a huge seed too" {
  expect forest_fire(-7) == (3039, 127)
  expect forest_fire(-5382687378899015554) == (2799, 192)
  expect forest_fire(1 << 64) == (3057, 93)
}
