import random

fn priced(prices: [Int]) -> Map<Option, Int> {
  Map.of_pairs(List.filled_by(prices.size, at => (at, prices[at])))
}

fn cost(choice: Choice, prices: [Int]) -> Int {
  choice.options.keys().sum(option => prices[option])
}

fn meets(choice: Choice, needs: [Need]) -> Bool {
  needs.all(need => need.any(option => choice.options.has(option)))
}

fn random_needs(edit rng: random.Rng, count: Size, options: Int, most_each: Int) -> List<Need> {
  List.filled_by(
    count,
    _ => Set.of(List.filled_by(1 + rng.below(most_each), _ => Int(rng.below(options)))).keys(),
  )
}

test "a package is picked only if it's cheaper than its parts" {
  needs: List<Need> = [[0, 3], [1, 3], [2, 3]]
  expect choose(needs, priced([10, 10, 10, 29])).options == Set.of([3])
  expect choose(needs, priced([10, 10, 10, 31])).options == Set.of([0, 1, 2])
  expect choose([], priced([10])) == Choice { options: Set(), is_cheapest: true }
}

test "no subset of the options is cheaper" (seed: u64) {
  var rng = random.new(seed)
  prices = List.filled_by(9, _ => Int(rng.below(12)))
  needs = random_needs(edit rng, rng.below(16), 9, 4)
  choice = choose(needs, priced(prices))
  expect meets(choice, needs) and choice.is_cheapest

  for subset in 0..512 {
    other = Choice {
      options: Set.of(List.filled_by(9, at => Int(at)).filter(at => (subset >> at) & 1 == 1)),
      is_cheapest: false,
    }

    if meets(other, needs) { expect cost(choice, prices) <= cost(other, prices) }
  }
}

test "a package over hundreds of separate choices is settled" {
  needs = List.filled_by(300, at => copy [0, 2 * at + 1, 2 * at + 2][..])
  var prices = List.filled_by(601, at => 100 + at % 2)
  for (package, total) in [(29_999, 29_999), (30_001, 30_000)] {
    prices[0] = package
    choice = choose(needs, priced(prices))
    expect choice.is_cheapest and cost(choice, prices) == total
  }
}

test "a search that gives up says so, and still meets every need" {
  var rng = random.new(1)
  prices = List.filled_by(60, _ => 100 + rng.below(10))
  needs = List.filled_by(300, at => Set.of([at % 60, rng.below(60), rng.below(60)]).keys())
  choice = choose(needs, priced(prices), effort: 10_000)
  expect meets(choice, needs) and not choice.is_cheapest
}

test "a search that gives up doesn't pay for a month as well as the season that includes it" {
  // April is the best value, so it's picked first. The season is then the cheapest way to get May.
  (april, may, season) = (0, 1, 2)
  needs: List<Need> = [[april, season], [may, season]]
  expect choose(needs, priced([80, 250, 200]), effort: 0).options == Set.of([season])
}

test "however soon the search gives up, no option could be left out" (seed: u64) {
  var rng = random.new(seed)
  prices = List.filled_by(12, _ => Int(rng.below(12)))
  needs = random_needs(edit rng, rng.below(24), 12, 5)
  for effort in [0, 100, 1000, usual_effort] {
    choice = choose(needs, priced(prices), effort)
    expect meets(choice, needs)
    for option in choice.options {
      others = choice.options.difference(Set.of([option]))
      expect not meets(Choice { ..choice, options: others }, needs)
    }
  }
}
