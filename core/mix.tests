import random

data Demand { weights: List<Int>, least: Int }

fn Demand.lack(self, amounts: [Int]) -> Int {
  @least - List.filled_by(amounts.size, key => @weights[key] * amounts[key]).sum()
}

fn solved(limits: [Int], demands: [Demand]) -> List<Int> fails NoMix {
  var mix = Mix(limits)
  loop {
    amounts = List.filled_by(limits.size, key => mix.amount(key))
    unmet = demands.first_where(demand => demand.lack(amounts) > 0) else return amounts
    weights = Map.of_pairs(List.filled_by(limits.size, key => (key, unmet.weights[key])))
    mix.demand(weights, unmet.lack(amounts))
  }
}

fn any_weights(edit rng: random.Rng, count: Int) -> List<Int> {
  List.filled_by(count, _ => rng.below(5) - 2)
}

test "a mix has the least total of all that meet the demands, or else there's none" {
  var rng = random.new(u64(each(0..3000)))
  limits = List.filled_by(3, _ => Int(rng.below(8)))
  demands = List.filled_by(1 + rng.below(4), _ => Demand {
    weights: any_weights(edit rng, 3),
    least: rng.below(12) - 5,
  })

  answers = List
    .filled_by(512, code => List.filled_by(3, key => code / 8.pow(key) % 8))
    .filter(amounts => {
      (every key in 0..3 { amounts[key] <= limits[key] })
        and demands.all(demand => demand.lack(amounts) <= 0)
    })

  least = answers.min_by(amounts => (amounts.sum(), amounts)) else {
    expect solved(limits, demands) fails :impossible
    return
  }

  expect solved(limits, demands) == least
}

test "a mix of amounts in the millions never overshoots, and gives up if it would take too long" {
  var gave_up = 0
  for seed in 0..1000 {
    var rng = random.new(u64(seed))
    known = List.filled_by(2 + rng.below(4), _ => Int(rng.below(100_000_000)))
    demands = List.filled_by(1 + rng.below(6), _ => {
      weights = any_weights(edit rng, known.size)
      Demand { weights, least: -Demand { weights, least: 0 }.lack(known) - rng.below(3) }
    })

    found = solved(List.filled(known.size, 1 << 40), demands) catch problem {
      expect problem == :gave_up
      gave_up += 1
      continue
    }

    expect found.sum() <= known.sum()
  }

  expect 0 < gave_up <= 5
}
