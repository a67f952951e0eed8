// Finds whole amounts, each from 0 up to its limit, that meet some demands with the least total.
//
// The caller tries the amounts, and brings a demand that they fail, until there's none. This is
// Gomory's all-integer method. It keeps some moves, such that every answer is the current amounts
// plus each move a whole number of times. No move lowers the total, so the amounts never overshoot.

// Numbers by key, where a missing one is 0. Two are compared at the lowest key where they differ.
type Vector = Map<Int, i128>

// This key comes before those of the amounts, and holds their sum.
const total = -1

// The method can take as many steps as the amounts are large, so each amount only allows this many.
const steps_each = 200

// This is far past any coordinate, and only keeps the numbers from overflowing.
const largest = 1 << 50

pub type NoMix = impossible | gave_up

pub type Mix {
  limits: List<Int>,
  amounts: Vector = Map(),
  // There's one for each amount that a demand has named.
  moves: Map<Int, Vector> = Map(),
  steps: Int = 0,
}

pub fn Mix.new(limits: [Int]) -> Mix { Mix { limits: copy limits } }

pub fn Mix.amount(self, key: Int) -> Int { Int(@amounts.get(key) else 0) }

// Takes a demand that the amounts, each times its weight, add up to `lack` more than they do now.
// This only goes a step toward it, so the caller may have to bring it again.
pub fn Mix.demand(edit self, weights: Map<Int, Int>, lack: Int) fails NoMix {
  require lack > 0

  for key, _ in weights {
    if @limits[key] > 0 and not @moves.has(key) {
      @moves[key] = Map.of_pairs([(total, i128(1)), (key, i128(1))])
    }
  }

  @advance(weights, lack)
  while @moves.keys().first_where(key => not (0 <= @amount(key) <= @limits[key])) is some(key) {
    excess = @amount(key) - @amount(key).clamp(0, @limits[key])
    @advance(Map.of_pairs([(key, -excess.sign())]), excess.abs())
  }
}

// Makes the cheapest move that helps, as often as any answer has to, and then measures the other
// moves against that one.
fn Mix.advance(edit self, weights: Map<Int, Int>, lack: Int) fails NoMix {
  var gains = Map<Int, i128>(), cheapest: Int? = none
  for key, move in @moves {
    var gain: i128 = 0
    for named, weight in weights { gain += weight * (move.get(named) else 0) }
    if gain != 0 { gains[key] = gain }
    if gain > 0 and not (cheapest is some(other) and is_more(move, 1, @moves[other])) {
      cheapest = key
    }
  }

  best = cheapest else fail NoMix.impossible
  @steps += 1
  if @steps > steps_each * @moves.size { fail NoMix.gave_up }

  // Dividing the demand by any unit and rounding up loses no answer. With this one, the best move
  // gains 1, and each of the others costs more than that move does for the same gain.
  step = copy @moves[best]
  var unit = gains[best]
  _ = gains.swap_remove(best)
  while gains.any((key, gain) => not is_more(@moves[key], rounded_up(gain, unit), step)) {
    unit += 1 + unit / 8
  }

  add(edit @amounts, rounded_up(lack, unit), step)
  for key, gain in gains { add(edit @moves[key], -rounded_up(gain, unit), step) }
}

fn rounded_up(number: i128, unit: i128) -> i128 {
  number / unit + if number % unit > 0 { 1 } else { 0 }
}

// Whether `a` is more than `times` × `b`.
fn is_more(a: Vector, times: i128, b: Vector) -> Bool {
  first = (a.keys() + b.keys())
      .filter(key => (a.get(key) else 0) != times * (b.get(key) else 0))
      .min()
    else return false
  (a.get(first) else 0) > times * (b.get(first) else 0)
}

fn add(edit sum: Vector, times: i128, step: Vector) fails NoMix {
  for key, number in step {
    edit entry = sum.get_or_insert(key, 0)
    entry += times * number
    if not (-largest <= entry <= largest) { fail NoMix.gave_up }
  }
}
