// Picks the candidate with the lowest price, and gives tied ones an equal chance.
import random { Rng }

pub type Lowest { price: Int, ties: Int }

pub fn Lowest.new() -> Lowest { Lowest { price: Int.max_value(), ties: 0 } }

pub fn Lowest.could_take(self, price: Int) -> Bool { price <= @price }

// Returns true if this candidate should replace the one that's been picked so far.
pub fn Lowest.offer(edit self, price: Int, edit rng: Rng) -> Bool {
  if not @could_take(price) { return false }
  @ties = if price < @price { 1 } else { @ties + 1 }
  @price = price
  @ties == 1 or rng.below(@ties) == 0
}

pub fn pick(candidates: [Int], price_of: fn(Int) -> Int, edit rng: Rng) -> Int {
  require not candidates.is_empty()

  var lowest = Lowest(), picked = candidates[0]
  for candidate in candidates {
    if lowest.offer(price_of(candidate), edit rng) { picked = candidate }
  }

  picked
}

test "each of the cheapest candidates gets picked, and no other" {
  var rng = random.new(1), picked = Set<Int>()
  for _ in 0..100 { _ = picked.add(pick([5, 2, 7, 4, 6], n => n % 2, edit rng)) }
  expect picked == Set.of([2, 4, 6])
}
