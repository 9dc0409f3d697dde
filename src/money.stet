// Divides whole units, such as rupiah, so that none is lost.
import decimal

// Returns a share of `amount` for each weight. The odd units go to the largest remainders.
pub fn split(amount: Int, weights: [Int]) -> List<Int> {
  claim result.size == weights.size and result.sum() == amount
  claim every index, share in result { is_share(share, amount, weights[index], weights.sum()) }
  claim if amount >= 0 { has_none_negative(result) }

  if amount == 0 { return List.filled(weights.size, 0) }
  decimal.split_by_weights(amount, weights) else panic("something has to bear the amount")
}

// It's less than one unit from `amount * part / whole`.
pub spec fn is_share(share: Int, amount: Int, part: Int, whole: Int) -> Bool {
  if amount == 0 { share == 0 } else { -whole < share * whole - amount * part < whole }
}

pub spec fn has_none_negative(amounts: [Int]) -> Bool {
  every amount in amounts { amount >= 0 }
}

pub fn split_equally(amount: Int, count: Size) -> List<Int> {
  claim result.size == count and result.sum() == amount

  split(amount, List.filled(count, 1))
}

pub fn add_pairs(left: [Int], right: [Int]) -> List<Int> {
  require left.size == right.size

  claim result.size == left.size and result.sum() == left.sum() + right.sum()
  claim every index, sum in result { sum == left[index] + right[index] }
  claim if has_none_negative(left) and has_none_negative(right) { has_none_negative(result) }

  List.filled_by(left.size, index => left[index] + right[index])
}

pub fn add_at(edit totals: List<Int>, positions: [Size], shares: [Int]) {
  require positions.size == shares.size

  claim totals.size == (old totals).size and totals.sum() == (old totals).sum() + shares.sum()
  claim every index in 0..totals.size {
    positions.has(index) or totals[index] == (old totals)[index]
  }

  claim if has_none_negative(old totals) and has_none_negative(shares) { has_none_negative(totals) }

  for at, share in shares { totals[positions[at]] += share }
}

expect split(100, [1, 0, 2]) == [33, 0, 67]
expect split(0, [0, 0]) == [0, 0]
expect split_equally(10_000, 3) == [3334, 3333, 3333]
