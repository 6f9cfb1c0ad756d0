// Rounds amounts to ones that a cook can measure, such as 1.35 l or 4.6 g.
import ./recipe { Amount, max_amount }

// The largest of 1, 2, 5, 10, 20, 50 and so on that's at most 4% of the amount.
fn mark_for(amount: Amount) -> Int {
  var power = 1
  while power * 10 * 25 <= amount { power *= 10 }
  if power * 5 * 25 <= amount {
    power * 5
  } else if power * 2 * 25 <= amount {
    power * 2
  } else {
    power
  }
}

pub fn down(amount: Amount) -> Amount { amount - amount % mark_for(amount) }

pub fn up(amount: Amount) -> Amount { amount.round_up(mark_for(amount)) }

// Every rounded amount that's within this limit, from the largest down.
pub fn all_within(limit: Int) -> List<Amount> {
  var amounts = List<Amount>(), most = limit
  while most > 0 {
    amount = down(most)
    amounts.push(amount)
    most = amount - 1
  }

  amounts
}

// The nearest amount that a step can have, so even a trace of something isn't rounded away.
pub fn nearest(exact: F64) -> Amount {
  amount = exact.round().to_int_clamped(1, max_amount)
  if amount - down(amount) < up(amount) - amount { down(amount) } else { up(amount) }
}

expect nearest(1_337_000.0) == 1_350_000 and nearest(4_620.0) == 4_600
expect nearest(0.01) == 1
expect all_within(134)[..4] == [130, 125, 124, 122] and all_within(2) == [2, 1]

test "rounding stays near the amount" (amount: Amount) {
  expect down(amount) <= amount <= up(amount)
  expect (nearest(F64(amount)) - amount).abs() * 50 <= amount
}
