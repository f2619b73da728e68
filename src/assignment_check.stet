// Checks an assignment in linear time.
//
// The check takes a price for each column as evidence. If every row has its best choice by cost
// plus price, and the picked columns account for all of the prices, then no other assignment is
// cheaper. That's weak duality, which `no_assignment_is_cheaper` proves.

part of assignment

// Works out `total_cost`, which can be more than an Int holds.
pub fn add_up(rows: [Row], picks: [Offer?]) -> i128 {
  require picks.size == rows.size
  claim result == total_cost(rows, picks)

  var total: i128 = 0
  for at, pick in picks { total += pick?.cost else rows[at].skip_cost }

  total
}

fn is_certified(rows: [Row], picks: [Offer?], prices: [Int]) -> Bool {
  claim if result { is_allowed(rows, picks) }
  claim every other: List<Offer?> {
    if result and is_allowed(rows, other) { total_cost(rows, picks) <= total_cost(rows, other) }
  }

  if picks.size != rows.size or prices.any(price => price < 0) { return false }

  var is_taken = List.filled(prices.size, false), paid: i128 = 0
  for at, pick in picks {
    invariant is_allowed(rows[..at], picks[..at])

    // This is what the lemma needs of each row.
    invariant every i in 0..at { beats_all_choices(rows[i], picks[i], prices) }
    invariant every i in 0..at {
      if picks[i] is some(offer) { is_taken.get(offer.column) == true }
    }

    // `paid` is the lemma's total price, which has to end up as the sum of all the prices.
    invariant paid == total_price(picks[..at], prices)

    if not is_best_choice(rows[at], pick, prices) { return false }
    if pick is some(offer) {
      if replace(edit is_taken[offer.column], true) { return false }
      paid += prices[offer.column]
    }
  }

  if paid != prices.sum(price => i128(price)) { return false }

  prove every other: List<Offer?> {
    if is_allowed(rows, other) { total_cost(rows, picks) <= total_cost(rows, other) }
  } by {
    no_assignment_is_cheaper(rows, picks, other, prices)
  }

  true
}

// Whether the pick is one of the row's choices, and no other is cheaper once prices are added.
fn is_best_choice(row: Row, pick: Offer?, prices: [Int]) -> Bool {
  claim if result { beats_all_choices(row, pick, prices) }
  claim if result and pick is some(offer) { row.offers.has(offer) }

  if row.offers.any(offer => offer.column >= prices.size) { return false }
  if pick is some(offer) and not row.offers.has(offer) { return false }

  charge = if pick is some(offer) { with_price(offer, prices) } else { i128(row.skip_cost) }
  charge <= row.skip_cost and row.offers.all(offer => charge <= with_price(offer, prices))
}

fn with_price(offer: Offer, prices: [Int]) -> i128 { i128(offer.cost) + prices[offer.column] }
