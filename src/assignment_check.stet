// Says what a right assignment is, and checks one in linear time.
//
// The check takes a price for each column as evidence. If every row has its best choice by cost
// plus price, and the picked columns account for all of the prices, then no other assignment is
// cheaper. That's weak duality, which `no_assignment_is_cheaper` proves.

part of assignment

// Each row picks one of its own offers or none, and no column is picked twice.
pub spec fn is_allowed(rows: [Row], picks: [Offer?]) -> Bool {
  picks.size == rows.size
    and (every at in 0..picks.size {
      if picks[at] is some(offer) { rows[at].offers.has(offer) }
    })
    and has_distinct_columns(picks)
}

pub spec fn has_distinct_columns(picks: [Offer?]) -> Bool {
  every j in 0..picks.size {
    every i in 0..j {
      if picks[i] is some(a) and picks[j] is some(b) { a.column != b.column }
    }
  }
}

// What the picks cost, with the skip cost of each row that has none.
pub spec fn total_cost(rows: [Row], picks: [Offer?]) -> Int {
  if rows.size == 0 or picks.size != rows.size { return 0 }
  last = rows.size - 1
  total_cost(rows[..last], picks[..last]) + (picks[last]?.cost else rows[last].skip_cost)
}

// Works out `total_cost`, which can be more than an Int holds.
pub fn add_up(rows: [Row], picks: [Offer?]) -> i128 {
  require picks.size == rows.size
  claim result == total_cost(rows, picks)

  var total: i128 = 0
  for at, pick in picks { total += pick?.cost else rows[at].skip_cost }

  total
}

fn is_certified(rows: [Row], picks: [Offer?], prices: [Int]) -> Bool {
  claim if result { is_allowed(rows, picks) }
  claim every other: List<Offer?> {
    if result and is_allowed(rows, other) { total_cost(rows, picks) <= total_cost(rows, other) }
  }

  if picks.size != rows.size or prices.any(price => price < 0) { return false }

  var is_taken = List.filled(prices.size, false), paid: i128 = 0
  for at, pick in picks {
    invariant is_allowed(rows[..at], picks[..at])

    // This is what the lemma needs of each row.
    invariant every i in 0..at { beats_all_choices(rows[i], picks[i], prices) }
    invariant every i in 0..at {
      if picks[i] is some(offer) { is_taken.get(offer.column) == true }
    }

    // `paid` is the lemma's total price, which has to end up as the sum of all the prices.
    invariant paid == total_price(picks[..at], prices)

    if not is_best_choice(rows[at], pick, prices) { return false }
    if pick is some(offer) {
      if replace(edit is_taken[offer.column], true) { return false }
      paid += prices[offer.column]
    }
  }

  if paid != prices.sum(price => i128(price)) { return false }

  prove every other: List<Offer?> {
    if is_allowed(rows, other) { total_cost(rows, picks) <= total_cost(rows, other) }
  } by {
    no_assignment_is_cheaper(rows, picks, other, prices)
  }

  true
}

// Whether the pick is one of the row's choices, and no other is cheaper once prices are added.
fn is_best_choice(row: Row, pick: Offer?, prices: [Int]) -> Bool {
  claim if result { beats_all_choices(row, pick, prices) }
  claim if result and pick is some(offer) { row.offers.has(offer) }

  if row.offers.any(offer => offer.column >= prices.size) { return false }
  if pick is some(offer) and not row.offers.has(offer) { return false }

  charge = if pick is some(offer) { with_price(offer, prices) } else { i128(row.skip_cost) }
  charge <= row.skip_cost and row.offers.all(offer => charge <= with_price(offer, prices))
}

fn with_price(offer: Offer, prices: [Int]) -> i128 { i128(offer.cost) + prices[offer.column] }

spec fn beats_all_choices(row: Row, pick: Offer?, prices: [Int]) -> Bool {
  charge = (pick?.cost else row.skip_cost) + price_of(pick, prices)
  charge <= row.skip_cost
    and every offer in row.offers { charge <= offer.cost + price_of(offer, prices) }
}

spec fn price_of(pick: Offer?, prices: [Int]) -> Int {
  if pick is some(offer) and offer.column < prices.size { prices[offer.column] } else { 0 }
}

spec fn total_price(picks: [Offer?], prices: [Int]) -> Int {
  picks.sum(pick => price_of(pick, prices))
}

proof fn no_assignment_is_cheaper(rows: [Row], picks: [Offer?], other: [Offer?], prices: [Int]) {
  require picks.size == rows.size, is_allowed(rows, other)
  require every at in 0..rows.size { beats_all_choices(rows[at], picks[at], prices) }
  require every price in prices { price >= 0 }
  require total_price(picks, prices) == prices.sum()
  claim total_cost(rows, picks) <= total_cost(rows, other)

  best_choices_add_up(rows, picks, other, prices)
  no_price_is_paid_twice(other, prices)
}

proof fn best_choices_add_up(rows: [Row], picks: [Offer?], other: [Offer?], prices: [Int]) {
  require picks.size == rows.size, is_allowed(rows, other)
  require every at in 0..rows.size { beats_all_choices(rows[at], picks[at], prices) }
  claim total_cost(rows, picks) + total_price(picks, prices)
    <= total_cost(rows, other) + total_price(other, prices)

  if rows.size > 0 {
    last = rows.size - 1
    best_choices_add_up(rows[..last], picks[..last], other[..last], prices)
  }
}

// The last pick's price is set to 0, which the earlier picks don't notice.
proof fn no_price_is_paid_twice(picks: [Offer?], prices: [Int]) {
  require has_distinct_columns(picks), every price in prices { price >= 0 }
  claim total_price(picks, prices) <= prices.sum()
  decreases picks.size

  if picks.size == 0 { return }
  earlier = picks[..picks.size - 1]
  if picks[picks.size - 1] is some(offer) and offer.column < prices.size {
    unpaid = prices.with_item_at(offer.column, 0)
    no_price_is_paid_twice(earlier, unpaid)
  } else {
    no_price_is_paid_twice(earlier, prices)
  }
}
