// Says what a right assignment is, and why one that passes the check is the cheapest.

part of assignment

// Each row picks one of its own offers or none, and no column is picked twice.
pub spec fn is_allowed(rows: [Row], picks: [Offer?]) -> Bool {
  picks.size == rows.size
    and (every at in 0..picks.size {
      if picks[at] is some(offer) { rows[at].offers.has(offer) }
    })
    and has_distinct_columns(picks)
}

pub spec fn has_distinct_columns(picks: [Offer?]) -> Bool {
  every j in 0..picks.size {
    every i in 0..j {
      if picks[i] is some(a) and picks[j] is some(b) { a.column != b.column }
    }
  }
}

// What the picks cost, with the skip cost of each row that has none.
pub spec fn total_cost(rows: [Row], picks: [Offer?]) -> Int {
  if rows.size == 0 or picks.size != rows.size { return 0 }
  last = rows.size - 1
  total_cost(rows[..last], picks[..last]) + (picks[last]?.cost else rows[last].skip_cost)
}

spec fn beats_all_choices(row: Row, pick: Offer?, prices: [Int]) -> Bool {
  charge = (pick?.cost else row.skip_cost) + price_of(pick, prices)
  charge <= row.skip_cost
    and every offer in row.offers { charge <= offer.cost + price_of(offer, prices) }
}

spec fn price_of(pick: Offer?, prices: [Int]) -> Int {
  if pick is some(offer) and offer.column < prices.size { prices[offer.column] } else { 0 }
}

spec fn total_price(picks: [Offer?], prices: [Int]) -> Int {
  picks.sum(pick => price_of(pick, prices))
}

proof fn no_assignment_is_cheaper(rows: [Row], picks: [Offer?], other: [Offer?], prices: [Int]) {
  require picks.size == rows.size, is_allowed(rows, other)
  require every at in 0..rows.size { beats_all_choices(rows[at], picks[at], prices) }
  require every price in prices { price >= 0 }
  require total_price(picks, prices) == prices.sum()
  claim total_cost(rows, picks) <= total_cost(rows, other)

  best_choices_add_up(rows, picks, other, prices)
  no_price_is_paid_twice(other, prices)
}

proof fn best_choices_add_up(rows: [Row], picks: [Offer?], other: [Offer?], prices: [Int]) {
  require picks.size == rows.size, is_allowed(rows, other)
  require every at in 0..rows.size { beats_all_choices(rows[at], picks[at], prices) }
  claim total_cost(rows, picks) + total_price(picks, prices)
    <= total_cost(rows, other) + total_price(other, prices)

  if rows.size > 0 {
    last = rows.size - 1
    best_choices_add_up(rows[..last], picks[..last], other[..last], prices)
  }
}

// The last pick's price is set to 0, which the earlier picks don't notice.
proof fn no_price_is_paid_twice(picks: [Offer?], prices: [Int]) {
  require has_distinct_columns(picks), every price in prices { price >= 0 }
  claim total_price(picks, prices) <= prices.sum()
  decreases picks.size

  if picks.size == 0 { return }
  earlier = picks[..picks.size - 1]
  if picks[picks.size - 1] is some(offer) and offer.column < prices.size {
    unpaid = prices.with_item_at(offer.column, 0)
    no_price_is_paid_twice(earlier, unpaid)
  } else {
    no_price_is_paid_twice(earlier, prices)
  }
}
