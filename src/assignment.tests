import graph
import random

fn row_of(skip_cost: Cost, offers: [(Size, Cost)]) -> Row {
  Row { offers: offers.map(((column, cost)) => Offer { column, cost }), skip_cost }
}

fn picked_columns(rows: [Row], column_count: Size) -> List<Size?> {
  solve(rows, column_count).map(pick => pick?.column)
}

// Checks that the answer is allowed, and returns what it costs.
fn solved_cost(rows: [Row], column_count: Size) -> Int {
  picks = solve(rows, column_count)
  expect picks.size == rows.size
  var taken = Set<Size>(), total = 0
  for at, pick in picks {
    if pick is some(offer) {
      expect rows[at].offers.has(offer) and not taken.has(offer.column)
      taken.add(offer.column)
    }

    total += pick?.cost else rows[at].skip_cost
  }

  total
}

// The plain version tries every assignment.
fn lowest_cost(rows: [Row], taken: Set<Size>) -> Int {
  row = rows.first() else return 0
  var lowest = row.skip_cost + lowest_cost(rows[1..], taken)
  for offer in row.offers {
    if taken.has(offer.column) { continue }
    lowest = min(lowest, offer.cost + lowest_cost(rows[1..], taken.union(Set.of([offer.column]))))
  }

  lowest
}

fn random_rows(seed: Int, row_count: Size, column_count: Size, cost_limit: Int) -> List<Row> {
  var rng = random.new(seed), rows = List<Row>()
  density = rng.float()
  for _ in 0..row_count {
    var offers = List<Offer>()
    for column in 0..column_count {
      if rng.chance(density) { offers.push(Offer { column, cost: rng.below(cost_limit) }) }
    }

    rows.push(Row { offers, skip_cost: rng.below(cost_limit) })
  }

  rows
}

test "there may be no rows, or no columns" {
  expect solve([], 3).is_empty()
  expect picked_columns([row_of(5, [])], 0) == [none]
}

test "a row gives up its cheapest column if that lowers the total" {
  rows = [row_of(99, [(0, 1), (1, 4)]), row_of(99, [(0, 2), (1, 9)])]
  expect picked_columns(rows, 2) == [1, 0]
}

test "a row goes without if that lowers the total" {
  rows = [row_of(10, [(0, 1), (1, 9)]), row_of(10, [(0, 9)])]
  expect picked_columns(rows, 2) == [0, none]
  expect picked_columns([row_of(10, [(0, 5)]), row_of(10, [(0, 4)])], 1) == [none, 0]
}

test "one row can displace a thousand others" {
  var rows = List.filled_by(1000, at => row_of(5000, [(at, 0), (at + 1, 1)]))
  rows.push(row_of(5000, [(0, 0)]))
  expect solved_cost(rows, 1001) == 1000
}

// Returns how many columns the searches reached in all, which measures their work without a clock.
fn columns_reached(rows: [Row], column_count: Size) -> Int {
  var solver = Solver.new(rows.size, column_count), count = 0
  for row in solver.give_first_choices(rows) {
    last_move = solver.search(rows, row)
    count += solver.reached.size
    solver.apply_chain(last_move)
    solver.raise_prices(last_move.total)
  }

  count
}

test "on a belt, a search goes no farther than a neighbor's column" {
  cost = each(0, 5)  // A row's middle column is its best, or ties with its first.
  belt = List.filled_by(1000, at => row_of(99, [(at, 5), (at + 1, cost), (at + 2, 6)]))
  expect columns_reached(belt, 1002) <= 1000
}

// The rows all prefer the column that's `shift` places along, so only that many of them, at one
// end, have to give way. Each of those may need to search the whole line, and no other should.
test "when a line shifts, the work is at most its length times the shift" (seed: Int) {
  var rng = random.new(seed)
  (count, shift) = (100, rng.below(9) - 4)
  reach = [5, 10, count][rng.below(3)]
  var rows = List.filled_by(count, at => {
    columns = List.filled_by(count, column => column).filter(column => (column - at).abs() <= reach)
    row_of(1_000_000, columns.map(column => (Size(column), Cost((column - at - shift).pow(2)))))
  })

  if rng.chance(0.5) { rows.reverse() }
  if rng.chance(0.3) { rng.shuffle(edit rows) }
  expect columns_reached(rows, count) <= shift.abs() * count
}

// Small costs make many ties, and the largest would show an overflow.
test "it costs the same as trying every assignment" (seed: Int) {
  rows = random_rows(seed, 5, 4, each(3, 100, 1 << 58))
  expect solved_cost(rows, 4) == lowest_cost(rows, Set())
}

test "it costs the same as the graph library's dense solver" {
  (row_count, column_count) = each((40, 30), (30, 40), (40, 40))
  rows = random_rows(each(0..10), row_count, column_count, 1000)

  // Each row gets an extra column of its own, which stands for going without.
  width = column_count + row_count
  var costs = List.filled(row_count * width, u32(1_000_000))
  for at, row in rows {
    costs[at * width + column_count + at] = u32(row.skip_cost)
    for offer in row.offers { costs[at * width + offer.column] = u32(offer.cost) }
  }

  var expected = 0
  for at, column in graph.min_cost_assignment(row_count, width, costs) {
    expected += costs[at * width + (column else panic("there are more columns than rows"))]
  }

  expect solved_cost(rows, column_count) == expected
}

test "the check rejects each kind of wrong answer" {
  rows = [row_of(9, [(0, 1), (1, 4)]), row_of(9, [(0, 2), (1, 8)])]
  (first, second) = (rows[0].offers, rows[1].offers)
  expect is_certified(rows, [first[1], second[0]], [3, 0])

  // No prices can make these look right.
  prices = [each(-1..10), each(-1..10)]
  expect not is_certified(rows, [first[0], second[1]], prices)  // It's not the cheapest.
  expect not is_certified(rows, [none, none], prices)
  expect not is_certified(rows, [first[0], second[0]], prices)  // A column is picked twice.
  expect not is_certified(rows, [first[1], first[0]], prices)   // That's another row's offer.
  expect not is_certified(rows, [first[1]], prices)
}
