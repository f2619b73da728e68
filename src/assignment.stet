// Solves a sparse assignment problem: each row picks one of the columns that it's offered or goes
// without, no column is picked twice, and the total cost is as low as it can be.
//
// Each row whose first choice is free takes it. The rest are added one at a time, each by the
// cheapest chain of displacements (a shortest augmenting path). A search only visits the rows that
// compete with the new one, so it's usually short, and a long chain of neighbors doesn't need a
// square matrix. At worst, each search tries every offer.
//
// The search isn't proved. Its answer is checked on every call, and the check is proved.

part assignment_check, specs/assignment

// Costs are whole numbers so that comparisons are exact. The limit leaves room to add a few.
pub type Cost = Int where 0 <= it <= 1 << 58

pub data Offer { column: Size, cost: Cost }

// `skip_cost` is what it costs for this row to go without a column.
pub data Row { offers: List<Offer>, skip_cost: Cost }

// One link in a chain of displacements: `row` changes its pick to `pick`. `total` is what the chain
// costs up to here, counting the prices of the columns.
data Move { row: Size, pick: Offer?, total: Int }

// A column's price rises as rows compete for it, so that every row's pick stays its best choice by
// cost plus price. `best_move` is the cheapest way that the current search has found to take it.
data Column { owner: Size? = none, price: Int = 0, best_move: Move? = none }

// The search reuses `queue` and `reached`, which are empty between rows.
type Solver {
  picks: List<Offer?>,
  columns: List<Column>,
  queue: Heap<(Int, Size)> = Heap(),
  reached: List<Size> = [],
}

// Returns each row's pick. Every offer's column has to be under `column_count`.
pub fn solve(rows: [Row], column_count: Size) -> List<Offer?> {
  claim is_allowed(rows, result)
  claim every other: List<Offer?> {
    if is_allowed(rows, other) { total_cost(rows, result) <= total_cost(rows, other) }
  }

  (picks, prices) = find_picks_and_prices(rows, column_count)
  if not is_certified(rows, picks, prices) { panic("the assignment isn't the cheapest") }
  picks
}

fn find_picks_and_prices(rows: [Row], column_count: Size) -> (List<Offer?>, List<Int>) {
  var solver = Solver.new(rows.size, column_count)
  for row in solver.give_first_choices(rows) {
    last_move = solver.search(rows, row)
    solver.apply_chain(last_move)
    solver.raise_prices(last_move.total)
  }

  (solver.picks, solver.columns.map(column => column.price))
}

fn Solver.new(row_count: Size, column_count: Size) -> Solver {
  Solver {
    picks: List<Offer?>.filled(row_count, none),
    columns: List.filled(column_count, Column {}),
  }
}

// Gives each row its cheapest choice, unless an earlier row has it, and returns those that are
// left waiting. Searching at once would push the next row off its own first choice, and so on, so
// that every row in a line would need a search.
fn Solver.give_first_choices(edit self, rows: [Row]) -> List<Size> {
  var waiting = List<Size>()
  for at, row in rows {
    best = row.offers.min_by(offer => (offer.cost, @columns[offer.column].owner is not none))
      else continue
    if best.cost >= row.skip_cost { continue }

    if @columns[best.column].owner is none {
      @columns[best.column].owner = at
      @picks[at] = best
    } else {
      waiting.push(at)
    }
  }

  waiting
}

// Finds the cheapest chain that makes room for a new row, by Dijkstra's algorithm. It returns the
// chain's last move, in which a row takes a free column or goes without.
fn Solver.search(edit self, rows: [Row], new_row: Size) -> Move {
  var last_move = Move { row: new_row, pick: none, total: rows[new_row].skip_cost }
  @try_offers(rows[new_row].offers, new_row, 0, edit last_move)

  while @queue.pop((a, b) => a < b) is some((total, at)) and total < last_move.total {
    column = @columns[at]
    if column.best_move?.total != total { continue }  // A cheaper move has replaced this entry.

    row = column.owner else panic("only owned columns are queued")
    given_up = @picks[row] else panic("a column's owner has picked it")
    base = total - given_up.cost - column.price
    skip_total = base + rows[row].skip_cost
    if skip_total < last_move.total { last_move = Move { row, pick: none, total: skip_total } }
    @try_offers(rows[row].offers, row, base, edit last_move)
  }

  @queue.clear()
  last_move
}

// Extends the chain that has displaced `row`, at a cost of `base`, by each of that row's offers.
fn Solver.try_offers(edit self, offers: [Offer], row: Size, base: Int, edit last_move: Move) {
  for offer in offers {
    edit column = @columns[offer.column]
    move = Move { row, pick: offer, total: base + offer.cost + column.price }
    if move.total >= last_move.total { continue }

    if column.owner is none {
      last_move = move
    } else if column.best_move is not some(best) or move.total < best.total {
      if column.best_move is none { @reached.push(offer.column) }
      column.best_move = move
      @queue.push((move.total, offer.column), (a, b) => a < b)
    }
  }
}

// Makes a chain's moves, from its last back to the new row, which has nothing to give up.
fn Solver.apply_chain(edit self, last_move: Move) {
  var move = last_move
  loop {
    if move.pick is some(offer) { @columns[offer.column].owner = move.row }
    given_up = replace(edit @picks[move.row], move.pick) else return
    move = @columns[given_up.column].best_move else panic("the search reached this column")
  }
}

// Raises the price of each column that was reached for less than the whole chain cost, and forgets
// the search.
fn Solver.raise_prices(edit self, chain_total: Int) {
  for at in @reached {
    edit column = @columns[at]
    move = column.best_move.take() else panic("the search reached this column")
    if move.total < chain_total { column.price += chain_total - move.total }
  }

  @reached.clear()
}
