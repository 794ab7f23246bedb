// A set of rows of costs, in which lower is better and no row is as good as another in every
// column.

part proofs/front

import ./staircase { Staircase }

// Every row that's passed to one Front must have the same size. Rows of two costs go in `pairs`.
// Others have to be scanned, so they're stored end to end. Claims read both kinds from `rows`.
internal type Front {
  pairs: Staircase = Staircase.new(),
  ids: List<Size> = [],
  costs: List<Int> = [],
  internal readonly rows: ProofOnly<List<Row>> = proof_only([]),
}
  claim every row in @rows { row.costs.size == width_of(@rows) }
  claim are_pairs_of(@pairs, @rows)
  claim if width_of(@rows) != 2 {
    @ids.size == @rows.size and @costs.size == @rows.size * width_of(@rows)
  }
  claim if width_of(@rows) != 2 {
    every at, row in @rows { is_stored(row, at, width_of(@rows), @ids, @costs) }
  }

internal data Row { id: Size, costs: List<Int> }

internal fn Front.new() -> Front { Front {} }

// Returns the id of a row that's at least as good as this one in every column, if there is one.
internal fn Front.find_rival(self, row: [Int]) -> Size? {
  proved require @has_width(row.size)
  claim if result is some(id) {
    any rival in @rows { rival.id == id and is_as_good(rival.costs, row) }
  } else {
    not @has_rival(row)
  }

  if row.size == 2 { return @pairs.find_rival(row[0], row[1]) }
  for at in reverse 0..@ids.size {
    if is_at_most(@costs[at * row.size..(at + 1) * row.size], row) { return @ids[at] }
  }

  none
}

// Whether some row is at least as good as this one in every column but the last.
internal fn Front.has_rival_but_for_last(self, row: [Int]) -> Bool {
  proved require @has_width(row.size) and row.size > 0

  if row.size == 2 {
    return @pairs.find_rival(row[0], Int.max_value()) is not none
  }

  for at in reverse 0..@ids.size {
    if is_at_most(@costs[at * row.size..(at + 1) * row.size - 1], row[..row.size - 1]) {
      return true
    }
  }

  false
}

// How many rows `find_rival` may have to look at, one by one.
internal fn Front.scan_length(self) -> Size { @ids.size }

// Adds a row that has no rival, and removes the rows that it makes redundant.
internal fn Front.add(edit self, id: Size, row: [Int]) {
  proved require @has_width(row.size) and not @has_rival(row)
  claim @is_after_adding(old self, id, row)
  claim @has_rival(row)

  width = row.size
  if width == 2 {
    @pairs.add(id, row[0], row[1])
    @rows = proof_only(survivors(@rows, row) + [Row { id, costs: row }])
    return
  }

  var count = 0
  for at in 0..@ids.size {
    invariant count <= at and count == survivors(@rows[..at], row).size
    invariant every i, kept in survivors(@rows[..at], row) {
      is_stored(kept, i, width, @ids, @costs)
    }

    invariant every i in at..@rows.size { is_stored(@rows[i], i, width, @ids, @costs) }

    if is_at_most(row, @costs[at * width..(at + 1) * width]) { continue }
    if count < at {
      @ids[count] = @ids[at]
      copy_row(edit @costs, width, at, count)
    }

    count += 1
  }

  @ids.truncate(count)
  @ids.push(id)
  @costs.truncate(count * width)
  @costs.extend(row)
  @rows = proof_only(survivors(@rows, row) + [Row { id, costs: row }])
}

inline fn copy_row(edit costs: [Int], width: Size, from: Int, to: Int) {
  proved require 0 <= to < from and (from + 1) * width <= costs.size
  claim costs
    == (old costs)[..to * width]
      + (old costs)[from * width..(from + 1) * width]
      + (old costs)[(to + 1) * width..]

  for column in 0..width { costs[to * width + column] = costs[from * width + column] }
}

inline fn is_at_most(a: [Int], b: [Int]) -> Bool {
  claim if a.size == b.size { result == is_as_good(a, b) }

  var is_so = true
  for column, cost in a { is_so = is_so & (cost <= b[column]) }
  is_so
}

internal spec fn is_as_good(a: [Int], b: [Int]) -> Bool {
  a.size == b.size and every column in 0..a.size { a[column] <= b[column] }
}

internal spec fn Front.has_width(self, width: Int) -> Bool {
  every row in @rows { row.costs.size == width }
}

internal spec fn Front.has_rival(self, row: [Int]) -> Bool {
  any rival in @rows { is_as_good(rival.costs, row) }
}

internal spec fn Front.is_after_adding(self, earlier: Front, id: Int, row: [Int]) -> Bool {
  @rows.last() is some(last)
    and last.id == id
    and last.costs == row
    and @rows == survivors(earlier.rows, row) + [last]
}

spec fn survivors(rows: [Row], added: [Int]) -> [Row] {
  rows.filter(row => not is_as_good(added, row.costs))
}
