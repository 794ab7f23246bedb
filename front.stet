// A set of rows of costs, in which lower is better and no row is as good as another in every
// column.

// Every row that's passed to one Front must have the same size. The rows are stored end to end,
// since scanning them is most of a search's work.
internal type Front { ids: List<Size> = [], costs: List<Int> = [] }

internal fn Front.new() -> Front { Front {} }

// Returns the id of a row that's at least as good as this one in every column, if there is one.
internal fn Front.find_rival(self, row: [Int]) -> Size? {
  for at in reverse 0..@ids.size {
    if is_at_most(@costs[at * row.size..(at + 1) * row.size], row) { return @ids[at] }
  }

  none
}

// Adds a row that has no rival, and removes the rows that it makes redundant.
internal fn Front.add(edit self, id: Size, row: [Int]) {
  width = row.size
  var count = 0
  for at in 0..@ids.size {
    if is_at_most(row, @costs[at * width..(at + 1) * width]) { continue }
    if count < at {
      @ids[count] = @ids[at]
      for column in 0..width { @costs[count * width + column] = @costs[at * width + column] }
    }

    count += 1
  }

  @ids.truncate(count)
  @ids.push(id)
  @costs.truncate(count * width)
  @costs.extend(row)
}

inline fn is_at_most(a: [Int], b: [Int]) -> Bool {
  var is_so = true
  for column, cost in a { is_so = is_so & (cost <= b[column]) }
  is_so
}
