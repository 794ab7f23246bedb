type Cost = Int where 0 <= it <= 4

test "a front finds a rival whenever any row that it was given is one" (rows: List<[Cost; 3]>) {
  for width in 0..=3 {
    var front = Front.new()
    given = rows.map(row => List.filled_by(width, column => Int(row[column])))
    for id, row in given {
      rivals = List.filled_by(id, earlier => every c in 0..width { given[earlier][c] <= row[c] })
      if front.find_rival(row) is some(rival) {
        expect rivals[rival]
      } else {
        expect not rivals.has(true)
        front.add(id, row)
      }
    }
  }
}

test "a row replaces the ones that it beats" {
  var narrow = Front.new(), wide = Front.new()
  for id, row in [[1, 9], [5, 5], [9, 1], [6, 4], [4, 4]] {
    narrow.add(id, row)
    wide.add(id, [row[0], row[1], 0])
  }

  expect narrow.pairs.treads.iter().map((first, tread) => (tread.id, first, tread.second))
    == [(0, 1, 9), (4, 4, 4), (2, 9, 1)]
  expect wide.ids == [0, 2, 4] and wide.costs == [1, 9, 0, 9, 1, 0, 4, 4, 0]
}

test "a front can leave its last column out of a comparison" (rows: List<[Cost; 3]>) {
  for width in 1..=3 {
    var front = Front.new()
    given = rows.map(row => List.filled_by(width, column => Int(row[column])))
    for id, row in given {
      expect front.has_rival_but_for_last(row)
        == given[..id].any(earlier => every c in 0..width - 1 { earlier[c] <= row[c] })
      if front.find_rival(row) is none { front.add(id, row) }
    }
  }
}
