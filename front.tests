type Cost = Int where 0 <= it <= 4

test "a front finds a rival whenever any row that it was given is one" (rows: List<[Cost; 3]>) {
  for width in 0..=3 {
    var front = Front.new()
    given = rows.map(row => List.filled_by(width, column => Int(row[column])))
    for id, row in given {
      rivals = List.filled_by(id, earlier => every c in 0..width { given[earlier][c] <= row[c] })
      if front.find_rival(row) is some(rival) {
        expect rivals[rival]
      } else {
        expect not rivals.has(true)
        front.add(id, row)
      }
    }
  }
}

test "a row replaces the ones that it beats" {
  var front = Front.new()
  for id, row in [[1, 9], [5, 5], [9, 1], [6, 4], [4, 4]] { front.add(id, row) }
  expect front.ids == [0, 2, 4] and front.costs == [1, 9, 9, 1, 4, 4]
}
