test "a refused mark that agrees with the other reading gets a row to itself" {
  shape = List.filled(3, Row { first: 0, second: 0 })
  marks = Set.of([Mark { reader: :first, offset: 1 }, Mark { reader: :second, offset: 1 }])
  aligned = [u8(0), 2, 0].map(byte => Row { first: byte, second: byte })
  expect keep_apart(marks, shape, aligned)[1..3] == [
    Row { first: 2, second: none, refused_mark: :first },
    Row { first: none, second: 2, refused_mark: :second },
  ]
}
