test "a column holds its numbers, and so does a widened one" (a: Int, b: Int, c: Int) {
  narrow = Column.covering(min(a, b), max(a, b), 3)
  wide = narrow.widened(c)
  expect wide.width >= narrow.width
  for (column, number) in [(narrow, a), (narrow, b), (wide, a), (wide, b), (wide, c)] {
    var records = List.filled(5 + 3 + 8 + overhang, u8(0xaa))
    column.write(edit records, 5, number)
    expect column.read(records, 5) == number
    expect (records[..8] + records[5 + column.end()..]).all(byte => byte == 0xaa)
  }
}

test "a column is as narrow as its numbers allow" {
  for (low, high, width) in [(7, 7, 0), (1000, 1255, 1), (1000, 1256, 2), (-1, 1, 1)] {
    expect Column.covering(low, high, 0).width == width
  }

  expect Column.covering(Int.min_value(), Int.max_value(), 0).width == 8
}

test "spare room is on both sides, but isn't spent on negative numbers" {
  around = Column.covering(1000, 1001, 0)
  expect around.fits(900) and around.fits(1100) and not around.fits(1200)
  expect Column.covering(3, 4, 0).fits(255)
}

test "a column at the edge of the Ints can be widened" {
  for edge in [Int.min_value(), Int.max_value() - 1] {
    wide = Column.covering(edge, edge + 1, 0).widened(0)
    expect wide.fits(edge) and wide.fits(edge + 1) and wide.fits(0)
  }
}
