fn first_row(text: Str, width: WallSize) -> List<Int> {
  sketch = parse(text)
  List.filled_by(width, x => Int(sketch.largest_at(width, 1, x, 0)))
}

expect parse("09\n.#\n").rows == [[0, 9], [0, 9]]
expect parse("\u{feff}\r\n12  \r\n\r\n34").rows == [[1, 2], [3, 4]]
expect parse("") fails Problem.empty
expect parse(" \n\n") fails Problem.empty
expect parse("12\n\n1x") fails Problem.bad_mark(3, 2)
expect parse("1é") fails Problem.bad_mark(1, 2)
expect parse("12\n123") fails Problem.uneven_row(2, 3, 2)

test "busier marks ask for smaller tiles" {
  expect first_row("0123456789", 10) == [8, 8, 8, 4, 4, 2, 2, 1, 1, 1]
}

test "a rough map is stretched and blended" {
  expect first_row(".#", 10) == [8, 8, 8, 8, 4, 2, 1, 1, 1, 1]
  expect first_row("5", 3) == [2, 2, 2]
}

test "the map's first row is the top of the wall" {
  sketch = parse("#.\n..")
  corners = [(0, 0), (19, 0), (0, 9), (19, 9)]
  expect corners.map(((x, y)) => Int(sketch.largest_at(20, 10, x, y))) == [1, 8, 8, 8]
}

test "any map fits any wall" (sketch: Sketch, width: WallSize, height: WallSize) {
  for x in [0, width / 2, width - 1] {
    for y in [0, height / 2, height - 1] { _ = sketch.largest_at(width, height, x, y) }
  }
}

test "any text is read or refused" (text: Text) {
  _ = parse(text) catch _ { return }
}
