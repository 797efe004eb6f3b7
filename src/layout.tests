type Side = Int where 1 <= it <= 20
type Cell = Int where 0 <= it < 20

fn sizes(layout: Layout) -> List<Int> { layout.squares.map(square => Int(square.size)) }

test "a calm wall has only the largest tiles, and a busy one only the smallest" {
  expect sizes(divide(16, 8, (_, _) => true, (_, _) => 8)) == [8, 8]
  expect sizes(divide(3, 2, (_, _) => true, (_, _) => 1)) == [1, 1, 1, 1, 1, 1]
}

test "smaller tiles fill what's left at the right and the bottom" {
  expect sizes(divide(6, 5, (_, _) => true, (_, _) => 8)) == [4, 2, 2, 1, 1, 1, 1, 1, 1]
}

test "one busy cell splits only the tiles around it" {
  layout = divide(8, 8, (_, _) => true, (x, y) => if x == 0 and y == 0 { 1 } else { 8 })
  expect sizes(layout) == [1, 1, 2, 4, 1, 1, 2, 2, 4, 4]
}

test "a bare cell splits the tiles around it too, and has none itself" {
  layout = divide(8, 8, (x, y) => x > 0 or y > 0, (_, _) => 8)
  expect sizes(layout) == [1, 2, 4, 1, 1, 2, 2, 4, 4]
  expect layout.tile_at(0, 0) is none and layout.tile_at(1, 0) == 0
}

test "each cell is under the largest aligned square that fits and is calm enough, if any is" (
  width: Side,
  height: Side,
  marks: List<(Cell, Cell, TileSize)>,
  bare: List<(Cell, Cell)>,
) {
  var limits = Map<(Int, Int), TileSize>()
  for (x, y, size) in marks { limits[(x, y)] = size }
  layout = divide(
    width,
    height,
    (x, y) => not bare.any(((a, b)) => a == x and b == y),
    (x, y) => limits.get((x, y)) else 8,
  )

  left_bare = Set.of(bare).count(((x, y)) => x < width and y < height)
  expect layout.squares.sum(square => square.size * square.size) == width * height - left_bare
  for y in 0..height {
    for x in 0..width {
      blocks = tile_sizes.map(size => Square { x: x - x % size, y: y - y % size, size })
      largest = blocks.last_where(
        block => block.x + block.size <= width
          and block.y + block.size <= height
          and not bare.any(((a, b)) => block.covers(a, b))
          and limits.all((cell, limit) => limit >= block.size or not block.covers(cell.0, cell.1))
      )

      expect layout.tile_at(x, y).map(tile => layout.squares[tile]) == largest
    }
  }
}
