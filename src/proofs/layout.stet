// Why going through the cells in order never leaves a tile smaller than it could be.
part of layout

// No cell that has to stay bare has a tile, and all the others that come before (x, y) have one.
spec fn are_settled(
  owners: [List<Int>],
  width: Int,
  height: Int,
  may_tile: fn(Int, Int) -> Bool,
  has_bare_cells: Bool,
  x: Int,
  y: Int,
) -> Bool {
  is_grid(owners, width, height) and every row in 0..height {
    every column in 0..width {
      is_passed = row < y or row == y and column < x
      if owners[row][column] != vacant {
        may_tile(column, row)
      } else {
        not is_passed or has_bare_cells and not may_tile(column, row)
      }
    }
  }
}

// If one of the square's cells is vacant, they all are. A tile on any of them would be at least as
// large, and so would cover the whole square.
proof fn still_free(
  square: Square,
  x: Int,
  y: Int,
  owners: [List<Int>],
  tiles: [Square],
  width: WallSize,
  height: WallSize,
) {
  require owners_match(owners, tiles, width, height)
  require every tile in tiles {
    is_aligned(tile) and if square.covers(tile.x, tile.y) { square.size <= tile.size }
  }

  require is_aligned(square)
    and square.x + square.size <= width
    and square.y + square.size <= height
    and square.covers(x, y)
    and owners[y][x] == vacant
  claim every row in square.y..square.y + square.size {
    every column in square.x..square.x + square.size { owners[row][column] == vacant }
  }

  prove every i in 0..tiles.size { not overlap(tiles[i], square) } by {
    nested(tiles[i], square)
    prove not tiles[i].covers(x, y)
  }

  prove every row in square.y..square.y + square.size {
    every column in square.x..square.x + square.size { owners[row][column] == vacant }
  } by {
    owner = owners[row][column]
    if owner != vacant {
      prove tiles[owner].covers(column, row)
      prove overlap(tiles[owner], square)
    }
  }
}

spec fn overlap(a: Square, b: Square) -> Bool {
  a.x < b.x + b.size and b.x < a.x + a.size and a.y < b.y + b.size and b.y < a.y + a.size
}

spec fn is_within(inner: Square, outer: Square) -> Bool {
  outer.covers(inner.x, inner.y)
    and inner.x + inner.size <= outer.x + outer.size
    and inner.y + inner.size <= outer.y + outer.size
}

proof fn nested(a: Square, b: Square) {
  claim if is_aligned(a) and is_aligned(b) and overlap(a, b) {
    if b.size <= a.size { is_within(b, a) } else { is_within(a, b) }
  }
}
