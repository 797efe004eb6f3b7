// Divides the wall into square tiles, and leaves bare the cells that mustn't have one.
part proofs/layout

import ./wiring { TileSize, tile_sizes }

// A side of the wall, in cells. The limit keeps the picture's coordinates within 32 bits.
pub type WallSize = Int where 1 <= it <= 1_000_000

type Coordinate = Int where 0 <= it < 1_000_000

// `x` and `y` are those of its top left cell.
pub data Square { x: Coordinate, y: Coordinate, size: TileSize }

pub fn Square.covers(self, x: Int, y: Int) -> Bool { @x <= x < @x + @size and @y <= y < @y + @size }

// A tile is known by its position in `squares`. `owners[y][x]` is the tile that covers a cell.
pub type Layout {
  pub readonly width: WallSize,
  pub readonly height: WallSize,
  pub readonly squares: List<Square>,
  owners: List<List<Int>>,
  has_bare_cells: Bool,
}
  claim is_grid(@owners, @width, @height)
  claim owners_match(@owners, @squares, @width, @height)
  claim @has_bare_cells or every y in 0..@height {
    every x in 0..@width { @owners[y][x] != vacant }
  }

const vacant = -1

spec fn is_grid(owners: [List<Int>], width: Int, height: Int) -> Bool {
  owners.size == height and every y in 0..height { owners[y].size == width }
}

// Every square is on the wall, and owns just the cells that it covers.
spec fn owners_match(owners: [List<Int>], squares: [Square], width: Int, height: Int) -> Bool {
  is_grid(owners, width, height)
    and squares.all(square => square.x + square.size <= width and square.y + square.size <= height)
    and every y in 0..height {
      every x in 0..width {
        vacant <= owners[y][x] < squares.size
          and every tile in 0..squares.size { squares[tile].covers(x, y) == (owners[y][x] == tile) }
      }
    }
}

spec fn is_aligned(square: Square) -> Bool {
  square.x % square.size == 0 and square.y % square.size == 0
}

// None of the square's cells has to stay bare, or asks for a smaller tile.
spec fn is_calm(
  square: Square,
  may_tile: fn(Int, Int) -> Bool,
  largest_at: fn(Int, Int) -> TileSize,
) -> Bool {
  every y in square.y..square.y + square.size {
    every x in square.x..square.x + square.size {
      may_tile(x, y) and if largest_at(x, y) returns largest { square.size <= largest }
    }
  }
}

spec fn would_do(
  square: Square,
  width: Int,
  height: Int,
  may_tile: fn(Int, Int) -> Bool,
  largest_at: fn(Int, Int) -> TileSize,
) -> Bool {
  is_aligned(square)
    and square.x + square.size <= width
    and square.y + square.size <= height
    and is_calm(square, may_tile, largest_at)
}

// The square would do as a tile, and no larger one would do in its place.
pub spec fn is_largest(
  square: Square,
  width: Int,
  height: Int,
  may_tile: fn(Int, Int) -> Bool,
  largest_at: fn(Int, Int) -> TileSize,
) -> Bool {
  opaque
  would_do(square, width, height, may_tile, largest_at) and every other: Square {
    if other.covers(square.x, square.y) and would_do(other, width, height, may_tile, largest_at) {
      other.size <= square.size
    }
  }
}

// Gives each cell the largest tile that `largest_at` allows for all of that tile's cells. A tile
// sits at a multiple of its own size, so that it's a quarter of the place of a larger one. A cell
// for which `may_tile` is false stays bare, and `largest_at` isn't asked about it.
pub fn divide(
  width: WallSize,
  height: WallSize,
  may_tile: fn(Int, Int) -> Bool,
  largest_at: fn(Int, Int) -> TileSize,
) -> Layout {
  claim result.width == width and result.height == height
  claim every square in result.squares { is_largest(square, width, height, may_tile, largest_at) }
  claim every y in 0..height {
    every x in 0..width { result.is_tiled(x, y) == may_tile(x, y) }
  }

  var squares = List<Square>(), owners = List.filled(height, List.filled(width, vacant))
  var has_bare_cells = false
  for y in 0..height {
    invariant owners_match(owners, squares, width, height)
    invariant every square in squares { is_largest(square, width, height, may_tile, largest_at) }
    invariant are_settled(owners, width, height, may_tile, has_bare_cells, 0, y)

    for x in 0..width {
      invariant owners_match(owners, squares, width, height)
      invariant every square in squares { is_largest(square, width, height, may_tile, largest_at) }
      invariant are_settled(owners, width, height, may_tile, has_bare_cells, x, y)

      if owners[y][x] != vacant { continue }
      if not may_tile(x, y) {
        has_bare_cells = true
        continue
      }

      square = largest_from(x, y, owners, width, height, may_tile, largest_at)
      prove is_largest(square, width, height, may_tile, largest_at) by {
        prove every other: Square {
          if other.covers(x, y) and would_do(other, width, height, may_tile, largest_at) {
            other.size <= square.size
          }
        } by {
          still_free(other, x, y, owners, squares, width, height)
          prove owners[other.y][other.x] == vacant

          // Every earlier cell is taken or has to stay bare, so it starts here, and `largest_from`
          // has tried it.
          prove other.x == x and other.y == y
        }
      }

      mark(edit owners, square, squares.size)
      squares.push(square)
    }
  }

  Layout { width, height, squares, owners, has_bare_cells }
}

// Returns the largest tile that can go on vacant cells, with its top left one at (x, y).
fn largest_from(
  x: Coordinate,
  y: Coordinate,
  owners: [List<Int>],
  width: WallSize,
  height: WallSize,
  may_tile: fn(Int, Int) -> Bool,
  largest_at: fn(Int, Int) -> TileSize,
) -> Square {
  proved require is_grid(owners, width, height)
    and x < width
    and y < height
    and owners[y][x] == vacant
  claim result.x == x and result.y == y
  claim is_vacant(owners, result, width, height)
    and would_do(result, width, height, may_tile, largest_at)
  claim every other: Square {
    if other.x == x
        and other.y == y
        and is_vacant(owners, other, width, height)
        and would_do(other, width, height, may_tile, largest_at) {
      other.size <= result.size
    }
  }

  for size in reverse tile_sizes {
    square = Square { x, y, size }
    if x % size == 0
        and y % size == 0
        and is_vacant(owners, square, width, height)
        and is_allowed(square, may_tile, largest_at) {
      return square
    }
  }

  panic("the smallest tile goes anywhere")
}

// The square is on the wall, and no tile has any of its cells yet.
fn is_vacant(owners: [List<Int>], square: Square, width: WallSize, height: WallSize) -> Bool {
  square.x + square.size <= width
    and square.y + square.size <= height
    and every y in square.y..square.y + square.size {
      every x in square.x..square.x + square.size { owners[y][x] == vacant }
    }
}

fn is_allowed(
  square: Square,
  may_tile: fn(Int, Int) -> Bool,
  largest_at: fn(Int, Int) -> TileSize,
) -> Bool {
  claim result == is_calm(square, may_tile, largest_at)

  for y in square.y..square.y + square.size {
    for x in square.x..square.x + square.size {
      if not may_tile(x, y) or largest_at(x, y) < square.size { return false }
    }
  }

  true
}

fn mark(edit owners: List<List<Int>>, square: Square, tile: Int) {
  claim owners.size == (old owners).size
  claim every y in 0..owners.size {
    owners[y].size == (old owners)[y].size and every x in 0..owners[y].size {
      owners[y][x] == if square.covers(x, y) { tile } else { (old owners)[y][x] }
    }
  }

  for y in square.y..square.y + square.size {
    for x in square.x..square.x + square.size { owners[y][x] = tile }
  }
}

pub fn Layout.has_cell(self, x: Int, y: Int) -> Bool { 0 <= x < @width and 0 <= y < @height }

// Returns none for a cell that's bare, or off the wall.
pub fn Layout.tile_at(self, x: Int, y: Int) -> Int? {
  // No cell is under two tiles, and none that's off the wall is under any.
  claim if result is some(tile) { 0 <= tile < @squares.size }
  claim every tile in 0..@squares.size { @squares[tile].covers(x, y) == (result == tile) }

  if not @has_cell(x, y) or @owners[y][x] == vacant { return none }
  @owners[y][x]
}

pub fn Layout.is_tiled(self, x: Int, y: Int) -> Bool { @tile_at(x, y) is not none }

pub fn Layout.is_bare(self, x: Int, y: Int) -> Bool {
  claim result == (@has_cell(x, y) and not @is_tiled(x, y))

  // This is asked at every seam, and the flag saves looking up the cell on a wall that's all tiles.
  @has_bare_cells and @has_cell(x, y) and not @is_tiled(x, y)
}
