// Where a tile's openings are. As in SVG, x grows to the right and y grows downward.
import ./wiring { TileSize }

// `inward_x` and `inward_y` point from that side into the tile.
pub table Side | inward_x: Int | inward_y: Int {
  top          | 0             | 1
  right        | -1            | 0
  bottom       | 0             | -1
  left         | 1             | 0
}

pub table opposite(side: Side) -> Side {
  :top    => :bottom
  :right  => :left
  :bottom => :top
  :left   => :right
}

// A place in half cells, so that the middle of a cell's edge has whole coordinates.
pub data Spot { x: Int, y: Int }

pub fn side_of(size: TileSize, opening: Int) -> Side {
  if opening < size {
    :top
  } else if opening < 2 * size {
    :right
  } else if opening < 3 * size {
    :bottom
  } else {
    :left
  }
}

// Measured from the tile's top left corner.
pub fn spot_of(size: TileSize, opening: Int) -> Spot {
  require 0 <= opening < 4 * size

  around = 2 * opening + 1
  edge = 2 * size
  match side_of(size, opening) {
    :top => Spot { x: around, y: 0 }
    :right => Spot { x: edge, y: around - edge }
    :bottom => Spot { x: 3 * edge - around, y: edge }
    :left => Spot { x: 0, y: 4 * edge - around }
  }
}

test "openings go clockwise, one to a cell" {
  spots = List.filled_by(8, opening => spot_of(2, opening))
  expect spots.map(spot => (spot.x, spot.y))
    == [(1, 0), (3, 0), (4, 1), (4, 3), (3, 4), (1, 4), (0, 3), (0, 1)]
}
