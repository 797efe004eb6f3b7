// How the openings of neighboring tiles meet. Openings are a cell apart on tiles of every size, so
// a large tile's side lines up with those of the small tiles along it. An opening that faces the
// margin meets whatever its bend leads to.
import ./bends { Bend, Departure }
import ./layout { Layout, Square }
import ./rim { Side, Spot, side_of, spot_of }

// One of a tile's openings.
pub data Opening { tile: Int, number: Int }

pub fn exists(layout: Layout, opening: Opening) -> Bool {
  0 <= opening.tile < layout.squares.size
    and 0 <= opening.number < 4 * layout.squares[opening.tile].size
}

// Measured from the wall's top left corner.
pub fn spot_on_wall(layout: Layout, opening: Opening) -> Spot {
  require exists(layout, opening)

  square = layout.squares[opening.tile]
  spot = spot_of(square.size, opening.number)
  Spot { x: 2 * square.x + spot.x, y: 2 * square.y + spot.y }
}

spec fn is_on_border(layout: Layout, spot: Spot) -> Bool {
  spot.x == 0 or spot.y == 0 or spot.x == 2 * layout.width or spot.y == 2 * layout.height
}

fn departure_at(layout: Layout, opening: Opening) -> Departure {
  require exists(layout, opening)
  claim layout.tile_at(result.x, result.y) == opening.tile
  claim result.spot() == spot_on_wall(layout, opening)

  // Half a cell inward from the opening is the middle of its cell.
  spot = spot_on_wall(layout, opening)
  side = side_of(layout.squares[opening.tile].size, opening.number)
  Departure { x: (spot.x + side.inward_x) / 2, y: (spot.y + side.inward_y) / 2, side }
}

// The bend of a pipe that leaves its tile by this opening. It has no quarters unless that faces the
// margin.
pub fn bend_from(layout: Layout, opening: Opening) -> Bend {
  require exists(layout, opening)

  bends.follow(layout, departure_at(layout, opening))
}

// Returns the opening that a bend comes to, or none at the wall's border.
pub fn opening_after(layout: Layout, bend: Bend) -> Opening? {
  (x, y) = bend.end.next_cell()
  tile = try layout.tile_at(x, y)
  Opening { tile, number: number_facing(layout.squares[tile], bend.end.side, x, y) }
}

// Returns the opening that this one meets, across a seam or around a bend, or none if its pipe runs
// off the wall.
pub fn across(layout: Layout, opening: Opening) -> Opening? {
  require exists(layout, opening)
  spec bend = bend_from(layout, opening)
  claim never panics
  claim (result is none) == is_on_border(layout, bend.end.spot())
  claim if result is some(partner) {
    exists(layout, partner)
      and partner != opening
      and spot_on_wall(layout, partner) == bend.end.spot()
  }

  // With no bend, it's another tile's opening in the same place.
  claim if bend.quarters == 0 and result is some(partner) {
    partner.tile != opening.tile and spot_on_wall(layout, partner) == spot_on_wall(layout, opening)
  }

  opening_after(layout, bend_from(layout, opening))
}

// What `across` returns, as a value for claims. An opening that doesn't exist has no partner.
pub spec fn partner_of(layout: Layout, opening: Opening) -> Opening? {
  opaque
  if exists(layout, opening) { across(layout, opening) } else { none }
}

// The length of the opening's bend, as a value for claims.
pub spec fn bend_length(layout: Layout, opening: Opening) -> Int {
  opaque

  claim result >= 0

  if exists(layout, opening) { bend_from(layout, opening).length() } else { 0 }
}

pub proof fn partners_are_mutual(layout: Layout, opening: Opening) {
  claim if partner_of(layout, opening) is some(partner) {
    exists(layout, opening)
      and exists(layout, partner)
      and partner != opening
      and partner_of(layout, partner) == opening
      and bend_length(layout, partner) == bend_length(layout, opening)
  }

  if exists(layout, opening) and across(layout, opening) is some(partner) {
    bend = bend_from(layout, opening)
    prove departure_at(layout, partner) == bend.end.reversed()
    bends.is_same_from_either_end(layout, departure_at(layout, opening))
    prove bend_from(layout, partner) == bend.reversed()
    prove opening_after(layout, bend.reversed()) == opening
  }
}

// Returns the opening at the square's cell (x, y) that faces another tile's `side`.
fn number_facing(square: Square, side: Side, x: Int, y: Int) -> Int {
  match side {
    :bottom => x - square.x
    :left => square.size + y - square.y
    :top => 3 * square.size - 1 - (x - square.x)
    :right => 4 * square.size - 1 - (y - square.y)
  }
}

// No pipe forks: any two openings in the same place are each other's partners.
pub proof fn only_partners_meet(layout: Layout, a: Opening, b: Opening) {
  require exists(layout, a) and exists(layout, b) and a != b
  require spot_on_wall(layout, a) == spot_on_wall(layout, b)
  claim across(layout, a) == b and across(layout, b) == a

  found_across(layout, a, b)
  found_across(layout, b, a)
}

proof fn found_across(layout: Layout, a: Opening, b: Opening) {
  require exists(layout, a) and exists(layout, b) and a != b
  require spot_on_wall(layout, a) == spot_on_wall(layout, b)
  claim across(layout, a) == b

  spot = spot_on_wall(layout, a)
  side_a = side_of(layout.squares[a.tile].size, a.number)
  side_b = side_of(layout.squares[b.tile].size, b.number)
  prove layout.tile_at((spot.x + side_a.inward_x) / 2, (spot.y + side_a.inward_y) / 2) == a.tile
  prove side_a.inward_x == -side_b.inward_x and side_a.inward_y == -side_b.inward_y
}
