// Which of a tile's openings are joined to which. The shapes of the pipes are in curve.stet.
//
// The wall is measured in cells, and a tile has one opening in the middle of each cell's width of
// its rim. They're numbered clockwise, from the left end of the top side.

// The length of a tile's side, in cells.
pub type TileSize = Int where it is 1 | 2 | 4 | 8

pub const tile_sizes: [TileSize; 4] = [1, 2, 4, 8]

pub type Wiring { pub readonly size: TileSize, pub readonly partners: List<Int> }
  claim @partners.size == 4 * @size
  claim is_pairing(@partners)
  claim is_noncrossing(@partners)

// Each opening is joined to one other, which is joined back to it.
pub spec fn is_pairing(partners: [Int]) -> Bool {
  every a in 0..partners.size {
    0 <= partners[a] < partners.size and partners[a] != a and partners[partners[a]] == a
  }
}

// A pipe that starts between the ends of another also ends between them.
pub spec fn is_noncrossing(partners: [Int]) -> Bool {
  every a in 0..partners.size {
    every b in 0..partners.size {
      if a < b < partners[a] { a < partners[b] < partners[a] }
    }
  }
}

// Nests `count` arcs around the top left and the bottom right corners, and the rest around the
// other two.
pub fn corner_fans(size: TileSize, count: Int) -> Wiring {
  require 0 <= count <= size
  claim result.size == size

  Wiring { size, partners: List.filled_by(4 * size, opening => fan_partner(size, count, opening)) }
}

// Reflects the opening in the corner whose fan it belongs to.
fn fan_partner(size: TileSize, count: Int, opening: Int) -> Int {
  if opening < count or opening >= 4 * size - count {
    4 * size - 1 - opening
  } else if opening < 2 * size - count {
    2 * size - 1 - opening
  } else if opening < 2 * size + count {
    4 * size - 1 - opening
  } else {
    6 * size - 1 - opening
  }
}

// Moves both ends of every pipe clockwise by `steps` openings. `size` steps make a quarter turn.
pub fn Wiring.turned(self, steps: Int) -> Wiring {
  require 0 <= steps < 4 * @size
  claim result.size == @size

  count = @partners.size
  partners = List.filled_by(count, opening => {
    before = if opening < steps { opening - steps + count } else { opening - steps }
    moved = @partners[before] + steps
    if moved < count { moved } else { moved - count }
  })

  Wiring { size: @size, partners }
}

// Cuts the pipes at openings `a` and `b`, and joins `a` to `b` and their old partners to each
// other. Returns none if they're on the same pipe, or if the new pipes would cross any.
pub fn Wiring.rejoined(self, a: Int, b: Int) -> Wiring? {
  require 0 <= a < @partners.size and 0 <= b < @partners.size
  claim if result is some(wiring) { wiring.size == @size and wiring.partners[a] == b }

  loose_a = @partners[a]
  loose_b = @partners[b]
  if b == a or b == loose_a { return none }

  var partners = @partners
  partners[a] = b
  partners[b] = a
  partners[loose_a] = loose_b
  partners[loose_b] = loose_a
  if has_crossing(partners) { none } else { Wiring { size: @size, partners } }
}

// No other pipe runs between those at openings `a` and `b`.
pub fn Wiring.are_facing(self, a: Int, b: Int) -> Bool {
  require 0 <= a < b < @partners.size

  every opening in a + 1..b { a <= @partners[opening] <= b }
}

fn has_crossing(partners: [Int]) -> Bool {
  claim result == not is_noncrossing(partners)

  for a, end in partners {
    for b in a + 1..min(end, partners.size) {
      if not a < partners[b] < end { return true }
    }
  }

  false
}
