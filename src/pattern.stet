// A wiring together with the shapes of its pipes. A Pattern is only made if its pipes keep the
// minimum gap, so no tile can have pipes that touch.
import ./curve { Curve }
import ./wiring { TileSize, Wiring }

// Lengths are whole numbers of these, so that a loop's length doesn't depend on where it's started.
pub const units_per_cell = 1000

// From the roundest to the flattest. A wiring gets the first at which its pipes have room.
pub const roundnesses = [1.0, 0.8, 0.6, 0.4, 0.2, 0.0]

// `curves` and `lengths` have an item for each opening, which describes the pipe that starts there.
// `neighbors` has the pairs of openings whose pipes are beside each other.
pub type Pattern {
  pub readonly wiring: Wiring,
  pub readonly curves: List<Curve>,
  pub readonly lengths: List<Size>,
  pub readonly strain: F64,
  pub readonly neighbors: List<(Int, Int)>,
}
  claim @curves.size == @wiring.partners.size and @lengths.size == @wiring.partners.size
  // A pipe is as long from either end.
  claim every opening, partner in @wiring.partners { @lengths[opening] == @lengths[partner] }
  claim all_keep_min_gap(@curves, @wiring.partners)
  claim has_all_neighbors(@neighbors, @wiring, @curves)

// Each pipe joins two openings.
pub fn Pattern.pipe_count(self) -> Int { @wiring.partners.size / 2 }

// The length of all its pipes together.
pub fn Pattern.length(self) -> Int { @lengths.sum() / 2 }

// No pattern of this size is longer. It has two pipes for each cell of its side, and none is as
// long as two sides.
pub fn max_length(size: TileSize) -> Int { 4 * size * size * units_per_cell }

// Every two pipes were measured to keep the minimum gap, each as it's drawn from its lower end.
spec fn all_keep_min_gap(curves: [Curve], partners: [Int]) -> Bool {
  curves.size <= partners.size and every b in 0..curves.size {
    every a in 0..b {
      if a < partners[a] and b < partners[b] { curves[b].keeps_min_gap(curves[a]) }
    }
  }
}

// `b` is the next opening clockwise from `a`, or their pipes pass close with no other between them.
pub fn are_beside(wiring: Wiring, curves: [Curve], a: Int, b: Int) -> Bool {
  if b == (if a + 1 == curves.size { 0 } else { a + 1 }) { return true }

  // Each pair of pipes is measured once, from their lower ends.
  a < b
    and a < wiring.partners[a]
    and b < wiring.partners[b]
    and wiring.are_facing(a, b)
    and curves[b].comes_near(curves[a])
}

spec fn has_all_neighbors(neighbors: [(Int, Int)], wiring: Wiring, curves: [Curve]) -> Bool {
  every a in 0..curves.size {
    every b in 0..curves.size {
      if are_beside(wiring, curves, a, b) { neighbors.has((a, b)) }
    }
  }
}

fn neighbors_in(wiring: Wiring, curves: [Curve]) -> List<(Int, Int)> {
  require curves.size == wiring.partners.size
  claim has_all_neighbors(result, wiring, curves)

  var neighbors = List<(Int, Int)>()
  for a in 0..curves.size {
    for b in 0..curves.size {
      if are_beside(wiring, curves, a, b) { neighbors.push((a, b)) }
    }
  }

  neighbors
}

// Returns none if the pipes would touch at every roundness.
fn draw(wiring: Wiring) -> Pattern? {
  claim if result is some(pattern) { pattern.wiring == wiring }

  for roundness in roundnesses {
    if draw_with(wiring, roundness) is some(pattern) { return pattern }
  }

  none
}

fn draw_with(wiring: Wiring, roundness: F64) -> Pattern? {
  var curves = List<Curve>(), lengths = List<Size>(), strain = 0.0
  for opening, partner in wiring.partners {
    invariant curves.size == opening and lengths.size == opening
    invariant every a in 0..opening {
      if wiring.partners[a] < opening { lengths[a] == lengths[wiring.partners[a]] }
    }

    invariant all_keep_min_gap(curves, wiring.partners)

    if partner < curves.size {  // This pipe was already drawn from its other end.
      curves.push(curves[partner].reversed())
      lengths.push(lengths[partner])
      continue
    }

    prove opening != partner
    pipe = curve.between(wiring.size, opening, partner, roundness)
    for earlier, other in curves {
      if earlier < wiring.partners[earlier] and not pipe.keeps_min_gap(other) { return none }
    }

    strain += pipe.strain()
    lengths.push(to_units(pipe.length()))
    curves.push(pipe)
  }

  Pattern { neighbors: neighbors_in(wiring, curves), wiring, curves, lengths, strain }
}

pub fn to_units(cells: F64) -> Int {
  (cells * F64(units_per_cell)).round().to_int() else panic("a length in a tile is finite")
}

// Draws each wiring once, however many tiles have it.
pub type Catalog { drawn: Map<List<Int>, Frozen<Pattern>?> }
  // A wiring never gets the pattern of another.
  claim every partners, entry in @drawn {
    if entry is some(pattern) { pattern.wiring.partners == partners }
  }

pub fn Catalog.new() -> Catalog { Catalog { drawn: Map() } }

// Returns the patterns of those wirings whose pipes have room.
fn Catalog.patterns(edit self, wirings: [Wiring]) -> List<Frozen<Pattern>> {
  claim every pattern in result {
    any wiring in wirings { pattern.wiring == wiring }
  }

  var found = List<Frozen<Pattern>>()
  for wiring in wirings {
    entry =
      @drawn.get_or_insert_by(wiring.partners, () => draw(wiring).map(made => Frozen.of(made)))
    if entry is some(pattern) { found.push(pattern) }
  }

  found
}

// The patterns that a new tile may have: four fans of arcs, at its corners or moved along its rim.
pub fn Catalog.starters(edit self, size: TileSize) -> List<Frozen<Pattern>> {
  var wirings = List<Wiring>()
  for count in 0..=size {
    for steps in 0..4 * size {
      _ = wirings.push_unique(wiring.corner_fans(size, count).turned(steps))
    }
  }

  @patterns(wirings)
}

// The other ways to hang the same tile.
pub fn Catalog.turns(edit self, wiring: Wiring) -> List<Frozen<Pattern>> {
  claim every pattern in result { pattern.wiring.size == wiring.size }

  var wirings = List<Wiring>()
  for quarters in 1..4 {
    turned = wiring.turned(quarters * wiring.size)
    if turned != wiring { _ = wirings.push_unique(turned) }
  }

  @patterns(wirings)
}

// The ways to swap ends between a pipe at one of `openings` and any other pipe.
pub fn Catalog.rewirings(edit self, wiring: Wiring, openings: [Int]) -> List<Frozen<Pattern>> {
  claim every pattern in result { pattern.wiring.size == wiring.size }

  var wirings = List<Wiring>()
  for opening in openings {
    for other in 0..wiring.partners.size {
      if wiring.rejoined(opening, other) is some(rejoined) { _ = wirings.push_unique(rejoined) }
    }
  }

  @patterns(wirings)
}
