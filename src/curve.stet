// The center line of one pipe inside one tile: an arc, a straight run and another arc. It meets
// the rim at right angles, so it flows into the next tile without a kink. Lengths are in cells,
// and points are measured from the tile's top left corner.
import vectors { Vec2, vec2 }
import ./rim { side_of, spot_of }
import ./wiring { TileSize }

pub type Point = Vec2<F64>

// The radius of the arcs in the smallest tile. No pipe curves more sharply.
const tightest_radius = 0.5

// Anything shorter than this is a rounding error.
pub const negligible = 1e-6

// Part of a circle, of a quarter turn at most.
pub data Arc { center: Point, radius: F64, is_clockwise: Bool }

// A straight run, if it has no arc.
pub data Piece { start: Point, end: Point, arc: Arc? }

pub data Curve { pieces: List<Piece> }

// Joins two openings. With a `roundness` of 1, the arcs are as wide as they can be, which gives
// quarter and half circles. With 0 they're tight, and the pipe goes nearly straight across.
pub fn between(size: TileSize, first: Int, second: Int, roundness: F64) -> Curve {
  require first != second and 0.0 <= roundness <= 1.0

  (start, start_inward) = mouth(size, first)
  (end, end_inward) = mouth(size, second)
  chord = end - start

  // Each end curves toward the other, and two that face each other are joined by a straight run.
  starts_clockwise = start_inward.cross(chord) > 0.0
  ends_clockwise = end_inward.cross(chord) > 0.0
  if start_inward.cross(chord) == 0.0 { return Curve { pieces: [Piece { start, end, arc: none }] } }

  is_around_corner = start_inward.dot(end_inward) == 0.0
  (across, down) = (chord.x.abs(), chord.y.abs())
  widest = if is_around_corner { min(across, down) } else { max(across, down) / 2.0 }
  radius = tightest_radius + (widest - tightest_radius) * roundness

  leaving = arc_at(start, start_inward, radius, starts_clockwise)
  arriving = arc_at(end, end_inward * -1.0, radius, ends_clockwise)
  tangent = common_tangent(leaving, arriving)
  if tangent is none and is_around_corner {
    return Curve { pieces: [Piece { start, end, arc: leaving }] }
  }

  heading = tangent else chord * (1.0 / chord.length())  // A half circle is split in the middle.
  run_start = leaving.point_heading(heading)
  run_end = arriving.point_heading(heading)
  pieces = [
    Piece { start, end: run_start, arc: leaving },
    Piece { start: run_start, end: run_end, arc: none },
    Piece { start: run_end, end, arc: arriving },
  ]

  Curve { pieces: pieces.filter(piece => (piece.end - piece.start).length() > negligible) }
}

// Returns where an opening is, and the direction from there into the tile.
fn mouth(size: TileSize, opening: Int) -> (Point, Point) {
  spot = spot_of(size, opening)
  side = side_of(size, opening)
  (vec2(F64(spot.x), F64(spot.y)) * 0.5, vec2(F64(side.inward_x), F64(side.inward_y)))
}

// A positive angle turns clockwise, since y grows downward.
fn rotated(vector: Point, angle: F64) -> Point {
  vector * angle.cos() + right_of(vector) * angle.sin()
}

fn right_of(heading: Point) -> Point { vec2(-heading.y, heading.x) }

fn Arc.sign(self) -> F64 {
  if @is_clockwise { 1.0 } else { -1.0 }
}

fn arc_at(point: Point, heading: Point, radius: F64, is_clockwise: Bool) -> Arc {
  to_center = right_of(heading) * if is_clockwise { radius } else { -radius }
  Arc { center: point + to_center, radius, is_clockwise }
}

// Returns the point of the arc's circle at which a pipe has this heading.
fn Arc.point_heading(self, heading: Point) -> Point {
  @center - right_of(heading) * (@sign() * @radius)
}

// Returns the heading of a run from one arc to the other, or none if they're on the same circle.
fn common_tangent(leaving: Arc, arriving: Arc) -> Point? {
  apart = arriving.center - leaving.center
  if apart.length() < negligible { return none }

  sideways = arriving.sign() * arriving.radius - leaving.sign() * leaving.radius
  rotated(apart * (1.0 / apart.length()), -(sideways / apart.length()).asin())
}

pub fn Piece.length(self) -> F64 {
  straight = (@end - @start).length()
  arc = @arc else return straight
  2.0 * arc.radius * (straight / (2.0 * arc.radius)).asin()
}

// Returns the point that's `distance` along the piece.
fn Piece.point_at(self, distance: F64) -> Point {
  arc = @arc else return @start.mix(@end, distance / @length())
  arc.center + rotated(@start - arc.center, arc.sign() * distance / arc.radius)
}

// A ray from the center of the piece's arc passes between its ends.
fn Piece.sweeps(self, arc: Arc, outward: Point) -> Bool {
  is_past_start = arc.sign() * (@start - arc.center).cross(outward) > 0.0
  is_before_end = arc.sign() * outward.cross(@end - arc.center) > 0.0
  is_past_start and is_before_end
}

fn Piece.distance_to(self, point: Point) -> F64 {
  if @arc is some(arc) {
    outward = point - arc.center
    if @sweeps(arc, outward) { return (outward.length() - arc.radius).abs() }
    return min((point - @start).length(), (point - @end).length())
  }

  run = @end - @start
  nearest = ((point - @start).dot(run) / run.length_squared()).clamp(0.0, 1.0)
  (point - @start.mix(@end, nearest)).length()
}

// Two pieces that don't cross are closest at an end of one, or else along a line that's at right
// angles to both, and so goes through the center of an arc. This tries such points of this piece.
fn Piece.approach_to(self, other: Piece) -> F64 {
  var least = min(other.distance_to(@start), other.distance_to(@end))
  arc = @arc else return least
  normal = other.arc.map(far => far.center - arc.center) else right_of(other.end - other.start)
  for outward in [normal, normal * -1.0] {
    if @sweeps(arc, outward) {
      point = arc.center + outward * (arc.radius / outward.length())
      least = min(least, other.distance_to(point))
    }
  }

  least
}

// Returns how close two curves come. They mustn't cross.
pub fn Curve.gap_to(self, other: Curve) -> F64 {
  var least = F64.infinity()
  for piece in @pieces {
    for other_piece in other.pieces {
      least = min(least, min(piece.approach_to(other_piece), other_piece.approach_to(piece)))
    }
  }

  least
}

// The center lines of two pipes stay at least this far apart.
pub const min_gap = 0.39

// Pipes that come this close read as one if they share a color. It's as large as it can be without
// taking in the opposite pairs of four arcs that face each other, which may be 0.966 apart.
const nearness = 0.94

// Pipes that keep a gap with less than this to spare may be taken not to. The smallest tile's arcs
// are 0.414 apart, so they do keep the minimum gap.
const leeway = 0.02

// Walks along this piece. Each step is too short to get within `gap` of the other, so no close pass
// can hide between two steps.
fn Piece.keeps_gap(self, other: Piece, gap: F64) -> Bool {
  length = @length()
  var walked = 0.0
  while walked <= length {
    distance = other.distance_to(@point_at(walked))
    if distance < gap + leeway { return false }
    walked += distance - gap
  }

  true
}

fn Curve.keeps_gap(self, other: Curve, gap: F64) -> Bool {
  @pieces.all(piece => other.pieces.all(other_piece => piece.keeps_gap(other_piece, gap)))
}

pub fn Curve.keeps_min_gap(self, other: Curve) -> Bool { @keeps_gap(other, min_gap) }

pub fn Curve.comes_near(self, other: Curve) -> Bool { not @keeps_gap(other, nearness) }

pub fn Curve.length(self) -> F64 { @pieces.sum(piece => piece.length()) }

// How hard the pipe curves, as the energy in a flexed rod. Wide arcs have little, and look calm.
pub fn Curve.strain(self) -> F64 {
  @pieces.sum(piece => if piece.arc is some(arc) {
    piece.length() / arc.radius.powi(2)
  } else {
    0.0
  })
}

pub fn Curve.reversed(self) -> Curve {
  pieces = @pieces.reversed().map(piece => Piece {
    start: piece.end,
    end: piece.start,
    arc: piece.arc.map(arc => Arc { ..arc, is_clockwise: not arc.is_clockwise }),
  })

  Curve { pieces }
}

// Returns the curve as a picture has it, which gives each piece's ends in whole units. An arc keeps
// its radius, so its center moves with them.
pub fn Curve.rounded(self, units_per_cell: Int) -> Curve {
  scale = F64(units_per_cell)
  pieces = @pieces.map(piece => {
    (start, end) = (rounded_point(piece.start, scale), rounded_point(piece.end, scale))
    Piece { start, end, arc: piece.arc.map(arc => arc.through(start, end)) }
  })

  Curve { pieces }
}

fn rounded_point(point: Point, scale: F64) -> Point {
  vec2((point.x * scale).round() / scale, (point.y * scale).round() / scale)
}

// Moves the arc so that it goes from one point to the other.
fn Arc.through(self, start: Point, end: Point) -> Arc {
  half = (end - start) * 0.5
  reach = (@radius.powi(2) / half.length_squared() - 1.0).sqrt()
  Arc { ..self, center: start + half + right_of(half) * (@sign() * reach) }
}
