import math { pi }
import random
import ./pattern { Catalog, roundnesses }
import ./samples
import ./wiring { tile_sizes }

fn is_near(a: Point, b: Point) -> Bool { (a - b).length() < 1e-4 }

fn Piece.heading_at(self, distance: F64) -> Point {
  (@point_at(distance + 1e-6) - @point_at(distance)) * 1e6
}

fn Curve.samples(self) -> List<Point> {
  @pieces.flat_map(piece => List.filled_by(41, i => piece.point_at(piece.length() * F64(i) / 40.0)))
}

test "round curves are quarter circles, half circles and straight lines" {
  expect (between(1, 0, 1, 1.0).length() - pi / 4.0).abs() < 1e-9
  expect (between(8, 4, 27, 1.0).length() - 4.5 * pi / 2.0).abs() < 1e-9
  expect (between(4, 0, 3, 1.0).length() - 1.5 * pi).abs() < 1e-9
  expect between(4, 1, 10, 1.0).length() == 4.0
}

test "every curve goes smoothly from one opening to the other, and stays in its tile" {
  size = each(tile_sizes)
  roundness = each(roundnesses)
  for first in 0..4 * size {
    for second in 0..4 * size {
      if first == second { continue }
      forward = between(size, first, second, roundness)
      for (curve, from, to) in [(forward, first, second), (forward.reversed(), second, first)] {
        var (point, heading) = mouth(size, from)
        for piece in curve.pieces {
          expect is_near(piece.start, point) and is_near(piece.heading_at(0.0), heading)
          expect is_near(piece.point_at(piece.length()), piece.end)
          expect piece.arc is none
            or piece.arc is some(arc) and piece.length() / arc.radius < pi / 2.0 + 1e-6
          point = piece.end
          heading = piece.heading_at(piece.length())
        }

        (end, inward) = mouth(size, to)
        expect is_near(point, end) and is_near(heading, inward * -1.0)
      }

      expect forward.samples().all(p => min(p.x, p.y) > -1e-9 and max(p.x, p.y) < F64(size) + 1e-9)
    }
  }
}

// Nothing measures two tiles' pipes against each other as the program runs, so this tries every
// curve that a tile can have. It's given a width of 0.6, which is more than the widest pipe's.
test "both edges of every pipe stay in its tile, so it can't touch one across a seam" {
  size = each(tile_sizes)
  roundness = each(roundnesses)
  for second in 0..4 * size {
    for first in 0..second {
      for piece in between(size, first, second, roundness).pieces {
        for step in 0..=20 {
          distance = piece.length() * F64(step) / 20.0
          sideways = right_of(piece.heading_at(distance)) * 0.3
          for edge in [piece.point_at(distance) + sideways, piece.point_at(distance) - sideways] {
            expect min(edge.x, edge.y) > -1e-6 and max(edge.x, edge.y) < F64(size) + 1e-6
          }
        }
      }
    }
  }
}

test "opposite fans only keep the minimum gap when they're flattened" {
  expect between(1, 0, 3, 1.0).keeps_min_gap(between(1, 1, 2, 1.0))
  expect not between(2, 1, 6, 1.0).keeps_min_gap(between(2, 2, 5, 1.0))
  expect between(2, 1, 6, 0.0).keeps_min_gap(between(2, 2, 5, 0.0))
}

test "the tests for the minimum gap and for nearness agree with comparing many points" (
  size: TileSize,
  ends: [u8; 4],
  tenths: u8,
) {
  [a, b, c, d] = ends.map(end => Int(end) % (4 * size)) else panic("there are four ends")
  if a == b or c == d { return }

  roundness = F64(tenths % 11) / 10.0
  first = between(size, a, b, roundness)
  second = between(size, c, d, roundness)
  others = second.samples()
  var nearest = F64.infinity()
  for point in first.samples() {
    for other in others { nearest = min(nearest, (point - other).length()) }
  }

  if first.keeps_min_gap(second) { expect nearest >= 0.39 } else { expect nearest < 0.46 }
  if first.comes_near(second) { expect nearest < 0.99 } else { expect nearest >= 0.94 }
}

test "the gaps between facing arcs, nested arcs, and a U-turn and a straight run" {
  expect (between(1, 0, 3, 1.0).gap_to(between(1, 1, 2, 1.0)) - (2.0.sqrt() - 1.0)).abs() < 1e-9
  expect (between(2, 0, 7, 1.0).gap_to(between(2, 1, 6, 1.0)) - 1.0).abs() < 1e-9
  expect (between(4, 0, 2, 1.0).gap_to(between(4, 5, 14, 1.0)) - 0.5).abs() < 1e-9
}

test "the gap between two of a tile's pipes agrees with comparing many points" (
  size: TileSize,
  seed: u16,
) {
  var catalog = Catalog.new(), rng = random.new(seed)
  tile = samples.any_pattern(size, edit catalog, edit rng)
  chosen = rng.below(4 * size)
  points = tile.curves[chosen].samples()
  for opening, other in tile.curves {
    partner = tile.wiring.partners[opening]
    if partner < opening or chosen == opening or chosen == partner { continue }

    var nearest = F64.infinity()
    for other_point in other.samples() {
      for point in points { nearest = min(nearest, (point - other_point).length()) }
    }

    expect nearest - 0.03 < tile.curves[chosen].gap_to(other) < nearest + 1e-9
  }
}

test "rounding a curve moves no part of it by as much as a unit" {
  size = each(tile_sizes)
  roundness = each(roundnesses)
  for second in 0..4 * size {
    for first in 0..second {
      exact = between(size, first, second, roundness)
      rounded = exact.rounded(1000)
      expect rounded.pieces.all(piece => is_near(piece.point_at(piece.length()), piece.end))
      points = exact.samples()
      for index, point in rounded.samples() { expect (point - points[index]).length() < 0.001 }
    }
  }
}
