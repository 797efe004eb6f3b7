// How wide the pipes are painted. The paths are laid out without regard to it, so a width that they
// leave no room for has to be refused.
import ./clearing { Clearing }
import ./curve { Curve }
import ./layout { Layout }
import ./pattern { Pattern, units_per_cell }
import ./seams { Opening, exists }
import ./wall { Wall }

// In hundredths of a cell.
pub type PipeWidth = Int where 5 <= it <= 50

pub const default_width: PipeWidth = 32

// Leaves a third of a cell bare where a bend passes half a cell from what's clear.
const widest_beside_clear = 33

expect F64(widest_beside_clear) / 100.0 < curve.min_gap

pub table Harm | description: Str {
  crowding     | "paint would come within a third of a cell of what's kept clear"
  touching     | "pipes would touch"
}

// `widest` is the most that the picture can take.
pub data TooWide { harm: Harm, widest: Int }

spec fn passes_beside_clear(layout: Layout, kept: Clearing, opening: Opening) -> Bool {
  if not exists(layout, opening) { return false }
  bend = seams.bend_from(layout, opening)
  any quarters in 1..=bend.quarters { kept.is_within_half_cell(bend.start.after(quarters).spot()) }
}

// Every two of the tile's pipes were measured to have room for this width.
spec fn keeps_apart(tile: Pattern, pipe_width: Int) -> Bool {
  every b in 0..tile.curves.size {
    every a in 0..b {
      if a < tile.wiring.partners[a] and b < tile.wiring.partners[b] {
        pipe_width <= widest_between(tile.curves[a], tile.curves[b])
      }
    }
  }
}

pub spec fn fits(wall: Wall, kept: Clearing, pipe_width: Int) -> Bool {
  pipe_width <= 33
    or (every opening: Opening { not passes_beside_clear(wall.layout, kept, opening) })
      and every tile in wall.patterns { keeps_apart(tile, pipe_width) }
}

pub fn check_width(wall: Wall, kept: Clearing, pipe_width: PipeWidth) {
  claim succeeds == fits(wall, kept, pipe_width)
  claim if fails TooWide(refusal) { fits(wall, kept, refusal.widest) }

  // Pipes this thin can't touch either, since every tile keeps the minimum gap.
  if pipe_width <= widest_beside_clear { return }

  if has_bend_beside_clear(wall.layout, kept) {
    fail TooWide { harm: :crowding, widest: widest_beside_clear }
  }

  // Paint stays in its own tile, or its own cell of the margin. Two bends only share a cell beside
  // one of the smallest tiles, whose own arcs are just as close, so it's enough to measure tiles.
  widest = widest_in_tiles(wall, pipe_width)
  if widest < pipe_width { fail TooWide { harm: :touching, widest } }
}

// A quarter circle is over 0.9 from any clear cell, unless one of its ends is half a cell away.
fn has_bend_beside_clear(layout: Layout, kept: Clearing) -> Bool {
  claim result == any opening: Opening { passes_beside_clear(layout, kept, opening) }

  for tile, square in layout.squares {
    for number in 0..4 * square.size {
      invariant every opening: Opening {
        if opening.tile < tile or opening.tile == tile and opening.number < number {
          not passes_beside_clear(layout, kept, opening)
        }
      }

      bend = seams.bend_from(layout, Opening { tile, number })
      for quarters in 1..=bend.quarters {
        if kept.is_within_half_cell(bend.start.after(quarters).spot()) { return true }
      }
    }
  }

  false
}

// Returns the greatest width, up to `limit`, at which no two pipes in a tile touch.
fn widest_in_tiles(wall: Wall, limit: Int) -> Int {
  claim result <= limit and every tile in wall.patterns { keeps_apart(tile, result) }
  claim result == limit or any tile in wall.patterns { not keeps_apart(tile, result + 1) }

  var widest = limit
  for tile in wall.patterns { widest = widest_in(tile, widest) }
  widest
}

fn widest_in(tile: Pattern, limit: Int) -> Int {
  claim result <= limit and keeps_apart(tile, result)
  claim result == limit or not keeps_apart(tile, result + 1)

  var widest = limit
  partners = tile.wiring.partners
  for b in 0..partners.size {
    for a in 0..b {
      if a < partners[a] and b < partners[b] {  // Each pipe is taken from its lower end.
        widest = min(widest, widest_between(tile.curves[a], tile.curves[b]))
      }
    }
  }

  widest
}

// Pipes whose edges just meet do touch, so this is 49 if their middles are half a cell apart.
fn widest_between(first: Curve, second: Curve) -> Int {
  gap = first.rounded(units_per_cell).gap_to(second.rounded(units_per_cell))
  (100.0 * (gap - curve.negligible)).floor().to_int() else panic("a gap in a tile is finite")
}
