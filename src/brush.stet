// How wide the pipes are painted. The paths are laid out without regard to it, so a width that they
// leave no room for has to be refused.
import ./clearing { Clearing }
import ./curve { Curve }
import ./layout { Layout }
import ./pattern { Pattern, units_per_cell }
import ./seams { Opening }
import ./wall { Wall }

// In hundredths of a cell.
pub type PipeWidth = Int where 5 <= it <= 50

pub const default_width: PipeWidth = 32

// Leaves a third of a cell bare where a bend passes half a cell from what's clear.
const widest_beside_clear = 33

pub table Harm | description: Str {
  crowding     | "paint would come within a third of a cell of what's kept clear"
  touching     | "pipes would touch"
}

// `widest` is the most that the picture can take.
pub data TooWide { harm: Harm, widest: Int }

pub fn check_width(wall: Wall, kept: Clearing, pipe_width: PipeWidth) {
  if pipe_width <= widest_beside_clear { return }

  if has_bend_beside_clear(wall.layout, kept) {
    fail TooWide { harm: :crowding, widest: widest_beside_clear }
  }

  // Paint stays in its own tile, or its own cell of the margin. Two bends only share a cell beside
  // one of the smallest tiles, whose own arcs are just as close, so it's enough to measure tiles.
  widest = widest_in_tiles(wall, pipe_width)
  if widest < pipe_width { fail TooWide { harm: :touching, widest } }
}

// A quarter circle is over 0.9 from any clear cell, unless one of its ends is half a cell away.
fn has_bend_beside_clear(layout: Layout, kept: Clearing) -> Bool {
  for tile, square in layout.squares {
    for number in 0..4 * square.size {
      bend = seams.bend_from(layout, Opening { tile, number })
      for quarters in 1..=bend.quarters {
        if kept.is_within_half_cell(bend.start.after(quarters).spot()) { return true }
      }
    }
  }

  false
}

// Returns the greatest width, up to `limit`, at which no two pipes in a tile touch.
fn widest_in_tiles(wall: Wall, limit: Int) -> Int {
  var widest = limit
  for tile in wall.patterns { widest = widest_in(tile, widest) }
  widest
}

fn widest_in(tile: Pattern, limit: Int) -> Int {
  var widest = limit
  partners = tile.wiring.partners
  for b in 0..partners.size {
    for a in 0..b {
      if a < partners[a] and b < partners[b] {  // Each pipe is taken from its lower end.
        widest = min(widest, widest_between(tile.curves[a], tile.curves[b]))
      }
    }
  }

  widest
}

// Pipes whose edges just meet do touch, so this is 49 if their middles are half a cell apart.
fn widest_between(first: Curve, second: Curve) -> Int {
  gap = first.rounded(units_per_cell).gap_to(second.rounded(units_per_cell))
  (100.0 * (gap - curve.negligible)).floor().to_int() else panic("a gap in a tile is finite")
}
