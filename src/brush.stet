// How wide the pipes are painted. The paths are laid out without regard to it, so a width that they
// leave no room for has to be refused.
import ./bends { Crossing }
import ./clearing { Clearing }
import ./layout { Layout }
import ./seams { Opening }
import ./wall { Wall }

// In hundredths of a cell.
pub type PipeWidth = Int where 5 <= it <= 50

pub const default_width: PipeWidth = 32

// Leaves a third of a cell bare where a bend passes half a cell from what's clear.
const widest_beside_clear = 33

pub table Harm | description: Str {
  crowding     | "paint would come within a third of a cell of what's kept clear"
}

// `widest` is the most that the picture can take.
pub data TooWide { harm: Harm, widest: Int }

pub fn check_width(wall: Wall, kept: Clearing, pipe_width: PipeWidth) {
  if pipe_width <= widest_beside_clear { return }

  // A quarter circle is over 0.9 from any clear cell, unless one of its ends is half a cell away.
  ends = quarter_ends(wall.layout)
  if ends.any(end => kept.is_within_half_cell(end.spot())) {
    fail TooWide { harm: :crowding, widest: widest_beside_clear }
  }
}

// Returns where each quarter circle in the margin ends, going from any tile that it's joined to.
fn quarter_ends(layout: Layout) -> List<Crossing> {
  var ends = List<Crossing>()
  for tile, square in layout.squares {
    for number in 0..4 * square.size {
      bend = seams.bend_from(layout, Opening { tile, number })
      for quarters in 1..=bend.quarters { ends.push(bend.start.after(quarters)) }
    }
  }

  ends
}
