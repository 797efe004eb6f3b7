// Follows the pipes from tile to tile.
import ./seams { Opening }
import ./wall { Wall }

// `entries` has the opening by which the path enters each of its tiles, in order. A path that isn't
// a loop runs from the wall's border to its border.
pub data Path { entries: List<Opening>, is_loop: Bool, length: Int }

// Returns every path once.
pub fn trace(wall: Wall) -> List<Path> {
  var paths = List<Path>()
  var traced = List.filled(wall.patterns.size, u32(0))  // A bit for each of a tile's openings.

  // Paths that touch the border come first, so that none is started in its middle.
  for is_border_only in [true, false] {
    for tile, square in wall.layout.squares {
      for number in 0..4 * square.size {
        start = Opening { tile, number }
        if (traced[tile] & bit_of(start)) != 0 { continue }
        if is_border_only and seams.across(wall.layout, start) is not none { continue }

        path = follow(wall, start)
        for entry in path.entries {
          traced[entry.tile] |= bit_of(entry) | bit_of(wall.exit(entry))
        }

        paths.push(path)
      }
    }
  }

  paths
}

fn bit_of(opening: Opening) -> u32 { u32(1) << opening.number }

fn follow(wall: Wall, start: Opening) -> Path {
  var entries: List<Opening> = [start], entry = start, length = 0
  loop {
    length += wall.length(entry)
    entry = wall.next(entry) else return Path { entries, is_loop: false, length }
    if entry == start { return Path { entries, is_loop: true, length } }
    entries.push(entry)
  }
}
