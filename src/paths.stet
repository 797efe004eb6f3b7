// Follows the pipes from tile to tile.
part proofs/paths

import ./seams { Opening, bend_length, exists, partner_of, partners_are_mutual }
import ./wall { Wall, pipes_have_two_ends }

// `entries` has the opening by which the path enters each of its tiles, in order. A path that isn't
// a loop runs from the wall's border to its border. `length` includes its bends.
pub data Path { entries: List<Opening>, is_loop: Bool, length: Int }

// The path enters or leaves a tile by this opening.
pub spec fn Path.has(self, wall: Wall, opening: Opening) -> Bool {
  @entries.has(opening) or @entries.has(wall.far_end(opening))
}

// Each pipe goes on through a seam or a bend into the next, and none comes twice, in either
// direction.
pub spec fn is_chain(wall: Wall, entries: [Opening]) -> Bool {
  entries.size > 0
    and (every entry in entries { exists(wall.layout, entry) })
    and (every i in 1..entries.size { wall.onward(entries[i - 1]) == entries[i] })
    and every j in 0..entries.size {
      every i in 0..j {
        entries[i] != entries[j] and wall.far_end(entries[i]) != entries[j]
      }
    }
}

// A path from the border may come to its first tile by a bend. In a loop, that's the last one.
pub spec fn length_of(wall: Wall, entries: [Opening], is_loop: Bool) -> Int {
  lead = if not is_loop and entries.first() is some(first) {
    bend_length(wall.layout, first)
  } else {
    0
  }

  lead + entries.sum(entry => wall.stride(entry))
}

// It's a chain that closes, or else has both of its ends on the border.
pub spec fn is_whole(wall: Wall, path: Path) -> Bool {
  opaque
  is_chain(wall, path.entries)
    and path.length == length_of(wall, path.entries, path.is_loop)
    and if path.is_loop {
      wall.onward(path.entries[path.entries.size - 1]) == path.entries[0]
    } else {
      wall.onward(path.entries[path.entries.size - 1]) is none
        and partner_of(wall.layout, path.entries[0]) is none
    }
}

pub spec fn are_apart(wall: Wall, paths: [Path]) -> Bool {
  every i in 0..paths.size {
    every j in 0..paths.size {
      every opening: Opening {
        if paths[i].has(wall, opening) and paths[j].has(wall, opening) { i == j }
      }
    }
  }
}

// Every path is whole, and every opening is on exactly one of them.
pub spec fn is_tracing(wall: Wall, paths: [Path]) -> Bool {
  (every path in paths { is_whole(wall, path) })
    and are_apart(wall, paths)
    and every opening: Opening {
      if exists(wall.layout, opening) {
        any path in paths { path.has(wall, opening) }
      }
    }
}

// Returns every path once.
pub fn trace(wall: Wall) -> List<Path> {
  claim is_tracing(wall, result)

  var paths = List<Path>(), traced = Marks { bits: List.filled(wall.patterns.size, 0) }

  // Paths that touch the border come first, so that none is started in its middle.
  trace_more(wall, true, edit paths, edit traced)
  trace_more(wall, false, edit paths, edit traced)
  paths
}

fn trace_more(wall: Wall, is_border_only: Bool, edit paths: List<Path>, edit traced: Marks) {
  proved require is_under_way(wall, paths, traced)
  proved require is_border_only or has_border(wall, traced)
  claim is_under_way(wall, paths, traced)
  claim has_border(wall, traced)
  claim is_border_only or every opening: Opening {
    if exists(wall.layout, opening) { traced.is_set(opening) }
  }

  for tile, square in wall.layout.squares {
    for number in 0..4 * square.size {
      // What's been traced is sound, and none of the openings that were passed has been missed.
      invariant is_under_way(wall, paths, traced)
      invariant is_done_before(wall, traced, is_border_only, tile, number)

      start = Opening { tile, number }
      if traced.has(start) { continue }
      if is_border_only and seams.across(wall.layout, start) is not none { continue }

      path = follow(wall, start)
      proof is_new(wall, paths, traced, path.entries)
      proof pipes_have_two_ends(wall, path.entries[path.entries.size - 1])
      spec before = traced
      traced.add_path(wall, path)
      proof one_more(wall, paths, before, path, traced)
      paths.push(path)
    }
  }
}

// A bit for each of each tile's openings.
type Marks { bits: List<u32> }

spec fn Marks.is_set(self, opening: Opening) -> Bool {
  opaque
  0 <= opening.tile < @bits.size
    and 0 <= opening.number < 32
    and (@bits[opening.tile] & bit_of(opening)) != 0
}

fn Marks.has(self, opening: Opening) -> Bool {
  claim result == @is_set(opening)

  (@bits[opening.tile] & bit_of(opening)) != 0
}

fn Marks.add(edit self, opening: Opening) {
  claim every other: Opening {
    @is_set(other) == ((old self).is_set(other) or other == opening)
  }

  @bits[opening.tile] |= bit_of(opening)
}

fn Marks.add_path(edit self, wall: Wall, path: Path) {
  claim every opening: Opening {
    @is_set(opening) == ((old self).is_set(opening) or path.has(wall, opening))
  }

  for done, entry in path.entries {
    invariant every opening: Opening {
      @is_set(opening)
        == ((old self).is_set(opening)
          or path.entries[..done].has(opening)
          or path.entries[..done].has(wall.far_end(opening)))
    }

    @add(entry)
    @add(wall.exit(entry))
  }
}

fn bit_of(opening: Opening) -> u32 { u32(1) << opening.number }

fn follow(wall: Wall, start: Opening) -> Path {
  proved require exists(wall.layout, start)
  claim is_chain(wall, result.entries) and result.entries[0] == start
  claim result.length == length_of(wall, result.entries, result.is_loop)
  claim wall.onward(result.entries[result.entries.size - 1])
    == if result.is_loop { some(start) } else { none }

  var entries: List<Opening> = [start], entry = start, length = 0
  loop {
    invariant is_chain(wall, entries) and entries[0] == start and entries[entries.size - 1] == entry
    invariant length + wall.stride(entry) == entries.sum(each => wall.stride(each))

    step = wall.step(entry)
    length += step.length
    entry = step.next else {
      lead = seams.bend_from(wall.layout, start)
      return Path { entries, is_loop: false, length: lead.length() + length }
    }

    if entry == start { return Path { entries, is_loop: true, length } }
    proof goes_on(wall, entries, entry)
    entries.push(entry)
  }
}
