// What "the number of undersized loops on the wall" means, for claims. It's defined by walking
// along the pipes, and owes nothing to the code that counts them. None of this is built.
part proofs/loops, proofs/tracing, proofs/one_tile

import ./paths { Path, has_what_it_meets, is_tracing, is_whole }
import ./pattern { units_per_cell }
import ./seams { Opening, bend_length, exists, partners_are_mutual }
import ./wall { Wall, pipes_have_two_ends }

// A number of pipes, with no limit.
pub spec data Steps { count: Int }

// Where a walk is after so many pipes, or none if it has run off the wall.
pub spec fn reached(wall: Wall, start: Opening, steps: Int) -> Opening? {
  if steps <= 0 { start } else { wall.onward(try reached(wall, start, steps - 1)) }
}

// How long those pipes are, each with any bend that follows it.
pub spec fn distance(wall: Wall, start: Opening, steps: Int) -> Int {
  claim result >= 0

  if steps <= 0 { return 0 }
  last = if reached(wall, start, steps - 1) is some(entry) { wall.stride(entry) } else { 0 }
  distance(wall, start, steps - 1) + last
}

pub spec fn closes(wall: Wall, start: Opening, steps: Int) -> Bool {
  steps > 0 and reached(wall, start, steps) == start
}

// A walk from this opening comes back to it in less than `min_loop` cells.
pub spec fn is_undersized(wall: Wall, min_loop: Int, start: Opening) -> Bool {
  opaque
  any steps: Steps {
    closes(wall, start, steps.count)
      and distance(wall, start, steps.count) < min_loop * units_per_cell
  }
}

// A walk from `start` enters or leaves a tile by `opening`.
pub spec fn leads_to(wall: Wall, start: Opening, opening: Opening) -> Bool {
  opaque
  any steps: Steps {
    steps.count >= 0
      and reached(wall, start, steps.count) is some(entry)
      and (entry == opening or entry == wall.far_end(opening))
  }
}

// Keeps the first of `openings` that's on each undersized loop.
pub spec fn one_per_loop(wall: Wall, min_loop: Int, openings: [Opening]) -> [Opening] {
  last = openings.last() else return []
  kept = one_per_loop(wall, min_loop, openings[..openings.size - 1])
  is_new = not any earlier in kept { leads_to(wall, earlier, last) }
  if is_undersized(wall, min_loop, last) and is_new { kept + [last] } else { kept }
}

// The first `count` openings of a tile.
pub spec fn openings_of(tile: Size, count: Size) -> [Opening] {
  claim result.size == count
    and every number in 0..count { result[number] == Opening { tile, number } }

  if count == 0 {
    []
  } else {
    openings_of(tile, count - 1) + [Opening { tile, number: count - 1 }]
  }
}

// All the openings of the first `tiles` tiles.
spec fn openings_before(wall: Wall, tiles: Size) -> [Opening] {
  if tiles == 0 { return [] }
  size = if wall.layout.squares.get(tiles - 1) is some(square) { square.size } else { 0 }
  openings_before(wall, tiles - 1) + openings_of(tiles - 1, 4 * size)
}

pub spec fn undersized_count(wall: Wall, min_loop: Int) -> Int {
  opaque
  one_per_loop(wall, min_loop, openings_before(wall, wall.layout.squares.size)).size
}

// It's on an undersized loop, and is that loop's lowest opening on its tile.
pub spec fn is_lowest(wall: Wall, min_loop: Int, start: Opening) -> Bool {
  opaque
  is_undersized(wall, min_loop, start)
    and every number in 0..start.number { not leads_to(wall, start, Opening { ..start, number }) }
}

// How many undersized loops have one of a tile's first `count` openings.
pub spec fn count_through(wall: Wall, min_loop: Int, tile: Size, count: Size) -> Int {
  if count == 0 { return 0 }
  count_through(wall, min_loop, tile, count - 1)
    + Int(is_lowest(wall, min_loop, Opening { tile, number: count - 1 }))
}
