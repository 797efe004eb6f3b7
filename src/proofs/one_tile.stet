// Why changing one tile changes the wall's count by just what it changes the count through that
// tile.
part of loops

pub spec fn are_same_outside(a: Wall, b: Wall, tile: Int) -> Bool {
  identical(a.layout, b.layout) and every opening: Opening {
    if opening.tile != tile {
      a.far_end(opening) == b.far_end(opening) and a.span(opening) == b.span(opening)
    }
  }
}

// None of a walk's first pipes is in the tile.
pub spec fn avoids(wall: Wall, tile: Int, start: Opening, steps: Int) -> Bool {
  every step in 0..steps {
    if reached(wall, start, step) is some(entry) { entry.tile != tile }
  }
}

pub proof fn walk_is_kept(a: Wall, b: Wall, tile: Int, start: Opening, steps: Int) {
  require are_same_outside(a, b, tile) and avoids(a, tile, start, steps)
  claim reached(a, start, steps) == reached(b, start, steps)
  claim distance(a, start, steps) == distance(b, start, steps)
  claim avoids(b, tile, start, steps)

  if steps > 0 { walk_is_kept(a, b, tile, start, steps - 1) }
}

spec fn touches(wall: Wall, tile: Int, start: Opening) -> Bool {
  any number: Int { leads_to(wall, start, Opening { tile, number }) }
}

proof fn loop_is_kept(a: Wall, b: Wall, min_loop: Int, tile: Int, start: Opening) {
  require are_same_outside(a, b, tile) and not touches(a, tile, start)
  claim is_undersized(a, min_loop, start) == is_undersized(b, min_loop, start)
  claim every opening: Opening { leads_to(a, start, opening) == leads_to(b, start, opening) }

  prove every steps: Steps {
    reached(a, start, steps.count) == reached(b, start, steps.count)
      and distance(a, start, steps.count) == distance(b, start, steps.count)
  } by {
    prove every step in 0..steps.count {
      if reached(a, start, step) is some(entry) { entry.tile != tile }
    } by {
      stays_away(a, tile, start, step)
    }

    walk_is_kept(a, b, tile, start, steps.count)
  }

  prove every opening: Opening { leads_to(a, start, opening) == leads_to(b, start, opening) } by {
    prove every steps: Steps {
      if steps.count >= 0 and reached(a, start, steps.count) is some(entry) { entry.tile != tile }
    } by {
      stays_away(a, tile, start, steps.count)
    }
  }
}

proof fn stays_away(wall: Wall, tile: Int, start: Opening, steps: Int) {
  require not touches(wall, tile, start) and steps >= 0
  claim if reached(wall, start, steps) is some(entry) { entry.tile != tile }

  if reached(wall, start, steps) is some(entry) and entry.tile == tile {
    is_on_walk(wall, start, steps, entry)
  }
}

// If a loop is listed by way of one of its openings, it's listed for them all.
proof fn listed_by_any(
  wall: Wall,
  min_loop: Int,
  listed: [Opening],
  start: Opening,
  other: Opening,
) {
  require are_separate(wall, min_loop, listed)
    and is_undersized(wall, min_loop, start)
    and leads_to(wall, start, other)
  claim is_undersized(wall, min_loop, other)
  claim if is_listed(wall, listed, other) { is_listed(wall, listed, start) }

  same_loop(wall, min_loop, start, other)
  if listed.find_where(first => leads_to(wall, first, other)) is some(i) {
    same_loop(wall, min_loop, listed[i], other)
  }
}

proof fn lowest_are_kept(wall: Wall, min_loop: Int, tile: Size, count: Size) {
  claim one_per_loop(wall, min_loop, openings_of(tile, count)).size
    == count_through(wall, min_loop, tile, count)

  if count > 0 {
    last = Opening { tile, number: count - 1 }
    lower = openings_of(tile, count - 1)
    kept = one_per_loop(wall, min_loop, lower)
    lowest_are_kept(wall, min_loop, tile, count - 1)
    keeps_one_per_loop(wall, min_loop, lower)
    if is_undersized(wall, min_loop, last) {
      if kept.find_where(first => leads_to(wall, first, last)) is some(i) {
        same_loop(wall, min_loop, kept[i], last)
      } else {
        prove every number in 0..count - 1 {
          not leads_to(wall, last, Opening { tile, number })
        } by {
          if leads_to(wall, last, lower[number]) {
            listed_by_any(wall, min_loop, kept, last, lower[number])
          }
        }
      }
    }
  }
}

// An opening for each undersized loop that doesn't pass through the tile.
spec fn elsewhere(wall: Wall, min_loop: Int, tile: Int) -> [Opening] {
  opaque
  one_per_loop(
    wall,
    min_loop,
    openings_before(wall, wall.layout.squares.size).filter(start => not touches(wall, tile, start)),
  )
}

spec fn lists_elsewhere(wall: Wall, min_loop: Int, tile: Int, listed: [Opening]) -> Bool {
  are_separate(wall, min_loop, listed)
    and (every start in listed { not touches(wall, tile, start) })
    and every opening: Opening {
      if is_undersized(wall, min_loop, opening) and not touches(wall, tile, opening) {
        is_listed(wall, listed, opening)
      }
    }
}

proof fn finds_elsewhere(wall: Wall, min_loop: Int, tile: Int) {
  claim lists_elsewhere(wall, min_loop, tile, elsewhere(wall, min_loop, tile))

  away =
    openings_before(wall, wall.layout.squares.size).filter(start => not touches(wall, tile, start))
  keeps_one_per_loop(wall, min_loop, away)
  prove every opening: Opening {
    if is_undersized(wall, min_loop, opening) and not touches(wall, tile, opening) {
      away.has(opening)
    }
  } by {
    loops_are_on_wall(wall, min_loop, opening)
    lists_every_opening(wall, wall.layout.squares.size, opening)
  }
}

proof fn elsewhere_is_kept(a: Wall, b: Wall, min_loop: Int, tile: Int, listed: [Opening]) {
  require are_same_outside(a, b, tile) and lists_elsewhere(a, min_loop, tile, listed)
  claim lists_elsewhere(b, min_loop, tile, listed)

  prove every start in listed {
    is_undersized(b, min_loop, start)
      and every opening: Opening { leads_to(a, start, opening) == leads_to(b, start, opening) }
  } by {
    loop_is_kept(a, b, min_loop, tile, start)
  }

  prove every opening: Opening {
    if is_undersized(b, min_loop, opening) and not touches(b, tile, opening) {
      is_listed(a, listed, opening)
    }
  } by {
    loop_is_kept(b, a, min_loop, tile, opening)
  }
}

proof fn count_splits(wall: Wall, min_loop: Int, tile: Size, listed: [Opening]) {
  require tile < wall.layout.squares.size and lists_elsewhere(wall, min_loop, tile, listed)

  spec count = 4 * wall.layout.squares[tile].size
  claim undersized_count(wall, min_loop) == listed.size + count_through(wall, min_loop, tile, count)

  here = one_per_loop(wall, min_loop, openings_of(tile, count))
  keeps_one_per_loop(wall, min_loop, openings_of(tile, count))
  lowest_are_kept(wall, min_loop, tile, count)
  prove every opening: Opening {
    if is_undersized(wall, min_loop, opening) and touches(wall, tile, opening) {
      is_listed(wall, here, opening)
    }
  } by {
    prove every number: Int {
      if leads_to(wall, opening, Opening { tile, number }) { is_listed(wall, here, opening) }
    } by {
      listed_by_any(wall, min_loop, here, opening, Opening { tile, number })
      loops_are_on_wall(wall, min_loop, Opening { tile, number })
    }
  }

  census_counts(wall, min_loop, listed + here)
}

pub proof fn only_loops_through_change(a: Wall, b: Wall, min_loop: Int, tile: Size) {
  require tile < a.layout.squares.size and are_same_outside(a, b, tile)

  spec count = 4 * a.layout.squares[tile].size
  claim undersized_count(a, min_loop) - undersized_count(b, min_loop)
    == count_through(a, min_loop, tile, count) - count_through(b, min_loop, tile, count)

  finds_elsewhere(a, min_loop, tile)
  elsewhere_is_kept(a, b, min_loop, tile, elsewhere(a, min_loop, tile))

  // Each wall has the loops through its own tile, and the same ones elsewhere.
  count_splits(a, min_loop, tile, elsewhere(a, min_loop, tile))
  count_splits(b, min_loop, tile, elsewhere(a, min_loop, tile))
}
