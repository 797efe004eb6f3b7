// Why it doesn't matter where a loop is started, or which way it's walked, or by which of its
// openings it's counted.
part of loops

// A walk can be taken in two stages.
pub proof fn walks_add(wall: Wall, start: Opening, first: Int, second: Int) {
  require first >= 0 and second >= 0
  claim if reached(wall, start, first) is some(middle) {
    reached(wall, start, first + second) == reached(wall, middle, second)
      and distance(wall, start, first + second)
        == distance(wall, start, first) + distance(wall, middle, second)
  } else {
    reached(wall, start, first + second) is none
  }

  if second > 0 { walks_add(wall, start, first, second - 1) }
}

// A walk can be taken backward.
proof fn walks_back(wall: Wall, start: Opening, steps: Int, end: Opening) {
  require steps >= 0 and reached(wall, start, steps) == end
  claim reached(wall, wall.far_end(end), steps) == wall.far_end(start)
  claim distance(wall, wall.far_end(end), steps) + wall.span(start)
    == distance(wall, start, steps) + wall.span(end)

  if steps > 0 and reached(wall, start, steps - 1) is some(before) {
    walks_back(wall, start, steps - 1, before)
    pipes_have_two_ends(wall, end)
    partners_are_mutual(wall.layout, wall.far_end(before))
    walks_add(wall, wall.far_end(end), 1, steps - 1)
  }
}

// Takes the whole laps out of a walk.
pub spec fn within_lap(steps: Int, lap: Int) -> Int {
  decreases max(steps, 0)
  claim if steps >= 0 and lap > 0 { 0 <= result < lap }

  if 0 < lap <= steps { within_lap(steps - lap, lap) } else { steps }
}

pub proof fn laps_repeat(wall: Wall, start: Opening, lap: Int, steps: Int) {
  decreases steps
  require closes(wall, start, lap) and steps >= 0
  claim reached(wall, start, steps) == reached(wall, start, within_lap(steps, lap))

  if steps >= lap {
    walks_add(wall, start, lap, steps - lap)
    laps_repeat(wall, start, lap, steps - lap)
  }
}

pub proof fn is_on_walk(wall: Wall, start: Opening, steps: Int, entry: Opening) {
  require steps >= 0 and reached(wall, start, steps) == entry
  claim leads_to(wall, start, entry) and leads_to(wall, start, wall.far_end(entry))
}

// A walk leads to all that a later part of it leads to.
proof fn leads_on(wall: Wall, start: Opening, steps: Int, middle: Opening) {
  require steps >= 0 and reached(wall, start, steps) == middle
  claim every opening: Opening {
    if leads_to(wall, middle, opening) { leads_to(wall, start, opening) }
  }

  prove every more: Steps {
    if more.count >= 0 and reached(wall, middle, more.count) is some(entry) {
      leads_to(wall, start, entry) and leads_to(wall, start, wall.far_end(entry))
    }
  } by {
    walks_add(wall, start, steps, more.count)
  }
}

// From any of a loop's entries, a walk goes round the same loop and passes its start.
proof fn comes_back(wall: Wall, start: Opening, lap: Int, steps: Int, entry: Opening) {
  require closes(wall, start, lap) and steps >= 0 and reached(wall, start, steps) == entry
  claim closes(wall, entry, lap) and distance(wall, entry, lap) == distance(wall, start, lap)
  claim reached(wall, entry, lap - within_lap(steps, lap)) == start

  walks_add(wall, start, lap, steps)
  walks_add(wall, start, steps, lap)
  laps_repeat(wall, start, lap, steps)
  walks_add(wall, start, within_lap(steps, lap), lap - within_lap(steps, lap))
}

// A loop's other direction leads to nothing new.
proof fn leads_back(wall: Wall, start: Opening, lap: Int) {
  require closes(wall, start, lap)
  claim every opening: Opening {
    if leads_to(wall, start, opening) { leads_to(wall, wall.far_end(start), opening) }
  }

  prove every steps: Steps {
    if steps.count >= 0 and reached(wall, start, steps.count) is some(entry) {
      leads_to(wall, wall.far_end(start), entry)
        and leads_to(wall, wall.far_end(start), wall.far_end(entry))
    }
  } by {
    if reached(wall, start, steps.count) is some(entry) {
      rest = lap - within_lap(steps.count, lap)
      comes_back(wall, start, lap, steps.count, entry)
      walks_back(wall, entry, rest, start)
    }
  }
}

spec fn are_alike(wall: Wall, min_loop: Int, a: Opening, b: Opening) -> Bool {
  is_undersized(wall, min_loop, a) == is_undersized(wall, min_loop, b)
    and every opening: Opening { leads_to(wall, a, opening) == leads_to(wall, b, opening) }
}

proof fn lap_is_alike(
  wall: Wall,
  min_loop: Int,
  start: Opening,
  lap: Int,
  steps: Int,
  entry: Opening,
) {
  require closes(wall, start, lap) and distance(wall, start, lap) < min_loop * units_per_cell
  require steps >= 0 and reached(wall, start, steps) == entry
  claim are_alike(wall, min_loop, start, entry)
    and are_alike(wall, min_loop, start, wall.far_end(entry))

  comes_back(wall, start, lap, steps, entry)
  leads_on(wall, start, steps, entry)
  leads_on(wall, entry, lap - within_lap(steps, lap), start)

  walks_back(wall, entry, lap, entry)
  leads_back(wall, entry, lap)
  leads_back(wall, wall.far_end(entry), lap)
}

// Any opening on an undersized loop can stand for it.
pub proof fn same_loop(wall: Wall, min_loop: Int, start: Opening, other: Opening) {
  require is_undersized(wall, min_loop, start) and leads_to(wall, start, other)
  claim is_undersized(wall, min_loop, other) and leads_to(wall, other, start)
  claim every opening: Opening {
    leads_to(wall, start, opening) == leads_to(wall, other, opening)
  }

  prove every lap: Steps {
    if closes(wall, start, lap.count)
        and distance(wall, start, lap.count) < min_loop * units_per_cell {
      are_alike(wall, min_loop, start, other)
    }
  } by {
    prove every steps: Steps {
      if steps.count >= 0
          and reached(wall, start, steps.count) is some(entry)
          and (entry == other or entry == wall.far_end(other)) {
        are_alike(wall, min_loop, start, other)
      }
    } by {
      if reached(wall, start, steps.count) is some(entry) {
        lap_is_alike(wall, min_loop, start, lap.count, steps.count, entry)
      }
    }
  }
}

// Each of the openings is on an undersized loop of its own.
pub spec fn are_separate(wall: Wall, min_loop: Int, openings: [Opening]) -> Bool {
  (every opening in openings { is_undersized(wall, min_loop, opening) })
    and every j in 0..openings.size {
      every i in 0..j { not leads_to(wall, openings[i], openings[j]) }
    }
}

pub spec fn is_listed(wall: Wall, listed: [Opening], opening: Opening) -> Bool {
  any start in listed { leads_to(wall, start, opening) }
}

// It has one opening for each of the wall's undersized loops.
pub spec fn is_census(wall: Wall, min_loop: Int, listed: [Opening]) -> Bool {
  are_separate(wall, min_loop, listed) and every opening: Opening {
    if is_undersized(wall, min_loop, opening) { is_listed(wall, listed, opening) }
  }
}

pub proof fn keeps_one_per_loop(wall: Wall, min_loop: Int, openings: [Opening]) {
  spec kept = one_per_loop(wall, min_loop, openings)
  claim are_separate(wall, min_loop, kept) and every opening in kept { openings.has(opening) }
  claim every opening in openings {
    if is_undersized(wall, min_loop, opening) { is_listed(wall, kept, opening) }
  }

  if openings.last() is some(last) {
    keeps_one_per_loop(wall, min_loop, openings[..openings.size - 1])
  }
}

proof fn lists_every_opening(wall: Wall, tiles: Size, opening: Opening) {
  require exists(wall.layout, opening) and opening.tile < tiles
  claim openings_before(wall, tiles).has(opening)

  if opening.tile < tiles - 1 {
    lists_every_opening(wall, tiles - 1, opening)
  } else {
    prove openings_of(tiles - 1, 4 * wall.layout.squares[tiles - 1].size)[opening.number] == opening
  }
}

pub proof fn loops_are_on_wall(wall: Wall, min_loop: Int, start: Opening) {
  require is_undersized(wall, min_loop, start)
  claim exists(wall.layout, start)
}

spec fn census_of(wall: Wall, min_loop: Int) -> [Opening] {
  one_per_loop(wall, min_loop, openings_before(wall, wall.layout.squares.size))
}

proof fn has_census(wall: Wall, min_loop: Int) {
  claim is_census(wall, min_loop, census_of(wall, min_loop))

  keeps_one_per_loop(wall, min_loop, openings_before(wall, wall.layout.squares.size))
  prove every opening: Opening {
    if is_undersized(wall, min_loop, opening) {
      is_listed(wall, census_of(wall, min_loop), opening)
    }
  } by {
    lists_every_opening(wall, wall.layout.squares.size, opening)
  }
}

spec fn place_in(wall: Wall, listed: [Opening], opening: Opening) -> Int {
  listed.find_where(start => leads_to(wall, start, opening)) else -1
}

proof fn fits_in_census(wall: Wall, min_loop: Int, openings: [Opening], census: [Opening]) {
  require are_separate(wall, min_loop, openings) and is_census(wall, min_loop, census)
  claim openings.size <= census.size

  prove every j in 0..openings.size {
    every i in 0..j {
      place_in(wall, census, openings[i]) != place_in(wall, census, openings[j])
    }
  } by {
    same_loop(wall, min_loop, census[place_in(wall, census, openings[i])], openings[i])
  }

  pigeonhole_in_range(openings, opening => place_in(wall, census, opening), 0, census.size)
}

// However the loops are listed, there are as many.
pub proof fn census_counts(wall: Wall, min_loop: Int, census: [Opening]) {
  require is_census(wall, min_loop, census)
  claim undersized_count(wall, min_loop) == census.size

  has_census(wall, min_loop)
  fits_in_census(wall, min_loop, census, census_of(wall, min_loop))
  fits_in_census(wall, min_loop, census_of(wall, min_loop), census)
}
