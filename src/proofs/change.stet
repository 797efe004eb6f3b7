// Why going from detour to detour finds what walking along every pipe would.
part of change

// The walk from `first`, which `exit` leads to, keeps out of that tile for `steps` pipes. By then
// it has come back as the detour says, or if there's none, it has run off the wall or gone too far.
spec fn is_detour_of(
  wall: Wall,
  min_loop: Int,
  exit: Opening,
  first: Opening,
  steps: Int,
  detour: Detour?,
) -> Bool {
  length = bend_length(wall.layout, exit) + distance(wall, first, steps)
  steps >= 0
    and avoids(wall, exit.tile, first, steps)
    and if detour is some(found) {
      reached(wall, first, steps) == Opening { ..exit, number: found.returns_at }
        and length == found.length
    } else {
      reached(wall, first, steps) is none or length >= min_loop * units_per_cell
    }
}

spec fn is_detour(wall: Wall, min_loop: Int, exit: Opening, detour: Detour?) -> Bool {
  opaque
  first = partner_of(wall.layout, exit) else return detour is none
  any steps: Steps {
    is_detour_of(wall, min_loop, exit, first, steps.count, detour)
  }
}

proof fn same_but_for_tile(wall: Wall, tile: Int, pattern: Frozen<Pattern>) {
  claim are_same_outside(wall, wall.with_pattern(tile, pattern), tile)
}

proof fn detour_is_kept(a: Wall, b: Wall, min_loop: Int, exit: Opening, detour: Detour?) {
  require are_same_outside(a, b, exit.tile) and is_detour(a, min_loop, exit, detour)
  claim is_detour(b, min_loop, exit, detour)

  if partner_of(a.layout, exit) is some(first) {
    prove every steps: Steps {
      if is_detour_of(a, min_loop, exit, first, steps.count, detour) {
        is_detour_of(b, min_loop, exit, first, steps.count, detour)
      }
    } by {
      walk_is_kept(a, b, exit.tile, first, steps.count)
    }
  }
}

// In its first pipes, the walk hasn't come back to its start, or used a lower opening of that tile.
spec fn keeps_above(wall: Wall, start: Opening, steps: Int) -> Bool {
  every step in 0..steps {
    if reached(wall, start, step) is some(entry) and entry.tile == start.tile {
      (step == 0 or entry != start)
        and min(entry.number, wall.far_end(entry).number) >= start.number
    }
  }
}

spec fn is_on_way_after(
  wall: Wall,
  start: Opening,
  steps: Int,
  entry: Opening,
  length: Int,
) -> Bool {
  steps >= 0
    and keeps_above(wall, start, steps)
    and (steps == 0 or entry != start)
    and reached(wall, start, steps) == entry
    and distance(wall, start, steps) == length
}

// The walk from `start` enters that tile again at `number`, after `length`.
spec fn is_on_way(wall: Wall, start: Opening, number: Size, length: Int) -> Bool {
  opaque
  any steps: Steps {
    is_on_way_after(wall, start, steps.count, Opening { ..start, number }, length)
  }
}

// A walk that runs off the wall, or goes too far, before it closes isn't on an undersized loop.
proof fn gives_up(wall: Wall, min_loop: Int, start: Opening, steps: Int) {
  require steps >= 0 and keeps_above(wall, start, steps)
  require reached(wall, start, steps) is none
    or distance(wall, start, steps) >= min_loop * units_per_cell
  claim not is_lowest(wall, min_loop, start)

  prove every lap: Steps {
    if closes(wall, start, lap.count) {
      distance(wall, start, lap.count) >= min_loop * units_per_cell
    }
  } by {
    if lap.count >= steps { walks_add(wall, start, steps, lap.count - steps) }
  }
}

proof fn closes_lowest(wall: Wall, min_loop: Int, start: Opening, lap: Int) {
  require keeps_above(wall, start, lap) and closes(wall, start, lap)
  require distance(wall, start, lap) < min_loop * units_per_cell
  claim is_lowest(wall, min_loop, start)

  prove every number in 0..start.number {
    not leads_to(wall, start, Opening { ..start, number })
  } by {
    lower = Opening { ..start, number }
    prove every steps: Steps {
      if steps.count >= 0 and reached(wall, start, steps.count) is some(entry) {
        entry != lower and entry != wall.far_end(lower)
      }
    } by {
      laps_repeat(wall, start, lap, steps.count)
    }
  }
}

// What's known after one more pipe in the tile, and the detour that follows it.
spec fn is_after_pass(
  wall: Wall,
  min_loop: Int,
  start: Opening,
  entry: Opening,
  length: Int,
  detour: Detour?,
) -> Bool {
  is_counted = is_lowest(wall, min_loop, start)
  if min(entry.number, wall.far_end(entry).number) < start.number { return not is_counted }
  found = detour else return not is_counted
  total = length + wall.span(entry) + found.length
  found.length >= 0
    and exists(wall.layout, Opening { ..start, number: found.returns_at })
    and if total >= min_loop * units_per_cell {
      not is_counted
    } else if found.returns_at == start.number {
      is_counted
    } else {
      is_on_way(wall, start, found.returns_at, total)
    }
}

proof fn takes_detour(
  wall: Wall,
  min_loop: Int,
  start: Opening,
  steps: Int,
  entry: Opening,
  length: Int,
  first: Opening,
  more: Int,
  detour: Detour?,
) {
  require is_on_way_after(wall, start, steps, entry, length) and entry.tile == start.tile
  require keeps_above(wall, start, steps + 1) and wall.onward(entry) == first
  require is_detour_of(wall, min_loop, wall.far_end(entry), first, more, detour)
  claim is_after_pass(wall, min_loop, start, entry, length, detour)

  end = Steps { count: steps + 1 + more }
  walks_add(wall, start, steps + 1, more)
  prove every step in steps + 1..end.count {
    if reached(wall, start, step) is some(passed) { passed.tile != start.tile }
  } by {
    walks_add(wall, start, steps + 1, step - steps - 1)
  }

  prove keeps_above(wall, start, end.count)
  if reached(wall, start, end.count - 1) is some(last) {
    partners_are_mutual(wall.layout, wall.far_end(last))
  }

  if detour is some(found) and distance(wall, start, end.count) < min_loop * units_per_cell {
    if found.returns_at == start.number { closes_lowest(wall, min_loop, start, end.count) }
  } else {
    gives_up(wall, min_loop, start, end.count)
  }
}

proof fn passes_tile(
  wall: Wall,
  min_loop: Int,
  start: Opening,
  steps: Int,
  entry: Opening,
  length: Int,
  detour: Detour?,
) {
  require exists(wall.layout, entry) and entry.tile == start.tile
  require is_on_way_after(wall, start, steps, entry, length)
    and is_detour(wall, min_loop, wall.far_end(entry), detour)
  claim is_after_pass(wall, min_loop, start, entry, length, detour)

  pipes_have_two_ends(wall, entry)
  lower = min(entry.number, wall.far_end(entry).number)
  if lower < start.number {
    // The loop, if there is one, is counted from that opening or a lower one.
    prove not is_lowest(wall, min_loop, start)
  } else if wall.onward(entry) is some(first) {
    prove every more: Steps {
      if is_detour_of(wall, min_loop, wall.far_end(entry), first, more.count, detour) {
        is_after_pass(wall, min_loop, start, entry, length, detour)
      }
    } by {
      takes_detour(wall, min_loop, start, steps, entry, length, first, more.count, detour)
    }
  } else {
    gives_up(wall, min_loop, start, steps + 1)
  }
}

proof fn next_pass(
  wall: Wall,
  min_loop: Int,
  start: Opening,
  number: Size,
  length: Int,
  detour: Detour?,
) {
  spec entry = Opening { ..start, number }

  require exists(wall.layout, entry)
    and is_on_way(wall, start, number, length)
    and is_detour(wall, min_loop, wall.far_end(entry), detour)

  claim is_after_pass(wall, min_loop, start, entry, length, detour)

  prove every steps: Steps {
    if is_on_way_after(wall, start, steps.count, entry, length) {
      is_after_pass(wall, min_loop, start, entry, length, detour)
    }
  } by {
    passes_tile(wall, min_loop, start, steps.count, entry, length, detour)
  }
}
