// Why counting the short loops among the traced paths gives `undersized_count`.
part of loops

// A walk from a path's first entry follows that path.
proof fn walks_path(wall: Wall, path: Path, steps: Int) {
  require is_whole(wall, path) and 0 <= steps <= path.entries.size
  claim reached(wall, path.entries[0], steps)
    == if steps < path.entries.size {
      some(path.entries[steps])
    } else {
      wall.onward(path.entries[steps - 1])
    }

  claim distance(wall, path.entries[0], steps)
    == path.entries[..steps].sum(entry => wall.stride(entry))

  if steps > 0 { walks_path(wall, path, steps - 1) }
}

proof fn stays_on_path(wall: Wall, path: Path, steps: Int) {
  require is_whole(wall, path)
  claim if reached(wall, path.entries[0], steps) is some(entry) { path.has(wall, entry) }

  if steps > 0 and reached(wall, path.entries[0], steps - 1) is some(before) {
    stays_on_path(wall, path, steps - 1)
    has_what_it_meets(wall, path, wall.far_end(before))
  }
}

proof fn leads_along_path(wall: Wall, path: Path, opening: Opening) {
  require is_whole(wall, path) and leads_to(wall, path.entries[0], opening)
  claim path.has(wall, opening)

  prove every steps: Steps {
    if reached(wall, path.entries[0], steps.count) is some(entry) { path.has(wall, entry) }
  } by {
    stays_on_path(wall, path, steps.count)
  }
}

spec fn is_short_loop(path: Path, min_loop: Int) -> Bool {
  path.is_loop and path.length < min_loop * units_per_cell
}

proof fn starts_undersized(wall: Wall, min_loop: Int, path: Path) {
  require is_whole(wall, path)
  claim path.length >= 0
  claim is_undersized(wall, min_loop, path.entries[0]) == is_short_loop(path, min_loop)

  (start, size) = (path.entries[0], path.entries.size)
  walks_path(wall, path, size)
  prove every lap: Steps {
    if closes(wall, start, lap.count) {
      path.is_loop and path.length <= distance(wall, start, lap.count)
    }
  } by {
    if lap.count < size {
      walks_path(wall, path, lap.count)
    } else {
      walks_add(wall, start, size, lap.count - size)
    }
  }
}

// If a path has an opening of an undersized loop, it's that loop.
proof fn is_that_loop(wall: Wall, min_loop: Int, path: Path, opening: Opening) {
  require is_whole(wall, path)
    and path.has(wall, opening)
    and is_undersized(wall, min_loop, opening)
  claim is_short_loop(path, min_loop) and leads_to(wall, path.entries[0], opening)

  starts_undersized(wall, min_loop, path)
  if path.entries.find_where(entry => entry == opening or entry == wall.far_end(opening))
      is some(i) {
    back = wall.far_end(path.entries[i])
    walks_path(wall, path, i)
    walks_back(wall, path.entries[0], i, path.entries[i])
    same_loop(wall, min_loop, opening, back)
    same_loop(wall, min_loop, back, path.entries[0])
  }
}

// The first entries of the short loops among the paths.
spec fn short_starts(paths: [Path], min_loop: Int) -> [Opening] {
  last = paths.last() else return []
  before = short_starts(paths[..paths.size - 1], min_loop)
  if is_short_loop(last, min_loop) and last.entries.size > 0 {
    before + [last.entries[0]]
  } else {
    before
  }
}

proof fn lists_short_loops(wall: Wall, min_loop: Int, paths: [Path], count: Int) {
  require is_tracing(wall, paths) and 0 <= count <= paths.size

  spec starts = short_starts(paths[..count], min_loop)
  claim starts.size == paths[..count].count(path => is_short_loop(path, min_loop))
  claim are_separate(wall, min_loop, starts)
  claim every start in starts {
    any i in 0..count { paths[i].entries[0] == start }
  }

  claim every i in 0..count {
    if is_short_loop(paths[i], min_loop) { starts.has(paths[i].entries[0]) }
  }

  if count > 0 {
    last = paths[count - 1]
    lists_short_loops(wall, min_loop, paths, count - 1)
    starts_undersized(wall, min_loop, last)
    prove last.has(wall, last.entries[0])
    prove every i in 0..count - 1 { not leads_to(wall, paths[i].entries[0], last.entries[0]) } by {
      if leads_to(wall, paths[i].entries[0], last.entries[0]) {
        leads_along_path(wall, paths[i], last.entries[0])
      }
    }
  }
}

pub proof fn tracing_counts(wall: Wall, min_loop: Int, paths: [Path]) {
  require is_tracing(wall, paths)
  claim every path in paths { path.length >= 0 }
  claim undersized_count(wall, min_loop)
    == paths.count(path => path.is_loop and path.length < min_loop * units_per_cell)

  prove every path in paths { path.length >= 0 } by { starts_undersized(wall, min_loop, path) }

  starts = short_starts(paths, min_loop)
  lists_short_loops(wall, min_loop, paths, paths.size)
  prove every opening: Opening {
    if is_undersized(wall, min_loop, opening) { is_listed(wall, starts, opening) }
  } by {
    if paths.find_where(path => path.has(wall, opening)) is some(i) {
      is_that_loop(wall, min_loop, paths[i], opening)
    }
  }

  census_counts(wall, min_loop, starts)
}
