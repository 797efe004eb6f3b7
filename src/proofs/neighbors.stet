// What's known on the way to listing every two neighbors.
part of neighbors

// Each path is listed as the other's neighbor, unless they're the same path.
spec fn are_paired(neighbors: [Set<Int>], a: Int, b: Int) -> Bool {
  a == b
    or 0 <= a < neighbors.size
      and 0 <= b < neighbors.size
      and neighbors[a].has(b)
      and neighbors[b].has(a)
}

// No neighbor is lost, and each new one is another path that's listed both ways.
spec fn only_adds_pairs(before: [Set<Int>], after: [Set<Int>]) -> Bool {
  after.size == before.size and every a in 0..before.size {
    every b: Int {
      if before[a].has(b) {
        after[a].has(b)
      } else {
        not after[a].has(b) or a != b and are_paired(after, a, b)
      }
    }
  }
}

// All the pairs in the tiles before `tile` are done, and so are the first `count` in that one.
spec fn are_tiles_done(
  neighbors: [Set<Int>],
  wall: Wall,
  rims: [List<Int>],
  tile: Int,
  count: Int,
) -> Bool {
  every earlier in 0..min(rims.size, wall.patterns.size) {
    every index, openings in wall.patterns[earlier].neighbors {
      is_passed = earlier < tile or earlier == tile and index < count
      if is_passed
          and rims[earlier].get(openings.0) is some(a)
          and rims[earlier].get(openings.1) is some(b) {
        are_paired(neighbors, a, b)
      }
    }
  }
}

// Any two paths whose bends share a cell are paired.
spec fn is_margin_done(neighbors: [Set<Int>], wall: Wall, rims: [List<Int>]) -> Bool {
  every first: Opening {
    every second: Opening {
      if bends_pass_close(wall, first, second)
          and path_at(rims, first) is some(a)
          and path_at(rims, second) is some(b) {
        are_paired(neighbors, a, b)
      }
    }
  }
}

spec fn path_at(rims: [List<Int>], opening: Opening) -> Int? {
  rim = try rims.get(opening.tile)
  try rim.get(opening.number)
}

spec fn is_visitor(visitors: Visitors, cell: (Int, Int), path: Int) -> Bool {
  visitors.get(cell) is some(listed) and listed.has(path)
}

// Every two visitors to the same cell are paired.
spec fn are_visitors_paired(neighbors: [Set<Int>], visitors: Visitors) -> Bool {
  every _, listed in visitors {
    every a in listed {
      every b in listed { are_paired(neighbors, a, b) }
    }
  }
}

// No visitor is lost, and the path is now one in each of the cells.
spec fn adds_visitor(before: Visitors, after: Visitors, cells: [(Int, Int)], path: Int) -> Bool {
  every cell: (Int, Int) {
    every other: Int {
      if is_visitor(before, cell, other) or other == path and cells.has(cell) {
        is_visitor(after, cell, other)
      }
    }
  }
}

// The path at each opening before this one is a visitor to all the cells of its bend.
spec fn are_bends_listed(
  visitors: Visitors,
  wall: Wall,
  rims: [List<Int>],
  tile: Int,
  number: Int,
) -> Bool {
  every opening: Opening {
    every cell: (Int, Int) {
      is_passed = opening.tile < tile or opening.tile == tile and opening.number < number
      if is_passed and bends_through(wall, opening, cell) and path_at(rims, opening) is some(path) {
        is_visitor(visitors, cell, path)
      }
    }
  }
}

// Each of the first `count` paths is written at all of its openings.
spec fn are_on_rims(wall: Wall, rims: [List<Int>], paths: [Path], count: Int) -> Bool {
  rims.size == wall.layout.squares.size
    and (every tile, rim in rims { rim.size == 4 * wall.layout.squares[tile].size })
    and every index in 0..min(count, paths.size) {
      every opening: Opening {
        if exists(wall.layout, opening) and paths[index].has(wall, opening) {
          rims[opening.tile][opening.number] == index
        }
      }
    }
}
