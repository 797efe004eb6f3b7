// What's known on the way to listing every two neighbors.
part of neighbors

spec fn keeps_all(neighbors: [Set<Int>], before: [Set<Int>]) -> Bool {
  neighbors.size == before.size and every a in 0..before.size {
    every b: Int {
      if before[a].has(b) { neighbors[a].has(b) }
    }
  }
}

spec fn is_beside_all(neighbors: [Set<Int>], path: Int, group: [Int]) -> Bool {
  every other in group {
    path == other or 0 <= path < neighbors.size and neighbors[path].has(other)
  }
}

spec fn are_all_noted(neighbors: [Set<Int>], group: [Int]) -> Bool {
  every path in group { is_beside_all(neighbors, path, group) }
}

spec fn is_listed(passing: Map<(Int, Int), List<Int>>, cell: (Int, Int), path: Int) -> Bool {
  passing.get(cell) is some(group) and group.has(path)
}

// The path at each opening before this one is listed in all the cells of its bend.
spec fn are_bends_listed(
  passing: Map<(Int, Int), List<Int>>,
  wall: Wall,
  rims: [List<Int>],
  tile: Int,
  number: Int,
) -> Bool {
  every opening: Opening {
    every cell: (Int, Int) {
      is_passed = opening.tile < tile or opening.tile == tile and opening.number < number
      if is_passed
          and bends_through(wall, opening, cell)
          and rims.get(opening.tile) is some(rim)
          and rim.get(opening.number) is some(path) {
        is_listed(passing, cell, path)
      }
    }
  }
}

// The paths at each of the first `count` pairs of a rim's openings are listed as neighbors.
spec fn are_noted(neighbors: [Set<Int>], rim: [Int], pairs: [(Int, Int)], count: Int) -> Bool {
  every i in 0..min(count, pairs.size) {
    if rim.get(pairs[i].0) is some(path) and rim.get(pairs[i].1) is some(other) {
      path == other or 0 <= path < neighbors.size and neighbors[path].has(other)
    }
  }
}

spec fn are_tiles_noted(neighbors: [Set<Int>], wall: Wall, rims: [List<Int>], count: Int) -> Bool {
  every tile in 0..min(count, min(rims.size, wall.patterns.size)) {
    pairs = wall.patterns[tile].neighbors
    are_noted(neighbors, rims[tile], pairs, pairs.size)
  }
}

// Each of the first `count` paths is written at all of its openings.
spec fn are_on_rims(wall: Wall, rims: [List<Int>], paths: [Path], count: Int) -> Bool {
  rims.size == wall.layout.squares.size
    and (every tile, rim in rims { rim.size == 4 * wall.layout.squares[tile].size })
    and every index in 0..min(count, paths.size) {
      every opening: Opening {
        if exists(wall.layout, opening) and paths[index].has(wall, opening) {
          rims[opening.tile][opening.number] == index
        }
      }
    }
}
