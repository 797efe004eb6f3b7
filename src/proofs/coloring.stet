// What's known on the way to listing the paths that pass close in the margin as neighbors.
part of coloring

spec fn keeps_all(neighbors: [Set<Int>], before: [Set<Int>]) -> Bool {
  neighbors.size == before.size and every a in 0..before.size {
    every b: Int {
      if before[a].has(b) { neighbors[a].has(b) }
    }
  }
}

spec fn is_beside_all(neighbors: [Set<Int>], path: Int, group: [Int]) -> Bool {
  every other in group {
    path == other or 0 <= path < neighbors.size and neighbors[path].has(other)
  }
}

spec fn are_all_noted(neighbors: [Set<Int>], group: [Int]) -> Bool {
  every path in group { is_beside_all(neighbors, path, group) }
}

spec fn is_listed(passing: Map<(Int, Int), List<Int>>, cell: (Int, Int), path: Int) -> Bool {
  passing.get(cell) is some(group) and group.has(path)
}

// The path at each opening before this one is listed in all the cells of its bend.
spec fn are_bends_listed(
  passing: Map<(Int, Int), List<Int>>,
  wall: Wall,
  rims: [List<Int>],
  tile: Int,
  number: Int,
) -> Bool {
  every opening: Opening {
    every cell: (Int, Int) {
      is_passed = opening.tile < tile or opening.tile == tile and opening.number < number
      if is_passed
          and bends_through(wall, opening, cell)
          and rims.get(opening.tile) is some(rim)
          and rim.get(opening.number) is some(path) {
        is_listed(passing, cell, path)
      }
    }
  }
}
