// Finds which paths are neighbors. Two are if they use openings that are next to each other on some
// tile's rim, or if they pass close to each other inside one or in the margin.
part proofs/neighbors

import ./paths { Path, is_tracing }
import ./pattern { are_beside }
import ./seams { Opening, exists }
import ./wall { Wall }

// One path has an opening, and the other has the next one clockwise, or one whose pipe or bend
// passes close.
pub spec fn are_neighbors(wall: Wall, a: Path, b: Path) -> Bool {
  opaque
  any opening: Opening {
    any other: Opening {
      exists(wall.layout, opening)
        and exists(wall.layout, other)
        and a.has(wall, opening)
        and b.has(wall, other)
        and (other == clockwise(wall, opening)
          or pass_close(wall, opening, other)
          or bends_pass_close(wall, opening, other))
    }
  }
}

spec fn pass_close(wall: Wall, a: Opening, b: Opening) -> Bool {
  pattern = wall.patterns.get(a.tile) else return false
  a.tile == b.tile and are_beside(pattern.wiring, pattern.curves, a.number, b.number)
}

// Two bends in one cell are 0.414 apart, as the smallest tile's arcs are.
spec fn bends_pass_close(wall: Wall, a: Opening, b: Opening) -> Bool {
  any cell: (Int, Int) {
    bends_through(wall, a, cell) and bends_through(wall, b, cell)
  }
}

spec fn bends_through(wall: Wall, opening: Opening, cell: (Int, Int)) -> Bool {
  opaque
  exists(wall.layout, opening) and seams.bend_from(wall.layout, opening).cells().has(cell)
}

spec fn clockwise(wall: Wall, opening: Opening) -> Opening {
  if not exists(wall.layout, opening) { return opening }
  is_last = opening.number + 1 == 4 * wall.layout.squares[opening.tile].size
  Opening { ..opening, number: if is_last { 0 } else { opening.number + 1 } }
}

pub spec fn are_mutual(neighbors: [Set<Int>]) -> Bool {
  every a in 0..neighbors.size {
    every b in 0..neighbors.size {
      if neighbors[a].has(b) { a != b and neighbors[b].has(a) }
    }
  }
}

pub fn find_neighbors(wall: Wall, paths: [Path]) -> List<Set<Int>> {
  proved require is_tracing(wall, paths)
  claim result.size == paths.size and are_mutual(result)
  claim every a in 0..paths.size {
    every b in 0..paths.size {
      if a != b and are_neighbors(wall, paths[a], paths[b]) { result[a].has(b) }
    }
  }

  rims = paths_on_rims(wall, paths)
  var neighbors = List.filled(paths.size, Set<Int>())
  for tile, rim in rims {
    invariant neighbors.size == paths.size and are_mutual(neighbors)
    invariant are_tiles_noted(neighbors, wall, rims, tile)

    pairs = wall.patterns[tile].neighbors
    for done, (a, b) in pairs {
      invariant neighbors.size == paths.size and are_mutual(neighbors)
      invariant are_tiles_noted(neighbors, wall, rims, tile)
      invariant are_noted(neighbors, rim, pairs, done)

      add_pair(edit neighbors, rim[a], rim[b])
    }
  }

  spec in_tiles = neighbors
  add_groups(edit neighbors, paths_in_margin(wall, rims))
  prove keeps_all(neighbors, in_tiles)

  neighbors
}

// Makes neighbors of all the paths that share a cell.
fn add_groups(edit neighbors: List<Set<Int>>, passing: Map<(Int, Int), List<Int>>) {
  proved require are_mutual(neighbors)
  claim are_mutual(neighbors) and keeps_all(neighbors, old neighbors)
  claim every _, group in passing { are_all_noted(neighbors, group) }

  for _, group in passing { add_group(edit neighbors, group) }
}

fn add_group(edit neighbors: List<Set<Int>>, group: [Int]) {
  proved require are_mutual(neighbors)
  claim are_mutual(neighbors) and keeps_all(neighbors, old neighbors)
  claim are_all_noted(neighbors, group)

  for done, path in group {
    invariant are_mutual(neighbors) and keeps_all(neighbors, old neighbors)
    invariant every i in 0..done { is_beside_all(neighbors, group[i], group) }

    for other in group { add_pair(edit neighbors, path, other) }
  }
}

fn add_pair(edit neighbors: List<Set<Int>>, path: Int, other: Int) {
  if other == path { return }
  _ = neighbors[path].add(other)
  _ = neighbors[other].add(path)
}

// Returns the paths that bend through each cell of the margin.
fn paths_in_margin(wall: Wall, rims: [List<Int>]) -> Map<(Int, Int), List<Int>> {
  claim are_bends_listed(result, wall, rims, rims.size, 0)

  var passing = Map<(Int, Int), List<Int>>()
  for tile, rim in rims {
    for number, path in rim {
      invariant are_bends_listed(passing, wall, rims, tile, number)

      list_in(edit passing, seams.bend_from(wall.layout, Opening { tile, number }).cells(), path)
    }
  }

  passing
}

fn list_in(edit passing: Map<(Int, Int), List<Int>>, cells: [(Int, Int)], path: Int) {
  claim every cell: (Int, Int) {
    every other: Int {
      if is_listed(old passing, cell, other) or other == path and cells.has(cell) {
        is_listed(passing, cell, other)
      }
    }
  }

  for cell in cells { passing.get_or_insert(cell, []).push(path) }
}

// Returns which path is at each opening of each tile.
fn paths_on_rims(wall: Wall, paths: [Path]) -> List<List<Int>> {
  proved require is_tracing(wall, paths)
  claim are_on_rims(wall, result, paths, paths.size)

  var rims = wall.layout.squares.map(square => List.filled(4 * square.size, 0))
  for index, path in paths {
    for done, entry in path.entries {
      invariant are_on_rims(wall, rims, paths, index)
      invariant every opening: Opening {
        is_done =
          path.entries[..done].has(opening) or path.entries[..done].has(wall.far_end(opening))
        if exists(wall.layout, opening) and is_done { rims[opening.tile][opening.number] == index }
      }

      exit = wall.exit(entry)
      prove path.has(wall, entry) and path.has(wall, exit)
      rims[entry.tile][entry.number] = index
      rims[exit.tile][exit.number] = index
    }
  }

  rims
}
