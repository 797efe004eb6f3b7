// Finds which paths are neighbors. Two are if they use openings that are next to each other on some
// tile's rim, or if they pass close to each other inside one or in the margin.
part proofs/neighbors

import ./paths { Path, is_tracing }
import ./pattern { are_beside }
import ./seams { Opening, exists }
import ./wall { Wall }

// One path has an opening, and the other has the next one clockwise, or one whose pipe or bend
// passes close.
pub spec fn are_neighbors(wall: Wall, a: Path, b: Path) -> Bool {
  opaque
  any opening: Opening {
    any other: Opening {
      exists(wall.layout, opening)
        and exists(wall.layout, other)
        and a.has(wall, opening)
        and b.has(wall, other)
        and (other == clockwise(wall, opening)
          or pass_close(wall, opening, other)
          or bends_pass_close(wall, opening, other))
    }
  }
}

spec fn pass_close(wall: Wall, a: Opening, b: Opening) -> Bool {
  pattern = wall.patterns.get(a.tile) else return false
  a.tile == b.tile and are_beside(pattern.wiring, pattern.curves, a.number, b.number)
}

// Two bends in one cell are 0.414 apart, as the smallest tile's arcs are.
spec fn bends_pass_close(wall: Wall, a: Opening, b: Opening) -> Bool {
  any cell: (Int, Int) {
    bends_through(wall, a, cell) and bends_through(wall, b, cell)
  }
}

spec fn bends_through(wall: Wall, opening: Opening, cell: (Int, Int)) -> Bool {
  opaque
  exists(wall.layout, opening) and seams.bend_from(wall.layout, opening).cells().has(cell)
}

spec fn clockwise(wall: Wall, opening: Opening) -> Opening {
  if not exists(wall.layout, opening) { return opening }
  is_last = opening.number + 1 == 4 * wall.layout.squares[opening.tile].size
  Opening { ..opening, number: if is_last { 0 } else { opening.number + 1 } }
}

pub spec fn are_mutual(neighbors: [Set<Int>]) -> Bool {
  every a in 0..neighbors.size {
    every b in 0..neighbors.size {
      if neighbors[a].has(b) { a != b and neighbors[b].has(a) }
    }
  }
}

// Returns the neighbors of each path. A path is known by its position in `paths`.
pub fn find_neighbors(wall: Wall, paths: [Path]) -> List<Set<Int>> {
  proved require is_tracing(wall, paths)
  claim result.size == paths.size and are_mutual(result)
  claim every a in 0..paths.size {
    every b in 0..paths.size {
      if a != b and are_neighbors(wall, paths[a], paths[b]) { result[a].has(b) }
    }
  }

  rims = paths_on_rims(wall, paths)
  var neighbors = List.filled(paths.size, Set<Int>())
  pair_in_tiles(edit neighbors, wall, rims)
  pair_in_margin(edit neighbors, wall, rims)
  neighbors
}

// Pairs the paths whose pipes are beside each other in a tile.
fn pair_in_tiles(edit neighbors: List<Set<Int>>, wall: Wall, rims: [List<Int>]) {
  claim only_adds_pairs(old neighbors, neighbors)
  claim are_tiles_done(neighbors, wall, rims, rims.size, 0)

  for tile, rim in rims {
    for done, (a, b) in wall.patterns[tile].neighbors {
      invariant are_tiles_done(neighbors, wall, rims, tile, done)

      pair(edit neighbors, rim[a], rim[b])
    }
  }
}

// The paths that have been seen to bend through each cell.
type Visitors = Map<(Int, Int), List<Int>>

// Pairs the paths that bend through the same cell.
fn pair_in_margin(edit neighbors: List<Set<Int>>, wall: Wall, rims: [List<Int>]) {
  claim only_adds_pairs(old neighbors, neighbors)
  claim is_margin_done(neighbors, wall, rims)

  var visitors: Visitors = Map()
  for tile, rim in rims {
    for number, path in rim {
      invariant are_bends_listed(visitors, wall, rims, tile, number)

      bend = seams.bend_from(wall.layout, Opening { tile, number })
      visit(edit neighbors, edit visitors, bend.cells(), path)
    }
  }
}

// Pairs a path with the earlier visitors to each of the cells, and adds it to them.
fn visit(edit neighbors: List<Set<Int>>, edit visitors: Visitors, cells: [(Int, Int)], path: Int) {
  proved require are_visitors_paired(neighbors, visitors)
  claim only_adds_pairs(old neighbors, neighbors) and are_visitors_paired(neighbors, visitors)
  claim adds_visitor(old visitors, visitors, cells, path)

  for done, cell in cells {
    invariant only_adds_pairs(old neighbors, neighbors) and are_visitors_paired(neighbors, visitors)
    invariant adds_visitor(old visitors, visitors, cells[..done], path)

    edit earlier = visitors.get_or_insert(cell, [])
    for other in earlier { pair(edit neighbors, path, other) }
    earlier.push(path)
  }
}

fn pair(edit neighbors: List<Set<Int>>, path: Int, other: Int) {
  claim only_adds_pairs(old neighbors, neighbors) and are_paired(neighbors, path, other)

  if other == path { return }
  _ = neighbors[path].add(other)
  _ = neighbors[other].add(path)
}

// Returns which path is at each opening of each tile.
fn paths_on_rims(wall: Wall, paths: [Path]) -> List<List<Int>> {
  proved require is_tracing(wall, paths)
  claim are_on_rims(wall, result, paths, paths.size)

  var rims = wall.layout.squares.map(square => List.filled(4 * square.size, 0))
  for index, path in paths {
    for done, entry in path.entries {
      invariant are_on_rims(wall, rims, paths, index)
      invariant every opening: Opening {
        is_done =
          path.entries[..done].has(opening) or path.entries[..done].has(wall.far_end(opening))
        if exists(wall.layout, opening) and is_done { rims[opening.tile][opening.number] == index }
      }

      exit = wall.exit(entry)
      prove path.has(wall, entry) and path.has(wall, exit)
      rims[entry.tile][entry.number] = index
      rims[exit.tile][exit.number] = index
    }
  }

  rims
}
