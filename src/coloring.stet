// Chooses a color for each path. Two paths are neighbors if they use openings that are next to each
// other on some tile's rim, and neighbors never get the same color.
import ./paths { Path }
import ./wall { Wall }

// Paths don't cross, so their neighbors form a planar graph, and six colors are always enough.
pub type ColorCount = Int where it >= 6

// Returns a color below `count` for each path.
pub fn choose(wall: Wall, paths: [Path], count: ColorCount) -> List<Int> {
  neighbors = find_neighbors(wall, paths)
  var colors = List<Int?>.filled(paths.size, none), painted = List.filled(count, 0)
  for path in reverse peeling_order(paths, neighbors, count) {
    var free = List.filled_by(count, color => color)
    for neighbor in neighbors[path] { free.retain(color => colors[neighbor] != color) }

    // Taking the color that's been used least spreads the paints evenly over the wall.
    color = free.min_by(color => painted[color]) else panic("the order leaves a color free")
    colors[path] = color
    painted[color] += paths[path].length
  }

  colors.map(color => color else panic("a planar graph peels away completely"))
}

fn find_neighbors(wall: Wall, paths: [Path]) -> List<Set<Int>> {
  var rims = wall.layout.squares.map(square => List.filled(4 * square.size, 0))
  for index, path in paths {
    for entry in path.entries {
      rims[entry.tile][entry.number] = index
      rims[entry.tile][wall.exit(entry).number] = index
    }
  }

  var neighbors = List.filled(paths.size, Set<Int>())
  for rim in rims {
    for number, path in rim {
      other = rim[(number + 1) % rim.size]
      if other == path { continue }
      _ = neighbors[path].add(other)
      _ = neighbors[other].add(path)
    }
  }

  neighbors
}

// Orders the paths so that each has fewer than `count` neighbors after it. Short ones come as early
// as they can, so that the long ones, which are colored first, get a color each.
fn peeling_order(paths: [Path], neighbors: [Set<Int>], count: ColorCount) -> List<Int> {
  var remaining = neighbors.map(set => Int(set.size))
  var ready = Heap<(Int, Int)>()
  var order = List<Int>()
  for index, path in paths {
    if remaining[index] < count { ready.push((path.length, index), (a, b) => a < b) }
  }

  while ready.pop((a, b) => a < b) is some((_, index)) {
    order.push(index)
    for neighbor in neighbors[index] {
      remaining[neighbor] -= 1
      if remaining[neighbor] == count - 1 {
        ready.push((paths[neighbor].length, neighbor), (a, b) => a < b)
      }
    }
  }

  order
}
