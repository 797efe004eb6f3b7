// Chooses a color for each path, so that neighbors never get the same one.
part proofs/coloring

import ./neighbors { are_neighbors, find_neighbors }
import ./paths { Path, is_tracing }
import ./wall { Wall }

// Paths don't cross, so their neighbors form a planar graph, and six colors are always enough.
pub type ColorCount = Int where it >= 6

// Returns a color below `count` for each path.
pub fn choose(wall: Wall, paths: [Path], count: ColorCount) -> List<Int> {
  proved require is_tracing(wall, paths)
  claim result.size == paths.size and every color in result { 0 <= color < count }
  claim every a in 0..paths.size {
    every b in 0..paths.size {
      if a != b and are_neighbors(wall, paths[a], paths[b]) { result[a] != result[b] }
    }
  }

  neighbors = find_neighbors(wall, paths)
  var colors = List<Int?>.filled(paths.size, none), painted = List.filled(count, 0)
  for path in reverse peeling_order(paths, neighbors, count) {
    invariant colors.size == paths.size and has_no_clash(colors, neighbors, count)

    free = free_colors(neighbors[path], colors, count)

    // Taking the color that's been used least spreads the paints evenly over the wall.
    color = free.min_by(color => painted[color]) else panic("the order leaves a color free")
    colors[path] = color
    painted[color] += paths[path].length
  }

  colors.map(color => color else panic("a planar graph peels away completely"))
}

fn free_colors(neighbors: Set<Int>, colors: [Int?], count: ColorCount) -> List<Int> {
  claim every color in result {
    0 <= color < count and every neighbor in 0..colors.size {
      if neighbors.has(neighbor) { colors[neighbor] != color }
    }
  }

  var free = List.filled_by(count, color => color)
  for neighbor in neighbors { free.retain(color => colors[neighbor] != color) }
  free
}

// Orders the paths so that each has fewer than `count` neighbors after it. Short ones come as early
// as they can, so that the long ones, which are colored first, get a color each.
fn peeling_order(paths: [Path], neighbors: [Set<Int>], count: ColorCount) -> List<Int> {
  var remaining = neighbors.map(set => Int(set.size))
  var ready = Heap<(Int, Int)>()
  var order = List<Int>()
  for index, path in paths {
    if remaining[index] < count { ready.push((path.length, index), (a, b) => a < b) }
  }

  while ready.pop((a, b) => a < b) is some((_, index)) {
    order.push(index)
    for neighbor in neighbors[index] {
      remaining[neighbor] -= 1
      if remaining[neighbor] == count - 1 {
        ready.push((paths[neighbor].length, neighbor), (a, b) => a < b)
      }
    }
  }

  order
}
