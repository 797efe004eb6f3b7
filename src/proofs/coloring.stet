// What's known while only some of the paths have a color.
part of coloring

// Each color that's been given is in range, and none of that path's neighbors has it.
spec fn has_no_clash(colors: [Int?], neighbors: [Set<Int>], count: Int) -> Bool {
  neighbors.size == colors.size and every a in 0..colors.size {
    if colors[a] is some(color) {
      0 <= color < count and every b in 0..colors.size {
        if neighbors[a].has(b) { colors[b] != color }
      }
    }
  }
}
