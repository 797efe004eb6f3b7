import ./samples

test "two paths that only pass each other in the margin are neighbors" {
  // Each tile's path bends through the middle cell.
  wall = samples.drawn(["/..", "...", "../"])
  traced = paths.trace(wall)
  [first, second] = [Opening { tile: 0, number: 1 }, Opening { tile: 1, number: 0 }].map(
    entry => traced.find_where(
      path => path.entries.any(each => each == entry or wall.exit(each) == entry)
    ) else panic("every opening is on a path")
  ) else panic("there are two")

  expect first != second and find_neighbors(wall, traced)[first].has(second)
}
