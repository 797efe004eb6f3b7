test "the smallest tile has two arcs, and a quarter turn moves them to the other corners" {
  tile = corner_fans(1, 1)
  expect tile.partners == [3, 2, 1, 0]
  expect tile.turned(1).partners == [1, 0, 3, 2]
}

test "fans nest around the corners" {
  expect corner_fans(2, 1).partners == [7, 2, 1, 4, 3, 6, 5, 0]
  expect corner_fans(2, 0).partners == [3, 2, 1, 0, 7, 6, 5, 4]
}

test "a quarter turn swaps the large fans with the small ones" {
  size = each(tile_sizes)
  count = each(0..=size)
  expect corner_fans(size, count).turned(size) == corner_fans(size, size - count)
}

test "turning goes clockwise" {
  expect corner_fans(2, 0).turned(1).partners == [5, 4, 3, 2, 1, 0, 7, 6]
}

test "rejoining swaps the ends of two pipes, unless they'd cross" {
  tile = corner_fans(2, 0)
  expect tile.rejoined(0, 1)?.partners == [1, 0, 3, 2, 7, 6, 5, 4]
  expect tile.rejoined(0, 2) is none  // The new pipes would cross each other.
  expect tile.rejoined(1, 6) is none  // Two pipes are in the way.
  expect tile.rejoined(0, 3) is none and tile.rejoined(0, 0) is none
}

test "rejoining reaches all 14 ways to wire eight openings" {
  var found: List<Wiring> = [corner_fans(2, 0)], next = 0
  while next < found.size {
    for a in 0..8 {
      for b in 0..8 {
        if found[next].rejoined(a, b) is some(wiring) { _ = found.push_unique(wiring) }
      }
    }

    next += 1
  }

  expect found.size == 14
}
