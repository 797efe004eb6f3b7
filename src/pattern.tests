import random
import ./samples
import ./wiring { corner_fans, tile_sizes }

test "every size can start as any of its corner fans" {
  size = each(tile_sizes)
  var catalog = Catalog.new()
  starters = catalog.starters(size)
  for count in 0..=size {
    expect starters.any(it => it.wiring == corner_fans(size, count))
  }
}

test "pipes are full arcs where there's room, and flatter where there isn't" {
  expect draw(corner_fans(4, 2))?.lengths.first_items(4) == [785, 2356, 2356, 785]
  expect draw_with(corner_fans(4, 4), 1.0) is none
  expect draw(corner_fans(4, 4)) is not none
}

test "a wiring whose pipes have no room is refused" {
  // Two straight pipes would graze a U-turn on either side of them.
  expect draw(corner_fans(2, 0).turned(1)) is none
}

test "a pipe has the same length from either end" {
  var catalog = Catalog.new()
  for pattern in catalog.starters(each(tile_sizes)) {
    for opening, partner in pattern.wiring.partners {
      expect pattern.lengths[opening] == pattern.lengths[partner]
      expect pattern.lengths[opening] == to_units(pattern.curves[opening].length())
    }
  }
}

test "turns leave out those that look the same" {
  var catalog = Catalog.new()
  expect catalog.turns(corner_fans(1, 1)).map(it => it.wiring) == [corner_fans(1, 0)]
  expect catalog.turns(corner_fans(4, 2)).is_empty()
}

test "a lopsided tile can be hung three other ways" {
  var catalog = Catalog.new()
  lopsided = catalog.rewirings(corner_fans(8, 4), [2])[0].wiring
  expect catalog.turns(lopsided).map(it => it.wiring)
    == [lopsided.turned(8), lopsided.turned(16), lopsided.turned(24)]
}

test "a rewiring changes the chosen pipe and one other" {
  var catalog = Catalog.new()
  before = corner_fans(8, 4)
  rewirings = catalog.rewirings(before, [2])
  expect not rewirings.is_empty()
  for pattern in rewirings {
    var changed = List<Int>()
    for opening, partner in pattern.wiring.partners {
      if partner != before.partners[opening] { changed.push(opening) }
    }

    expect changed.size == 4 and changed.has(2)
  }
}

test "arcs that face each other across the middle are neighbors only if they pass close" {
  expect draw(corner_fans(4, 3))?.neighbors.has((2, 5)) == true   // They're 0.66 apart.
  expect draw(corner_fans(4, 2))?.neighbors.has((1, 6)) == false  // They're 2.66 apart.
}

// The coloring relies on this to leave a color free.
test "no two pairs of neighbors cross, so that they form a planar graph" (
  size: TileSize,
  seed: u16,
) {
  var catalog = Catalog.new(), rng = random.new(seed)
  pattern = samples.any_pattern(size, edit catalog, edit rng)
  partners = pattern.wiring.partners
  pipes = pattern.neighbors.map(((a, b)) => [min(a, partners[a]), min(b, partners[b])].sorted())
  for first in pipes {
    for second in pipes { expect not first[0] < second[0] < first[1] < second[1] }
  }
}

test "no pattern could be longer than the most that's given for its size" {
  size = each(wiring.tile_sizes)
  roundness = each(roundnesses)
  for second in 0..4 * size {
    for first in 0..second {
      length = to_units(curve.between(size, first, second, roundness).length())
      expect 2 * size * length <= max_length(size)
    }
  }
}
