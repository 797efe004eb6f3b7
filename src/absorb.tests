import ./samples { Sample, model_undersized }

test "a field of rings is absorbed by turning tiles" {
  var catalog = Catalog.new(), rng = random.new(each(0..5))
  var wall = samples.drawn([`/\/\`, `\/\/`, `/\/\`, `\/\/`])
  tally = absorb(edit wall, 100, edit catalog, edit rng)
  expect tally == Tally { found: 5, left: 0, turns: 5, rewirings: 0 }
}

test "a loop through bends is counted with their length, and absorbed by changing a tile" {
  // The tile makes two rings of 3.14 cells, or if it's turned, one loop of 6.28.
  (min_loop, found, left) = each((3, 0, 0), (4, 2, 0), (6, 2, 0), (7, 2, 1))
  var catalog = Catalog.new(), rng = random.new(0)
  var wall = samples.drawn(["...", "./.", "..."])
  tally = absorb(edit wall, min_loop, edit catalog, edit rng)
  expect tally == Tally { found, left, turns: min(found, 1) }
}

test "the tally is true, and no change that would help is left" (sample: Sample, min_loop: u8) {
  var catalog = Catalog.new(), rng = random.new(sample.seed)
  var wall = sample.wall(edit catalog)
  before = model_undersized(wall, min_loop)
  tally = absorb(edit wall, min_loop, edit catalog, edit rng)

  expect tally.found == before and tally.left == model_undersized(wall, min_loop)
  expect tally.turns + tally.rewirings <= tally.found - tally.left
  var shortcuts = Shortcuts.new(0)
  for tile in 0..wall.patterns.size {
    expect change.propose(wall, tile, min_loop, edit catalog, edit shortcuts) is none
  }
}

test "with a minimum of 0, nothing changes" (sample: Sample) {
  var catalog = Catalog.new(), rng = random.new(sample.seed)
  var wall = sample.wall(edit catalog)
  before = wall.patterns.map(pattern => pattern.wiring)
  expect absorb(edit wall, 0, edit catalog, edit rng) == Tally { found: 0, left: 0 }
  expect wall.patterns.map(pattern => pattern.wiring) == before
}

test "each of a path's tiles is tried once, the smallest first" (sample: Sample) {
  var catalog = Catalog.new(), rng = random.new(sample.seed)
  wall = sample.wall(edit catalog)
  for path in paths.trace(wall) {
    tiles = tiles_to_try(wall, passes_by_tile(path).keys(), edit rng)
    expect tiles.sorted() == Set.of(path.entries.map(entry => entry.tile)).keys().sorted()
    expect tiles.map(tile => Int(wall.layout.squares[tile].size)).is_sorted()
  }
}
