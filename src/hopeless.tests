import random
import ./absorb
import ./samples { Sample }
import ./shortcuts { Shortcuts }

test "no change would help a tile that's called hopeless, however near its loop is to the minimum" (
  sample: Sample,
) {
  var catalog = Catalog.new(), rng = random.new(sample.seed)
  var wall = sample.framed_wall(edit catalog)
  _ = absorb.absorb(edit wall, 20 * rng.below(50), edit catalog, edit rng)
  var shortcuts = Shortcuts.new(0)
  for path in paths.trace(wall).filter(path => path.is_loop) {
    min_loop = path.length / pattern.units_per_cell + 1 + rng.below(2)
    for tile, passes in passes_by_tile(path) {
      if is_hopeless(wall.patterns[tile], passes, path.length, min_loop, edit catalog) {
        expect change.propose(wall, tile, min_loop, edit catalog, edit shortcuts) is none
      }
    }
  }
}

test "every tile is hopeless once a framed wall is one loop that's far too short" (sample: Sample) {
  var catalog = Catalog.new(), rng = random.new(sample.seed)
  var wall = sample.framed_wall(edit catalog)
  _ = absorb.absorb(edit wall, 1_000_000, edit catalog, edit rng)
  [path] = paths.trace(wall) else return
  for tile, passes in passes_by_tile(path) {
    expect is_hopeless(wall.patterns[tile], passes, path.length, 1_000_000, edit catalog)
  }
}
