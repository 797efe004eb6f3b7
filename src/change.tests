import ./samples { Sample, model_undersized }
import ./wiring

test "a turn absorbs a ring, but only if it's undersized" {
  var catalog = Catalog.new(), shortcuts = Shortcuts.new(0)
  wall = samples.drawn([`/\`, `\/`])  // The ring is 3.14 cells long.
  change = propose(wall, 0, 4, edit catalog, edit shortcuts) else panic("the ring is undersized")
  expect change.kind == :turn and change.absorbed == 1
  expect propose(wall, 0, 3, edit catalog, edit shortcuts) is none
}

test "joining two rings absorbs both, unless the joined loop is undersized too" {
  var catalog = Catalog.new(), shortcuts = Shortcuts.new(0)
  wall = samples.drawn([`/\\`, `\/\`, `\\/`])
  expect propose(wall, 4, 6, edit catalog, edit shortcuts)?.absorbed == 2
  expect propose(wall, 4, 7, edit catalog, edit shortcuts)?.absorbed == 1
}

test "a change that leaves the count as it was, or raises it, is refused" {
  var catalog = Catalog.new(), shortcuts = Shortcuts.new(0)
  dumbbell = samples.drawn([`/\\`, `\\\`, `\\/`])  // Turning the middle would cut it in two.
  expect propose(dumbbell, 4, each(0, 4, 7, Int.max_value()), edit catalog, edit shortcuts) is none
}

test "each proposal lowers the whole wall's count by what it says" (sample: Sample, min_loop: u8) {
  var catalog = Catalog.new(), shortcuts = Shortcuts.new(0)
  var wall = sample.wall(edit catalog)
  var count = model_undersized(wall, min_loop)
  for tile in 0..wall.patterns.size {
    change = propose(wall, tile, min_loop, edit catalog, edit shortcuts) else continue
    wall.replace(tile, change.pattern)
    after = model_undersized(wall, min_loop)
    expect after < count and after == count - change.absorbed
    count = after
  }
}

test "a change is called a turn if it turns the tile, and a rewiring if it swaps two ends" (
  sample: Sample,
  min_loop: u8,
) {
  var catalog = Catalog.new(), shortcuts = Shortcuts.new(0)
  wall = sample.wall(edit catalog)
  for tile, pattern in wall.patterns {
    change = propose(wall, tile, min_loop, edit catalog, edit shortcuts) else continue
    (before, after) = (pattern.wiring, change.pattern.wiring)

    // A change that's both, as any to the smallest tile is, counts as a turn.
    if [1, 2, 3].any(quarters => before.turned(quarters * before.size) == after) {
      expect change.kind == :turn
    } else {
      openings = List.filled_by(before.partners.size, number => number)
      expect change.kind == :rewiring
      expect openings.count(opening => before.partners[opening] != after.partners[opening]) == 4
    }
  }
}

// Tries every turn, and every swap of ends between any two pipes, and counts the whole wall for
// each.
fn least_strain_that_helps(wall: Wall, tile: Int, min_loop: Int, edit catalog: Catalog) -> F64? {
  current = wall.patterns[tile].wiring
  everywhere = List.filled_by(current.partners.size, number => number)
  before = model_undersized(wall, min_loop)
  var changed = copy wall, strains = List<F64>()
  for pattern in catalog.turns(current) + catalog.rewirings(current, everywhere) {
    changed.replace(tile, pattern)
    if model_undersized(changed, min_loop) < before { strains.push(pattern.strain) }
  }

  strains.min_by(strain => strain)
}

test "if any change to a tile would help, the gentlest one is proposed" (
  sample: Sample,
  min_loop: u8,
) {
  var catalog = Catalog.new(), shortcuts = Shortcuts.new(0)
  wall = sample.wall(edit catalog)
  for size in wiring.tile_sizes {
    tile = wall.layout.squares.find_last_where(square => square.size == size) else continue
    proposed = propose(wall, tile, min_loop, edit catalog, edit shortcuts)?.pattern.strain
    expect proposed == least_strain_that_helps(wall, tile, min_loop, edit catalog)
  }
}

test "shortcuts change no proposal, wherever they begin" (
  sample: Sample,
  threshold: u16,
  min_loop: u16,
) {
  var catalog = Catalog.new(), shortcuts = Shortcuts.new(threshold)
  var unused = Shortcuts.new(none)
  var wall = sample.framed_wall(edit catalog)
  for tile in 0..wall.patterns.size {
    plain = propose(wall, tile, min_loop, edit catalog, edit unused)
    quick = propose(wall, tile, min_loop, edit catalog, edit shortcuts)
    expect quick?.pattern.wiring == plain?.pattern.wiring and quick?.absorbed == plain?.absorbed
    if plain is some(change) { wall.replace(tile, change.pattern) }
  }
}
