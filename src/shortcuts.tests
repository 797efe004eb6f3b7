import random
import ./pattern { Catalog }
import ./samples { Sample }

// Follows a pipe out of its tile until it's back there, or off the wall.
fn walk(wall: Wall, entry: Opening, step_from: fn(Opening) -> Step) -> Step {
  var whole = wall.step(entry)
  while whole.next is some(next) and next.tile != entry.tile {
    step = step_from(next)
    whole = Step { length: whole.length + step.length, next: step.next }
  }

  whole
}

test "leaps go where the pipes do, however the tiles change" (sample: Sample, is_framed: Bool) {
  var catalog = Catalog.new(), rng = random.new(sample.seed), shortcuts = Shortcuts.new(0)
  var wall = if is_framed { sample.framed_wall(edit catalog) } else { sample.wall(edit catalog) }
  for _ in 0..min(wall.patterns.size, 60) {
    tile = rng.below(wall.patterns.size)
    current = wall.patterns[tile].wiring
    shortcuts.cut_at(wall, tile)
    for number in 0..current.partners.size {
      entry = Opening { tile, number }
      expect walk(wall, entry, next => shortcuts.leap(wall, next, tile).step)
        == walk(wall, entry, next => wall.step(next))
    }

    changes = catalog.rewirings(current, [rng.below(current.partners.size)])
    if rng.choice(changes) is some(changed) { wall.replace(tile, changed) }
  }
}

test "cutting at every tile leaves nothing behind" (sample: Sample) {
  var catalog = Catalog.new(), shortcuts = Shortcuts.new(0)
  wall = sample.framed_wall(edit catalog)
  for tile in 0..wall.patterns.size {
    shortcuts.cut_at(wall, tile)
    _ = walk(wall, Opening { tile, number: 0 }, next => shortcuts.leap(wall, next, tile).step)
  }

  for tile in 0..wall.patterns.size { shortcuts.cut_at(wall, tile) }
  expect shortcuts.by_start.is_empty() and shortcuts.owners.is_empty()
}

test "a path of thousands of pipes takes a few leaps from any tile" {
  // Two rows of the smallest tiles, in which a path snakes from one end of the wall to the other.
  wall = samples.drawn([`/\`.repeat(2500), `/\`.repeat(2500)])
  var shortcuts = Shortcuts.new(0), longest = 0, most_leaps = 0
  for tile in 0..wall.patterns.size by 97 {
    shortcuts.cut_at(wall, tile)
    for number in 0..4 {
      var leaps = 0
      whole = walk(wall, Opening { tile, number }, next => {
        leaps += 1
        shortcuts.leap(wall, next, tile).step
      })

      longest = max(longest, whole.length)
      most_leaps = max(most_leaps, leaps)
    }
  }

  expect longest > 5000 * pattern.units_per_cell and most_leaps < 30
}
