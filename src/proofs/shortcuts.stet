// Why a shortcut is never out of date.
part of shortcuts

// Each pipe after the first has an owner among these pipes. So the owners lead from any of them to
// every shortcut that has it.
spec fn is_held_together(owners: Map<Opening, Opening>, start: Opening, pipes: [Opening]) -> Bool {
  pipes.has(start) and every pipe in pipes {
    pipe == start or (owners.get(pipe) is some(owner) and pipes.has(owner))
  }
}

// No shortcut starts with the pipe, or has taken it in.
spec fn Shortcuts.is_free(self, pipe: Opening) -> Bool {
  not @by_start.has(pipe) and not @owners.has(pipe)
}

spec fn has_all<V>(larger: Map<Opening, V>, smaller: Map<Opening, V>) -> Bool {
  every key, value in smaller { larger.get(key) is some(kept) and identical(kept, value) }
}

proof fn misses_free_tile(
  shortcuts: Shortcuts,
  wall: Wall,
  tile: Int,
  start: Opening,
  shortcut: Shortcut,
) {
  require 0 <= tile < wall.layout.squares.size
  require every number in 0..4 * wall.layout.squares[tile].size {
    shortcuts.is_free(Opening { tile, number })
  }

  require shortcuts.by_start.has(start) and shortcut.is_true_of(wall, start)
  require is_held_together(shortcuts.owners, start, shortcut.pipes)
  claim shortcut.keeps_out_of(tile)
}

proof fn joins_up(
  wall: Wall,
  start: Opening,
  first: Shortcut,
  middle: Opening,
  second: Shortcut,
  joined: Shortcut,
) {
  require first.is_true_of(wall, start)
    and first.step.next == middle
    and second.is_true_of(wall, middle)
  require joined.pipes == first.pipes + second.pipes and joined.step.next == second.step.next
  require joined.step.length == first.step.length + second.step.length
  claim joined.is_true_of(wall, start)

  // The walk is taken in two stages.
  walks_add(wall, start, first.pipes.size, second.pipes.size)
  prove every i in first.pipes.size..joined.pipes.size {
    reached(wall, start, i) == joined.pipes[i]
  }
}

// A walk that has kept out of a tile can go on by a shortcut that does too.
pub proof fn extends_walk(
  wall: Wall,
  tile: Int,
  start: Opening,
  steps: Int,
  entry: Opening,
  shortcut: Shortcut,
) {
  require steps >= 0 and avoids(wall, tile, start, steps) and reached(wall, start, steps) == entry
  require shortcut.is_true_of(wall, entry) and shortcut.keeps_out_of(tile)

  spec total = steps + shortcut.pipes.size
  claim avoids(wall, tile, start, total) and reached(wall, start, total) == shortcut.step.next
  claim distance(wall, start, total) == distance(wall, start, steps) + shortcut.step.length

  prove every step in steps..total { reached(wall, start, step) == shortcut.pipes[step - steps] }
}

proof fn shortcut_is_kept(a: Wall, b: Wall, tile: Int, start: Opening, shortcut: Shortcut) {
  require are_same_outside(a, b, tile)
    and shortcut.is_true_of(a, start)
    and shortcut.keeps_out_of(tile)
  claim shortcut.is_true_of(b, start)

  // A walk that keeps out of the tile is the same on both walls.
  walk_is_kept(a, b, tile, start, shortcut.pipes.size)
}

pub proof fn shortcuts_are_kept(a: Wall, b: Wall, tile: Int, shortcuts: Shortcuts) {
  require are_same_outside(a, b, tile) and shortcuts.are_true_of(a) and shortcuts.keep_out_of(tile)
  claim shortcuts.are_true_of(b)

  prove every start, shortcut in shortcuts.by_start { shortcut.is_true_of(b, start) } by {
    shortcut_is_kept(a, b, tile, start, shortcut)
  }
}
