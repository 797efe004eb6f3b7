// Changes one tile after another, until no single change would remove another undersized loop.
import random { Rng }
import ./change { MinLoop }
import ./loops { tracing_counts, undersized_count }
import ./paths { Path }
import ./pattern { Catalog, Pattern }
import ./shortcuts { Shortcuts }
import ./wall { Wall }

// `found` and `left` count the undersized loops before and after.
pub data Tally { found: Int, left: Int, turns: Int = 0, rewirings: Int = 0 }

pub fn absorb(edit wall: Wall, min_loop: MinLoop, edit catalog: Catalog, edit rng: Rng) -> Tally {
  // A tile is only changed if that leaves fewer undersized loops on the whole wall.
  claim before Wall.replace(current, tile, pattern) {
    undersized_count(current.with_pattern(tile, pattern), min_loop)
      < undersized_count(current, min_loop)
  }

  // The tally is true, and the tiles stay where they are.
  claim result.found == undersized_count(old wall, min_loop)
  claim result.left == undersized_count(wall, min_loop)
  claim result.turns + result.rewirings <= result.found - result.left
  claim if result.left == result.found { identical(wall, old wall) }
  claim identical(wall.layout, old wall.layout)

  // Each change is counted once, as the kind that it was proposed as.
  claim result.turns + result.rewirings == Wall.replace.calls.size
  claim result.turns == change.propose.calls.count(
    call => call.result is some(some(accepted)) and accepted.kind == :turn
  )

  var shortcuts = Shortcuts.for_walks_up_to(min_loop)
  var loops = undersized_loops(wall, min_loop)
  var tally = Tally { found: loops.size, left: loops.size }
  loop {
    var changed = Set<Int>()
    rng.shuffle(edit loops)
    for path in loops {
      // If one of its tiles has changed, this loop may be gone. If it isn't, the next round has it.
      if path.entries.any(entry => changed.has(entry.tile)) { continue }

      passes = passes_by_tile(path)
      for tile in tiles_to_try(wall, passes.keys(), edit rng) {
        if is_hopeless(wall.patterns[tile], passes[tile], path.length, min_loop, edit catalog) {
          continue
        }

        accepted = change.propose(wall, tile, min_loop, edit catalog, edit shortcuts) else continue
        wall.replace(tile, accepted.pattern)
        _ = changed.add(tile)
        tally.left -= accepted.absorbed
        match accepted.kind {
          :turn => tally.turns += 1
          :rewiring => tally.rewirings += 1
        }

        break
      }
    }

    if changed.is_empty() { return tally }

    loops = undersized_loops(wall, min_loop)
    if loops.size != tally.left {
      panic("the changes didn't absorb the loops that they counted")
    }
  }
}

fn undersized_loops(wall: Wall, min_loop: MinLoop) -> List<Path> {
  claim result.size == undersized_count(wall, min_loop)

  var loops = paths.trace(wall)
  proof tracing_counts(wall, min_loop, loops)
  loops.retain(path => path.is_loop and change.is_short(path.length, min_loop))
  loops
}

// How many of each tile's pipes are on the path.
fn passes_by_tile(path: Path) -> Map<Int, Int> {
  var passes = Map<Int, Int>()
  for entry in path.entries { passes.increment(entry.tile) }
  passes
}

// Small tiles come first, so that the wide arcs of large ones are disturbed as little as possible.
fn tiles_to_try(wall: Wall, take tiles: List<Int>, edit rng: Rng) -> List<Int> {
  rng.shuffle(edit tiles)
  tiles.sorted_by(tile => wall.layout.squares[tile].size)
}

// Says, without following any path, that no change to a tile can help, given that `passes` of its
// pipes are on an undersized loop of this length. That's so for nearly every tile of a design
// that's closed in, once it's down to its last few loops.
fn is_hopeless(
  current: Pattern,
  passes: Int,
  length: Int,
  min_loop: MinLoop,
  edit catalog: Catalog,
) -> Bool {
  // If no other path is in the tile, a change only helps if each loop that it leaves is long
  // enough.
  if passes < 2 * current.wiring.size { return false }
  outside = length - current.length()

  // Pipes don't cross, so a rewiring always cuts the loop in two. A turn may keep it whole, and its
  // pipes are shaped afresh, so it's measured.
  change.is_short((outside + pattern.max_length(current.wiring.size)) / 2, min_loop)
    and catalog.turns(current.wiring)
      .all(turned => change.is_short(outside + turned.length(), min_loop))
}
