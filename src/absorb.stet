// Changes one tile after another, until no single change would remove another undersized loop.
//
// Two savings keep that quick on a design that's closed in, and neither changes the result.
// hopeless.stet passes over tiles where nothing can help, and shortcuts.stet follows long paths.
import random { Rng }
import ./change { Change, MinLoop }
import ./hopeless { is_hopeless, passes_by_tile }
import ./loops { tracing_counts, undersized_count }
import ./paths { Path }
import ./pattern { Catalog }
import ./shortcuts { Shortcuts }
import ./wall { Wall }

// `found` and `left` count the undersized loops before and after.
pub data Tally { found: Int, left: Int, turns: Int = 0, rewirings: Int = 0 }

fn Tally.record(edit self, accepted: Change) {
  @left -= accepted.absorbed
  match accepted.kind {
    :turn => @turns += 1
    :rewiring => @rewirings += 1
  }
}

// How many turns have been proposed during the call that a claim is about.
spec fn turns_proposed() -> Int {
  change.propose.calls.count(call => call.result is some(some(accepted)) and accepted.kind == :turn)
}

pub fn absorb(edit wall: Wall, min_loop: MinLoop, edit catalog: Catalog, edit rng: Rng) -> Tally {
  // A tile is only changed if that leaves fewer undersized loops on the whole wall.
  claim before Wall.replace(current, tile, pattern) {
    undersized_count(current.with_pattern(tile, pattern), min_loop)
      < undersized_count(current, min_loop)
  }

  // The tally is true, and the tiles stay where they are.
  claim result.found == undersized_count(old wall, min_loop)
  claim result.left == undersized_count(wall, min_loop)
  claim result.turns + result.rewirings <= result.found - result.left
  claim if result.left == result.found { identical(wall, old wall) }
  claim identical(wall.layout, old wall.layout)

  // Each change is counted once, as the kind that it was proposed as.
  claim result.turns + result.rewirings == Wall.replace.calls.size
  claim result.turns == turns_proposed()

  var shortcuts = Shortcuts.for_walks_up_to(min_loop)
  var loops = undersized_loops(wall, min_loop)
  var tally = Tally { found: loops.size, left: loops.size }
  loop {
    rng.shuffle(edit loops)
    has_changed =
      run_round(edit wall, loops, min_loop, edit tally, edit catalog, edit shortcuts, edit rng)
    if not has_changed { return tally }

    loops = undersized_loops(wall, min_loop)
    if loops.size != tally.left {
      panic("the changes didn't absorb the loops that they counted")
    }
  }
}

// Makes at most one change for each of the loops. Returns whether it made any.
fn run_round(
  edit wall: Wall,
  loops: [Path],
  min_loop: MinLoop,
  edit tally: Tally,
  edit catalog: Catalog,
  edit shortcuts: Shortcuts,
  edit rng: Rng,
) -> Bool {
  proved require shortcuts.are_true_of(wall)

  var changed = Set<Int>()
  for path in loops {
    // Each turn that's proposed is made and counted before the next loop is tried.
    invariant tally.turns == (old tally).turns + turns_proposed()

    // If one of its tiles has changed, this loop may be gone. If it isn't, the next round has it.
    if path.entries.any(entry => changed.has(entry.tile)) { continue }

    (tile, accepted) =
      find_change(wall, path, min_loop, edit catalog, edit shortcuts, edit rng) else continue
    wall.replace(tile, accepted.pattern)
    tally.record(accepted)
    _ = changed.add(tile)
  }

  not changed.is_empty()
}

// Returns the first of the loop's tiles at which a change would help, and that change.
fn find_change(
  wall: Wall,
  path: Path,
  min_loop: MinLoop,
  edit catalog: Catalog,
  edit shortcuts: Shortcuts,
  edit rng: Rng,
) -> (Int, Change)? {
  proved require shortcuts.are_true_of(wall)
  claim turns_proposed() == Int(result is some((_, accepted)) and accepted.kind == :turn)

  passes = passes_by_tile(path)
  for tile in tiles_to_try(wall, passes.keys(), edit rng) {
    invariant shortcuts.are_true_of(wall)

    if is_hopeless(wall.patterns[tile], passes[tile], path.length, min_loop, edit catalog) {
      continue
    }

    if change.propose(wall, tile, min_loop, edit catalog, edit shortcuts) is some(accepted) {
      return (tile, accepted)
    }
  }

  none
}

fn undersized_loops(wall: Wall, min_loop: MinLoop) -> List<Path> {
  claim result.size == undersized_count(wall, min_loop)

  var loops = paths.trace(wall)
  proof tracing_counts(wall, min_loop, loops)
  loops.retain(path => path.is_loop and change.is_short(path.length, min_loop))
  loops
}

// Small tiles come first, so that the wide arcs of large ones are disturbed as little as possible.
fn tiles_to_try(wall: Wall, take tiles: List<Int>, edit rng: Rng) -> List<Int> {
  rng.shuffle(edit tiles)
  tiles.sorted_by(tile => wall.layout.squares[tile].size)
}
