// Says, without following any path, that no change to one of a loop's tiles can help. That's so for
// nearly every tile of a design that's closed in, once it's down to its last few loops.
//
// If all of a tile's pipes are on one undersized loop, a change has no other path to join it to. So
// it only helps if each loop that it leaves is long enough, and their lengths have a limit. This
// reasoning isn't proved. hopeless.tests compares it with trying the changes.
import ./change { MinLoop, is_short }
import ./paths { Path }
import ./pattern { Catalog, Pattern }

// How many of each tile's pipes are on the path.
pub fn passes_by_tile(path: Path) -> Map<Int, Int> {
  var passes = Map<Int, Int>()
  for entry in path.entries { passes.increment(entry.tile) }
  passes
}

// `passes` of the tile's pipes are on an undersized loop that's `loop_length` long.
pub fn is_hopeless(
  current: Pattern,
  passes: Int,
  loop_length: Int,
  min_loop: MinLoop,
  edit catalog: Catalog,
) -> Bool {
  has_other_path = passes < current.pipe_count()
  if has_other_path { return false }

  length_outside = loop_length - current.length()
  rewirings_fall_short(current, length_outside, min_loop)
    and turns_fall_short(current, length_outside, min_loop, edit catalog)
}

// Pipes don't cross, so a rewiring always cuts the loop in two. The two loops share what's outside
// the tile and its new pipes, so the shorter one has at most half of that.
fn rewirings_fall_short(current: Pattern, length_outside: Int, min_loop: MinLoop) -> Bool {
  most_for_both = length_outside + pattern.max_length(current.wiring.size)
  most_for_shorter = most_for_both / 2
  is_short(most_for_shorter, min_loop)
}

// A turn may keep the loop whole, and its pipes are shaped afresh, so each one is measured.
fn turns_fall_short(
  current: Pattern,
  length_outside: Int,
  min_loop: MinLoop,
  edit catalog: Catalog,
) -> Bool {
  catalog.turns(current.wiring).all(turned => is_short(length_outside + turned.length(), min_loop))
}
