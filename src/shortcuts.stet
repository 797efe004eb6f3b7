// Remembers stretches of path that have been walked, so that a long path can be followed again in a
// few leaps. A design that's closed in soon has one path through most of its tiles, and every loop
// that's joined to it needs to know where it leads.
//
// Each pipe has a rank, as good as random. A shortcut starts with one pipe, and takes in those that
// follow for as long as they rank lower, along with their own shortcuts. So shortcuts nest as in a
// balanced tree, and only a few have to be forgotten when a tile changes.
part proofs/shortcuts

import ./loops { are_same_outside, avoids, distance, reached, walk_is_kept, walks_add }
import ./pattern { units_per_cell }
import ./seams { Opening, exists }
import ./wall { Step, Wall }

// Several steps in one. A pipe is named by the opening that it's entered at, so each direction has
// its own shortcuts. `pipes` is only there for the claims, and isn't stored.
pub data Shortcut { step: Step, pipes: ProofOnly<List<Opening>> }

pub type Shortcuts {
  // A walk starts to leap once it's this long, in the units of pattern.stet. With none, it never
  // does.
  threshold: Int?,
  by_start: Map<Opening, Shortcut>,
  // For each pipe that's been taken in, the start of the shortcut that took it.
  owners: Map<Opening, Opening>,
}
  claim every start, shortcut in @by_start { is_held_together(@owners, start, shortcut.pipes) }

// Walking along each of its pipes in turn gives the same length, and ends in the same place.
pub spec fn Shortcut.is_true_of(self, wall: Wall, start: Opening) -> Bool {
  opaque
  @pipes.size > 0
    and reached(wall, start, @pipes.size) == @step.next
    and distance(wall, start, @pipes.size) == @step.length
    and every i in 0..@pipes.size {
      reached(wall, start, i) == @pipes[i] and exists(wall.layout, @pipes[i])
    }
}

pub spec fn Shortcuts.are_true_of(self, wall: Wall) -> Bool {
  every start, shortcut in @by_start { shortcut.is_true_of(wall, start) }
}

pub spec fn Shortcuts.keep_out_of(self, tile: Int) -> Bool {
  every _, shortcut in @by_start { shortcut.keeps_out_of(tile) }
}

pub spec fn Shortcut.keeps_out_of(self, tile: Int) -> Bool {
  every pipe in @pipes { pipe.tile != tile }
}

pub fn Shortcuts.new(threshold: Int?) -> Shortcuts {
  Shortcuts { threshold, by_start: Map(), owners: Map() }
}

// Remembering a walk costs several times as much as taking it. By measurement, that only pays if
// walks may go on for thousands of cells, and then only for those that have gone some way.
pub fn Shortcuts.for_walks_up_to(cells: Int) -> Shortcuts {
  Shortcuts.new(if cells > 2000 { 100 * units_per_cell } else { none })
}

// Forgets every shortcut that goes through the tile. The rest stay true if the tile changes.
pub fn Shortcuts.cut_at(edit self, wall: Wall, tile: Int) {
  proved require @are_true_of(wall)
  claim @are_true_of(wall) and @keep_out_of(tile)

  for number in 0..4 * wall.layout.squares[tile].size {
    invariant every done in 0..number { @is_free(Opening { tile, number: done }) }

    @free(wall, Opening { tile, number })
  }

  prove every start, shortcut in @by_start { shortcut.keeps_out_of(tile) } by {
    misses_free_tile(self, wall, tile, start, shortcut)
  }
}

// Continues a walk that's `walked` long, by one pipe or, once that pays, by a leap.
pub fn Shortcuts.advance(
  edit self,
  wall: Wall,
  entry: Opening,
  tile: Int,
  walked: Int,
) -> Shortcut {
  proved require @are_true_of(wall) and @keep_out_of(tile) and entry.tile != tile
  claim @are_true_of(wall) and @keep_out_of(tile)
  claim result.is_true_of(wall, entry) and result.keeps_out_of(tile)

  if @threshold is some(threshold) and walked >= threshold {
    @leap(wall, entry, tile)
  } else {
    one_pipe(wall, entry)
  }
}

// Follows the pipe at `entry`, and any number after it, but none in `tile`, which has been cut at.
fn Shortcuts.leap(edit self, wall: Wall, entry: Opening, tile: Int) -> Shortcut {
  proved require @are_true_of(wall) and @keep_out_of(tile) and entry.tile != tile
  claim @are_true_of(wall) and @keep_out_of(tile)
  claim result.is_true_of(wall, entry) and result.keeps_out_of(tile)
  claim is_held_together(@owners, entry, result.pipes) and has_all(@owners, old @owners)

  var shortcut = @known_from(wall, entry)
  if @owners.has(entry) { return shortcut }

  while shortcut.step.next is some(next) and next.tile != tile and rank(next) < rank(entry) {
    invariant @are_true_of(wall) and @keep_out_of(tile)
    invariant shortcut.is_true_of(wall, entry) and shortcut.keeps_out_of(tile)
    invariant is_held_together(@owners, entry, shortcut.pipes) and has_all(@owners, old @owners)

    further = @leap(wall, next, tile)
    if @owners.has(next) { panic("only one pipe leads to another") }
    joined = shortcut.then(further)
    proof joins_up(wall, entry, shortcut, next, further, joined)
    @owners[next] = entry
    @by_start[entry] = joined
    shortcut = joined
  }

  shortcut
}

// The shortcut that's just the pipe at `entry`.
fn one_pipe(wall: Wall, entry: Opening) -> Shortcut {
  claim result.is_true_of(wall, entry) and result.pipes == [entry]

  Shortcut { step: wall.step(entry), pipes: proof_only([entry]) }
}

fn Shortcut.then(self, further: Shortcut) -> Shortcut {
  Shortcut {
    step: Step { length: @step.length + further.step.length, next: further.step.next },
    pipes: proof_only(@pipes + further.pipes),
  }
}

fn Shortcuts.known_from(self, wall: Wall, entry: Opening) -> Shortcut {
  @by_start.get(entry) else one_pipe(wall, entry)
}

// Takes apart each shortcut that has this pipe, from the outermost in. Their other parts are kept.
fn Shortcuts.free(edit self, wall: Wall, entry: Opening) {
  claim @is_free(entry)
  claim has_all(old @by_start, @by_start) and has_all(old @owners, @owners)

  if @owners.get(entry) is some(owner) {
    @free(wall, owner)
    _ = @owners.swap_remove(entry)  // That did this too, but the proof doesn't have to know it.
  }

  if @by_start.swap_remove(entry) is none { return }

  var next = wall.step(entry).next
  while next is some(part) and @owners.get(part) == entry {
    invariant @is_free(entry)
    invariant has_all(old @by_start, @by_start) and has_all(old @owners, @owners)

    _ = @owners.swap_remove(part)
    next = @known_from(wall, part).step.next
  }
}

fn rank(entry: Opening) -> u64 {
  golden_ratio: u64 = 0x9e3779b97f4a7c15
  mixed = (u64.wrap(entry.tile) *% 32 +% u64.wrap(entry.number)) *% golden_ratio
  (mixed ^ (mixed >> 32)) *% golden_ratio
}
