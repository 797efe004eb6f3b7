// Decides whether to change one tile. A change can only make or break loops that pass through that
// tile, so counting those before and after says what it does to the count on the whole wall.
part proofs/change

import ./loops {
  Steps, are_same_outside, avoids, closes, count_through, distance, is_lowest, laps_repeat,
  leads_to, only_loops_through_change, reached, undersized_count, walk_is_kept, walks_add,
}
import ./pattern { Catalog, Pattern, units_per_cell }
import ./seams { Opening, bend_length, exists, partner_of, partners_are_mutual }
import ./shortcuts { Shortcuts, extends_walk, shortcuts_are_kept }
import ./wall { Wall, pipes_have_two_ends }

// A loop is undersized if it's shorter than this many cells.
pub type MinLoop = Int where it >= 0

pub fn is_short(length: Int, min_loop: MinLoop) -> Bool {
  claim if length >= 0 { result == (length < min_loop * units_per_cell) }

  length / units_per_cell < min_loop
}

// The way that a path goes through the rest of the wall, until it comes back to the tile.
data Detour { returns_at: Int, length: Int }

// All that matters about the rest of the wall. It has a detour for each of the tile's openings,
// or none where the path runs off the wall or is already too long to be an undersized loop.
// `wall` is only there for the claims, and isn't stored.
type Surroundings { detours: List<Detour?>, min_loop: MinLoop, tile: Size, wall: ProofOnly<Wall> }
  claim @tile < @wall.layout.squares.size and @detours.size == 4 * @wall.layout.squares[@tile].size
  claim every number, detour in @detours {
    is_detour(@wall, @min_loop, Opening { tile: @tile, number }, detour)
  }

fn surroundings_of(
  wall: Wall,
  tile: Size,
  min_loop: MinLoop,
  edit shortcuts: Shortcuts,
) -> Surroundings {
  proved require shortcuts.are_true_of(wall)
  claim identical(result.wall, wall) and result.tile == tile and result.min_loop == min_loop
  claim shortcuts.are_true_of(wall) and shortcuts.keep_out_of(tile)

  shortcuts.cut_at(wall, tile)
  var detours = List<Detour?>()
  for number in 0..4 * wall.layout.squares[tile].size {
    invariant detours.size == number and every done, detour in detours {
      is_detour(wall, min_loop, Opening { tile, number: done }, detour)
    }

    detours.push(detour_from(wall, Opening { tile, number }, min_loop, edit shortcuts))
  }

  Surroundings { detours, min_loop, tile, wall: proof_only(wall) }
}

fn detour_from(wall: Wall, exit: Opening, min_loop: MinLoop, edit shortcuts: Shortcuts) -> Detour? {
  proved require shortcuts.are_true_of(wall) and shortcuts.keep_out_of(exit.tile)
  claim is_detour(wall, min_loop, exit, result)
  claim shortcuts.are_true_of(wall) and shortcuts.keep_out_of(exit.tile)

  bend = seams.bend_from(wall.layout, exit)
  first = try seams.opening_after(wall.layout, bend)
  var entry = first, length = bend.length()
  spec var steps = Steps { count: 0 }
  while entry.tile != exit.tile {
    // A walk along every pipe would be here too, and wouldn't yet have been back to the tile.
    invariant steps.count >= 0 and avoids(wall, exit.tile, first, steps.count)
    invariant reached(wall, first, steps.count) == entry
      and bend_length(wall.layout, exit) + distance(wall, first, steps.count) == length

    taken = shortcuts.advance(wall, entry, exit.tile, length)
    proof extends_walk(wall, exit.tile, first, steps.count, entry, taken)
    length += taken.step.length
    spec steps = Steps { count: steps.count + taken.pipes.size }
    if not is_short(length, min_loop) { return none }
    entry = try taken.step.next
  }

  Detour { returns_at: entry.number, length }
}

// How many undersized loops would pass through the tile if it had this pattern.
spec fn Surroundings.count_with(self, pattern: Frozen<Pattern>) -> Int {
  count_through(@wall.with_pattern(@tile, pattern), @min_loop, @tile, @detours.size)
}

// Returns the undersized loops that would pass through the tile if it had this pattern. Each is the
// list of openings by which it enters the tile.
fn Surroundings.undersized_loops(self, pattern: Frozen<Pattern>) -> List<List<Int>> {
  proved require @wall.fits(@tile, pattern)
  claim result.size == @count_with(pattern)

  var found = List<List<Int>>()
  for start in 0..@detours.size {
    if @undersized_loop_from(pattern, start) is some(entries) { found.push(entries) }
  }

  found
}

// A loop is only found from its lowest opening, so that it's counted once.
fn Surroundings.undersized_loop_from(self, pattern: Frozen<Pattern>, start: Int) -> List<Int>? {
  proved require @wall.fits(@tile, pattern) and 0 <= start < @detours.size
  spec changed = @wall.with_pattern(@tile, pattern)
  spec first = Opening { tile: @tile, number: start }
  claim (result is not none) == is_lowest(changed, @min_loop, first)

  var entries = List<Int>(), entry = start, length = 0
  loop {
    // A walk along every pipe would be here too, with the same length.
    invariant length >= 0 and is_on_way(changed, first, entry, length)

    exit = pattern.wiring.partners[entry]
    prove changed.far_end(Opening { tile: @tile, number: entry })
      == Opening { tile: @tile, number: exit }
    prove changed.span(Opening { tile: @tile, number: entry }) == pattern.lengths[entry]
    proof detour_is_kept(
      @wall,
      changed,
      @min_loop,
      Opening { tile: @tile, number: exit },
      @detours[exit],
    )
    proof next_pass(changed, @min_loop, first, entry, length, @detours[exit])
    if min(entry, exit) < start { return none }

    detour = try @detours[exit]
    length += pattern.lengths[entry] + detour.length
    if not is_short(length, @min_loop) { return none }

    entries.push(entry)
    entry = detour.returns_at
    if entry == start { return entries }
  }
}

pub type Kind = turn | rewiring

// `absorbed` is how many fewer undersized loops there are afterward.
pub data Change { kind: Kind, pattern: Frozen<Pattern>, absorbed: Int }

// Returns the calmest of the candidates that leave fewer undersized loops than `current` does.
fn Surroundings.choose(
  self,
  current: Frozen<Pattern>,
  candidates: [(Kind, Frozen<Pattern>)],
) -> Change? {
  proved require @wall.fits(@tile, current)
    and every candidate in candidates { @wall.fits(@tile, candidate.1) }
  claim if result is some(change) {
    change.absorbed >= 1
      and @wall.fits(@tile, change.pattern)
      and @count_with(change.pattern) + change.absorbed == @count_with(current)
  }

  // No candidate that would help is passed over.
  claim if result is none {
    every i in 0..candidates.size { @count_with(candidates[i].1) >= @count_with(current) }
  }

  before = @undersized_loops(current).size
  var best: Change? = none
  for (kind, pattern) in candidates {
    absorbed = before - @undersized_loops(pattern).size
    if absorbed < 1 { continue }
    if best is some(chosen) and chosen.pattern.strain <= pattern.strain { continue }
    best = Change { kind, pattern, absorbed }
  }

  best
}

// Returns a turn or a rewiring of the tile that leaves fewer undersized loops, if there is one.
pub fn propose(
  wall: Wall,
  tile: Int,
  min_loop: MinLoop,
  edit catalog: Catalog,
  edit shortcuts: Shortcuts,
) -> Change? {
  require 0 <= tile < wall.patterns.size
  proved require shortcuts.are_true_of(wall)
  claim if result is some(change) {
    change.absorbed >= 1
      and undersized_count(wall.with_pattern(tile, change.pattern), min_loop)
        == undersized_count(wall, min_loop) - change.absorbed
  }

  // The shortcuts are still true, whether or not the change is made.
  claim shortcuts.are_true_of(wall)
  claim if result is some(change) {
    shortcuts.are_true_of(wall.with_pattern(tile, change.pattern))
  }

  current = wall.patterns[tile]
  surroundings = surroundings_of(wall, tile, min_loop, edit shortcuts)
  on_loops = surroundings.undersized_loops(current).flat_map(entries => entries)
  turns = catalog.turns(current.wiring).map(pattern => (Kind.turn, pattern))
  rewirings = catalog.rewirings(current.wiring, on_loops).map(pattern => (Kind.rewiring, pattern))
  chosen = try surroundings.choose(current, turns + rewirings)

  proof same_but_for_tile(wall, tile, chosen.pattern)
  proof only_loops_through_change(wall, wall.with_pattern(tile, chosen.pattern), min_loop, tile)
  proof shortcuts_are_kept(wall, wall.with_pattern(tile, chosen.pattern), tile, shortcuts)
  prove identical(wall.with_pattern(tile, current), wall)
  chosen
}
