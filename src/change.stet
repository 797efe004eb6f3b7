// Decides whether to change one tile. A change can only make or break loops that pass through that
// tile, so counting those before and after says what it does to the count on the whole wall.
import ./pattern { Catalog, Pattern, units_per_cell }
import ./seams { Opening }
import ./wall { Wall }

// A loop is undersized if it's shorter than this many cells.
pub type MinLoop = Int where it >= 0

pub fn is_short(length: Int, min_loop: MinLoop) -> Bool {
  claim if length >= 0 { result == (length < min_loop * units_per_cell) }

  length / units_per_cell < min_loop
}

// The way that a path goes through the rest of the wall, until it comes back to the tile.
data Detour { returns_at: Int, length: Int }

// All that matters about the rest of the wall. It has a detour for each of the tile's openings,
// or none where the path runs off the wall or is already too long to be an undersized loop.
data Surroundings { detours: List<Detour?>, min_loop: MinLoop }

fn surroundings_of(wall: Wall, tile: Int, min_loop: MinLoop) -> Surroundings {
  openings = 4 * wall.layout.squares[tile].size
  detours =
    List.filled_by(openings, number => detour_from(wall, Opening { tile, number }, min_loop))
  Surroundings { detours, min_loop }
}

fn detour_from(wall: Wall, exit: Opening, min_loop: MinLoop) -> Detour? {
  var entry = try seams.across(wall.layout, exit), length = 0
  while entry.tile != exit.tile {
    length += wall.length(entry)
    if not is_short(length, min_loop) { return none }
    entry = try wall.next(entry)
  }

  Detour { returns_at: entry.number, length }
}

// Returns the undersized loops that would pass through the tile if it had this pattern. Each is the
// list of openings by which it enters the tile.
fn Surroundings.undersized_loops(self, pattern: Pattern) -> List<List<Int>> {
  var loops = List<List<Int>>()
  for start in 0..@detours.size {
    if @undersized_loop_from(pattern, start) is some(entries) { loops.push(entries) }
  }

  loops
}

// A loop is only found from its lowest opening, so that it's counted once.
fn Surroundings.undersized_loop_from(self, pattern: Pattern, start: Int) -> List<Int>? {
  var entries = List<Int>(), entry = start, length = 0
  loop {
    exit = pattern.wiring.partners[entry]
    if min(entry, exit) < start { return none }

    detour = try @detours[exit]
    length += pattern.lengths[entry] + detour.length
    if not is_short(length, @min_loop) { return none }

    entries.push(entry)
    entry = detour.returns_at
    if entry == start { return entries }
  }
}

pub type Kind = turn | rewiring

// `absorbed` is how many fewer undersized loops there are afterward.
pub data Change { kind: Kind, pattern: Frozen<Pattern>, absorbed: Int }

// Returns the calmest of the candidates that leave fewer undersized loops than `current` does.
fn Surroundings.choose(self, current: Pattern, candidates: [(Kind, Frozen<Pattern>)]) -> Change? {
  claim if result is some(change) {
    change.absorbed >= 1
      and @undersized_loops(change.pattern).size + change.absorbed
        == @undersized_loops(current).size
  }

  // No candidate that would help is passed over.
  claim if result is none {
    every i in 0..candidates.size {
      @undersized_loops(candidates[i].1).size >= @undersized_loops(current).size
    }
  }

  before = @undersized_loops(current).size
  var best: Change? = none
  for (kind, pattern) in candidates {
    absorbed = before - @undersized_loops(pattern).size
    if absorbed < 1 { continue }
    if best is some(chosen) and chosen.pattern.strain <= pattern.strain { continue }
    best = Change { kind, pattern, absorbed }
  }

  best
}

// Returns a turn or a rewiring of the tile that leaves fewer undersized loops, if there is one.
pub fn propose(wall: Wall, tile: Int, min_loop: MinLoop, edit catalog: Catalog) -> Change? {
  current = wall.patterns[tile]
  surroundings = surroundings_of(wall, tile, min_loop)
  on_loops = surroundings.undersized_loops(current).flat_map(entries => entries)
  turns = catalog.turns(current.wiring).map(pattern => (Kind.turn, pattern))
  rewirings = catalog.rewirings(current.wiring, on_loops).map(pattern => (Kind.rewiring, pattern))
  surroundings.choose(current, turns + rewirings)
}
