// Remembers stretches of path that have been walked, so that a long path can be followed again in a
// few leaps. A design that's closed in soon has one path through most of its tiles, and every loop
// that's joined to it needs to know where it leads.
//
// Each pipe has a rank, as good as random. A shortcut starts with one pipe, and takes in those that
// follow for as long as they rank lower, along with their own shortcuts. So shortcuts nest as in a
// balanced tree, and only a few have to be forgotten when a tile changes.
import ./seams { Opening }
import ./wall { Step, Wall }

// A pipe is named by the opening that it's entered at, so each direction has its own shortcuts.
pub type Shortcuts {
  // A walk isn't worth remembering until it's this long, in the units of pattern.stet.
  pub readonly threshold: Int,
  by_start: Map<Opening, Step>,
  // For each pipe that's been taken in, the start of the shortcut that took it.
  owners: Map<Opening, Opening>,
}

pub fn Shortcuts.new(threshold: Int) -> Shortcuts {
  Shortcuts { threshold, by_start: Map(), owners: Map() }
}

// Forgets every shortcut that goes through the tile. The rest stay true if the tile changes.
pub fn Shortcuts.cut_at(edit self, wall: Wall, tile: Int) {
  for number in 0..4 * wall.layout.squares[tile].size { @free(wall, Opening { tile, number }) }
}

// Follows the pipe at `entry`, and any number after it, but none in the tile that was last cut at.
pub fn Shortcuts.leap(edit self, wall: Wall, entry: Opening, tile: Int) -> Step {
  var step = @known_from(wall, entry)
  if @owners.has(entry) { return step }

  while step.next is some(next) and next.tile != tile and rank(next) < rank(entry) {
    further = @leap(wall, next, tile)
    if @owners.has(next) { panic("only one pipe leads to another") }
    step = Step { length: step.length + further.length, next: further.next }
    @owners[next] = entry
    @by_start[entry] = step
  }

  step
}

fn Shortcuts.known_from(self, wall: Wall, entry: Opening) -> Step {
  @by_start.get(entry) else wall.step(entry)
}

// Takes apart each shortcut that has this pipe, from the outermost in. Their other parts are kept.
fn Shortcuts.free(edit self, wall: Wall, entry: Opening) {
  if @owners.get(entry) is some(owner) { @free(wall, owner) }
  if @by_start.swap_remove(entry) is none { return }

  var next = wall.step(entry).next
  while next is some(part) and @owners.get(part) == entry {
    _ = @owners.swap_remove(part)
    next = @known_from(wall, part).next
  }
}

fn rank(entry: Opening) -> u64 {
  golden_ratio: u64 = 0x9e3779b97f4a7c15
  mixed = (u64.wrap(entry.tile) *% 32 +% u64.wrap(entry.number)) *% golden_ratio
  (mixed ^ (mixed >> 32)) *% golden_ratio
}
