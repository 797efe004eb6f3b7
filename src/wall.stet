// A layout with a pattern on each of its tiles.
import random { Rng }
import ./layout { Layout }
import ./pattern { Catalog, Pattern }
import ./seams { Opening, bend_length, exists, partner_of }
import ./wiring { TileSize, tile_sizes }

pub type Wall { pub readonly layout: Layout, pub readonly patterns: List<Frozen<Pattern>> }
  // Every opening of every tile has a pipe.
  claim @patterns.size == @layout.squares.size
  claim every tile in 0..@patterns.size {
    @patterns[tile].wiring.size == @layout.squares[tile].size
  }

// How strongly a new tile prefers wide, even arcs. With 0, every starting pattern is as likely.
const calm_preference = 4

// The patterns that new tiles of one size choose from.
data Choices { patterns: List<Frozen<Pattern>>, weights: List<F64> }

fn choices_for(size: TileSize, edit catalog: Catalog) -> Choices {
  patterns = catalog.starters(size)
  Choices { weights: patterns.map(pattern => pattern.strain.powi(-calm_preference)), patterns }
}

// Gives each tile a random pattern.
pub fn Wall.new(take layout: Layout, edit catalog: Catalog, edit rng: Rng) -> Wall {
  var by_size = Map<TileSize, Choices>()
  for size in tile_sizes { by_size[size] = choices_for(size, edit catalog) }

  var patterns = List<Frozen<Pattern>>()
  for square in layout.squares {
    choices = by_size.get(square.size) else panic("every size is listed")
    pattern = choices.patterns[rng.weighted(choices.weights) else panic("corner fans always fit")]
    if pattern.wiring.size != square.size { panic("starters are of the size that's asked for") }
    patterns.push(pattern)
  }

  Wall { layout, patterns }
}

pub fn Wall.replace(edit self, tile: Int, take pattern: Frozen<Pattern>) {
  require 0 <= tile < @patterns.size and pattern.wiring.size == @layout.squares[tile].size
  claim identical(self, (old self).with_pattern(tile, pattern))

  @patterns[tile] = pattern
}

// The wall as it would be after `replace`.
pub spec fn Wall.with_pattern(self, tile: Int, pattern: Frozen<Pattern>) -> Wall {
  if not @fits(tile, pattern) { return self }
  Wall { layout: @layout, patterns: @patterns.with_item_at(tile, pattern) }
}

pub spec fn Wall.fits(self, tile: Int, pattern: Pattern) -> Bool {
  0 <= tile < @patterns.size and pattern.wiring.size == @layout.squares[tile].size
}

// Returns where the pipe that enters a tile at `entry` leaves it.
pub fn Wall.exit(self, entry: Opening) -> Opening {
  claim result == @far_end(entry)

  Opening { tile: entry.tile, number: @patterns[entry.tile].wiring.partners[entry.number] }
}

// `length` is in the units of pattern.stet. `next` is none if the pipe runs off the wall.
pub data Step { length: Int, next: Opening? }

// Follows that pipe through its tile and any bend beyond, to where it enters a tile again.
pub fn Wall.step(self, entry: Opening) -> Step {
  claim result.length == @stride(entry) and result.next == @onward(entry)

  bend = seams.bend_from(@layout, @exit(entry))
  Step {
    length: @patterns[entry.tile].lengths[entry.number] + bend.length(),
    next: seams.opening_after(@layout, bend),
  }
}

// Claims use these in place of the two above, since they have a value for any opening.

pub spec fn Wall.far_end(self, entry: Opening) -> Opening {
  opaque
  if not exists(@layout, entry) { return entry }
  Opening { ..entry, number: @patterns[entry.tile].wiring.partners[entry.number] }
}

pub spec fn Wall.onward(self, entry: Opening) -> Opening? { partner_of(@layout, @far_end(entry)) }

pub spec fn Wall.stride(self, entry: Opening) -> Int {
  @span(entry) + bend_length(@layout, @far_end(entry))
}

// The length of the pipe within its tile.
pub spec fn Wall.span(self, entry: Opening) -> Int {
  opaque

  claim result >= 0

  if exists(@layout, entry) { @patterns[entry.tile].lengths[entry.number] } else { 0 }
}

pub proof fn pipes_have_two_ends(wall: Wall, entry: Opening) {
  claim wall.far_end(wall.far_end(entry)) == entry and wall.far_end(entry).tile == entry.tile
  claim wall.span(wall.far_end(entry)) == wall.span(entry)
  claim if exists(wall.layout, entry) {
    exists(wall.layout, wall.far_end(entry)) and wall.far_end(entry) != entry
  }
}
