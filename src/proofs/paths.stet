// Why `trace` finds every pipe once. It all comes from openings being paired twice over: by the
// pipes within a tile, and by the seams between tiles.
part of paths

// The paths so far are whole and apart, and just their openings are marked.
spec fn is_under_way(wall: Wall, paths: [Path], traced: Marks) -> Bool {
  opaque
  (every path in paths { is_whole(wall, path) })
    and are_apart(wall, paths)
    and every opening: Opening {
      traced.is_set(opening) == any path in paths { path.has(wall, opening) }
    }
}

spec fn has_border(wall: Wall, traced: Marks) -> Bool {
  every opening: Opening {
    if exists(wall.layout, opening) and partner_of(wall.layout, opening) is none {
      traced.is_set(opening)
    }
  }
}

spec fn is_done_before(
  wall: Wall,
  traced: Marks,
  is_border_only: Bool,
  tile: Int,
  number: Int,
) -> Bool {
  every opening: Opening {
    is_passed = opening.tile < tile or opening.tile == tile and opening.number < number
    is_border = partner_of(wall.layout, opening) is none
    is_due = if is_border_only { is_passed and is_border } else { is_passed or is_border }
    if exists(wall.layout, opening) and is_due { traced.is_set(opening) }
  }
}

// A chain can only come back to itself at its start.
proof fn goes_on(wall: Wall, entries: [Opening], next: Opening) {
  require is_chain(wall, entries)
    and wall.onward(entries[entries.size - 1]) == next
    and next != entries[0]
  claim is_chain(wall, entries + [next])

  last = entries[entries.size - 1]
  pipes_have_two_ends(wall, last)
  partners_are_mutual(wall.layout, wall.far_end(last))

  // Every earlier opening but the first already has its partner across the seam.
  prove every i in 0..entries.size { entries[i] != next and wall.far_end(entries[i]) != next }
}

// A whole path has both ends of each of its pipes, and both sides of each of its seams.
pub proof fn has_what_it_meets(wall: Wall, path: Path, opening: Opening) {
  require is_whole(wall, path) and path.has(wall, opening)
  claim exists(wall.layout, opening) and path.has(wall, wall.far_end(opening))
  claim if partner_of(wall.layout, opening) is some(partner) { path.has(wall, partner) }

  size = path.entries.size
  pipes_have_two_ends(wall, opening)
  if path.entries.find(opening) is some(i) {
    before = path.entries[if i > 0 { i - 1 } else { size - 1 }]
    partners_are_mutual(wall.layout, wall.far_end(before))
  } else if path.entries.find(wall.far_end(opening)) is some(i) {
    if i + 1 < size { prove wall.onward(path.entries[i]) == path.entries[i + 1] }
  }
}

// A chain that starts off a whole path stays off it.
proof fn stays_off(wall: Wall, path: Path, entries: [Opening], i: Int) {
  require is_whole(wall, path) and is_chain(wall, entries) and 0 <= i < entries.size
  require not path.has(wall, entries[0])
  claim not path.has(wall, entries[i])

  if i > 0 and path.has(wall, entries[i]) {
    stays_off(wall, path, entries, i - 1)
    partners_are_mutual(wall.layout, wall.far_end(entries[i - 1]))
    has_what_it_meets(wall, path, entries[i])
  }
}

proof fn is_new(wall: Wall, paths: [Path], traced: Marks, entries: [Opening]) {
  require is_under_way(wall, paths, traced)
    and is_chain(wall, entries)
    and not traced.is_set(entries[0])
  claim every entry in entries {
    not traced.is_set(entry) and not traced.is_set(wall.far_end(entry))
  }

  prove every i in 0..entries.size {
    not traced.is_set(entries[i]) and not traced.is_set(wall.far_end(entries[i]))
  } by {
    pipes_have_two_ends(wall, entries[i])
    prove every path in paths { not path.has(wall, entries[i]) } by {
      stays_off(wall, path, entries, i)
    }
  }
}

proof fn one_more(wall: Wall, paths: [Path], before: Marks, path: Path, after: Marks) {
  require is_under_way(wall, paths, before) and is_whole(wall, path)
  require every entry in path.entries {
    not before.is_set(entry) and not before.is_set(wall.far_end(entry))
  }

  require every opening: Opening {
    after.is_set(opening) == (before.is_set(opening) or path.has(wall, opening))
  }

  claim is_under_way(wall, paths + [path], after)

  prove every opening: Opening { not (before.is_set(opening) and path.has(wall, opening)) } by {
    pipes_have_two_ends(wall, opening)
  }
}
