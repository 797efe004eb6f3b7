# Notes

## Open questions
None.

## Rules that must always hold
1. The tiles cover my whole wall, with no gap and no overlap.
2. No pipe stops dead or forks: every opening inside the wall meets exactly one partner, even between tiles of different sizes.
3. Pipes never cross, or even touch.
4. A path keeps one color from end to end, and the path beside it has another.
5. A tile is only changed if that leaves fewer undersized loops on the wall.
6. Where my map is busy the tiles are small, and where it's calm they're as large as will fit.
7. The same map, options and seed give me the same picture again.
8. A wall of more than 1,000,000 cells, counted as width times height, is refused before any work is done, and my saved picture is left alone.
9. The limit changes nothing for a wall that's within it, of any shape: I get the same picture and the same counts as I did before there was one.

## Other rules
- A loop is undersized if it's closed, and shorter than `--min-loop` cell widths, measured along the pipe. Its piece in each tile is rounded to a thousandth of a cell.
- Pipes run off the border. Such a path isn't a loop, so it's left alone however short it is.
- An undersized loop may stay if no turn of a single tile, or swap of ends between two of its pipes, lowers the count.
- A huge `--min-loop` may be slow on a huge wall. README.md has the times.
- Colors repeat, but never on neighbors. Two paths are neighbors if they use openings that are next to each other on a tile's rim, or if their center lines come within 0.94 of a cell with no pipe between them. Paths that only face each other across a wider gap may share a color.
- A tile sits at a multiple of its own size, and is no larger than its busiest cell allows.
- A cell's level is a blend of the marks nearest its middle, or where the map is finer than the wall, the mean of all those that it covers, so a busy line that's much thinner than a cell fades out. The blend is rounded to the nearest level, and one that's exactly halfway goes to the busier.
- Calm parts of the wall are drawn mostly in wide arcs. With the map `.` on the default wall, and each seed from 1 to 20, over half of the pipe's length is in arcs with a radius of a cell or more.
- The picture has the wall's shape, at 24 pixels to a cell, and the wall's color fills all of it.
- Each number in the line on standard error is the one that its words name.
- A map's blank lines, trailing spaces and byte-order mark are ignored.
- A loop's smallest tiles are tried first. Of a tile's changes that would help, the one with the gentlest bends is taken.
- A side of the wall that's outside 1 to 1,000,000 is reported as a wrong option, and not as a wall that's too large. A wall that's too large is reported ahead of any mistake in the map or in `--out`.
- `--out` is refused if it's the map's file, even if that's redirected to standard input. A saved picture is replaced whole or not at all.
