# Notes

## Rules that must always hold
1. The tiles cover every cell that's neither clear nor margin, with no gap and no overlap, and they cover no other.
2. No pipe stops dead or forks, even at a door or a window. Every opening inside the wall meets exactly one partner, even between tiles of different sizes, or else a bend that leads to one or to the border. So every path closes, or has both ends on the border.
3. Pipes never cross, or even touch.
4. A path keeps one color from end to end, and the path beside it has another.
5. A tile is only changed if that leaves fewer undersized loops on the wall.
6. Where my map is busy the tiles are small, and where it's calm they're as large as will fit.
7. The same map, options and seed give me the same picture again.
8. A wall of more than 1,000,000 cells, counted as width times height with the clear ones included, is refused before any work is done, and my saved picture is left alone.
9. The limit changes nothing for a wall that's within it, of any shape: I get the same picture and the same counts as I did before there was one.
10. No pipe's paint comes within a third of a cell of anything that I keep clear.
11. With nothing kept clear, I get the same picture and the same counts as I did before anything could be.
12. All the pipes in a picture have the width that I asked for.
13. Changing the width never moves a path, or changes its color.
14. Without `--pipe-width`, or with 32, I get the same picture and the same counts as I did before there was that option.
15. Closing a design in, as one panel or as several, doesn't make me wait much longer than leaving it open, whatever `--min-loop` I give.
16. Nothing is ever saved under a name that I gave to `-o` if it ends in `.png`, `.ppm`, `.jpg`, `.jpeg` or `.pdf`, and a file that's already there is left alone.
17. Saving time never changes my picture or its counts. They're what I'd get if every tile of a loop were tried, and every path followed pipe by pipe.

## Other rules
- A loop is undersized if it's closed, and shorter than `--min-loop` cell widths, measured along the middle of its pipe. Its piece in each tile, and each quarter circle of a bend, is rounded to a thousandth of a cell.
- Pipes run off the border. Such a path isn't a loop, so it's left alone however short it is.
- An undersized loop may stay if no turn of a single tile, or swap of ends between two of its pipes, lowers the count. Bends never change.
- A huge `--min-loop` may be slow on a huge wall, framed or not. README.md has the times.
- Colors repeat, but never on neighbors. Two paths are neighbors if they use openings that are next to each other on a tile's rim, or if their center lines come within 0.94 of a cell with no pipe between them, in a tile or in the margin. Paths that only face each other across a wider gap may share a color.
- A tile sits at a multiple of its own size, and is no larger than its busiest cell allows.
- A cell's level is a blend of the marks nearest its middle, or where the map is finer than the wall, the mean of all those that it covers, so a busy line that's much thinner than a cell fades out. The blend is rounded to the nearest level, and one that's exactly halfway goes to the busier. An `x` is left out, and the other marks keep their proportions. A mark that's under a `--clear` still counts.
- A cell is clear if it's in a `--clear` rectangle, or if any of its area is under an `x`. Sharing only an edge doesn't count. A cell that isn't clear, but touches a clear one by a side or a corner, is margin.
- A pipe that leaves a tile for the margin circles the end of its cell's side whose x plus y is even, at a radius of half a cell, until it reaches a tile or the border. Nothing else is drawn in the margin.
- Calm parts of the wall are drawn mostly in wide arcs. With the map `.` on the default wall, and each seed from 1 to 20, over half of the pipe's length is in arcs with a radius of a cell or more.
- The picture has the wall's shape, at 24 pixels to a cell, and the wall's color fills all of it.
- Each number in the line on standard error is the one that its words name. Clear cells are only mentioned if there are any, and each counts once. Margin counts neither as clear nor as tiles.
- A map's blank lines, trailing spaces and byte-order mark are ignored.
- A loop's smallest tiles are tried first. Of a tile's changes that would help, the one with the gentlest bends is taken.
- A side of the wall that's outside 1 to 1,000,000 is reported as a wrong option, and not as a wall that's too large. A wall that's too large is reported ahead of any mistake in the map or in `--out`.
- A `--clear` that can't be read is a wrong option, and so is one with a number too large for 64 bits. The first rectangle that sticks out is reported after a wall that's too large, and before the map is read. A wall with no room for a tile is reported after any mistake in the map or in `--out`.
- A `--pipe-width` that isn't a whole number from 5 to 50 is a wrong option. Any other is refused only if this very picture would break rule 3 or 10 with it. That's reported last, with the widest that the picture can take.
- Two stretches of one path mustn't touch either, and edges that just meet count as touching. There's no least gap between pipes. Rule 10 is measured from the whole of a clear cell, even one that's only partly under an `x`.
- A refused ending is reported after any mistake in the map, and ahead of any other in `--out`. Only the name that's typed counts, and not where a link leads. If `-o` is given twice, only the last counts.
- `--out` is refused if it's the map's file, even if that's redirected to standard input. A saved picture is replaced whole or not at all.
