# Notes

## Open questions
The brief leaves these open. Each has the answer that the program gives today.

- **When is a loop undersized?** When it's closed, and shorter than `--min-loop` cell widths, measured along the pipe. Its piece in each tile is rounded to a thousandth of a cell.
- **What happens at the wall's border?** Pipes run off it. Such a path isn't a loop, so it's left alone however short it is.
- **Must every undersized loop go?** No. One stays if no turn of a single tile, or swap of ends between two of its pipes, lowers the count, and the command says how many stayed.
- **Does "separately colored" mean that no color is used twice?** No. A muralist mixes a few paints, so colors repeat, but never on neighboring paths.
- **What does a cell ask for if the map is finer than the wall?** The mean of the marks that it covers, so a busy line that's much thinner than a cell fades out. The alternative is its busiest mark, which keeps every line, and makes every speck busy too.
- **Should a wall that's too large for the machine be refused?** It isn't, so a mistyped size takes memory until there's none left. The alternative is a limit on the area, which the brief doesn't give.
- **Does joining every loop on a huge wall have to be quick?** It isn't, and README.md has the times. The alternative is to keep track of whole paths as tiles change, which needs a new proof of rule 5.

## Rules that must always hold
1. The tiles cover my whole wall, with no gap and no overlap.
2. No pipe stops dead or forks: every opening inside the wall meets exactly one partner, even between tiles of different sizes.
3. Pipes never cross, or even touch.
4. A path keeps one color from end to end, and the path beside it has another.
5. A tile is only changed if that leaves fewer undersized loops on the wall.
6. Where my map is busy the tiles are small, and where it's calm they're as large as will fit.
7. The same map, options and seed give me the same picture again.

## Other rules
- Two paths are neighbors if they use openings that are next to each other on a tile's rim, or if their center lines come within 0.94 of a cell with no pipe between them. Paths that only face each other across a wider gap may share a color.
- A tile sits at a multiple of its own size, and is no larger than its busiest cell allows.
- A cell's level is a blend of the marks nearest its middle, or where the map is finer than the wall, the mean of all those that it covers. The blend is rounded to the nearest level, and one that's exactly halfway goes to the busier.
- A map's blank lines, trailing spaces and byte-order mark are ignored.
- A loop's smallest tiles are tried first. Of a tile's changes that would help, the one with the gentlest bends is taken.
- A side of the wall is at most 1,000,000 cells, which keeps the SVG's coordinates within 32 bits.
- `--out` is refused if it's the map's file, even if that's redirected to standard input. A saved picture is replaced whole or not at all.
