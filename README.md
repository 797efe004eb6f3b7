# Winding tiles

Draws a wall of winding pipes that never cross, as an SVG. You give it a rough map of where the wall should be busy or calm. It covers the wall with square tiles 1, 2, 4 and 8 cells wide, joins the openings on each tile's rim in pairs, turns or rewires tiles to absorb the little loops, and gives each path a color.

## Running it

Build it with `stet release`, which writes out/main.

    out/main > river.svg
    out/main maps/ring.txt --palette plaster --seed 4 -o ring.svg
    printf '..#\n.#.\n#..\n' | out/main - --width 48 --height 48 --min-loop 60 -o slope.svg

A map is rows of equal length, of digits from 0 for calm to 9 for busy. `.` is 0, and `#` is 9. It's stretched over the wall, so it can be of any size. Without one, you get maps/river.txt.

| Mark | 0 to 2 | 3 or 4 | 5 or 6 | 7 to 9 |
|-|-|-|-|-|
| Largest tile, in cells | 8 | 4 | 2 | 1 |

| Option | Default | |
|-|-|-|
| `--width N`, `--height N` | 80, 48 | The wall's size in cells. Multiples of 8 let the largest tiles reach the border. |
| `--min-loop N` | 16 | Absorb loops that are shorter than N cells. 0 keeps them all. |
| `--seed N` | 1 | Each seed gives another picture. |
| `--palette NAME` | night | `night`, `plaster` or `lagoon`. |
| `-o FILE` | | Save the picture, and don't print it. |

It says on standard error how many undersized loops it found, and how many are left. It exits with 1 for a mistake in the map, 2 for a wrong option or a map that can't be read, and 3 if the picture can't be written.

A wall of a million cells takes about 2 seconds and up to 350 MB. A huge `--min-loop` is much slower, since it follows every path to its end: 12 seconds for 500 by 500.

## What's proved, and what isn't

**Proved**
- Every cell of the wall is under exactly one tile, and no tile sticks out.
- Every opening inside the wall is in the same place as exactly one other, on another tile, and that's the one that is found across the seam. An opening on the border has none. That the picture draws each opening in that place is only tested.
- Each tile joins all of its openings in pairs, and no two pairs interleave around its rim, which would force a crossing. For a rewiring, that's because it's checked on every call.
- A change is only chosen if fewer undersized loops are counted through that tile with it than without. The counting is only tested.

**Checked on every run**
- A tile's curves are measured before they're used, and refused if two of its pipes would touch. They also have to be for a tile of that size.
- After each round of changes, the whole wall's undersized loops are counted again, and the program stops if the count didn't fall by what the changes promised.

**Only tested**
- The drawn pipes never touch, within a tile or across a seam, and each path is one stroke of one color that closes or ends at the border. The tests read the SVG back and measure it.
- Following the paths and counting the loops agree with a slow model, after each single change.
- Neighboring paths differ in color, tile sizes follow the map, and a seed repeats its picture.
