# Reviews

## 2027-01-07, at f76b386: no bug found

### What I tried
- About 65,000 random walls of up to 72 by 72 cells, with rough and fine maps, `x`, `--clear` and many sizes of `--min-loop`. A separate program read each SVG back and measured it: the counts of tiles, paths, clear cells and loops left, one stroke at each opening, no kinks or dead ends, the gaps between pipes and to what's clear, and the colors of close paths. The widest `--pipe-width` on offer always fitted, one more never would have, and nothing else in the picture changed.
- The edges of each option, and odd ways to write a width or a rectangle. Maps with CRLF, a byte-order mark or a last row cut short, in UTF-16, given twice, and the program's own output as a map.
- `-o` to a link, a named pipe and the map, a write that fails partway, four runs saving to one file at once, and a full or closed standard output.
- Walls of a million cells, square and one cell wide, some with a map of 4,000 by 3,000 or with 62,500 vents. With the default `--min-loop`, each took under 2 seconds and 360 MB.

### For the owner to decide
The first three are known gaps, in NOTES.md or README.md.
1. **The 36 mm brush can't be shown on a wall with a door.** `--clear 10,24,12,24 --pipe-width 36` exits with 2, and offers 5 to 33. The ticket allows 5 to 50 with all the other options, and names that brush, but it would break rule 10.
2. **Widths of 42 to 50 are refused on nearly every wall,** since they'd break rule 3. `--pipe-width 42` is refused on the default one, and on a calm 16 by 16 for each seed from 1 to 40. On a calm 8 by 8 the limit is 41, 42 or 50, by the seed.
3. **A huge `--min-loop` takes minutes on a huge wall, with no sign of progress.** With the map `#` on 1,000 by 1,000, it took 8 seconds for 1000, 37 for 10000 and 130 for 1000000. At 10000, one path is 14 MB of text. That's valid SVG, but libxml2 refuses the file unless it's told to allow huge ones, so some viewers may not open it.
4. **A map that comes through a pipe isn't protected.** `cat map | out/main - -o map` replaces the map with the picture, and exits with 0. The program can't tell where a pipe's text came from. `- -o map < map` is refused, as it should be.

## 2027-01-07, at 9bc703c: one bug found

### Bug: a design with clear cells all around it takes minutes with a large `--min-loop`
A muralist who wants a framed panel drawn as one unbroken line would ask for this:

    echo '#' | out/main - --width 200 --height 200 --min-loop 100000 -o panel.svg \
      --clear 0,0,200,1 --clear 0,0,1,200 --clear 199,0,1,200 --clear 0,199,200,1

**The right answer** is the picture in a few seconds at most. With `--min-loop 60000`, the program writes the very same file, byte for byte, in 0.6 seconds. NOTES.md only lets a huge `--min-loop` be slow on a huge wall, and this one is 4% of the limit. README.md gives 14 seconds for 500 by 500, which has six times the cells.

**What it did:** it took 98 seconds, and printed nothing meanwhile. The picture and the counts were right. Here are more times, from a release build:

| Wall | `--min-loop` | Seconds |
|-|-|-|
| The one above | 1000000 | 106 |
| The same, without the last `--clear` | 1000000 | 0.6 |
| The default map on 320 by 192, in such a frame | 1000000 | 43 |
| The map with rows `xxxxx`, `x###x`, `x###x`, `x###x`, `xxxxx`, on 300 by 300 | 40000 | 1 |
| The same, which gives the same file | 60000 | 64 |
| That map on 500 by 500 | 130000 | 7 |
| The same | 1000000 | Stopped after 540 |
| The map `#` on 500 by 500, with nothing clear | 1000000 | 7 |

With a `--min-loop` of 16 or 100, even a framed wall of a million cells took under 3 seconds.

### What else I tried
- 20,000 random walls of up to 34 by 34 cells, 8,000 of them framed, some with maps that are finer than the wall one way and rougher the other. A separate program worked out each tile's place and size from the map, in exact fractions, and the SVG always matched. About 1,500 walls had undersized loops left, and no turn of any tile would have lowered the count. Nor would any swap of ends, which I tried where `--min-loop` was 1000000.
- Pictures in Chromium, in all three palettes, at widths of 5, 32 and 41. It also opens a wall of a million cells, even the last review's one with a path of 14 MB.
- Stopping a save partway, with each of four signals. The old picture was always whole. A hidden partial file stays beside it until the next save.
- `-o` to a folder, a dangling or circular link, a private file, a very long name, a name that isn't UTF-8, and `/dev/stdout` appended to a file. Standard input or standard error closed.
- The least and greatest seeds, the greatest `--min-loop`, and repeated options. Maps with tabs, bare CRs, leading or non-breaking spaces, a comment or a capital `X`.

### For the owner to decide
1. **At the widest width on offer, pipes look joined.** With `--seed 4 --palette lagoon --pipe-width 41`, the gaps are 0.004 of a cell. That's a tenth of a pixel, or 0.4 mm with 10 cm cells, so in Chromium the busy parts look like a mesh of pipes that cross. Rule 3 holds, since it sets no least gap.
2. **`-o wall.ppm` saves an SVG under that name,** and exits with 0. README.md only offers SVG, but SPEC.md mentions PPM too.
