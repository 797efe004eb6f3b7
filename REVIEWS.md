# Reviews

## 2027-01-07, at f76b386: no bug found

### What I tried
- About 65,000 random walls of up to 72 by 72 cells, with rough and fine maps, `x`, `--clear` and many sizes of `--min-loop`. A separate program read each SVG back and measured it: the counts of tiles, paths, clear cells and loops left, one stroke at each opening, no kinks or dead ends, the gaps between pipes and to what's clear, and the colors of close paths. The widest `--pipe-width` on offer always fitted, one more never would have, and nothing else in the picture changed.
- The edges of each option, and odd ways to write a width or a rectangle. Maps with CRLF, a byte-order mark or a last row cut short, in UTF-16, given twice, and the program's own output as a map.
- `-o` to a link, a named pipe and the map, a write that fails partway, four runs saving to one file at once, and a full or closed standard output.
- Walls of a million cells, square and one cell wide, some with a map of 4,000 by 3,000 or with 62,500 vents. With the default `--min-loop`, each took under 2 seconds and 360 MB.

### For the owner to decide
The first three are known gaps, in NOTES.md or README.md.
1. **The 36 mm brush can't be shown on a wall with a door.** `--clear 10,24,12,24 --pipe-width 36` exits with 2, and offers 5 to 33. The ticket allows 5 to 50 with all the other options, and names that brush, but it would break rule 10.
2. **Widths of 42 to 50 are refused on nearly every wall,** since they'd break rule 3. `--pipe-width 42` is refused on the default one, and on a calm 16 by 16 for each seed from 1 to 40. On a calm 8 by 8 the limit is 41, 42 or 50, by the seed.
3. **A huge `--min-loop` takes minutes on a huge wall, with no sign of progress.** With the map `#` on 1,000 by 1,000, it took 8 seconds for 1000, 37 for 10000 and 130 for 1000000. At 10000, one path is 14 MB of text. That's valid SVG, but libxml2 refuses the file unless it's told to allow huge ones, so some viewers may not open it.
4. **A map that comes through a pipe isn't protected.** `cat map | out/main - -o map` replaces the map with the picture, and exits with 0. The program can't tell where a pipe's text came from. `- -o map < map` is refused, as it should be.
