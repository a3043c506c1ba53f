# drainsafe

Compresses a grid of land heights without changing where water runs. After decoding, every cell drains to the same neighbor as before or is still a sink, marked dike crests are exact, and every other height is within the tolerance that you chose. It can also keep where each hollow overflows.

## Running it
`stet build` writes the program to tmp/main. To try it on a made-up polder:

    mkdir -p tmp/demo && cp tmp/main tmp/demo/drainsafe && cd tmp/demo
    ../../demo/polder.sh 500      # writes land.asc and dikes.asc

    ./drainsafe encode land.asc --dikes dikes.asc --tolerance 0.1 -o land.dsh
    ./drainsafe decode land.dsh -o decoded.asc
    ./drainsafe decode land.dsh --nodata -32768 -o model.asc
    ./drainsafe map land.dsh -o precision.asc

    ./drainsafe drains land.asc -o before.asc
    ./drainsafe drains decoded.asc -o after.asc
    cmp before.asc after.asc

- **Heights** are an Esri ASCII grid with square cells. They're read as exact decimals of up to 17 digits. GDAL writes floats with more than that, so export with `-co DECIMAL_PRECISION=9`, or as many places as fit. Fewer places can change the drainage before drainsafe sees it. On a lowland of 90,000 32-bit floats, 3 places changed it in 1,936 cells. With 9 none changed, and the file at `-t 0.1` was no larger.
- **Holes** are the cells that have the NODATA_value. A GIS also sees a hole in any other value that's the same 32-bit float, such as -9999.0001 for -9999. Nothing says whether such a *near* value is a hole or a height, so its grid is refused, with advice on mending it. No height is ever rounded onto one. An earlier version could do that, so `decode` refuses such a file with 2 and names the cell, and `--nodata` gets its land out.
- **`--dikes`** is an optional grid over the same cells. Any value but 0 or no data marks a crest. Only one grid can be given.
- **`--tolerance`** is in the heights' own units. With 0, nothing is lost.
- **`--nodata`** makes `decode` write that value in the header and in every hole, just as you spelled it. It may be any number, inf or nan. If a decoded height is that value or near it, as 0 may be at sea level, that land would become a hole. So `decode` then names the cell, writes nothing and exits with 2.
- **`map`** shows where extra precision went. A cell has 0 if its height is on the coarse step that `encode` reported, 1 if it's on half of that, 2 if a quarter, and so on.
- **`drains`** gives each cell's steepest way down, over eight neighbors: E 1, SE 2, S 4, SW 8, W 16, NW 32, N 64, NE 128, or 0 for a sink. A tie goes to the first of E, S, W, N, SE, SW, NW, NE.

The exit code is 1 for invalid or damaged input, 2 for a wrong command line or a file that can't be read, and 3 if the output can't be written.

A killed save may leave a hidden file such as `.x.af63f54c86021707.saving~`, which the next save to `x` clears away. So such a file in the output's folder is refused as an input, with 2. To salvage one, rename it.

## Keeping where hollows overflow
The drainage stops at each sink. In a flood, hollows fill and overflow, and rounding can change where. `spills` lists those places, and `--keep-spills` keeps the list the same:

    ./drainsafe encode land.asc --dikes dikes.asc --tolerance 0.1 --keep-spills -o kept.dsh
    ./drainsafe decode kept.dsh -o kept.asc

    ./drainsafe spills land.asc -o before.csv
    ./drainsafe spills kept.asc -o after.csv
    cmp before.csv after.csv

The list has a line for each sink, by row and then column. Rows and columns count from 1 at the top left, and levels are the shortest exact decimals.

    sink_row,sink_col,row,col,direction,level,fills_to
    2,2,2,3,1,4.5,6.25

- A **basin** is a sink with every cell that drains to it. **Outside** is everything off the grid, and every cell with no data.
- A **crossing** is a cell and a direction that leads to another basin or outside. Its **level** is the higher of the two heights, or the cell's own if it leads outside.
- Crossings are taken by level, then row, column and the tie order of directions, and each is opened unless its sides are already linked. That gives each basin one way outside.
- `row`, `col` and `direction` give the basin's **spill**, which is the first crossing on that way, with the codes of `drains`. **`fills_to`** is the highest level on the whole way.

Each sink on a flat has its own basin, so level water takes a line for every cell, and comes back at exactly its level. `map` shows the precision that went to spills, and the summary counts those cells as refined.

On the demo polder with its dikes at `-t 0.1`, on four cores:

| Cells | Spills | File | With `--keep-spills` | Time to encode | With `--keep-spills` | `spills` |
|-|-:|-:|-:|-:|-:|-:|
| 500 by 500 | 9,781 | 70.1 kB | 77.1 kB, 10% more | | | |
| 4,000 by 4,000 | 646,912 | 4.2 MB | 4.7 MB, 12% more | 1.7 s | 3.6 s | 1.9 s |
| 12,000 by 12,000 | 5,840,089 | 39.0 MB | 42.5 MB, 9% more | 12 s | 33 s | 16 s |

The option takes nearly three times the memory, which is 7.4 GB for the largest of those. At 4,000 by 4,000 with half the grid level water, it takes under 6 s and 1.4 GB, and `spills` takes under 4 s.

## Limits
- Only Esri ASCII grids are read and written, and the tie order is fixed.
- A cell with no lower neighbor is a sink, even on a flat, at the grid's edge or beside a hole.
- Heights have to fit in 17 digits when they're all written to the same number of places, so 9 places leave 8 before the point. A grid that needs more is refused.
- Drainage, crests, spills and the tolerance are promised for the exact decimals, and not for their 32-bit floats. A model that reads heights as such floats may see a close tie go the other way.
- A grid needn't end with a newline, so one that's cut off inside its last number is accepted.
- The checksum only guards against accidents, and not against deliberate changes.
- The step is chosen by an estimate, so a looser tolerance may sometimes give a larger file.

## How it works
Heights are rounded to a step that's a power of two, chosen on a sample (src/tuning.stet). A work queue then takes each cell whose drainage changed, refines whichever height is most to blame, and queues the cells that this disturbs (src/repair.stet). Each height is predicted from its neighbors and their slope, whichever way that runs, and the difference is entropy coded (src/band.stet). The file's layout is at the top of src/packed.stet. `encode` writes version 2 of the format, which earlier programs refuse. Files of version 1 are still read.

Spills are found by flooding the land from outside (src/flood.stet). To keep them, each cell gets a window of heights in which it can't change any spill (src/spill_windows.stet), and the rounding and the repairs stay inside it.

On the demo polder at 4,000 by 4,000 cells, which is 108 MB of text in millimeters:

| | Size | Bits for each cell |
|-|-:|-:|
| gzip | 29.7 MB | 14.8 |
| `--tolerance 0` | 9.7 MB | 4.8 |
| `--tolerance 0.1` | 4.2 MB | 2.1 |

On four cores that takes about 1 s to encode and 0.25 s to decode. At 12,000 by 12,000 it takes 10 s and 2.7 GB of memory to encode, and 2 s to decode. `--nodata` takes about as long as a plain `decode`. Flat, noisy land gains least, since its drainage depends on the last digits. It hasn't been tried on surveyed land.

## What's proved, checked and tested
`stet prove --list-claims` lists the claims. None covers running out of memory, or another program changing the files during a run.

**Proved,** up to the last step of saving, which is only tested.
- **Reading.** In a grid that's accepted, each cell has exactly the value that's written for it, or no data if it's marked so. The tolerance is read exactly too, and is never loosened. src/spelling.stet and src/grid_text.stet define what the text means.
- **Drainage.** Each cell's direction is its steepest way down under the tie rule. There's only one, and it never leads uphill, off the grid or into a cell with no data.
- **`encode`.** Every grid that was read can be compressed. It decodes to the same header, drainage and holes, with exact crests wherever the dikes' grid marks them, and every height within your tolerance.
- **`spills`.** There's a line for each sink, in order, with the spill and levels that are defined above. Following the spills from any basin leads outside, and the basin fills to the highest level on the way. Water at its sink has no way out that stays below that level.
- **`--keep-spills`.** The decoded land also has the same basins, spills and levels.
- **`decode`, `map` and `drains`.** `decode` gives just the heights that `encode` stored, `map` how often the step was halved for each, and `drains` each cell's direction. Each value is turned into text exactly.
- **Land doesn't become holes.** No height is the NODATA_value or near it, in any grid that's accepted, compressed or decoded, whichever version made the file. That the near values are just those with the same 32-bit float is only tested.
- **`--nodata`.** The NODATA_value and every hole become your value, just as you spelled it, and nothing else changes. The check on the heights only refuses your value if one of them is that value or near it.
- **Files.** A run saves at most one file, the one after `-o`, and only after finding that none of the files that the run read is that file, or a killed save's leftover beside it. Recognizing them is only tested.
- **No input can crash the program,** and reading a grid or a compressed file always ends. A file is only decoded if its CRC-32 matches.

**Checked on every run.** Before it saves, `encode` decodes its own bytes and compares them with the grid that it read. With `--keep-spills`, it checks that each height is in its window, and doesn't find the spills again. That check is proved to pass, so it only guards against a fault in the compiler or the machine.

**Only tested.**
- That valid grids are accepted, including decoded ones, how the command line is split into options, and the messages, the summary and the exit codes.
- That `--nodata` accepts the same words as a header, and which cell `decode` names when it refuses.
- That a grid's header is read correctly, with its size, position and NODATA_value, and whether the dikes line up with the land.
- That the table of directions has the order and the codes that are given above.
- The last step of saving: that everything reaches the file in order, and that a grid has its header and then a line for each row. Generated grids are checked from the text that goes in to the text that comes out, and a large one against a model in awk.
- The text of the list of spills, and that it's the same for a decoded grid that's written out and read again. Generated grids are checked against a plain model that opens the crossings in order.
- What `--keep-spills` costs. test/spills.sh checks the size and the time, and slow/spills.sh does that at 4,000 by 4,000.
- That a file which is cut short or has a bit flipped is refused. About one in four billion random changes would get past the checksum, and so would a deliberate one.
- That a failed or interrupted run leaves no half-written file, and that an input is recognized through a link as the output or as a leftover. A leftover in a folder that's mounted twice is only recognized under its own name, and that isn't tested.
- That the format stays the same, on any number of cores, so that earlier files give the same grids.
- How well it compresses, wherever the land lies and whichever way it slopes (test/sizes.sh). Rounding nothing at all would meet every claim.
