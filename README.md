# drainsafe

drainsafe compresses a grid of land heights for flood models. Ordinary rounding can cut a notch in a dike or make a ditch run backward. After drainsafe, every cell drains to the same neighbor as before or is still a sink, the dike crests that you marked are exact, and every other height is within the tolerance that you chose.

## Compressing a grid
Build the program, and make a polder of 500 by 500 cells to try it on:

    stet build
    mkdir -p tmp/demo && cp tmp/main tmp/demo/drainsafe && cd tmp/demo
    ../../demo/polder.sh 500

That writes two Esri ASCII grids. land.asc has 1.7 MB of heights in meters. dikes.asc covers the same cells, and any value in it but 0 or no data marks a crest. Now compress the land, and let each height move by up to 0.1 m:

    ./drainsafe encode land.asc --dikes dikes.asc --tolerance 0.1 -o land.dsh

The dikes are optional. The tolerance is in the heights' own units, and with 0 nothing is lost. `encode` writes land.dsh, and prints this on standard error:

    250,000 cells in 70,101 bytes, 2.24 bits for each
    999 crest cells kept exact, and 69,730 other cells refined
    the rest rounded to steps of 0.064, and no height moved by more than 0.032

A refined cell is one that needed a finer step than the rest. The other commands print nothing when they succeed. These get the land back, and check its drainage:

    ./drainsafe decode land.dsh -o decoded.asc
    ./drainsafe drains land.asc -o before.asc
    ./drainsafe drains decoded.asc -o after.asc
    cmp before.asc after.asc

`decode` writes an Esri ASCII grid for your model. `drains` writes the direction in which each cell drains, and `cmp` prints nothing, since no direction has changed. To see where the extra precision went, make a map:

    ./drainsafe map land.dsh -o precision.asc

A cell has 0 there if its height is on the step that `encode` reported, 1 if it's on half of that, 2 if a quarter, and so on.

Water leaves a cell by the largest drop over distance among its eight neighbors, where a diagonal is √2 cells away. `drains` writes E as 1, SE 2, S 4, SW 8, W 16, NW 32, N 64 and NE 128, and a sink as 0. A tie goes to the first of E, S, W, N, SE, SW, NW, NE.

The exit code is 1 for invalid or damaged input, 2 for a wrong command line or a file that can't be read, and 3 if the output can't be written.

## Keeping where hollows overflow
In a flood, hollows fill and overflow, and rounding can change where. `spills` lists those places, and `--keep-spills` keeps the list the same:

    ./drainsafe encode land.asc --dikes dikes.asc --tolerance 0.1 --keep-spills -o kept.dsh
    ./drainsafe decode kept.dsh -o kept.asc
    ./drainsafe spills land.asc -o before.csv
    ./drainsafe spills kept.asc -o after.csv
    cmp before.csv after.csv

The summary now ends with `9,781 spills kept exact`, and `cmp` again prints nothing. The list has a line for each sink, by row and then column, counting from 1 at the top left. It begins:

    sink_row,sink_col,row,col,direction,level,fills_to
    1,1,1,1,16,29,29

- A **basin** is a sink with every cell that drains to it. **Outside** is everything off the grid, and every cell with no data.
- A **crossing** is a cell and a direction that leads to another basin or outside. Its **level** is the higher of the two heights, or the cell's own if it leads outside.
- Crossings are taken by level, then row, column and the tie order, and each is opened unless its sides are already linked. That gives each basin one way outside.
- `row`, `col` and `direction` give the basin's **spill**, which is the first crossing on that way. `fills_to` is the highest level on the whole way.

## What's proved and what's only tested
**These are proved,** apart from running out of memory, or another program changing the files during a run. `stet prove --list-claims` lists the claims.
- Each cell of a grid that's accepted is read exactly as it's written, and so is the tolerance.
- Each cell has one direction, which is its steepest way down under the tie rule.
- Every grid that was read can be compressed. It decodes to the same header, drainage and holes, with exact crests and every height within your tolerance. With `--keep-spills`, it also has the same basins, spills and levels.
- `spills` finds the spills and levels that are defined above. Following them from any basin leads outside, and water at its sink has no way out that stays below `fills_to`.
- `decode` gives just the heights that `encode` stored, `map` how often the step was halved for each, and `drains` each cell's direction. Each value is turned into text exactly.
- No grid that's accepted or decoded has land that would be taken for a hole. `--nodata` changes nothing but the NODATA_value and the holes, and the heights only rule out a value that would make a hole of one of them.
- A run saves at most one file, the one after `-o`, and only after finding that this won't overwrite or remove an input.
- No input can crash the program, and reading always ends. A file is only decoded if its checksum matches.

Before it saves, `encode` also decodes its own bytes and checks them, in case the compiler or the machine is at fault. That check doesn't find the spills again.

**These are only tested.**
- Valid grids are accepted, including decoded ones. A header is read correctly, and dikes are refused unless they line up with the land.
- The command line, the messages, the summary, the exit codes, and the directions' order and codes are as described.
- The heights that count as holes in a GIS are just those with the NODATA_value's 32-bit float.
- Everything reaches the output in order, and a grid has its header and then a line for each row. A failed or interrupted run leaves no half-written file.
- The text of the list of spills is right, also for a decoded grid that's written out and read again.
- An input is recognized as the output, or as a killed save's leftover, even through a link.
- A file that's cut short or has a bit flipped is refused.
- The format stays the same, on any number of cores, so earlier files give the same grids.
- Files are small, and `--keep-spills` costs little (test/sizes.sh, test/spills.sh and slow/spills.sh). Rounding nothing at all would meet every claim.

## Limits
- Only Esri ASCII grids with square cells are read and written, and the tie order is fixed.
- A cell with no lower neighbor is a sink, even on a flat, at the grid's edge or beside a hole. So level water takes a line of `spills` for every cell.
- Heights have to fit in 17 digits when they're all written to the same number of places, so 9 places leave 8 before the point. A grid that needs more is refused.
- The promises are about the exact decimals. A model that reads heights as 32-bit floats may see a close tie go the other way.
- A grid needn't end with a newline, so one that's cut off inside its last number is accepted.
- The checksum only guards against accidents. About one in four billion random changes gets past it, and so would a deliberate one.
- The step is chosen by an estimate, so a looser tolerance may sometimes give a larger file. Flat, noisy land gains least. It hasn't been tried on surveyed land.

## Rare cases
**Too many digits.** GDAL writes floats with more than 17 digits, so drainsafe advises exporting with 9 decimal places (`-co DECIMAL_PRECISION=9`), or as many as fit. Fewer places can change the drainage before drainsafe sees it.

**Values near the NODATA_value.** A hole is a cell that has the NODATA_value. A GIS also sees a hole in any *near* value, which is one with the same 32-bit float, such as -9999.0001 for -9999. Nothing says whether that's a hole or a height, so its grid is refused, with advice on mending it.

**Another NODATA_value.** This writes -32768 in the header and in every hole, just as you spelled it. The value may be any number, inf or nan.

    ./drainsafe decode land.dsh --nodata -32768 -o model.asc

If a decoded height is that value or near it, as 0 may be at sea level, `decode` names the cell, writes nothing and exits with 2. It does the same for an earlier version's file whose land was rounded near its own NODATA_value, and `--nodata` gets that land out.

**A killed save** may leave a hidden file such as `.x.af63f54c86021707.saving~`, which the next save to `x` clears away. So such a file in the output's folder is refused as an input, with exit code 2. To salvage one, rename it. In a folder that's mounted twice, it's only recognized under its own name, and that isn't tested.

## Size and speed
These figures are for the demo polder with its dikes at `--tolerance 0.1`, on four cores.

| Cells | File | Encoding | Decoding | File with `--keep-spills` | Encoding with it | `spills` |
|-|-:|-:|-:|-:|-:|-:|
| 4,000 by 4,000 | 4.2 MB | 1 s | 0.25 s | 4.7 MB | 3.6 s | 1.9 s |
| 12,000 by 12,000 | 39.0 MB | 10 s | 2 s | 42.5 MB | 33 s | 16 s |

The smaller grid takes 108 MB as text, 29.7 MB with gzip, and 9.7 MB at `--tolerance 0`. Encoding the larger one takes 2.7 GB of memory, or 7.4 GB with `--keep-spills`.

## How it works
Heights are rounded to a step that's a power of two, which is chosen on a sample (src/tuning.stet). A work queue then refines cells until each drains as it did (src/repair.stet). To keep the spills, each cell also stays in a window of heights that can't change any of them (src/spill_windows.stet). Each height is predicted from its neighbors, and the difference is entropy coded (src/band.stet).

The file's layout is at the top of src/packed.stet. `encode` writes version 2 of the format, which earlier programs refuse, and version 1 is still read.
