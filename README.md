# drainsafe

Compresses a grid of land heights without changing where water runs. After decoding, every cell drains to the same neighbor as before or is still a sink, marked dike crests are exact, and every other height is within the tolerance that you chose.

## Running it
`stet build` writes the program to tmp/main. To try it on a made-up polder:

    mkdir -p tmp/demo && cp tmp/main tmp/demo/drainsafe && cd tmp/demo
    ../../demo/polder.sh 500      # writes land.asc and dikes.asc

    ./drainsafe encode land.asc --dikes dikes.asc --tolerance 0.1 -o land.dsh
    ./drainsafe decode land.dsh -o decoded.asc
    ./drainsafe map land.dsh -o precision.asc

    ./drainsafe drains land.asc -o before.asc
    ./drainsafe drains decoded.asc -o after.asc
    cmp before.asc after.asc

- **Heights** are an Esri ASCII grid with square cells. They're read as exact decimals of up to 17 digits. GDAL writes floats with more than that, so export with `-co DECIMAL_PRECISION=9`. Fewer places can change the drainage before drainsafe sees it. On a lowland of 90,000 32-bit floats, 3 places changed it in 1,936 cells. With 9 none changed, and the file at `-t 0.1` was no larger.
- **Holes** are the cells that have the NODATA_value. A GIS also sees a hole in any other value that's the same 32-bit float, such as -9999.0001 for -9999. Nothing says whether such a *near* value is a hole or a height, so its grid is refused, with advice on mending it. No height is ever rounded onto one.
- **`--dikes`** is an optional grid over the same cells. Any value but 0 or no data marks a crest. Only one grid can be given.
- **`--tolerance`** is in the heights' own units. With 0, nothing is lost.
- **`map`** shows where extra precision went. A cell has 0 if its height is on the coarse step that `encode` reported, 1 if it's on half of that, 2 if a quarter, and so on.
- **`drains`** gives each cell's steepest way down, over eight neighbors: E 1, SE 2, S 4, SW 8, W 16, NW 32, N 64, NE 128, or 0 for a sink. A tie goes to the first of E, S, W, N, SE, SW, NW, NE.

The exit code is 1 for invalid or damaged input, 2 for a wrong command line or a file that can't be read, and 3 if the output can't be written.

## Limits
- Only Esri ASCII grids are read and written, and the tie order is fixed.
- A cell with no lower neighbor is a sink, even on a flat, at the grid's edge or beside a hole.
- Heights have to fit in 17 digits when they're all written to the same number of places, so 9 places leave 8 before the point. A grid that needs more is refused.
- Drainage, crests and the tolerance are promised for the exact decimals, and not for their 32-bit floats. A model that reads heights as such floats may see a close tie go the other way.
- A grid needn't end with a newline, so one that's cut off inside its last number is accepted.
- The checksum only guards against accidents, and not against deliberate changes.
- The step is chosen by an estimate, so a looser tolerance may sometimes give a larger file.

## How it works
Heights are rounded to a step that's a power of two, chosen on a sample (src/tuning.stet). A work queue then takes each cell whose drainage changed, refines whichever height is most to blame, and queues the cells that this disturbs (src/repair.stet). Each height is predicted from its neighbors, and the difference is entropy coded (src/band.stet). The file's layout is at the top of src/packed.stet.

On the demo polder at 4,000 by 4,000 cells, which is 108 MB of text in millimeters:

| | Size | Bits for each cell |
|-|-:|-:|
| gzip | 29.7 MB | 14.8 |
| `--tolerance 0` | 10.8 MB | 5.4 |
| `--tolerance 0.1` | 4.9 MB | 2.4 |

On four cores that takes about 1 s to encode and 0.25 s to decode. At 12,000 by 12,000 it takes 10 s and 2.7 GB of memory to encode, and 2 s to decode. Flat, noisy land gains least, since its drainage depends on the last digits. It hasn't been tried on surveyed land.

## What's proved, checked and tested
`stet prove --list-claims` lists the claims. None covers running out of memory, or another program changing the files during a run.

**Proved.**
- **Reading.** If a grid is accepted, each cell has exactly the value of its word in the text, or no data if its word marks that. The tolerance is read exactly too, and converting it to the grid's decimal places never loosens it. src/spelling.stet and src/grid_text.stet define what the text means.
- **Drainage.** The direction that's found for each cell is its steepest way down under the tie rule. There's only one, and it never leads uphill, off the grid or into a cell with no data.
- **`encode`.** The bytes that it hands over to be saved unpack to the land that you named, with the same drainage, exact crests, every height within your tolerance and the same cells with no data. The crests are the cells that the dikes' grid marks.
- **Near values.** One range of values is worked out from the NODATA_value. No height of an accepted grid lies in it, and no height of a grid that `encode` made. That it's the right range is only tested.
- **Every grid that was read can be compressed.** The repairs finish and keep those promises, and unpacking gives back just what was packed, header and all.
- **`decode`, `map` and `drains`.** They hand over the unpacked grid, each height's number of halvings, and each cell's direction. Each batch of cells that's turned into text gives their exact values, and no height of a grid that `encode` made is written as the NODATA_value.
- **Files.** A run saves at most one file, the one after `-o`, and only after finding that it's none of the files that the run read.
- **No input can crash the program,** and reading a grid or unpacking a file always ends. A file is only unpacked if its CRC-32 matches.

**Checked on every run.** Before it saves, `encode` decodes its own bytes and compares them with the grid that it read. That check is proved to pass, so it only guards against a fault in the compiler or the machine.

**Only tested.**
- That valid grids are accepted, how the command line is split into options, and the messages, the summary and the exit codes.
- That the range of near values has just those that are the same 32-bit float as the NODATA_value, and that a decoded grid is accepted again.
- What a header's keys mean, and whether the dikes line up with the land.
- That the table of directions has the order and the codes that are given above.
- The last step of saving: that the bytes, or the header and then each batch in order, reach the file, with a line for each row. Generated grids are checked from the text that goes in to the text that comes out, and a large one against a model in awk.
- That a file which is cut short or has a bit flipped is refused. About one in four billion random changes would get past the checksum, and so would a deliberate one.
- That a failed or interrupted run leaves no half-written file, and that an input is recognized through a link.
- That the format stays the same, on any number of cores, and how well it compresses. Rounding nothing at all would meet every claim.
