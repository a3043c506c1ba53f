# Notes

## Open questions
None.

## Rules that must always hold
1. Every decoded cell drains to the same neighbor as before, or is still a sink.
2. A marked crest has exactly the height that it had.
3. No height moves by more than the tolerance, even after repairs.
4. Holes stay holes, and land never becomes one, here or in a GIS. So no height is ever compressed or decoded as the NODATA_value or a value near it. `encode` takes a finer step to avoid one. `decode` refuses the value that it would write, whether that's the file's own or from `--nodata`, if any decoded height is at or near it, even in a grid with no holes. It then names the first such cell, writes nothing and exits with 2.
5. Every grid that can be read can be compressed, and decodes to a grid that drainsafe accepts again.
6. A damaged file is refused, and doesn't turn into wrong land or a crash.
7. A run that fails leaves no half-written file, and no run changes or removes a file that it reads.
8. With `--keep-spills`, every hollow overflows at the same place and level after decoding, and fills to the same level.
9. Following the listed spills from any basin leads outside, and water at its sink has no way out that stays below the level that it fills to.
10. A grid that's written with `--nodata` has that value, just as it was given, in its header and in every cell with no data.
11. A file from an earlier version gives the map that it always did, and the same grid unless rule 4 refuses it.

## Other rules
Reading
- A grid with no NODATA_value uses -9999. Any number, inf or nan may be given instead.
- A cell has no data if it has that value, however it's spelled, so -nan counts as nan. A word with too many digits to be a height also counts, if it's the same 64-bit float as the NODATA_value.
- A near value is refused in the dikes too, whether or not the grid has exact holes, and the message names the first as it was written. A value's 32-bit float is the one nearest to its exact decimal, with a tie going to the even one. Nothing is near a NODATA_value that's too large for such a float.
- The dikes' grid has to have the same numbers of rows and columns as the land, and edges within a hundredth of a cell of the land's. A mark on a cell with no data has no effect.
- `spills` refuses what `drains` refuses, with the same exit codes.
- An option that's given twice is refused, so dikes from several grids have to be merged into one.

Writing
- A decoded grid keeps the header's values as they were written. Its heights all have the same number of decimal places, the fewest that the original needed, so a crest of 3.50 may come back as 3.5.
- `map` and `drains` use -9999 for no data, whatever the land uses.
- `spills` writes levels as the shortest exact decimals. For a grid with no data at all, it writes only the line of column names.
- `--keep-spills` works with or without dikes, at any tolerance, and may lead `encode` to choose another step. The summary counts the spills even if there are none. The cells that it refines are counted as refined, and are on the map.
- The same input gives the same file on any number of cores. The file doesn't record which cells were marked.
- Ctrl-C, SIGTERM or SIGHUP leaves no temporary file. Only SIGKILL or a power cut may leave one.
- A leftover in the output's folder is refused as an input whichever output it was left for. That's judged by where symbolic links lead. A hard link under another name is read, and keeps its contents.

Size and time
- `encode` uses less than the whole tolerance if that makes its sample no larger. The sample comes from wherever the heights vary, however much of the grid is no data or level water. So the island in test/sizes.sh takes within 2% of the same room wherever it lies.
- Land takes about the same room whichever way it slopes. At 1,000 by 1,000 and turned either way, a plane that rises 0.137 a cell takes at most 20,000 bytes at `-t 0`, and the valley in test/sizes.sh at most 165,000 at `-t 0.1`.
- At the sizes that README.md gives, the demo polder is no larger than in version 1 of the format, at `-t 0` or `-t 0.1`.
- On the demo polder with its dikes at `-t 0.1`, `--keep-spills` makes the file at most 20% larger. At 4,000 by 4,000, it and `spills` each take under 20 seconds, even if half the grid is level water.
- `decode` takes about as long with `--nodata` as without.
