# Notes

## Open questions
None.

## Rules that must always hold
1. Every decoded cell drains to the same neighbor as before, or is still a sink.
2. A marked crest has exactly the height that it had.
3. No height moves by more than the tolerance, even after repairs.
4. A cell with no data stays that way, and no other cell becomes one.
5. Every grid that can be read can be compressed: the repairs always finish.
6. A damaged file is refused, and doesn't turn into wrong land or a crash.
7. A run that fails leaves no half-written file, and no run changes or removes a file that it reads.
8. A cell that a GIS would take for a hole is never compressed as land, and `decode` never writes land as such a cell, whichever version made the file.
9. Whatever `encode` accepts decodes to a grid that drainsafe accepts again, with the same drainage.
10. With `--keep-spills`, every hollow overflows at the same place and level after decoding, and fills to the same level.
11. Following the listed spills from any basin leads outside, and water at its sink has no way out that stays below the level that it fills to.
12. A grid that's written with `--nodata` has that value, just as it was given, in its header and in every cell with no data.
13. `--nodata` is refused, with exit code 2, if a decoded height is that value or near it, even one that was only rounded onto it.
14. Every earlier file that `decode` accepts gives the same grid as before, and `map` gives the same map.

## Other rules
- Grids are Esri ASCII grids. Dikes are marked by a second grid over the same cells.
- Water leaves by the largest drop over distance among eight neighbors, where a diagonal is √2 cells away. A tie goes to the first of E, S, W, N, SE, SW, NW, NE. It never leaves the grid or crosses a flat.
- Heights are exact decimals of up to 17 digits. A grid that needs more is refused, since rounding it on the way in could change its drainage. The message advises 9 decimal places, or as many as fit.
- Rules 1 to 3, 10 and 11 are about those exact decimals, and not their 32-bit floats.
- A grid's final newline isn't required.
- The damage in rule 6 is accidental. A file needn't resist deliberate changes.
- A grid with no NODATA_value uses -9999, as the format says. Any number, inf or nan may be given instead.
- A cell has no data if it has that value, however it's spelled, so -nan counts as nan. A word with too many digits to be a height also counts, if it's the same 64-bit float as the NODATA_value.
- A value is *near* if it doesn't mark no data, but is the same 32-bit float as the NODATA_value. A grid of heights or dikes that has one is refused, whether or not it has exact holes, and the message names the first as it was written. A value's float is the one nearest to its exact decimal, with a tie going to the even one. Nothing is near a NODATA_value that's too large for such a float.
- A height that would be rounded or repaired onto a near value gets a finer step instead.
- Plain `decode` refuses a file that has a height at or near its own NODATA_value, as one from an earlier version may. It exits with 2, writes nothing, names the first such cell and advises `--nodata`. `map` accepts the file.
- The dikes' grid has to have the same numbers of rows and columns as the land, and edges within a hundredth of a cell of the land's. A mark on a cell with no data has no effect.
- A decoded grid keeps the header's values as they were written, apart from one that `--nodata` replaces. Its heights all have the same number of decimal places, the fewest that the original needed, so a crest of 3.50 may come back as 3.5.
- `--nodata` takes any one word that a header accepts as its NODATA_value, including -inf and -nan. Any other is a wrong command line. The header has it even if there are no holes, and it takes about as long as a plain `decode`.
- Rule 13 holds whether or not there are holes, and even for the file's own NODATA_value. The message gives the first such cell, and nothing is written.
- `encode` uses less than the whole tolerance if that makes its sample no larger. The sample comes from wherever the heights vary, however much of the grid is no data, level water or a mix of the two. It's only an estimate, so a looser tolerance may sometimes make a larger file.
- Wherever the island in test/sizes.sh lies in its sea of scattered holes, its file is within 2% of the size that it has in the middle.
- Land takes about the same room whichever way it slopes. At 1,000 by 1,000 and turned either way, a plane that rises 0.137 a cell takes at most 20,000 bytes at `-t 0`, and the valley in test/sizes.sh at most 165,000 at `-t 0.1`.
- At the sizes that README.md gives, the demo polder is no larger than in version 1 of the format, at `-t 0` or `-t 0.1`.
- The same input gives the same file on any number of cores. The file doesn't record which cells were marked.
- Ctrl-C, SIGTERM or SIGHUP leaves no temporary file. SIGKILL or a power cut may leave a hidden one beside the output, until the next save to that name.
- Any such leftover in the output's folder is refused as an input, with exit code 2, whichever output it was left for. That's judged by where symbolic links lead. A hard link under another name is read, and keeps its contents. With the output elsewhere, it's read like any file.
- An option that's given twice is refused. Dikes from several grids have to be merged into one.
- Both maps use -9999 for no data, whatever the land uses.
- `encode` prints its summary on standard error, so `-o /dev/stdout` is safe in a pipe.
- `spills` refuses what `drains` refuses, with the same exit codes. For a grid with no data at all, it writes only the line of column names.
- `--keep-spills` works with or without dikes, at any tolerance, and leaves the file's format as it is. It adds a fourth line to the summary, with the number of spills, even if that's 0. It may lead `encode` to choose another step.
- On the demo polder with its dikes at `-t 0.1`, `--keep-spills` makes the file at most 20% larger. At 4,000 by 4,000, it and `spills` each take under 20 seconds, even if half the grid is level water.
