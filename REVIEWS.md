# Reviews

## 2027-01-08, at 5325790
**No bug found.**

Tried on the built program:
- About 15,800 random grids of up to 10 by 10, against a separate model in exact fractions. They had ties, holes, dikes, 0 to 17 places, the largest heights, odd spellings and heights around 18 NODATA_values. Drains, spills, crests, the tolerance, the map and near values all agreed, with and without `--keep-spills`. So did what `--nodata` writes, when it refuses, and the cell that it names.
- The demo polder and 13 other grids of 15 to 16 million cells, such as one row, one column, level water, noise, a winding ditch and a checkerboard of holes. No run took 10 s, and `--keep-spills` kept every list. The polder's file was the same on one core as on four.
- Odd words for `--nodata`, repeated options, and a header in capitals with a byte-order mark and CR LF.
- A small compressed file cut at every byte, and with each bit flipped, both with its old checksum and with a matching one. Also empty and doubled files, links to the input, the program piped into itself, a full disk, signals during a save, and two runs saving to one name.

### For the owner to decide
README.md or NOTES.md already names each of these gaps. This is what they do to a user, worst first.
1. **A grid that's cut off in its last number is accepted, and a hole can become a pit.** With NODATA_value -9999, the rows `1 2` and `3 -9999` cut to `3 -99` are encoded without a warning, and all three other cells drain into a pit at -99. Requiring the final newline would catch that, but would refuse whole grids that lack one.
2. **A model that reads 32-bit floats may see other drainage after decoding.** On the demo polder at 1,000 by 1,000, with its dikes at `-t 0.1`, 4 cells drain differently when both grids are read that way. On a noisy plain of 250,000 such floats, exported with 9 places, it was 0 cells at 1 m, 1 at 100 m and 18 at 1,000 m. Nothing warns of it.
3. **`--nodata 0` can be refused for land that never had a height of 0,** since rounding moves heights onto it. This bears on the open question in NOTES.md. Take the demo polder at 300 by 300, and change each height of 0 to 0.001. `--nodata 0` works on the file from `-t 0`, but exits with 2 on the one from `-t 0.1`. No wrong land is written.
4. **A file from an earlier version can decode to a near value without a warning.** The one in the test "a file from an earlier version decodes as it did" gives 9999.00032 with a NODATA_value of 9999. A GIS shows that as a hole, and `drains` refuses the grid. `--nodata -9999` cures it, but only if the user knows to try.
