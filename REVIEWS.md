# Reviews

## 2027-01-08, at 5325790
**No bug found.**

Tried on the built program:
- About 15,800 random grids of up to 10 by 10, against a separate model in exact fractions. They had ties, holes, dikes, 0 to 17 places, the largest heights, odd spellings and heights around 18 NODATA_values. Drains, spills, crests, the tolerance, the map and near values all agreed, with and without `--keep-spills`. So did what `--nodata` writes, when it refuses, and the cell that it names.
- The demo polder and 13 other grids of 15 to 16 million cells, such as one row, one column, level water, noise, a winding ditch and a checkerboard of holes. No run took 10 s, and `--keep-spills` kept every list. The polder's file was the same on one core as on four.
- Odd words for `--nodata`, repeated options, and a header in capitals with a byte-order mark and CR LF.
- A small compressed file cut at every byte, and with each bit flipped, both with its old checksum and with a matching one. Also empty and doubled files, links to the input, the program piped into itself, a full disk, signals during a save, and two runs saving to one name.

### For the owner to decide
README.md or NOTES.md already names each of these gaps. This is what they do to a user, worst first.
1. **A grid that's cut off in its last number is accepted, and a hole can become a pit.** With NODATA_value -9999, the rows `1 2` and `3 -9999` cut to `3 -99` are encoded without a warning, and all three other cells drain into a pit at -99. Requiring the final newline would catch that, but would refuse whole grids that lack one.
2. **A model that reads 32-bit floats may see other drainage after decoding.** On the demo polder at 1,000 by 1,000, with its dikes at `-t 0.1`, 4 cells drain differently when both grids are read that way. On a noisy plain of 250,000 such floats, exported with 9 places, it was 0 cells at 1 m, 1 at 100 m and 18 at 1,000 m. Nothing warns of it.
3. **`--nodata 0` can be refused for land that never had a height of 0,** since rounding moves heights onto it. This bears on the open question in NOTES.md. Take the demo polder at 300 by 300, and change each height of 0 to 0.001. `--nodata 0` works on the file from `-t 0`, but exits with 2 on the one from `-t 0.1`. No wrong land is written.
4. **A file from an earlier version can decode to a near value without a warning.** The one in the test "a file from an earlier version decodes as it did" gives 9999.00032 with a NODATA_value of 9999. A GIS shows that as a hole, and `drains` refuses the grid. `--nodata -9999` cures it, but only if the user knows to try.

## 2027-01-08, second review, at 4dd73d4
**One minor bug, which makes a file larger.** No run gave wrong land.

### Bug: `encode` ignores the tolerance when level water has scattered holes
This is a hilly island in a sea at 0, where 30% of the sea's cells have no data:

    awk -v left=1700 -v top=0 -v holes=0.3 'BEGIN {
      print "ncols 2000\nnrows 2000\nxllcorner 0\nyllcorner 0\ncellsize 1"; s = 1
      for (y = 0; y < 2000; y++) for (x = 0; x < 2000; x++) {
        s = s * 16807 % 2147483647; r = s / 2147483647
        if (x < left || x >= left + 200 || y < top || y >= top + 200) print (r < holes ? -9999 : 0)
        else printf "%.9f\n", 30 + 14 * sin(x / 41) * sin(y / 53) + 0.02 * r
      }
    }' > isle.asc
    drainsafe encode isle.asc -t 0.1 -o isle.dsh

- **The right answer** is a step of about 0.1, and a file of about 456 kB. NOTES.md says that the sample "comes from wherever the heights vary, however much of the grid is no data or level water", and they only vary on the island. It gets such a step with `holes=0` or `holes=1`, and with `left=900` and `top=900` it takes 456,266 bytes.
- **The program** reports "steps of 0.000000001" and writes 582,802 bytes, which is 28% more. At `-t 0.1` and `-t 1`, that's the very file that `-t 0` gives. It happened at 4 of 25 places for the island, and to one of 100 by 100 cells with 5% holes.

### Also tried
- About 4,000 random pairs of headers for land and dikes, with corners, centers, any order of keys and shifts on each side of a hundredth of a cell. The refusals, the decoded headers, the crests and the summary's counts all agreed with an exact model. Also NODATA_values as other tools spell them, and about 50 odd command lines.
- A grid of 4.4 GB and 400 million cells, which came back byte for byte at `-t 0`. A list of 671,744 spills matched a separate model, before and after `--keep-spills` with `--nodata`.
- 17 kinds of grid of 9 million cells, such as near ties, 15 places, terraces and resampled land, at several tolerances. No timed `encode` took 5 s, and no looser tolerance cost as much as 1% more.
- Pipes that stall for two minutes or don't block, closed streams, appending, an output's mode and links, long and non-UTF-8 names, a limit on file size, `nohup`, and a save that's suspended. Also 240 saves under bursts of signals, and an input that's replaced or rewritten as it's read.

### For the owner to decide
The four gaps above still stand. These are new:
1. **Land that slopes north or south compresses worse than land that slopes east or west.** A plane of 1,000 by 1,000 cells that rises 0.137 a column takes 6,566 bytes at `-t 0`. If it rises that much a row, it takes 501,244, where gzip takes 16,813. A steeper slope with 2 cm of noise takes 193 kB one way and 376 kB the other at `-t 0.01`. No size is promised, but a comment in src/band.stet calls the prediction "exact on a plane", and a test is named "a plane costs under a fifth of a bit for each cell". This one costs 4 bits.
2. **A run deletes its input if that's the hidden file that a killed save left for the same output.** I put a grid in such a file, `.x.….saving~`, and ran `drains` on it with `-o x`. It exited with 0, and the input was gone. NOTES.md says both that the next save removes that file and that no run overwrites its input. Only someone who's salvaging the file would meet this.
