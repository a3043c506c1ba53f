// What each command does, from the files that it reads to the one that it saves.
part of main

fn run(command: Command) fails Failure {
  proved require if command is :decode(_, options) { options.is_valid() }

  // Each command saves the right thing for the files that it was given, where it was told to.
  claim before save_packed(bytes, out) {
    command is :encode(file, options)
      and out == options.out.path()
      and encodes(bytes, file, options)
  }

  claim before save_grid(raster, out) {
    match command {
      :encode(_, _) | :spills(_, _) => false
      :decode(file, options) => out == options.out.path() and any read_packed returned contents {
        holds_packed(file, contents)
          and if options.nodata is some(word) {
            holes.is_marked_with(raster, contents.raster, word.text())
          } else {
            identical(raster, contents.raster)
          }
      }
      :map(file, output) => out == output.out.path() and any read_packed returned contents {
        holds_packed(file, contents) and maps.shows_precision(raster, contents)
      }
      :drains(file, output) => out == output.out.path() and any read_grid returned land {
        holds_grid(file, land) and maps.shows_drains(raster, land)
      }
    }
  }

  // Whichever version made the file, no decoded height would be taken for a hole, here or in a GIS.
  claim before save_grid(raster, _) {
    if command is :decode(_, _) { holes.are_unambiguous(raster) }
  }

  claim before save_spills(list, out) {
    command is :spills(file, output) and out == output.out.path() and any read_grid returned land {
      holds_grid(file, land) and spill_list.shows_spills(list, land)
    }
  }

  claim io.save_or_print.calls.size <= 1
  claim if succeeds { io.save_or_print returned _ }

  match command {
    :encode(file, options) => encode(file, options)
    :decode(file, options) => decode(file, options)
    :map(file, output) => {
      out = output.out.path()
      save_grid(maps.precision_map(read_packed(file, out)), out)
    }
    :drains(file, output) => {
      out = output.out.path()
      save_grid(maps.drain_map(read_grid(file, out)), out)
    }
    :spills(file, output) => {
      out = output.out.path()
      save_spills(spill_list.of(read_grid(file, out)), out)
    }
  }
}

// Whether `bytes` unpack to the land in `file`, with every promise kept for the dikes and the
// tolerance that the user gave.
spec fn encodes(bytes: [u8], file: cli.File, options: Encode) -> Bool {
  any coder.encode(land, crests, _, _) returned _ {
    holds_grid(file, land)
      and are_crests(crests, land, options.dikes)
      and coder.keeps_promises(bytes, land, crests, options.tolerance)
      and if options.keep_spills { coder.keeps_spills(bytes, land.grid) }
  }
}

spec fn are_crests(crests: [Bool], land: Raster, dikes: cli.File?) -> Bool {
  if dikes is some(file) {
    any read_grid returned marks {
      holds_grid(file, marks)
        and land.header.has_same_cells(marks.header)
        and maps.are_marked_by(crests, marks)
    }
  } else {
    not crests.has(true)
  }
}

spec fn holds_grid(file: cli.File, raster: Raster) -> Bool {
  any io.read(path, _) returned bytes {
    path == file.path() and grid_reader.parse(bytes) returns found and identical(found, raster)
  }
}

spec fn holds_packed(file: cli.File, contents: Contents) -> Bool {
  any io.read(path, _) returned bytes {
    path == file.path() and packed.unpack(bytes) returns found and identical(found, contents)
  }
}

fn encode(file: cli.File, options: Encode) fails Failure {
  // Nothing is written but the bytes that passed the final check, at the user's tolerance.
  claim before save_packed(bytes, _) {
    last coder.encode(_, _, options.tolerance, options.keep_spills) returned checked
      and bytes == checked.file
  }

  claim never uses files except [files.read, save_packed]

  out = options.out.path()
  land = read_grid(file, out)
  crests = if options.dikes is some(dikes) {
    maps.crests(land, read_grid(dikes, out))
      else fail bad_input(dikes, "doesn't cover the same cells as {file.text()}")
  } else {
    List.filled(land.grid.cells.size, false)
  }

  encoded = coder.encode(land, crests, options.tolerance, options.keep_spills)
  save_packed(encoded.file, out)
  io.print_error(summary.of(land.grid, crests, encoded))
}

fn decode(file: cli.File, options: Decode) fails Failure {
  proved require options.is_valid()
  claim if succeeds { io.save_or_print returned _ }

  out = options.out.path()
  land = read_packed(file, out).raster
  marked = if options.nodata is some(given) {
    holes.mark_with(land, given.text()) catch clash {
      fail cant_start(
        "{file.text()}: --nodata {given.text()} would make a hole of {clash}. "
          + "Choose a value far from every height"
      )
    }
  } else {
    // The file's own value is checked too, since an earlier version could round a height near it.
    own: Text = land.header.no_data_word
    holes.mark_with(land, own) catch clash {
      fail cant_start(
        "{file.text()}: its NODATA_value of {own} would make a hole of {clash}. "
          + "Use --nodata with a value far from every height"
      )
    }
  }

  save_grid(marked, out)
}
