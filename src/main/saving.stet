// Saves the output whole, or not at all, even if a signal stops the run.
part of main

fn save_packed(bytes: [u8], out: Path) fails Failure {
  claim before io.save_or_print(path, _) { path == out }

  until_stopped(out, () => io.save_or_print(out, add => add(bytes)))
}

fn save_grid(raster: Raster, out: Path) fails Failure {
  claim before io.save_or_print(path, _) { path == out }

  save_in_pieces(out, add => grid_writer.write(raster, add))
}

fn save_spills(list: SpillList, out: Path) fails Failure {
  claim before io.save_or_print(path, _) { path == out }

  save_in_pieces(out, add => spill_list.write(list, add))
}

// A large output takes a while, and a signal is only noticed at a wait, so this waits at each
// piece.
inline fn save_in_pieces(out: Path, write: fn(fn([u8]) fails io.Error) fails io.Error)
    fails Failure {
  until_stopped(out, () => io.save_or_print(out, add => write(piece => {
    if not tasks.yield_now() { fail io.error(out, :canceled) }
    add(piece)
  })))
}

// A signal cancels the save, which then removes its temporary file. A pipe or a terminal has none,
// so there a signal ends the program at once, as it does before the save.
inline fn until_stopped(out: Path, save: fn() fails io.Error) fails Failure {
  {
    if io.stat(out) is some(found) and found.kind != :file { return save() }
    (_, received) = sockets.until_signal([:int, :term, :hup], 5s, save)
    if received is some(signal) { Signals.exit_with_signal(signal) }
  } catch e {
    fail cant_write(e.unquoted())
  }
}
