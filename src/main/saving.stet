// Saves the output whole, or not at all, even if a signal stops the run.
part of main

fn save_packed(bytes: [u8], out: Path) fails Failure {
  claim before io.save_or_print(path, _) { path == out }

  until_stopped(out, () => io.save_or_print(out, add => add(bytes)))
}

fn save_grid(raster: Raster, out: Path) fails Failure {
  claim before io.save_or_print(path, _) { path == out }

  until_stopped(out, () => io.save_or_print(out, add => grid_writer.write(raster, piece => {
    fail_if_stopped(out)
    add(piece)
  })))
}

fn save_spills(list: SpillList, out: Path) fails Failure {
  claim before io.save_or_print(path, _) { path == out }

  until_stopped(out, () => io.save_or_print(out, add => spill_list.write(list, piece => {
    fail_if_stopped(out)
    add(piece)
  })))
}

// A large output takes a while, and a signal is only noticed at a wait.
fn fail_if_stopped(out: Path) fails io.Error {
  if not tasks.yield_now() { fail io.error(out, :canceled) }
}

// A signal cancels the save, which then removes its temporary file. A pipe or a terminal has none,
// so there a signal ends the program at once, as it does before the save.
inline fn until_stopped(out: Path, save: fn() fails io.Error) fails Failure {
  {
    if io.stat(out) is some(found) and found.kind != :file { return save() }
    (_, received) = sockets.until_signal([:int, :term, :hup], 5s, save)
    if received is some(signal) { Signals.exit_with_signal(signal) }
  } catch e {
    fail cant_write(e.unquoted())
  }
}
