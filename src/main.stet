// The drainsafe command. This is the only module that touches files.
must not panic

import cli
import file_details
import file_trees
import io
import sockets
import system
import tasks
import unix { FileInfo }
import ./ascii_grid { Raster }
import ./coder
import ./command_line { Command, Decode, Encode }
import ./grid_reader
import ./grid_writer
import ./holes
import ./maps
import ./packed { Contents }
import ./spill_list { SpillList }
import ./summary

table Trouble | exit_code: u8 {
  bad_input   | 1
  cant_start  | 2
  cant_write  | 3
}

type Failure { trouble: Trouble, message: Text }

// No run overwrites or removes its input: each file that it has read was found to be neither the
// output nor a leftover that the save could clear away.
claim before io.save_or_print(out, _) {
  out is some(written) and every io.read(path, _) returned _ {
    io.is_same_file(path, written) returned false
      and is_leftover_beside(path, written) returned false
  }
}

claim never uses files except [
  io.is_same_file,
  io.read,
  io.save_or_print,
  io.stat,
  is_leftover_beside,
]

claim never uses io.save_or_print except [save_packed, save_grid, save_spills]

fn main() -> u8 {
  command = command_line.read() catch e { return cli.report(e) }
  run(command) catch failure {
    return io.report(
      failure.trouble.exit_code,
      "drainsafe: {system.unquoted_line(failure.message)}",
    )
  }

  0
}

fn run(command: Command) fails Failure {
  proved require if command is :decode(_, options) { options.is_valid() }

  // Each command saves the right thing for the files that it was given, where it was told to.
  claim before save_packed(bytes, out) {
    command is :encode(file, options)
      and out == options.out.path()
      and encodes(bytes, file, options)
  }

  claim before save_grid(raster, out) {
    match command {
      :encode(_, _) | :spills(_, _) => false
      :decode(file, options) => out == options.out.path() and any read_packed returned contents {
        holds_packed(file, contents)
          and if options.nodata is some(word) {
            holes.is_marked_with(raster, contents.raster, word.text())
          } else {
            identical(raster, contents.raster)
          }
      }
      :map(file, output) => out == output.out.path() and any read_packed returned contents {
        holds_packed(file, contents) and maps.shows_precision(raster, contents)
      }
      :drains(file, output) => out == output.out.path() and any read_grid returned land {
        holds_grid(file, land) and maps.shows_drains(raster, land)
      }
    }
  }

  // Whichever version made the file, no decoded height would be taken for a hole, here or in a GIS.
  claim before save_grid(raster, _) {
    if command is :decode(_, _) { holes.are_unambiguous(raster) }
  }

  claim before save_spills(list, out) {
    command is :spills(file, output) and out == output.out.path() and any read_grid returned land {
      holds_grid(file, land) and spill_list.shows_spills(list, land)
    }
  }

  claim io.save_or_print.calls.size <= 1
  claim if succeeds { io.save_or_print returned _ }

  match command {
    :encode(file, options) => encode(file, options)
    :decode(file, options) => decode(file, options)
    :map(file, output) => {
      out = output.out.path()
      save_grid(maps.precision_map(read_packed(file, out)), out)
    }
    :drains(file, output) => {
      out = output.out.path()
      save_grid(maps.drain_map(read_grid(file, out)), out)
    }
    :spills(file, output) => {
      out = output.out.path()
      save_spills(spill_list.of(read_grid(file, out)), out)
    }
  }
}

// Whether `bytes` unpack to the land in `file`, with every promise kept for the dikes and the
// tolerance that the user gave.
spec fn encodes(bytes: [u8], file: cli.File, options: Encode) -> Bool {
  any coder.encode(land, crests, _, _) returned _ {
    holds_grid(file, land)
      and are_crests(crests, land, options.dikes)
      and coder.keeps_promises(bytes, land, crests, options.tolerance)
      and if options.keep_spills { coder.keeps_spills(bytes, land.grid) }
  }
}

spec fn are_crests(crests: [Bool], land: Raster, dikes: cli.File?) -> Bool {
  if dikes is some(file) {
    any read_grid returned marks {
      holds_grid(file, marks)
        and land.header.has_same_cells(marks.header)
        and maps.are_marked_by(crests, marks)
    }
  } else {
    not crests.has(true)
  }
}

spec fn holds_grid(file: cli.File, raster: Raster) -> Bool {
  any io.read(path, _) returned bytes {
    path == file.path() and grid_reader.parse(bytes) returns found and identical(found, raster)
  }
}

spec fn holds_packed(file: cli.File, contents: Contents) -> Bool {
  any io.read(path, _) returned bytes {
    path == file.path() and packed.unpack(bytes) returns found and identical(found, contents)
  }
}

fn encode(file: cli.File, options: Encode) fails Failure {
  // Nothing is written but the bytes that passed the final check, at the user's tolerance.
  claim before save_packed(bytes, _) {
    last coder.encode(_, _, options.tolerance, options.keep_spills) returned checked
      and bytes == checked.file
  }

  claim never uses files except [files.read, save_packed]

  out = options.out.path()
  land = read_grid(file, out)
  crests = if options.dikes is some(dikes) {
    maps.crests(land, read_grid(dikes, out))
      else fail bad_input(dikes, "doesn't cover the same cells as {file.text()}")
  } else {
    List.filled(land.grid.cells.size, false)
  }

  encoded = coder.encode(land, crests, options.tolerance, options.keep_spills)
  save_packed(encoded.file, out)
  io.print_error(summary.of(land.grid, crests, encoded))
}

fn decode(file: cli.File, options: Decode) fails Failure {
  proved require options.is_valid()
  claim if succeeds { io.save_or_print returned _ }

  out = options.out.path()
  land = read_packed(file, out).raster

  // The file's own value is checked too, since an earlier version could round a height near it.
  word: Text = if options.nodata is some(given) { given.text() } else { land.header.no_data_word }
  marked = holes.mark_with(land, word) catch clash {
    (culprit, cure) = if options.nodata is none {
      ("its NODATA_value of", "Use --nodata with")
    } else {
      ("--nodata", "Choose")
    }

    fail cant_start(
      "{file.text()}: {culprit} {word} would make a hole of {clash.cell}, "
        + "whose height is {clash.height}. {cure} a value far from every height"
    )
  }

  save_grid(marked, out)
}

// Every input is read through here, so that none can be a file that the run will write or remove.
fn read_input(file: cli.File, out: Path) -> List<u8> fails Failure {
  bytes = io.read(file.path()) catch e { fail cant_start(e.unquoted()) }

  // The input could be read, so if this fails, the fault is in the output's path.
  is_output = io.is_same_file(file.path(), out) catch e { fail cant_write(e.unquoted()) }
  if is_output {
    fail cant_start("{file.text()}: the output would overwrite this input")
  }

  is_leftover = is_leftover_beside(file.path(), out) catch e { fail cant_write(e.unquoted()) }
  if is_leftover {
    fail cant_start(
      "{file.text()}: an unfinished save left this input in the output's folder, where saving "
        + "could remove it. Rename it, or choose another folder"
    )
  }

  bytes
}

// A killed save leaves a hidden file in its output's folder, and the next save clears that away.
fn is_leftover_beside(input: Path, out: Path) -> Bool fails io.Error {
  claim never uses files except [files.read]

  // A pipe has no real path, and nor has a file below a folder that this user can't search.
  real_input = io.real_path(input) catch _ { input.display() }
  name = real_input.cut_last('/').1 else real_input
  if not file_trees.is_unfinished(name) { return false }

  // A save replaces no file behind a link that it won't follow, such as one to standard output.
  target = file_details.resolve_link(out) catch io.Error { reason: :denied, .. } { return false }
  out_folder = folder_of(target) else return false
  if FileInfo.real_path_of(out_folder) is :ok(real_folder)
      and real_input == "{real_folder.trim_suffix("/")}/{name}" {
    return true
  }

  // The paths of one folder differ if it's mounted twice, as it may be in a container.
  if not input.display().ends_with(name) { return false }
  input_folder = folder_of(input) else return false
  (a, b) = (file_details.metadata_of(input_folder), file_details.metadata_of(out_folder))
  (a.device, a.inode) == (b.device, b.inode)
}

// The limits let a file's folder be opened this way, but not by its name. Returns none for a
// descriptor such as /dev/fd/3.
fn folder_of(path: Path) -> system.OpenFile? fails io.Error {
  match FileInfo.open_parent(path, :read) {
    :ok(folder) => folder
    :failed(:denied) => none
    :failed(reason) => fail io.error(path, reason)
  }
}

fn read_grid(file: cli.File, out: Path) -> Raster fails Failure {
  bytes = read_input(file, out)
  grid_reader.parse(bytes) catch e { fail bad_input(file, "{e}") }
}

fn read_packed(file: cli.File, out: Path) -> Contents fails Failure {
  bytes = read_input(file, out)
  packed.unpack(bytes) catch e { fail bad_input(file, "{e.message}") }
}

fn save_packed(bytes: [u8], out: Path) fails Failure {
  claim before io.save_or_print(path, _) { path == out }

  until_stopped(out, () => io.save_or_print(out, add => add(bytes)))
}

fn save_grid(raster: Raster, out: Path) fails Failure {
  claim before io.save_or_print(path, _) { path == out }

  until_stopped(out, () => io.save_or_print(out, add => grid_writer.write(raster, piece => {
    fail_if_stopped(out)
    add(piece)
  })))
}

fn save_spills(list: SpillList, out: Path) fails Failure {
  claim before io.save_or_print(path, _) { path == out }

  until_stopped(out, () => io.save_or_print(out, add => spill_list.write(list, piece => {
    fail_if_stopped(out)
    add(piece)
  })))
}

// A large output takes a while, and a signal is only noticed at a wait.
fn fail_if_stopped(out: Path) fails io.Error {
  if not tasks.yield_now() { fail io.error(out, :canceled) }
}

// A signal cancels the save, which then removes its temporary file. A pipe or a terminal has none,
// so there a signal ends the program at once, as it does before the save.
inline fn until_stopped(out: Path, save: fn() fails io.Error) fails Failure {
  {
    if io.stat(out) is some(found) and found.kind != :file { return save() }
    (_, received) = sockets.until_signal([:int, :term, :hup], 5s, save)
    if received is some(signal) { Signals.exit_with_signal(signal) }
  } catch e {
    fail cant_write(e.unquoted())
  }
}

fn cant_write(message: Str) -> Failure { Failure { trouble: :cant_write, message } }

fn cant_start(message: Str) -> Failure { Failure { trouble: :cant_start, message } }

fn bad_input(file: cli.File, message: Str) -> Failure {
  Failure { trouble: :bad_input, message: "{file.text()}: {message}" }
}
