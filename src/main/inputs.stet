// Reads the inputs, and refuses any that saving the output could change or remove.
part of main

fn read_grid(file: cli.File, out: Path) -> Raster fails Failure {
  bytes = read_input(file, out)
  grid_reader.parse(bytes) catch e { fail bad_input(file, "{e}") }
}

fn read_packed(file: cli.File, out: Path) -> Contents fails Failure {
  bytes = read_input(file, out)
  packed.unpack(bytes) catch e { fail bad_input(file, "{e.message}") }
}

// Every input is read through here, so that none can be a file that the run will write or remove.
fn read_input(file: cli.File, out: Path) -> List<u8> fails Failure {
  bytes = io.read(file.path()) catch e { fail cant_start(e.unquoted()) }

  // The input could be read, so if this fails, the fault is in the output's path.
  is_output = io.is_same_file(file.path(), out) catch e { fail cant_write(e.unquoted()) }
  if is_output {
    fail cant_start("{file.text()}: the output would overwrite this input")
  }

  is_leftover = is_leftover_beside(file.path(), out) catch e { fail cant_write(e.unquoted()) }
  if is_leftover {
    fail cant_start(
      "{file.text()}: an unfinished save left this input in the output's folder, where saving "
        + "could remove it. Rename it, or choose another folder"
    )
  }

  bytes
}

// A killed save leaves a hidden file in its output's folder, and the next save clears that away. An
// input counts as one if it has such a name, once its links are followed, and is in that folder.
fn is_leftover_beside(input: Path, out: Path) -> Bool fails io.Error {
  claim never uses files except [files.read]

  // A pipe has no real path, and nor has a file below a folder that this user can't search.
  real_input = io.real_path(input) catch _ { input.display() }
  name = real_input.cut_last('/').1 else real_input
  file_trees.is_unfinished(name)
    and folder_saved_in(out) is some(folder)
    and (holds_by_path(folder, name, real_input) or holds_by_inode(folder, name, input))
}

// Returns none for a link that a save won't follow, such as one to standard output, since it
// replaces no file there.
fn folder_saved_in(out: Path) -> system.OpenFile? fails io.Error {
  folder_of(file_details.resolve_link(out) catch io.Error { reason: :denied, .. } { return none })
}

// Whether `name` in `folder` is at `real_path`. This finds an input that's named through a link,
// whose real folder the limits don't let this program open.
fn holds_by_path(folder: system.OpenFile, name: Str, real_path: Str) -> Bool {
  FileInfo.real_path_of(folder) is :ok(real_folder)
    and real_path == "{real_folder.trim_suffix("/")}/{name}"
}

// Whether `input` is `name` in that very folder. This finds an input in a folder that's mounted
// twice, as it may be in a container, and so has two real paths.
fn holds_by_inode(folder: system.OpenFile, name: Str, input: Path) -> Bool fails io.Error {
  if not input.display().ends_with(name) { return false }
  input_folder = folder_of(input) else return false
  (a, b) = (file_details.metadata_of(input_folder), file_details.metadata_of(folder))
  (a.device, a.inode) == (b.device, b.inode)
}

// The limits let a file's folder be opened this way, but not by its name. Returns none for a
// descriptor such as /dev/fd/3.
fn folder_of(path: Path) -> system.OpenFile? fails io.Error {
  match FileInfo.open_parent(path, :read) {
    :ok(folder) => folder
    :failed(:denied) => none
    :failed(reason) => fail io.error(path, reason)
  }
}
