// The drainsafe command. This is the only module that touches files.
import cli
import io
import system
import ./ascii_grid { Raster }
import ./coder { Distance }
import ./maps
import ./packed { Contents }
import ./summary

// Compresses land heights without changing where water runs, or the crests of marked dikes.
data Options { command: Command }

type Command =
  | encode(grid: cli.File, Encode)    // compress an Esri ASCII grid of heights
  | decode(packed: cli.File, Output)  // turn a compressed grid back into an Esri ASCII grid
  | map(packed: cli.File, Output)     // map where a compressed grid has extra bits of precision
  | drains(grid: cli.File, Output)    // map the direction in which each cell of a grid drains

data Encode {
  tolerance: Distance,  // how far a height may move, in the grid's own units
  dikes: cli.File?,     // a grid of the same cells, which isn't 0 where the height must stay exact
  out: cli.File,        // the file to write
}

data Output {
  out: cli.File,  // the file to write
}

Options is cli.Cli { command as "COMMAND" }

Encode is cli.Cli {
  tolerance as "-t --tolerance HEIGHT", dikes as "-d --dikes GRID", out as "-o --out FILE"
}

Output is cli.Cli { out as "-o --out FILE" }

table Trouble | exit_code: u8 {
  bad_input   | 1
  cant_start  | 2
  cant_write  | 3
}

type Failure { trouble: Trouble, message: Text }

fn main() -> u8 {
  options = cli.read<Options>("drainsafe") catch e { return cli.report(e) }
  run(options.command) catch failure {
    return io.report(
      failure.trouble.exit_code,
      "drainsafe: {system.unquoted_line(failure.message)}",
    )
  }

  0
}

fn run(command: Command) fails Failure {
  match command {
    :encode(file, options) => encode(file, options)
    :decode(file, output) => {
      out = output.out.path()
      save_grid(read_packed(file, out).raster, out)
    }
    :map(file, output) => {
      out = output.out.path()
      save_grid(maps.precision_map(read_packed(file, out)), out)
    }
    :drains(file, output) => {
      out = output.out.path()
      save_grid(maps.drain_map(read_grid(file, out)), out)
    }
  }
}

fn encode(file: cli.File, options: Encode) fails Failure {
  // Nothing is written but the bytes that passed the final check, at the user's tolerance.
  claim before save_packed(bytes, _) {
    last coder.encode(_, _, options.tolerance) returned checked and bytes == checked.file
  }

  claim never uses files except [files.read, save_packed]

  out = options.out.path()
  land = read_grid(file, out)
  crests = if options.dikes is some(dikes) {
    maps.crests(land, read_grid(dikes, out))
      else fail bad_input(dikes, "doesn't cover the same cells as {file.text()}")
  } else {
    List.filled(land.grid.cells.size, false)
  }

  encoded = coder.encode(land, crests, options.tolerance)
  save_packed(encoded.file, out)
  io.print_error(summary.of(land.grid, crests, encoded))
}

// Every input is read through here, so that none can be the file that the run will write.
fn read_input(file: cli.File, out: Path) -> List<u8> fails Failure {
  is_output = io.is_same_file(file.path(), out) catch e { fail cant_start(e.unquoted()) }
  if is_output {
    fail cant_start("{file.text()}: the output would overwrite this input")
  }

  io.read(file.path()) catch e { fail cant_start(e.unquoted()) }
}

fn read_grid(file: cli.File, out: Path) -> Raster fails Failure {
  bytes = read_input(file, out)
  ascii_grid.parse(bytes) catch e { fail bad_input(file, "{e}") }
}

fn read_packed(file: cli.File, out: Path) -> Contents fails Failure {
  bytes = read_input(file, out)
  packed.unpack(bytes) catch e { fail bad_input(file, "{e.message}") }
}

fn save_packed(bytes: [u8], out: Path) fails Failure {
  io.save_or_print(out, add => add(bytes)) catch e { fail cant_write(e.unquoted()) }
}

fn save_grid(raster: Raster, out: Path) fails Failure {
  io.save_or_print(out, add => ascii_grid.write(raster, add)) catch e {
    fail cant_write(e.unquoted())
  }
}

fn cant_write(message: Str) -> Failure { Failure { trouble: :cant_write, message } }

fn cant_start(message: Str) -> Failure { Failure { trouble: :cant_start, message } }

fn bad_input(file: cli.File, message: Str) -> Failure {
  Failure { trouble: :bad_input, message: "{file.text()}: {message}" }
}
