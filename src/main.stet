// The drainsafe command. This is the only module that touches files.
import cli
import io
import system
import ./ascii_grid { Raster }
import ./maps

// Compresses land heights without changing where water runs, or the crests of marked dikes.
data Options { command: Command }

type Command =
  | drains(grid: cli.File, Output)  // write the direction in which each cell drains

data Output {
  out: cli.File,  // the file to write
}

Options is cli.Cli { command as "COMMAND" }
Output is cli.Cli { out as "-o --out FILE" }

table Trouble | exit_code: u8 {
  bad_input   | 1
  cant_start  | 2
  cant_write  | 3
}

type Failure { trouble: Trouble, message: Text }

fn main() -> u8 {
  options = cli.read<Options>("drainsafe") catch e { return cli.report(e) }
  run(options.command) catch failure {
    return io.report(
      failure.trouble.exit_code,
      "drainsafe: {system.unquoted_line(failure.message)}",
    )
  }

  0
}

fn run(command: Command) fails Failure {
  match command {
    :drains(file, output) => save_grid(maps.drain_map(read_grid(file, output.out)), output.out)
  }
}

// Every input is read through here, so that none can be the file that the run will write.
fn read_input(file: cli.File, out: cli.File) -> List<u8> fails Failure {
  is_output = io.is_same_file(file.path(), out.path()) catch e { fail cant_start(e.unquoted()) }
  if is_output {
    fail cant_start("{out.text()}: the output would overwrite an input")
  }

  io.read(file.path()) catch e { fail cant_start(e.unquoted()) }
}

fn read_grid(file: cli.File, out: cli.File) -> Raster fails Failure {
  bytes = read_input(file, out)
  ascii_grid.parse(bytes) catch e { fail bad_input(file, "{e}") }
}

fn save_grid(raster: Raster, out: cli.File) fails Failure {
  io.save_or_print(out.path(), add => ascii_grid.write(raster, add)) catch e {
    fail Failure { trouble: :cant_write, message: e.unquoted() }
  }
}

fn cant_start(message: Str) -> Failure { Failure { trouble: :cant_start, message } }

fn bad_input(file: cli.File, message: Str) -> Failure {
  Failure { trouble: :bad_input, message: "{file.text()}: {message}" }
}
