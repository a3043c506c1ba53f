// The drainsafe command. Only this module, with its parts in main/, touches files.
must not panic

part main/commands, main/inputs, main/saving

import cli
import file_details
import file_trees
import io
import sockets
import system
import tasks
import unix { FileInfo }
import ./ascii_grid { Raster }
import ./coder
import ./command_line { Command, Decode, Encode }
import ./grid_reader
import ./grid_writer
import ./holes
import ./maps
import ./packed { Contents }
import ./spill_list { SpillList }
import ./summary

table Trouble | exit_code: u8 {
  bad_input   | 1
  cant_start  | 2
  cant_write  | 3
}

type Failure { trouble: Trouble, message: Text }

fn cant_write(message: Str) -> Failure { Failure { trouble: :cant_write, message } }

fn cant_start(message: Str) -> Failure { Failure { trouble: :cant_start, message } }

fn bad_input(file: cli.File, message: Str) -> Failure {
  Failure { trouble: :bad_input, message: "{file.text()}: {message}" }
}

// No run overwrites or removes its input: each file that it has read was found to be neither the
// output nor a leftover that the save could clear away.
claim before io.save_or_print(out, _) {
  out is some(written) and every io.read(path, _) returned _ {
    io.is_same_file(path, written) returned false
      and is_leftover_beside(path, written) returned false
  }
}

claim never uses files except [
  io.is_same_file,
  io.read,
  io.save_or_print,
  io.stat,
  is_leftover_beside,
]

claim never uses io.save_or_print except [save_packed, save_grid, save_spills]

fn main() -> u8 {
  command = command_line.read() catch e { return cli.report(e) }
  run(command) catch failure {
    return io.report(
      failure.trouble.exit_code,
      "drainsafe: {system.unquoted_line(failure.message)}",
    )
  }

  0
}
