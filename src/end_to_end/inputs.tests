// No run changes or removes a file that it reads.
import file_details
import server/scenarios {
  CommandResult, main_host, read_file, read_file_bytes, run_command, start_command, wait,
  write_file,
}
import system { Disk, Fs }
import unix { FileControl, FileInfo }
import ../main { Reader, dikes, encode_land, file_names, land, refusal, with_tool }
import ../texts { grid_of }

test "an input is never overwritten" with scenarios {
  (reader, folder) = (each(Reader.all), each("", "./"))
  with_tool(() => {
    expect run_command(encode_land).exit_code == 0
    file = read_file_bytes("land.dsh")
    expect run_command("{reader.command()} -o {folder}{reader.file}")
      == refusal(2, "{reader.file}: the output would overwrite this input")
    expect read_file("land.asc") == land and read_file("dikes.asc") == dikes
    expect read_file_bytes("land.dsh") == file
  })
}

// ## What a killed save leaves

const leftover_of_x = ".x.af63f54c86021707.saving~"

fn leftover_refusal(input: Str) -> CommandResult {
  refusal(
    2,
    "{input}: an unfinished save left this input in the output's folder, where saving could remove "
      + "it. Rename it, or choose another folder",
  )
}

test "a leftover is refused as an input, unless the output is elsewhere" with scenarios {
  with_tool(() => {
    write_file(leftover_of_x, grid_of("1 2\n3 4"))
    expect run_command("drains {leftover_of_x} -o x") == leftover_refusal(leftover_of_x)
    expect read_file("x") is none
    expect run_command("drains {leftover_of_x} -o /dev/stdout")
      == CommandResult { stdout: grid_of("0 16\n64 32") }
  })
}

test "a leftover is refused as the dikes, unless the output is elsewhere" with scenarios {
  leftover = "out/{leftover_of_x}"
  with_tool(() => {
    write_file("land.asc", grid_of("1 2\n3 4"))
    write_file(leftover, grid_of("0 1\n0 0"))
    expect run_command("encode land.asc -d {leftover} -t 0.1 -o out/x")
      == leftover_refusal(leftover)
    expect run_command("encode land.asc -d {leftover} -t 0.1 -o x").exit_code == 0
  })
}

// Kills a save to `out`, and returns the path of the file that it leaves.
fn leftover_of(out: Str) -> Text {
  before = file_names()
  for delay in 0..20 {
    process = start_command("drains land.asc -o {out}")
    wait(1ms * delay)
    process.signal(:kill)
    _ = process.wait_for_exit(1s)
    if file_names().first_where(name => not before.has(name)) is some(left) { return left }
  }

  panic("no save was killed halfway")
}

fn link(target: Str, at: Str) {
  main_host().edit_disk(disk => {
    with Fs, Disk, FileInfo, FileControl = edit disk {
      file_details.make_symlink(system.any_path(target), system.any_path(at)) catch e {
        panic("{e}")
      }
    }
  })
}

type Route = direct | roundabout | linked | linked_twice | linked_folder

// Returns a way to name `path`, which is in a folder. Any link that it makes is called `alias`.
fn named_by(route: Route, path: Str, alias: Str) -> Text {
  (folder, some(name)) = path.cut('/') else panic("{path} isn't in a folder")
  match route {
    :direct => return path
    :roundabout => return "./{folder}/../{path}"
    :linked => link(path, alias)
    :linked_twice => link(named_by(:linked, path, "{alias}2"), alias)
    :linked_folder => {
      link(folder, alias)
      return "{alias}/{name}"
    }
  }

  alias
}

test "no run changes or removes a file that it reads, however the files are named" (
  reader: Reader,
  input_route: Route,
  out_route: Route,
  is_out_elsewhere: Bool,
  does_out_exist: Bool,
  has_long_name: Bool,
) with scenarios {
  name = if has_long_name { "é".repeat(127) } else { "x.asc" }
  with_tool(() => {
    expect run_command(encode_land).exit_code == 0
    for folder in ["a", "b"] { write_file("{folder}/other", "") }
    contents = read_file_bytes(reader.file) else panic("it was saved")
    salvaged = leftover_of("a/{name}")
    write_file(salvaged, contents)
    out = "{if is_out_elsewhere { "b" } else { "a" }}/{name}"
    if does_out_exist { write_file(out, "an earlier file") }
    input = named_by(input_route, salvaged, "in")
    out_option = "-o {named_by(out_route, out, "out")}"
    (names, earlier) = (file_names(), read_file_bytes(out))

    outcome = run_command("{reader.words} {input} {out_option}")
    expect read_file_bytes(salvaged) == contents
    if is_out_elsewhere {
      expect outcome.exit_code == 0
    } else {
      expect outcome == leftover_refusal(input)
      expect file_names() == names and read_file_bytes(out) == earlier

      // It's still cleared away by a run that doesn't read it.
      expect run_command("{reader.command()} {out_option}").exit_code == 0
      expect read_file_bytes(salvaged) is none
    }
  })
}
