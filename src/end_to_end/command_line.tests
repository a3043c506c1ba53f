// A command line that's wrong is refused, with exit code 2, and nothing is written.
import server/scenarios { read_file_bytes, run_command, write_file }
import ../main { Reader, encode_land, file_names, location, refusal, with_tool }
import ../texts { grid_of }

test "an option that's given twice is refused, so that no dikes are dropped" with scenarios {
  (again, name) = each(("-d none.asc", "--dikes"), ("-t 5", "--tolerance"), ("-o other", "--out"))
  with_tool(() => {
    write_file("none.asc", grid_of("0 0 0 0\n".repeat(3), none, location))
    expect run_command("{encode_land} {again}") == refusal(2, "{name} was given twice (see --help)")
    expect read_file_bytes("land.dsh") is none and read_file_bytes("other") is none
  })
}

test "a flag that's given twice is refused like any option" with scenarios {
  with_tool(() => {
    for command in [encode_land, "encode land.asc -t 0.2 -o /dev/stdout"] {
      expect run_command("{command} --keep-spills --keep-spills")
        == refusal(2, "--keep-spills was given twice (see --help)")
    }

    expect read_file_bytes("land.dsh") is none
  })
}

test "--nodata can't be given twice" with scenarios {
  with_tool(() => {
    expect run_command(encode_land).exit_code == 0
    expect run_command("decode land.dsh --nodata -9999 --nodata -999 -o /dev/stdout")
      == refusal(2, "--nodata was given twice (see --help)")
  })
}

test "a tolerance that's refused is told the whole rule" with scenarios {
  tolerance = each("-1", "5cm", "1e30", "0.0003333333333333333")
  with_tool(() => {
    expect run_command("encode land.asc -t {tolerance} -o out") == refusal(
      2,
      "--tolerance must be a number that's 0 or more, of up to 17 digits, such as 0.05 (see --help)",
    )
  })
}

test "--nodata is refused without one word that a header accepts" with scenarios {
  value = each("none", "''", "'1 2'", "' 1'", "'1\n'", "1,5", "-", "-x", "")
  with_tool(() => {
    expect run_command(encode_land).exit_code == 0
    before = file_names()
    for out in ["-o out", "--out=out", "-o /dev/stdout"] {
      expect run_command("decode land.dsh --nodata {value} {out}")
        == refusal(2, "--nodata must be a number, inf or nan, such as -9999 (see --help)")
    }

    expect file_names() == before
  })
}

test "only decode takes --nodata, and its help lists it" with scenarios {
  command = each(Reader.all.filter(reader => reader != :decode)).command()
  with_tool(() => {
    expect run_command(encode_land).exit_code == 0
    expect run_command("{command} --nodata 7 -o out")
      == refusal(2, "unknown option --nodata (see --help)")
    expect run_command("decode --help").stdout.contains("--nodata VALUE")
  })
}
