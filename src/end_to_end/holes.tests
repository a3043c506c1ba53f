// Land never becomes a hole, here or in a GIS, and holes are written as the user asks.
import codec
import server/scenarios { CommandResult, read_file, read_file_bytes, run_command, write_file }
import ../grid { Cell, Grid, no_data }
import ../main { Reader, encode_land, file_names, land_drains, location, refusal, with_tool }
import ../model
import ../packed { Contents }
import ../texts { grid_of }

// ## Reading and rounding near values

test "a height that may be meant as no data is refused, with the cure" with scenarios {
  with_tool(() => {
    write_file(
      "land.asc",
      grid_of("1.5 -9999.9 1.5 -9999.9\n".repeat(3), "-9999.900390625", location),
    )
    expect run_command(encode_land) == refusal(
      1,
      "land.asc: has -9999.9, which a GIS would take for its NODATA_value. If such cells have no "
        + "data, change them to -9999.900390625. If they're heights, set NODATA_value, and any "
        + "cells that do have no data, to a value far from every height",
    )
  })
}

test "a near value is refused and named, even beside an exact hole" with scenarios {
  reader = each(Reader.all.filter(reader => reader.file.ends_with(".asc")))
  with_tool(() => {
    write_file("land.asc", grid_of("1 1 1\n1 1 1"))
    write_file("near.asc", grid_of("-9999 -9999.0001 7.76\n7.06 4.36 3.07"))
    before = file_names()
    outcome = run_command("{reader.words} near.asc -o out")
    expect outcome.exit_code == 1 and outcome.stderr.contains("near.asc: has -9999.0001")
    expect file_names() == before
  })
}

test "either cure for a near value works, and keeps the exact hole" with scenarios {
  (declared, cells, codes) = each(
    ("-9999", "-9999 -9999 7.76", "-9999 -9999 4\n1 1 0"),
    ("-32768", "-32768 -9999.0001 7.76", "-9999 0 16\n128 64 32"),
  )

  with_tool(() => {
    write_file("land.asc", grid_of("{cells}\n7.06 4.36 3.07", declared))
    expect run_command("drains land.asc -o /dev/stdout") == CommandResult { stdout: grid_of(codes) }
  })
}

test "a value just outside the NODATA_value's float is a height" with scenarios {
  with_tool(() => {
    write_file("land.asc", grid_of("-9999 -9999.0005 7.76\n7.06 4.36 3.07"))
    expect run_command("drains land.asc -o /dev/stdout")
      == CommandResult { stdout: grid_of("-9999 0 16\n128 64 32") }
  })
}

test "land doesn't come back as a near value, with or without holes" with scenarios {
  (rows, codes) = each(
    ("9999.04560 9999.04478 9998.95566\n9998.95849 9999.03355 9999.00060", "4 1 0\n0 16 64"),
    ("9999 9998.98502 9998.99695\n9999.03888 9998.99951 9998.99940", "-9999 0 16\n1 64 32"),
  )

  with_tool(() => {
    write_file("land.asc", grid_of(rows, "9999"))
    expect run_command("encode land.asc -t 0.0005 -o land.dsh").exit_code == 0
    expect run_command("decode land.dsh -o back.asc") == CommandResult {}
    for name in ["land.asc", "back.asc"] {
      expect run_command("drains {name} -o /dev/stdout") == CommandResult { stdout: grid_of(codes) }
    }

    expect run_command("encode back.asc -t 0.0005 -o again.dsh").exit_code == 0
  })
}

// ## Choosing how holes are written

const export_location = "xllcorner 120000.50\nyllcorner 480000\ncellsize 2"
const export_hole = "-3.4028234663852886e+38"

fn encode_export() {
  hole = export_hole
  rows = "{hole} 1.5 2.25 3\n-0.75 1 {hole} 2.5\n-1.25 0.5 1.75 {hole}"
  write_file("land.asc", grid_of(rows, hole, export_location))
  expect run_command("encode land.asc -t 0 -o land.dsh").exit_code == 0
}

fn decoded_export(hole: Str) -> Text {
  rows = "{hole} 1.50 2.25 3.00\n-0.75 1.00 {hole} 2.50\n-1.25 0.50 1.75 {hole}"
  grid_of(rows, hole, export_location)
}

test "--nodata is written as it was given, in the header and in each hole" with scenarios {
  word = each("-9999", "NaN", "-32768.0", "0", "+1E3", "-.5", "-1e999", "inf", "-inf", "-nan")
  with_tool(() => {
    encode_export()
    file = read_file_bytes("land.dsh")
    for option in ["--nodata {word}", "--nodata={word}"] {
      expect run_command("decode land.dsh {option} -o /dev/stdout")
        == CommandResult { stdout: decoded_export(word) }
    }

    expect read_file_bytes("land.dsh") == file
    expect run_command("decode land.dsh -o /dev/stdout")
      == CommandResult { stdout: decoded_export(export_hole) }
  })
}

test "--nodata is in the header of a grid that had no holes and no NODATA_value" with scenarios {
  center = "xllcenter 0\nyllcenter 0\ncellsize 1"
  with_tool(() => {
    write_file("land.asc", grid_of("7 5 6\n4 8 3", none, center))
    expect run_command("encode land.asc -t 0 --keep-spills -o land.dsh").exit_code == 0
    expect run_command("decode land.dsh --nodata -32768.0 -o /dev/stdout")
      == CommandResult { stdout: grid_of("7 5 6\n4 8 3", "-32768.0", center) }
  })
}

// ## What decode refuses

test "--nodata is refused if land would become a hole, and nothing is written" with scenarios {
  word = each("1", "1.000", "10e-1", "1.00000001")
  with_tool(() => {
    encode_export()
    write_file("out", "an earlier file")
    for out in ["out", "/dev/stdout"] {
      expect run_command("decode land.dsh --nodata {word} -o {out}") == refusal(
        2,
        "land.dsh: --nodata {word} would make a hole of row 2, column 2, whose height is 1.00. "
          + "Choose a value far from every height",
      )
    }

    expect read_file("out") == "an earlier file"
  })
}

test "--nodata has to avoid the decoded heights, and not the original ones" with scenarios {
  with_tool(() => {
    expect run_command(encode_land).exit_code == 0
    expect run_command("decode land.dsh --nodata 1.44 -o back.asc").exit_code == 2
    expect run_command("decode land.dsh --nodata 1.40 -o back.asc") == CommandResult {}
    expect run_command("drains back.asc -o /dev/stdout") == CommandResult { stdout: land_drains }
  })
}

test "an earlier file that has a near value is only decoded with --nodata" with scenarios {
  file = codec.from_hex(
    "4453484301456e636f6c7320330a6e726f777320320a786c6c636f726e657220300a796c6c636f726e657220300a"
      + "63656c6c73697a6520310a4e4f444154415f76616c756520393939390a0506aad50a189b8a7fcd24c192023d"
      + "77b02c5f80270987bb672bee805001dda15a52"
  ) else panic("it's hex")

  rows = "9999.04576 9999.04448 9998.95552\n9998.95872 9999.03360 9999.00032"
  with_tool(() => {
    write_file("old.dsh", file)
    for out in ["out", "/dev/stdout"] {
      expect run_command("decode old.dsh -o {out}") == refusal(
        2,
        "old.dsh: its NODATA_value of 9999 would make a hole of row 2, column 3, whose height is "
          + "9999.00032. Use --nodata with a value far from every height",
      )
    }

    expect read_file("out") is none
    expect run_command("map old.dsh -o /dev/stdout")
      == CommandResult { stdout: grid_of("0 0 0\n0 0 0") }

    expect run_command("decode old.dsh --nodata 9999 -o /dev/stdout").exit_code == 2
    expect run_command("decode old.dsh --nodata -9999 -o /dev/stdout")
      == CommandResult { stdout: grid_of(rows) }
  })
}

test "decode names the first height that's the file's own NODATA_value, or near it" with scenarios {
  (units, height) = each((Cell(-99_990_000), "-9999.0000"), (-99_990_001, "-9999.0001"))
  raster = model.raster_of(Grid { columns: 2, cells: [no_data, 7, units, -99_990_002] }, 4, "-9999")
  with_tool(() => {
    write_file("old.dsh", packed.pack(Contents { raster, coarse_shift: 0 }, 2))
    outcome = run_command("decode old.dsh -o /dev/stdout")
    expect outcome.exit_code == 2 and outcome.stdout == ""
    expect outcome.stderr.contains("row 2, column 1, whose height is {height}. Use --nodata")
  })
}
