// A run that fails or is stopped leaves no half-written file.
import server/scenarios {
  check_all_or_nothing, read_file_bytes, remove_file, run_command, start_command, wait, write_file,
}
import unix
import ../main { Reader, encode_land, file_names, with_tool }

test "whatever fails, the output is as it was, or is the whole new file" with scenarios {
  set_time_limit(120s)
  (reader, does_out_exist) = (each(Reader.all), each(false, true))
  with_tool(() => {
    expect run_command(encode_land).exit_code == 0
    if does_out_exist { write_file("out", "an earlier file") }
    check_all_or_nothing("{reader.command()} -o out")
  })
}

test "whenever a command is told to stop, it leaves its whole output or nothing" with scenarios {
  command = each(Reader.all).command()
  (signal, stopped_code) = each((unix.SignalKind.int, 130), (:term, 143), (:hup, 129))
  with_tool(() => {
    expect run_command(encode_land).exit_code == 0
    expect run_command("{command} -o whole").exit_code == 0
    before = file_names()
    for delay in 0..20 {
      process = start_command("{command} -o out")
      wait(1ms * delay)
      process.signal(signal)
      code = process.wait_for_exit(1s)
      if read_file_bytes("out") is some(saved) {
        expect saved == read_file_bytes("whole")
        remove_file("out")
      } else {
        expect code == stopped_code
      }

      expect file_names() == before
    }
  })
}
