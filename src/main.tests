// These tests run the real main on a simulated machine. scenes/ has more, in a file for each topic.
import server/scenarios { run_command, start_command }
import ./scenes/helpers { refused }
import ./scenes/rounds { with_round }

test "mistakes on the command line" with scenarios {
  with_round(() => {
    expect run_command("x deal") == refused("x: no such file or folder")
    expect run_command("r deal --readers 0").exit_code == 2
    expect run_command("r deal --readers 92337203685477580").exit_code == 3
    expect run_command("--help").stdout.contains("usage")
  })
}

test "a reader that goes away ends the tool with 141" with scenarios {
  with_round(() => {
    process = start_command("r deal")
    process.close_output()
    expect process.wait_for_exit(1m) == 141
  })
}
