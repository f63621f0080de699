// What the report says of shifts.
import server/scenarios { CommandResult, run_command, write_file }
import ./setup { with_chamber }

test "a failure that a shift explains is still a failure" with scenarios {
  with_chamber("row A1", () => {
    write_file("run/A1.csv", "400,3\n405,0.1\n415,0.1\n425,0.1\n426,3\n")
    expect run_command("order.txt run") == CommandResult {
      exit_code: 1,
      stdout: """
        A1 FAIL

        0 passing, 1 failing, 0 to measure again
        One shift explains every failure: each would pass if moved 3.5 to 5.3 nm toward shorter wavelengths.

        A1 FAIL
          band  limit           measured  worst case  verdict  worst reading
          blue  average <= 0.5  0.4625    0.4825      pass     3 at 400 nm
          blue  peak <= 1       3         3.02        FAIL     3 at 400 nm
          A shift explains it: it would pass if moved 3.5 to 5.3 nm toward shorter wavelengths.

        """,
    }

    expect run_command("order.txt run --max-shift 3.4").stdout.contains("explains 0 of 1")
    expect run_command("order.txt run --max-shift -1").exit_code == 2
  })
}
