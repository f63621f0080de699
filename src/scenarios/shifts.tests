// What the report says of shifts.
import server/scenarios { CommandResult, run_command, write_file }
import ../scans
import ./setup { green_order, level, with_chamber, with_sheets }

test "a failure that a shift explains is still a failure" with scenarios {
  with_chamber("row A1", () => {
    write_file("run/A1.csv", "400,3\n405,0.1\n415,0.1\n425,0.1\n426,3\n")
    expect run_command("order.txt run") == CommandResult {
      exit_code: 1,
      stdout: """
        A1 FAIL

        0 passing, 1 failing, 0 to measure again
        One shift explains every failure: each would pass if moved 3.5 to 5.3 nm toward shorter wavelengths.

        A1 FAIL
          band  limit           measured  worst case  verdict  worst reading
          blue  average <= 0.5  0.4625    0.4825      pass     3 at 400 nm
          blue  peak <= 1       3         3.02        FAIL     3 at 400 nm
          A shift explains it: it would pass if moved 3.5 to 5.3 nm toward shorter wavelengths.

        """,
    }

    expect run_command("order.txt run --max-shift 3.4").stdout.contains("explains 0 of 1")
    expect run_command("order.txt run --max-shift -1").exit_code == 2
  })
}

test "two failures may need shifts in opposite directions" with scenarios {
  with_sheets(green_order, "uncertainty 0.05\nrow A1 A2\n", () => {
    write_file("run/A1.csv", scans.file(460, 560, 10, nm => level(480 <= nm <= 500)))
    write_file("run/A2.csv", scans.file(460, 560, 10, nm => level(520 <= nm <= 540)))
    expect run_command("order.txt run --max-shift 30") == CommandResult {
      exit_code: 1,
      stdout: """
        A1 FAIL  A2 FAIL

        0 passing, 2 failing, 0 to measure again
        A shift explains each failure, but no one shift suits all.

        A1 FAIL
          band   limit        measured  worst case  verdict  worst reading
          green  peak <= 0.5  0.7       0.75        FAIL     0.7 at 510 nm
          A shift explains it: it would pass if moved 15 to 25 nm toward longer wavelengths.

        A2 FAIL
          band   limit        measured  worst case  verdict  worst reading
          green  peak <= 0.5  0.7       0.75        FAIL     0.7 at 500 nm
          A shift explains it: it would pass if moved 15 to 25 nm toward shorter wavelengths.

        """,
    }
  })
}
