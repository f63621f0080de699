// The line `decimal comma` in run.txt.
import random
import server/scenarios { CommandResult, run_command, write_file }
import ../samples
import ./setup { refusal, tight_order, with_sheets }

test "decimal commas are read when run.txt says so" with scenarios {
  with_sheets(tight_order, "uncertainty 0.02\nrow A1 A2 A3\ndecimal comma\n", () => {
    write_file("run/A1.csv", "nm;%R\n400,0;0,2\n410,0;0,1\n420,0;0,3\n07.01.2027 10:00\n")
    write_file(
      "run/A2.csv",
      "420,0\t3,0E-01\r\n410,5\t6,25E-01\r\n401,0\t2,0E-01\r\n400,0\t2,0E-01\r\n",
    )
    write_file("run/A3.csv", "400;0.2\n410;0,1\n420;0.3\n")
    expect run_command("order.txt run --all --max-shift 0") == CommandResult {
      exit_code: 1,
      stdout: """
        A1 pass  A2 FAIL  A3 pass

        2 passing, 1 failing, 0 to measure again
        A shift of up to 0 nm explains 0 of 1 failure.

        A1 pass
          band  limit           measured  worst case  verdict  worst reading
          blue  average <= 0.3  0.175     0.195       pass     0.3 at 420 nm
          blue  peak <= 0.5     0.3       0.32        pass     0.3 at 420 nm

        A2 FAIL
          band  limit           measured  worst case  verdict  worst reading
          blue  average <= 0.3  0.425625  0.445625    FAIL     0.625 at 410.5 nm
          blue  peak <= 0.5     0.625     0.645       FAIL     0.625 at 410.5 nm
          No shift of up to 0 nm explains it.

        A3 pass
          band  limit           measured  worst case  verdict  worst reading
          blue  average <= 0.3  0.175     0.195       pass     0.3 at 420 nm
          blue  peak <= 0.5     0.3       0.32        pass     0.3 at 420 nm

        """,
    }
  })
}

test "with decimal commas, a comma separates nothing" with scenarios {
  with_sheets(tight_order, "decimal comma\nuncertainty 0.02\nrow A1 A2\n", () => {
    write_file("run/A1.csv", "400,0;0,2\n410,0;0,1\n415,5\n420,0;0,3\n")
    write_file("run/A2.csv", "400,0;0,2\n410,0;0,1\n420,0;0,3")
    expect run_command("order.txt run") == CommandResult {
      exit_code: 3,
      stdout: """
        A1 RETEST  A2 RETEST

        0 passing, 0 failing, 2 to measure again

        A1 RETEST
          A1.csv, line 3: expected a wavelength and a reflectance.

        A2 RETEST
          band  limit           measured  worst case  verdict  worst reading
          blue  average <= 0.3  -         -           RETEST   0.2 at 400 nm
          blue  peak <= 0.5     0.2       -           RETEST   0.2 at 400 nm
          Band blue (400 to 420 nm) wasn't fully measured: the readings stop at 410 nm.
          The last line of A2.csv was left out: it has no line ending, so it may be cut.

        """,
    }
  })
}

test "decimal commas are never guessed" with scenarios {
  with_sheets(tight_order, "uncertainty 0.02\nrow A1\n", () => {
    write_file("run/A1.csv", "nm;%R\n400,0;0,2\n410,0;0,1\n420,0;0,3\n")
    expect run_command("order.txt run") == CommandResult {
      exit_code: 3,
      stdout: """
        A1 RETEST

        0 passing, 0 failing, 1 to measure again

        A1 RETEST
          A1.csv, line 2: expected a wavelength and a reflectance.

        """,
    }
  })
}

test "decimal comma can't be given twice" with scenarios {
  with_sheets(tight_order, "decimal comma\nuncertainty 0.02\ndecimal comma\nrow A1\n", () => {
    write_file("run/A1.csv", "400,0;0,2\n410,0;0,1\n420,0;0,3\n")
    expect run_command("order.txt run") == refusal("run/run.txt:3: decimal comma is given twice")
  })
}

test "a run with decimal commas gets the report of that run with points" (seed: u64)
    with scenarios {
  var rng = random.new(seed)
  file = samples.any_file(edit rng)
  with_semicolons = file.replace(",\n", "\n").replace(",\r", "\r").replace(",", ";")
  wanted = "max-gap 5\nband low 440 460\naverage <= 1\nband high 990 1010\nripple <= 0.1\n"
  with_sheets(wanted, "uncertainty 0.02\nrow A1 A2\n", () => {
    write_file("run/A1.csv", with_semicolons)
    write_file("run/A2.csv", file.replace(",", "."))
    expected = run_command("order.txt run --all --max-shift 1")

    write_file("run/run.txt", "uncertainty 0.02\nrow A1 A2\ndecimal comma\n")
    write_file("run/A1.csv", with_semicolons.replace(".", ","))
    write_file("run/A2.csv", file)
    expect run_command("order.txt run --all --max-shift 1") == expected
  })
}
