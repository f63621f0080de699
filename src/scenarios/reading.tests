// Which lines of a spectrum's file are read, which are left out, and which are damage.
import server/scenarios { CommandResult, run_command, write_file }
import ./setup { good, peak_order, tight_order, with_chamber, with_sheets }

test "a heading may begin as a number does" with scenarios {
  heading = each("2027-01-07 14:32", "45 deg incidence", "1st surface", "2048", "----------")
  with_chamber("row A1", () => {
    write_file("run/A1.csv", "{heading}\n{good}")
    expect run_command("order.txt run").stdout.starts_with("A1 pass\n")
  })
}

test "a scan with CR line endings isn't taken for a heading" with scenarios {
  with_sheets(peak_order, "uncertainty 0.02\nrow A1 A2 A3 A4 A5\n", () => {
    (high, low) = ("850,9\r860,9\r870,9\r", "850,0.1\n860,0.2\n870,0.1\n")
    write_file("run/A1.csv", "nm,%R\r{high}nm,%R\n{low}")
    write_file("run/A2.csv", "Sample 2\n# first try\r{high}nm,%R\n{low}")
    write_file("run/A3.csv", "nm,%R\r830,0.1\r840,0.1\n{low}")
    write_file("run/A4.csv", "nm,%R\r850,0.1\r860,0.2\r870,0.1\r")
    write_file("run/A5.csv", "Sample 5\r45 deg\r# 850,9\rnm,%R\n{low}")
    expect run_command("order.txt run") == CommandResult {
      exit_code: 3,
      stdout: """
        A1 RETEST  A2 RETEST  A3 RETEST  A4 RETEST  A5 pass

        1 passing, 0 failing, 4 to measure again

        A1 RETEST
          A1.csv, line 1: expected a wavelength and a reflectance.

        A2 RETEST
          A2.csv, line 2: expected a wavelength and a reflectance.

        A3 RETEST
          A3.csv, line 1: expected a wavelength and a reflectance.

        A4 RETEST
          A4.csv, line 1: expected a wavelength and a reflectance.

        """,
    }
  })
}

test "a footer is left out without remark" with scenarios {
  with_sheets(
    tight_order,
    "#run 7\nuncertainty 0.02 #percent\nrow A1 A2 # by the door, #2 is empty\nrow B1 . #\n",
    () => {
      readings = "Sample A1,\r\nWavelength (nm),%R,\r\n420,0.3,\r\n410,0.1,\r\n400,0.2,\r\n"
      footer = "\r\nSample A1,\r\nCollection Time: 1/7/2027 10:00\r\nStart (nm)  420.0\r\n"
      write_file("run/A1.csv", readings + footer)
      write_file("run/A2.csv", "nm,%R\n400,0.2\n410,0.1\n420,0.3\n2027-01-07 10:04\n45 deg")
      write_file("run/B1.csv", "400,0.2\n410,0.1\n420,0.9\nEnd of scan\n")
      expect run_command("order.txt run --all --max-shift 0") == CommandResult {
        exit_code: 1,
        stdout: """
          A1 pass  A2 pass
          B1 FAIL  .

          2 passing, 1 failing, 0 to measure again
          A shift of up to 0 nm explains 0 of 1 failure.

          A1 pass
            band  limit           measured  worst case  verdict  worst reading
            blue  average <= 0.3  0.175     0.195       pass     0.3 at 420 nm
            blue  peak <= 0.5     0.3       0.32        pass     0.3 at 420 nm

          A2 pass
            band  limit           measured  worst case  verdict  worst reading
            blue  average <= 0.3  0.175     0.195       pass     0.3 at 420 nm
            blue  peak <= 0.5     0.3       0.32        pass     0.3 at 420 nm

          B1 FAIL
            band  limit           measured  worst case  verdict  worst reading
            blue  average <= 0.3  0.325     0.345       FAIL     0.9 at 420 nm
            blue  peak <= 0.5     0.9       0.92        FAIL     0.9 at 420 nm
            No shift of up to 0 nm explains it.

          """,
      }
    },
  )
}

test "text that could be hiding a reading isn't a footer" with scenarios {
  with_sheets(tight_order, "uncertainty 0.02\nrow A1 A2 A3 A4 A5\n", () => {
    write_file("run/A1.csv", "nm,%R\n400,0.2\n410,0.1\n420,0.3\nScan two\nnm,%R\n430,0.2\n")
    write_file("run/A2.csv", "nm,%R\n400,0.2\n410,0.1\n420,0.3\n430,NaN\n")
    write_file("run/A3.csv", "nm,%R\n400,0.2\n410,0.1\n420,0.3\n\nEnd\n430,NaN\n")
    write_file("run/A4.csv", "nm,%R\n400,0.2\n410,0.1\n420,0.3\nEnd\r430,9\n")
    write_file("run/A5.csv", "400,0.2\n410,0.1\nScan stopped\n")
    expect run_command("order.txt run") == CommandResult {
      exit_code: 3,
      stdout: """
        A1 RETEST  A2 RETEST  A3 RETEST  A4 RETEST  A5 RETEST

        0 passing, 0 failing, 5 to measure again

        A1 RETEST
          A1.csv, line 5: the wavelength isn't a number from 0 to 1000000.

        A2 RETEST
          A2.csv, line 5: the reflectance isn't a number from -1000 to 1000.

        A3 RETEST
          A3.csv, line 6: expected a wavelength and a reflectance.

        A4 RETEST
          A4.csv, line 5: the wavelength isn't a number from 0 to 1000000.

        A5 RETEST
          band  limit           measured  worst case  verdict  worst reading
          blue  average <= 0.3  -         -           RETEST   0.2 at 400 nm
          blue  peak <= 0.5     0.2       -           RETEST   0.2 at 400 nm
          Band blue (400 to 420 nm) wasn't fully measured: the readings stop at 410 nm.

        """,
    }
  })
}

test "a number that was cut off neither fails a good piece nor passes a bad one" with scenarios {
  // In full, these end with 410,1.1E-01 and with 420,0.5E+01.
  readings = each("400,2.0E-01\n410,1.1", "400,0.2\n410,0.1\n420,0.5")
  with_chamber("row A1", () => {
    write_file("run/A1.csv", readings)
    result = run_command("order.txt run")
    expect result.stdout.starts_with("A1 RETEST\n")
    expect result.stdout.contains("The last line of A1.csv was left out: it has no line ending")
    expect result.exit_code == 3
  })
}

test "a last line that no band needs can do without a line ending" with scenarios {
  with_chamber("row A1", () => {
    write_file("run/A1.csv", "{good}430,0.2")
    expect run_command("order.txt run").exit_code == 0
  })
}

test "a byte order mark may come before the first reading, and before a footer" with scenarios {
  wanted = "max-gap 10\nband blue 400 420\npeak <= 0.5\n"
  with_sheets(wanted, "uncertainty 0.02\nrow A1\n", () => {
    write_file("run/A1.csv", "\u{feff}400,0.2\n410,0.1\n420,0.3\n\u{feff}End of scan\n")
    write_file("run/B7.csv", "400,9\n410,9\n420,9\n")
    expect run_command("order.txt run") == CommandResult {
      stdout: """
        A1 pass

        1 passing, 0 failing, 0 to measure again

        """,
      stderr: "coatcheck: warning: B7.csv isn't the file of any position in run.txt\n",
    }
  })
}
