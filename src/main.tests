// These tests run the real main on a simulated machine.
import file_details
import random
import sim
import system { FakeDisk }
import server/scenarios { CommandResult, main_host, run_command, start_command, write_file }
import ./model
import ./samples
import ./scenarios/setup {
  bad, good, marginal, order_text, peak_order, refusal, tight_order, with_chamber, with_sheets,
}

test "each position is mapped with its own verdict" with scenarios {
  with_chamber("row . A2\nrow B1 B2 B3\nrow C1 . C3", () => {
    write_file("run/A2.csv", good)
    write_file("run/B1.csv", bad)
    write_file("run/B2.csv", marginal)
    write_file("run/B3.csv", good)
    write_file("run/C1.csv", "400,0.2\n410,NaN\n420,0.3\n")
    result = run_command("order.txt run")
    expect result.exit_code == 1
    expect result.stdout.starts_with("""
      .          A2 pass
      B1 FAIL    B2 RETEST  B3 pass
      C1 RETEST  .          C3 RETEST

      2 passing, 1 failing, 3 to measure again
      """)
  })
}

// The words of the map, the tally and the exit code come from the model, and not from the report.
test "a chamber of any shape is mapped as the plain model judges it" (seed: u64) with scenarios {
  var rng = random.new(seed)
  case = model.any_case(edit rng, 50)
  with_chamber("", () => {
    var sheet_text = "uncertainty {units.percent(case.uncertainty)}\n"
    var map = List<Text>(), verdicts = List<Verdict>()
    for row in 0..=rng.below(3) {
      var places = List<Text>(), cells = List<Text>()
      for column in 0..=rng.below(4) {
        if not verdicts.is_empty() and rng.below(3) == 0 {
          places.push(".")
          cells.push(".")
          continue
        }

        name = "R{row}C{column}"
        points = model.points_of(model.any_case(edit rng, 50).spectrum)
        is_missing = rng.below(8) == 0
        if not is_missing { write_file("run/{name}.csv", model.file_text(points)) }
        found = if is_missing {
          Verdict.remeasure
        } else {
          model.plain_verdict(points, case.order, case.uncertainty)
        }

        verdicts.push(found)
        places.push(name)
        cells.push("{name} {model.word_for(found)}")
      }

      sheet_text.add("row {places.join(" ")}\n")
      map.push(cells.join(" "))
    }

    write_file("order.txt", model.order_text(case.order))
    write_file("run/run.txt", sheet_text)
    result = run_command("order.txt run --max-shift 1")
    lines = result.stdout.lines().map(line => line.words().list().join(" "))
    expect lines[..map.size] == map

    passing = verdicts.count(found => found is :passing)
    failing = verdicts.count(found => found is :failing)
    others = verdicts.size - passing - failing
    expect lines[map.size + 1] == "{passing} passing, {failing} failing, {others} to measure again"
    expect result.exit_code == if failing > 0 { 1 } else if others > 0 { 3 } else { 0 }
  })
}

test "--all adds the figures of the pieces that pass" with scenarios {
  with_chamber("row A1", () => {
    write_file("run/A1.csv", good)
    summary = "A1 pass\n\n1 passing, 0 failing, 0 to measure again\n"
    expect run_command("order.txt run") == CommandResult { stdout: summary }
    expect run_command("order.txt run --all").stdout.starts_with("{summary}\nA1 pass\n  band ")
  })
}

test "a failure that a shift explains is still a failure" with scenarios {
  with_chamber("row A1", () => {
    write_file("run/A1.csv", "400,3\n405,0.1\n415,0.1\n425,0.1\n426,3\n")
    expect run_command("order.txt run") == CommandResult {
      exit_code: 1,
      stdout: """
        A1 FAIL

        0 passing, 1 failing, 0 to measure again
        One shift explains every failure: each would pass if moved 3.5 to 5.3 nm toward shorter wavelengths.

        A1 FAIL
          band  limit           measured  worst case  verdict  worst reading
          blue  average <= 0.5  0.4625    0.4825      pass     3 at 400 nm
          blue  peak <= 1       3         3.02        FAIL     3 at 400 nm
          A shift explains it: it would pass if moved 3.5 to 5.3 nm toward shorter wavelengths.

        """,
    }

    expect run_command("order.txt run --max-shift 3.4").stdout.contains("explains 0 of 1")
    expect run_command("order.txt run --max-shift -1").exit_code == 2
  })
}

test "the exit code is the worst position's" with scenarios {
  (readings, code) = each((good, 0), (bad, 1), (marginal, 3))
  with_chamber("row A1 A2", () => {
    write_file("run/A1.csv", readings)
    write_file("run/A2.csv", good)
    expect run_command("order.txt run").exit_code == code
  })
}

test "a number that was cut off neither fails a good piece nor passes a bad one" with scenarios {
  // In full, these end with 410,1.1E-01 and with 420,0.5E+01.
  readings = each("400,2.0E-01\n410,1.1", "400,0.2\n410,0.1\n420,0.5")
  with_chamber("row A1", () => {
    write_file("run/A1.csv", readings)
    result = run_command("order.txt run")
    expect result.stdout.starts_with("A1 RETEST\n")
    expect result.stdout.contains("The last line of A1.csv was left out: it has no line ending")
    expect result.exit_code == 3
  })
}

test "a last line that no band needs can do without a line ending" with scenarios {
  with_chamber("row A1", () => {
    write_file("run/A1.csv", "{good}430,0.2")
    expect run_command("order.txt run").exit_code == 0
  })
}

test "a heading may begin as a number does" with scenarios {
  heading = each("2027-01-07 14:32", "45 deg incidence", "1st surface", "2048", "----------")
  with_chamber("row A1", () => {
    write_file("run/A1.csv", "{heading}\n{good}")
    expect run_command("order.txt run").stdout.starts_with("A1 pass\n")
  })
}

test "a footer is left out without remark" with scenarios {
  with_sheets(
    tight_order,
    "#run 7\nuncertainty 0.02 #percent\nrow A1 A2 # by the door, #2 is empty\nrow B1 . #\n",
    () => {
      readings = "Sample A1,\r\nWavelength (nm),%R,\r\n420,0.3,\r\n410,0.1,\r\n400,0.2,\r\n"
      footer = "\r\nSample A1,\r\nCollection Time: 1/7/2027 10:00\r\nStart (nm)  420.0\r\n"
      write_file("run/A1.csv", readings + footer)
      write_file("run/A2.csv", "nm,%R\n400,0.2\n410,0.1\n420,0.3\n2027-01-07 10:04\n45 deg")
      write_file("run/B1.csv", "400,0.2\n410,0.1\n420,0.9\nEnd of scan\n")
      expect run_command("order.txt run --all --max-shift 0") == CommandResult {
        exit_code: 1,
        stdout: """
          A1 pass  A2 pass
          B1 FAIL  .

          2 passing, 1 failing, 0 to measure again
          A shift of up to 0 nm explains 0 of 1 failure.

          A1 pass
            band  limit           measured  worst case  verdict  worst reading
            blue  average <= 0.3  0.175     0.195       pass     0.3 at 420 nm
            blue  peak <= 0.5     0.3       0.32        pass     0.3 at 420 nm

          A2 pass
            band  limit           measured  worst case  verdict  worst reading
            blue  average <= 0.3  0.175     0.195       pass     0.3 at 420 nm
            blue  peak <= 0.5     0.3       0.32        pass     0.3 at 420 nm

          B1 FAIL
            band  limit           measured  worst case  verdict  worst reading
            blue  average <= 0.3  0.325     0.345       FAIL     0.9 at 420 nm
            blue  peak <= 0.5     0.9       0.92        FAIL     0.9 at 420 nm
            No shift of up to 0 nm explains it.

          """,
      }
    },
  )
}

test "text that could be hiding a reading isn't a footer" with scenarios {
  with_sheets(tight_order, "uncertainty 0.02\nrow A1 A2 A3 A4 A5\n", () => {
    write_file("run/A1.csv", "nm,%R\n400,0.2\n410,0.1\n420,0.3\nScan two\nnm,%R\n430,0.2\n")
    write_file("run/A2.csv", "nm,%R\n400,0.2\n410,0.1\n420,0.3\n430,NaN\n")
    write_file("run/A3.csv", "nm,%R\n400,0.2\n410,0.1\n420,0.3\n\nEnd\n430,NaN\n")
    write_file("run/A4.csv", "nm,%R\n400,0.2\n410,0.1\n420,0.3\nEnd\r430,9\n")
    write_file("run/A5.csv", "400,0.2\n410,0.1\nScan stopped\n")
    expect run_command("order.txt run") == CommandResult {
      exit_code: 3,
      stdout: """
        A1 RETEST  A2 RETEST  A3 RETEST  A4 RETEST  A5 RETEST

        0 passing, 0 failing, 5 to measure again

        A1 RETEST
          A1.csv, line 5: the wavelength isn't a number from 0 to 1000000.

        A2 RETEST
          A2.csv, line 5: the reflectance isn't a number from -1000 to 1000.

        A3 RETEST
          A3.csv, line 6: expected a wavelength and a reflectance.

        A4 RETEST
          A4.csv, line 5: the wavelength isn't a number from 0 to 1000000.

        A5 RETEST
          band  limit           measured  worst case  verdict  worst reading
          blue  average <= 0.3  -         -           RETEST   0.2 at 400 nm
          blue  peak <= 0.5     0.2       -           RETEST   0.2 at 400 nm
          Band blue (400 to 420 nm) wasn't fully measured: the readings stop at 410 nm.

        """,
    }
  })
}

test "a scan with CR line endings isn't taken for a heading" with scenarios {
  with_sheets(peak_order, "uncertainty 0.02\nrow A1 A2 A3 A4 A5\n", () => {
    (high, low) = ("850,9\r860,9\r870,9\r", "850,0.1\n860,0.2\n870,0.1\n")
    write_file("run/A1.csv", "nm,%R\r{high}nm,%R\n{low}")
    write_file("run/A2.csv", "Sample 2\n# first try\r{high}nm,%R\n{low}")
    write_file("run/A3.csv", "nm,%R\r830,0.1\r840,0.1\n{low}")
    write_file("run/A4.csv", "nm,%R\r850,0.1\r860,0.2\r870,0.1\r")
    write_file("run/A5.csv", "Sample 5\r45 deg\r# 850,9\rnm,%R\n{low}")
    expect run_command("order.txt run") == CommandResult {
      exit_code: 3,
      stdout: """
        A1 RETEST  A2 RETEST  A3 RETEST  A4 RETEST  A5 pass

        1 passing, 0 failing, 4 to measure again

        A1 RETEST
          A1.csv, line 1: expected a wavelength and a reflectance.

        A2 RETEST
          A2.csv, line 2: expected a wavelength and a reflectance.

        A3 RETEST
          A3.csv, line 1: expected a wavelength and a reflectance.

        A4 RETEST
          A4.csv, line 1: expected a wavelength and a reflectance.

        """,
    }
  })
}

test "decimal commas are read when run.txt says so" with scenarios {
  with_sheets(tight_order, "uncertainty 0.02\nrow A1 A2 A3\ndecimal comma\n", () => {
    write_file("run/A1.csv", "nm;%R\n400,0;0,2\n410,0;0,1\n420,0;0,3\n07.01.2027 10:00\n")
    write_file(
      "run/A2.csv",
      "420,0\t3,0E-01\r\n410,5\t6,25E-01\r\n401,0\t2,0E-01\r\n400,0\t2,0E-01\r\n",
    )
    write_file("run/A3.csv", "400;0.2\n410;0,1\n420;0.3\n")
    expect run_command("order.txt run --all --max-shift 0") == CommandResult {
      exit_code: 1,
      stdout: """
        A1 pass  A2 FAIL  A3 pass

        2 passing, 1 failing, 0 to measure again
        A shift of up to 0 nm explains 0 of 1 failure.

        A1 pass
          band  limit           measured  worst case  verdict  worst reading
          blue  average <= 0.3  0.175     0.195       pass     0.3 at 420 nm
          blue  peak <= 0.5     0.3       0.32        pass     0.3 at 420 nm

        A2 FAIL
          band  limit           measured  worst case  verdict  worst reading
          blue  average <= 0.3  0.425625  0.445625    FAIL     0.625 at 410.5 nm
          blue  peak <= 0.5     0.625     0.645       FAIL     0.625 at 410.5 nm
          No shift of up to 0 nm explains it.

        A3 pass
          band  limit           measured  worst case  verdict  worst reading
          blue  average <= 0.3  0.175     0.195       pass     0.3 at 420 nm
          blue  peak <= 0.5     0.3       0.32        pass     0.3 at 420 nm

        """,
    }
  })
}

test "with decimal commas, a comma separates nothing" with scenarios {
  with_sheets(tight_order, "decimal comma\nuncertainty 0.02\nrow A1 A2\n", () => {
    write_file("run/A1.csv", "400,0;0,2\n410,0;0,1\n415,5\n420,0;0,3\n")
    write_file("run/A2.csv", "400,0;0,2\n410,0;0,1\n420,0;0,3")
    expect run_command("order.txt run") == CommandResult {
      exit_code: 3,
      stdout: """
        A1 RETEST  A2 RETEST

        0 passing, 0 failing, 2 to measure again

        A1 RETEST
          A1.csv, line 3: expected a wavelength and a reflectance.

        A2 RETEST
          band  limit           measured  worst case  verdict  worst reading
          blue  average <= 0.3  -         -           RETEST   0.2 at 400 nm
          blue  peak <= 0.5     0.2       -           RETEST   0.2 at 400 nm
          Band blue (400 to 420 nm) wasn't fully measured: the readings stop at 410 nm.
          The last line of A2.csv was left out: it has no line ending, so it may be cut.

        """,
    }
  })
}

test "decimal commas are never guessed" with scenarios {
  with_sheets(tight_order, "uncertainty 0.02\nrow A1\n", () => {
    write_file("run/A1.csv", "nm;%R\n400,0;0,2\n410,0;0,1\n420,0;0,3\n")
    expect run_command("order.txt run") == CommandResult {
      exit_code: 3,
      stdout: """
        A1 RETEST

        0 passing, 0 failing, 1 to measure again

        A1 RETEST
          A1.csv, line 2: expected a wavelength and a reflectance.

        """,
    }
  })
}

test "decimal comma can't be given twice" with scenarios {
  with_sheets(tight_order, "decimal comma\nuncertainty 0.02\ndecimal comma\nrow A1\n", () => {
    write_file("run/A1.csv", "400,0;0,2\n410,0;0,1\n420,0;0,3\n")
    expect run_command("order.txt run") == refusal("run/run.txt:3: decimal comma is given twice")
  })
}

test "a run with decimal commas gets the report of that run with points" (seed: u64)
    with scenarios {
  var rng = random.new(seed)
  file = samples.any_file(edit rng)
  with_semicolons = file.replace(",\n", "\n").replace(",\r", "\r").replace(",", ";")
  wanted = "max-gap 5\nband low 440 460\naverage <= 1\nband high 990 1010\nripple <= 0.1\n"
  with_sheets(wanted, "uncertainty 0.02\nrow A1 A2\n", () => {
    write_file("run/A1.csv", with_semicolons)
    write_file("run/A2.csv", file.replace(",", "."))
    expected = run_command("order.txt run --all --max-shift 1")

    write_file("run/run.txt", "uncertainty 0.02\nrow A1 A2\ndecimal comma\n")
    write_file("run/A1.csv", with_semicolons.replace(".", ","))
    write_file("run/A2.csv", file)
    expect run_command("order.txt run --all --max-shift 1") == expected
  })
}

test "a comment that ends with a lone CR doesn't hide the next line" with scenarios {
  (file, text, code) = each(
    ("order.txt", "{order_text}# added later\rdip >= 5\n", 1),
    ("run/run.txt", "uncertainty 0.02\nrow A1 # by the door\rrow B1\n", 3),
    ("run/A1.csv", "400,0.2\n# lamp change\r405,9\n410,0.1\n420,0.3\n", 3),
  )
  with_chamber("row A1", () => {
    write_file("run/A1.csv", good)
    write_file(file, text)
    expect run_command("order.txt run").exit_code == code
  })
}

test "a comment that holds another kind of line break stops the check" with scenarios {
  (file, text, line) = each(
    ("order.txt", "max-gap 10\nband b 850 870\naverage <= 10 # typical\u{2028}peak <= 0.5\n", 3),
    ("run/run.txt", "uncertainty 0.02\nrow A1 # by the door\u{b}row A2\n", 2),
  )
  with_sheets(peak_order, "uncertainty 0.02\nrow A1\n", () => {
    write_file("run/A1.csv", "850,9\n860,9\n870,9\n")
    write_file(file, text)
    expect run_command("order.txt run")
      == refusal("{file}:{line}: a comment can't hold a line break other than CR or LF")
  })
}

test "a comment may hold other characters, and a form feed may be outside one" with scenarios {
  wanted = "# Kunde: Müller … 0.85 µm\nmax-gap 10\nband b 850 870\n"
    + "average <= 10 # typical\rpeak <= 0.5\n\u{c}\n"
  with_sheets(wanted, "uncertainty 0.02\nrow A1\n", () => {
    write_file("run/A1.csv", "850,9\n860,9\n870,9\n")
    expect run_command("order.txt run --max-shift 0") == CommandResult {
      exit_code: 1,
      stdout: """
        A1 FAIL

        0 passing, 1 failing, 0 to measure again
        A shift of up to 0 nm explains 0 of 1 failure.

        A1 FAIL
          band  limit          measured  worst case  verdict  worst reading
          b     average <= 10  9         9.02        pass     9 at 850 nm
          b     peak <= 0.5    9         9.02        FAIL     9 at 850 nm
          No shift of up to 0 nm explains it.

        """,
    }
  })
}

test "a name with # in it is refused, and not taken for a comment" with scenarios {
  (row, word) = each(("row A1 #2 #3", "#2"), ("row A1#2 B1", "A1#2"), ("row#2 B1", "row#2"))
  with_chamber("{row}\nrow C1", () => {
    for name in ["A1", "B1", "C1"] { write_file("run/{name}.csv", good) }
    expect run_command("order.txt run")
      == refusal("run/run.txt:2: {word} isn't a name made of letters, digits, - and _")
  })
}

test "a spectrum that belongs to no position is pointed out" with scenarios {
  with_chamber("row A1", () => {
    write_file("run/A1.csv", good)
    write_file("run/A2.csv", bad)
    result = run_command("order.txt run")
    expect result.exit_code == 0
    expect result.stderr == "coatcheck: warning: A2.csv isn't the file of any position in run.txt\n"
  })
}

test "the warning comes even if a spectrum can't be opened" with scenarios {
  with_chamber("row A1 A2", () => {
    write_file("run/A2.csv/inner", good)
    write_file("run/A1.CSV", good)
    expect run_command("order.txt run").stderr == """
      coatcheck: warning: A1.CSV isn't the file of any position in run.txt
      coatcheck: run/A2.csv: it's a folder

      """
  })
}

test "bad input stops the check, with no verdicts" with scenarios {
  with_chamber("row A1 A1", () => {
    expect run_command("order.txt run") == refusal("run/run.txt:2: two positions are named A1")
    expect run_command("other.txt run") == refusal("other.txt: no such file or folder")
    write_file("order.txt", "")
    expect run_command("order.txt run") == refusal("order.txt: the order has no bands")
    expect run_command("order.txt").exit_code == 2
  })
}

test "a spectrum that can't be opened isn't taken for a missing one" with scenarios {
  with_chamber("row A1", () => {
    write_file("run/A1.csv/inner", good)
    expect run_command("order.txt run") == refusal("run/A1.csv: it's a folder")
  })
}

test "lines that cross chunks, or are longer than one, are read and counted" with scenarios {
  with_chamber("row A1 A2", () => {
    lines = List.filled_by(4001, i => "{units.nm(400_000 + 5 * i)},0.25\n").join("")
    heading = "x".repeat(3 * chunk_size)
    write_file("run/A1.csv", "{heading}\n{lines}")
    write_file("run/A2.csv", "{heading}\n{lines}420,0.25")
    result = run_command("order.txt run")
    expect result.stdout.starts_with("A1 pass  A2 RETEST\n")
    expect result.stdout.contains("A2.csv, line 4003: the wavelength is repeated")
  })
}

fn disk_with(readings: Str) -> FakeDisk {
  var disk = FakeDisk.new()
  disk.files["A1.csv"] = copy readings.bytes
  disk
}

test "a file that changed as it was read is read again"
    with Fs, Disk, FileInfo, FileControl = disk_with(good) {
  file = io.open("A1.csv")
  earlier_size = each(14, 18)  // One ends after a line, and the other in the middle of one.
  Disk.stat_file.answer_next(:ok(system.Stat { ..file.stat(), size: earlier_size }))
  expect read_spectrum(file, :point) == reader.parse(good)
}

test "a file that's read again keeps its decimal commas"
    with Fs, Disk, FileInfo, FileControl = disk_with("400;0,2\n410;0,1\n420;0,3\n") {
  file = io.open("A1.csv")
  Disk.stat_file.answer_next(:ok(system.Stat { ..file.stat(), size: 8 }))
  expect read_spectrum(file, :comma) == reader.parse(good)
}

// Each file of one run gives another report than the same file of the other.
fn write_two_runs(uses_links: Bool) {
  write_file("order.txt", order_text)
  runs = [("old", "uncertainty 0.02", "good", "bad"), ("new", "uncertainty 0.03", "bad", "good")]
  for (folder, uncertainty, first, second) in runs {
    write_file("{folder}/good", good)
    write_file("{folder}/bad", bad)
    write_file("{folder}/sheet", "{uncertainty}\nrow A1 A2\n")
    main_host().run_function(() => {
      for (name, target) in [("run.txt", "sheet"), ("A1.csv", first), ("A2.csv", second)] {
        at = system.any_path("{folder}/{name}")
        if uses_links {
          file_details.make_symlink(system.any_path(target), at)
        } else {
          io.copy_file("./{folder}/{target}", at)
        }
      }
    })
  }
}

type Replacement = repoint | rename | move_away | remove

fn replace_run(how: Replacement) {
  if how is :repoint {
    io.remove("latest")
    file_details.make_symlink("new", "latest")
    return
  }

  io.rename("old", "aside")
  if how is not :move_away { io.rename("new", "old") }
  if how is :remove { io.remove_tree("aside") }
}

test "whenever and however a run is replaced, the report is one run's or there's none"
    with scenarios {
  (how, uses_links, operation) = (each(Replacement.all), each(false, true), each(1..=60))
  scenarios.run(main, autostart: false, () => {
    write_two_runs(uses_links)
    main_host().run_function(() => file_details.make_symlink("old", "latest"))
    reports = [run_command("order.txt old"), run_command("order.txt new")]
    expect reports.all(found => found.exit_code == 1)

    (result, replaced) = sim.pause_at_file_operation(
      operation,
      1m,
      () => run_command("order.txt latest"),
      _ => main_host().run_function(() => replace_run(how)),
    )

    if operation == 60 { expect replaced is none }  // So no operation was left out.
    expect reports.has(result)
      or (replaced is not none and result is CommandResult { exit_code: 2, stdout: "", .. })
  })
}

test "a report that was lost doesn't look like a pass" with scenarios {
  with_chamber("row A1", () => {
    write_file("run/A1.csv", good)
    process = start_command("order.txt run")
    process.close_output()
    expect process.wait_for_exit(1m) == 2
  })
}
