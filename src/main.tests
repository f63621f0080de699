// These tests run the real main on a simulated machine.
import file_details
import random
import sim
import system { FakeDisk }
import server/scenarios { CommandResult, main_host, run_command, start_command, write_file }
import ./model
import ./scenarios/setup {
  bad, good, marginal, order_text, peak_order, refusal, tight_order, with_chamber, with_sheets,
}

test "each position is mapped with its own verdict" with scenarios {
  with_chamber("row . A2\nrow B1 B2 B3\nrow C1 . C3", () => {
    write_file("run/A2.csv", good)
    write_file("run/B1.csv", bad)
    write_file("run/B2.csv", marginal)
    write_file("run/B3.csv", good)
    write_file("run/C1.csv", "400,0.2\n410,NaN\n420,0.3\n")
    result = run_command("order.txt run")
    expect result.exit_code == 1
    expect result.stdout.starts_with("""
      .          A2 pass
      B1 FAIL    B2 RETEST  B3 pass
      C1 RETEST  .          C3 RETEST

      2 passing, 1 failing, 3 to measure again
      """)
  })
}

// The words of the map, the tally and the exit code come from the model, and not from the report.
test "a chamber of any shape is mapped as the plain model judges it" (seed: u64) with scenarios {
  var rng = random.new(seed)
  case = model.any_case(edit rng, 50)
  with_chamber("", () => {
    var sheet_text = "uncertainty {units.percent(case.uncertainty)}\n"
    var map = List<Text>(), verdicts = List<Verdict>()
    for row in 0..=rng.below(3) {
      var places = List<Text>(), cells = List<Text>()
      for column in 0..=rng.below(4) {
        if not verdicts.is_empty() and rng.below(3) == 0 {
          places.push(".")
          cells.push(".")
          continue
        }

        name = "R{row}C{column}"
        points = model.points_of(model.any_case(edit rng, 50).spectrum)
        is_missing = rng.below(8) == 0
        if not is_missing { write_file("run/{name}.csv", model.file_text(points)) }
        found = if is_missing {
          Verdict.remeasure
        } else {
          model.plain_verdict(points, case.order, case.uncertainty)
        }

        verdicts.push(found)
        places.push(name)
        cells.push("{name} {model.word_for(found)}")
      }

      sheet_text.add("row {places.join(" ")}\n")
      map.push(cells.join(" "))
    }

    write_file("order.txt", model.order_text(case.order))
    write_file("run/run.txt", sheet_text)
    result = run_command("order.txt run --max-shift 1")
    lines = result.stdout.lines().map(line => line.words().list().join(" "))
    expect lines[..map.size] == map

    passing = verdicts.count(found => found is :passing)
    failing = verdicts.count(found => found is :failing)
    others = verdicts.size - passing - failing
    expect lines[map.size + 1] == "{passing} passing, {failing} failing, {others} to measure again"
    expect result.exit_code == if failing > 0 { 1 } else if others > 0 { 3 } else { 0 }
  })
}

test "--all adds the figures of the pieces that pass" with scenarios {
  with_chamber("row A1", () => {
    write_file("run/A1.csv", good)
    summary = "A1 pass\n\n1 passing, 0 failing, 0 to measure again\n"
    expect run_command("order.txt run") == CommandResult { stdout: summary }
    expect run_command("order.txt run --all").stdout.starts_with("{summary}\nA1 pass\n  band ")
  })
}

test "a failure that a shift explains is still a failure" with scenarios {
  with_chamber("row A1", () => {
    write_file("run/A1.csv", "400,3\n405,0.1\n415,0.1\n425,0.1\n426,3\n")
    expect run_command("order.txt run") == CommandResult {
      exit_code: 1,
      stdout: """
        A1 FAIL

        0 passing, 1 failing, 0 to measure again
        One shift explains every failure: each would pass if moved 3.5 to 5.3 nm toward shorter wavelengths.

        A1 FAIL
          band  limit           measured  worst case  verdict  worst reading
          blue  average <= 0.5  0.4625    0.4825      pass     3 at 400 nm
          blue  peak <= 1       3         3.02        FAIL     3 at 400 nm
          A shift explains it: it would pass if moved 3.5 to 5.3 nm toward shorter wavelengths.

        """,
    }

    expect run_command("order.txt run --max-shift 3.4").stdout.contains("explains 0 of 1")
    expect run_command("order.txt run --max-shift -1").exit_code == 2
  })
}

test "the exit code is the worst position's" with scenarios {
  (readings, code) = each((good, 0), (bad, 1), (marginal, 3))
  with_chamber("row A1 A2", () => {
    write_file("run/A1.csv", readings)
    write_file("run/A2.csv", good)
    expect run_command("order.txt run").exit_code == code
  })
}

test "a comment that ends with a lone CR doesn't hide the next line" with scenarios {
  (file, text, code) = each(
    ("order.txt", "{order_text}# added later\rdip >= 5\n", 1),
    ("run/run.txt", "uncertainty 0.02\nrow A1 # by the door\rrow B1\n", 3),
    ("run/A1.csv", "400,0.2\n# lamp change\r405,9\n410,0.1\n420,0.3\n", 3),
  )
  with_chamber("row A1", () => {
    write_file("run/A1.csv", good)
    write_file(file, text)
    expect run_command("order.txt run").exit_code == code
  })
}

test "a comment that holds another kind of line break stops the check" with scenarios {
  (file, text, line) = each(
    ("order.txt", "max-gap 10\nband b 850 870\naverage <= 10 # typical\u{2028}peak <= 0.5\n", 3),
    ("run/run.txt", "uncertainty 0.02\nrow A1 # by the door\u{b}row A2\n", 2),
  )
  with_sheets(peak_order, "uncertainty 0.02\nrow A1\n", () => {
    write_file("run/A1.csv", "850,9\n860,9\n870,9\n")
    write_file(file, text)
    expect run_command("order.txt run")
      == refusal("{file}:{line}: a comment can't hold a line break other than CR or LF")
  })
}

test "a comment may hold other characters, and a form feed may be outside one" with scenarios {
  wanted = "# Kunde: Müller … 0.85 µm\nmax-gap 10\nband b 850 870\n"
    + "average <= 10 # typical\rpeak <= 0.5\n\u{c}\n"
  with_sheets(wanted, "uncertainty 0.02\nrow A1\n", () => {
    write_file("run/A1.csv", "850,9\n860,9\n870,9\n")
    expect run_command("order.txt run --max-shift 0") == CommandResult {
      exit_code: 1,
      stdout: """
        A1 FAIL

        0 passing, 1 failing, 0 to measure again
        A shift of up to 0 nm explains 0 of 1 failure.

        A1 FAIL
          band  limit          measured  worst case  verdict  worst reading
          b     average <= 10  9         9.02        pass     9 at 850 nm
          b     peak <= 0.5    9         9.02        FAIL     9 at 850 nm
          No shift of up to 0 nm explains it.

        """,
    }
  })
}

test "a name with # in it is refused, and not taken for a comment" with scenarios {
  (row, word) = each(("row A1 #2 #3", "#2"), ("row A1#2 B1", "A1#2"), ("row#2 B1", "row#2"))
  with_chamber("{row}\nrow C1", () => {
    for name in ["A1", "B1", "C1"] { write_file("run/{name}.csv", good) }
    expect run_command("order.txt run")
      == refusal("run/run.txt:2: {word} isn't a name made of letters, digits, - and _")
  })
}

test "a spectrum that belongs to no position is pointed out" with scenarios {
  with_chamber("row A1", () => {
    write_file("run/A1.csv", good)
    write_file("run/A2.csv", bad)
    result = run_command("order.txt run")
    expect result.exit_code == 0
    expect result.stderr == "coatcheck: warning: A2.csv isn't the file of any position in run.txt\n"
  })
}

test "the warning comes even if a spectrum can't be opened" with scenarios {
  with_chamber("row A1 A2", () => {
    write_file("run/A2.csv/inner", good)
    write_file("run/A1.CSV", good)
    expect run_command("order.txt run").stderr == """
      coatcheck: warning: A1.CSV isn't the file of any position in run.txt
      coatcheck: run/A2.csv: it's a folder

      """
  })
}

test "bad input stops the check, with no verdicts" with scenarios {
  with_chamber("row A1 A1", () => {
    expect run_command("order.txt run") == refusal("run/run.txt:2: two positions are named A1")
    expect run_command("other.txt run") == refusal("other.txt: no such file or folder")
    write_file("order.txt", "")
    expect run_command("order.txt run") == refusal("order.txt: the order has no bands")
    expect run_command("order.txt").exit_code == 2
  })
}

test "a spectrum that can't be opened isn't taken for a missing one" with scenarios {
  with_chamber("row A1", () => {
    write_file("run/A1.csv/inner", good)
    expect run_command("order.txt run") == refusal("run/A1.csv: it's a folder")
  })
}

test "lines that cross chunks, or are longer than one, are read and counted" with scenarios {
  with_chamber("row A1 A2", () => {
    lines = List.filled_by(4001, i => "{units.nm(400_000 + 5 * i)},0.25\n").join("")
    heading = "x".repeat(3 * chunk_size)
    write_file("run/A1.csv", "{heading}\n{lines}")
    write_file("run/A2.csv", "{heading}\n{lines}420,0.25")
    result = run_command("order.txt run")
    expect result.stdout.starts_with("A1 pass  A2 RETEST\n")
    expect result.stdout.contains("A2.csv, line 4003: the wavelength is repeated")
  })
}

fn disk_with(readings: Str) -> FakeDisk {
  var disk = FakeDisk.new()
  disk.files["A1.csv"] = copy readings.bytes
  disk
}

test "a file that changed as it was read is read again"
    with Fs, Disk, FileInfo, FileControl = disk_with(good) {
  file = io.open("A1.csv")
  earlier_size = each(14, 18)  // One ends after a line, and the other in the middle of one.
  Disk.stat_file.answer_next(:ok(system.Stat { ..file.stat(), size: earlier_size }))
  expect read_spectrum(file, :point) == reader.parse(good)
}

test "a file that's read again keeps its decimal commas"
    with Fs, Disk, FileInfo, FileControl = disk_with("400;0,2\n410;0,1\n420;0,3\n") {
  file = io.open("A1.csv")
  Disk.stat_file.answer_next(:ok(system.Stat { ..file.stat(), size: 8 }))
  expect read_spectrum(file, :comma) == reader.parse(good)
}

// Each file of one run gives another report than the same file of the other.
fn write_two_runs(uses_links: Bool) {
  write_file("order.txt", order_text)
  runs = [("old", "uncertainty 0.02", "good", "bad"), ("new", "uncertainty 0.03", "bad", "good")]
  for (folder, uncertainty, first, second) in runs {
    write_file("{folder}/good", good)
    write_file("{folder}/bad", bad)
    write_file("{folder}/sheet", "{uncertainty}\nrow A1 A2\n")
    main_host().run_function(() => {
      for (name, target) in [("run.txt", "sheet"), ("A1.csv", first), ("A2.csv", second)] {
        at = system.any_path("{folder}/{name}")
        if uses_links {
          file_details.make_symlink(system.any_path(target), at)
        } else {
          io.copy_file("./{folder}/{target}", at)
        }
      }
    })
  }
}

type Replacement = repoint | rename | move_away | remove

fn replace_run(how: Replacement) {
  if how is :repoint {
    io.remove("latest")
    file_details.make_symlink("new", "latest")
    return
  }

  io.rename("old", "aside")
  if how is not :move_away { io.rename("new", "old") }
  if how is :remove { io.remove_tree("aside") }
}

test "whenever and however a run is replaced, the report is one run's or there's none"
    with scenarios {
  (how, uses_links, operation) = (each(Replacement.all), each(false, true), each(1..=60))
  scenarios.run(main, autostart: false, () => {
    write_two_runs(uses_links)
    main_host().run_function(() => file_details.make_symlink("old", "latest"))
    reports = [run_command("order.txt old"), run_command("order.txt new")]
    expect reports.all(found => found.exit_code == 1)

    (result, replaced) = sim.pause_at_file_operation(
      operation,
      1m,
      () => run_command("order.txt latest"),
      _ => main_host().run_function(() => replace_run(how)),
    )

    if operation == 60 { expect replaced is none }  // So no operation was left out.
    expect reports.has(result)
      or (replaced is not none and result is CommandResult { exit_code: 2, stdout: "", .. })
  })
}

test "a report that was lost doesn't look like a pass" with scenarios {
  with_chamber("row A1", () => {
    write_file("run/A1.csv", good)
    process = start_command("order.txt run")
    process.close_output()
    expect process.wait_for_exit(1m) == 2
  })
}
