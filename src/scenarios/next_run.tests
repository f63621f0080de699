// The advice that `--next-run` adds to the report.
import random
import server/scenarios { CommandResult, run_command, write_file }
import ../advice_model
import ../model
import ../scans
import ../units
import ./setup { green_order, level, peak_order, refusal, with_chamber, with_sheets }

fn low_between(from: Int, to: Int) -> Text {
  scans.file(440, 590, 10, nm => level(from <= nm <= to))
}

test "the advice weighs what a correction gains against what it loses" with scenarios {
  with_sheets(green_order, "uncertainty 0.05\nrow A1 A2\nrow B1 B2\n", () => {
    write_file("run/A1.csv", low_between(480, 530))
    write_file("run/A2.csv", low_between(460, 500))
    write_file("run/B1.csv", low_between(460, 500))
    write_file("run/B2.csv", low_between(500, 540))
    expect run_command("order.txt run --next-run") == CommandResult {
      exit_code: 1,
      stdout: """
        A1 pass  A2 FAIL
        B1 FAIL  B2 pass

        2 passing, 2 failing, 0 to measure again
        One shift explains every failure: each would pass if moved 15 to 45 nm toward longer wavelengths.

        A2 FAIL
          band   limit        measured  worst case  verdict  worst reading
          green  peak <= 0.5  0.7       0.75        FAIL     0.7 at 510 nm
          A shift explains it: it would pass if moved 15 to 45 nm toward longer wavelengths.

        B1 FAIL
          band   limit        measured  worst case  verdict  worst reading
          green  peak <= 0.5  0.7       0.75        FAIL     0.7 at 510 nm
          A shift explains it: it would pass if moved 15 to 45 nm toward longer wavelengths.

        Next run: make every layer 4.1% thicker.
        3 of 4 would pass with +3% to +5.2%. That gains 2 and loses 1.
          position  now   next  passes with
          A1        pass  pass  -2.8% to +5.2%
          A2        FAIL  pass  +3% to +9.8%
          B1        FAIL  pass  +3% to +9.8%
          B2        pass  FAIL  -4.5% to +1%

        """,
    }
  })
}

test "a run that passes is still moved to the middle of its range" with scenarios {
  with_sheets(green_order, "uncertainty 0.05\nrow A1 . A3\n", () => {
    write_file("run/A1.csv", low_between(500, 550))
    write_file("run/A3.csv", low_between(490, 560))
    expect run_command("order.txt run --next-run") == CommandResult {
      stdout: """
        A1 pass  .  A3 pass

        2 passing, 0 failing, 0 to measure again

        Next run: make every layer 2.6% thinner.
        2 of 2 would pass with -6.3% to +1%. That gains 0 and loses 0.
          position  now   next  passes with
          A1        pass  pass  -6.3% to +1%
          A3        pass  pass  -7.9% to +3%

        """,
    }
  })
}

test "short, missing and damaged scans are all in the advice" with scenarios {
  with_sheets(green_order, "uncertainty 0.05\nrow A1 A2 A3 A4\n", () => {
    write_file("run/A1.csv", "nm,%R\n500,0.2\n510,0.2\n520,0.2\n")
    write_file("run/A2.csv", low_between(460, 500))
    write_file("run/A4.csv", "nm,%R\n500,0.2\n510,NaN\n")
    expect run_command("order.txt run --next-run") == CommandResult {
      exit_code: 1,
      stdout: """
        A1 pass  A2 FAIL  A3 RETEST  A4 RETEST

        1 passing, 1 failing, 2 to measure again
        One shift explains every failure: each would pass if moved 15 to 45 nm toward longer wavelengths.

        A2 FAIL
          band   limit        measured  worst case  verdict  worst reading
          green  peak <= 0.5  0.7       0.75        FAIL     0.7 at 510 nm
          A shift explains it: it would pass if moved 15 to 45 nm toward longer wavelengths.

        A3 RETEST
          A3.csv is missing.

        A4 RETEST
          A4.csv, line 3: the reflectance isn't a number from -1000 to 1000.

        Next run: keep the thickness.
        1 of 4 would pass with 0%. That gains 0 and loses 0.
        Scans that don't cover the search's 454.545 to 577.778 nm: 1.
          position  now     next    passes with
          A1        pass    pass    0%
          A2        FAIL    FAIL    +3% to +9.8%
          A3        RETEST  unsure  none
          A4        RETEST  unsure  none

        """,
    }
  })
}

const far_apart_order =
  "max-gap 20\nband blue 400 420\naverage <= 0.3\nband infrared 1000 1050\npeak <= 0.5\n"

test "a correction explains far-apart bands, which no shift does" with scenarios {
  with_sheets(far_apart_order, "uncertainty 0.05\ndecimal comma\nrow A1\n", () => {
    blue = scans.lines(360, 470, 10, nm => level(380 <= nm <= 400))
    infrared = scans.lines(900, 1170, 10, nm => level(950 <= nm <= 1000))
    write_file("run/A1.csv", (blue + infrared).replace(",", ";").replace(".", ","))
    expect run_command("order.txt run --next-run") == CommandResult {
      exit_code: 1,
      stdout: """
        A1 FAIL

        0 passing, 1 failing, 0 to measure again
        A shift of up to 50 nm explains 0 of 1 failure, and can't be ruled out for 1.

        A1 FAIL
          band      limit           measured  worst case  verdict  worst reading
          blue      average <= 0.3  0.575     0.625       FAIL     0.7 at 410 nm
          infrared  peak <= 0.5     0.7       0.75        FAIL     0.7 at 1010 nm
          A shift can't be ruled out: none up to 50 nm passes, but some don't clearly fail.

        Next run: make every layer 5.1% thicker.
        1 of 1 would pass with +4.5% to +5.8%. That gains 1 and loses 0.
          position  now   next  passes with
          A1        FAIL  pass  +4.5% to +5.8%

        """,
    }
  })
}

test "the advice says so if no correction helps" with scenarios {
  with_sheets(green_order, "uncertainty 0.05\nrow A1 A2\n", () => {
    write_file("run/A1.csv", scans.file(440, 590, 10, _ => level(false)))
    write_file("run/A2.csv", scans.file(490, 590, 10, nm => level(nm <= 500)))
    expect run_command("order.txt run --next-run --max-correction 2.5") == CommandResult {
      exit_code: 1,
      stdout: """
        A1 FAIL  A2 FAIL

        0 passing, 2 failing, 0 to measure again
        A shift of up to 50 nm explains 0 of 2 failures, and can't be ruled out for 1.

        A1 FAIL
          band   limit        measured  worst case  verdict  worst reading
          green  peak <= 0.5  0.7       0.75        FAIL     0.7 at 500 nm
          No shift of up to 50 nm explains it.

        A2 FAIL
          band   limit        measured  worst case  verdict  worst reading
          green  peak <= 0.5  0.7       0.75        FAIL     0.7 at 510 nm
          A shift can't be ruled out: none up to 50 nm passes, but some don't clearly fail.

        Next run: no correction of up to 2.5% makes any position pass.
        Scans that don't cover the search's 487.804 to 533.334 nm: 1.

        """,
    }
  })
}

test "where a scan ends doesn't move the advice" with scenarios {
  with_sheets(peak_order, "uncertainty 0.02\nrow A1\n", () => {
    write_file("run/A1.csv", scans.file(700, 870, 10, _ => "0.1"))
    expect run_command("order.txt run --next-run") == CommandResult {
      stdout: """
        A1 pass

        1 passing, 0 failing, 0 to measure again

        Next run: keep the thickness.
        1 of 1 would pass with 0% to +10%. That gains 0 and loses 0.
        The scans can't show whether that range goes on beyond 0%.
        That range reaches the end of the search.
        Scans that don't cover the search's 772.727 to 966.667 nm: 1.
          position  now   next  passes with
          A1        pass  pass  0% to +10%

        """,
    }
  })
}

test "the gap that a skip leaves doesn't move the advice" with scenarios {
  wanted = "max-gap 2\nband b 870 900\npeak <= 0.5\n"
  with_sheets(wanted, "uncertainty 0.02\nrow A1\nskip 859 861\n", () => {
    write_file("run/A1.csv", scans.file(780, 1010, 1, _ => "0.1"))
    expect run_command("order.txt run --next-run") == CommandResult {
      stdout: """
        A1 pass

        1 passing, 0 failing, 0 to measure again
        Readings from 859 to 861 nm were skipped.

        Next run: keep the thickness.
        1 of 1 would pass with -10% to +0.9%. That gains 0 and loses 0.
        The scans can't show whether that range goes on beyond +0.9%.
        That range reaches the end of the search.
          position  now   next  passes with
          A1        pass  pass  -10% to +0.9%, +4.9% to +10%

        """,
    }
  })
}

test "one piece that was measured beyond the range's nearer end still moves it" with scenarios {
  with_sheets(peak_order, "uncertainty 0.02\nrow A1 A2\n", () => {
    write_file("run/A1.csv", scans.file(810, 870, 10, _ => "0.1"))
    high = scans.lines(880, 1000, 10, _ => "50")
    write_file("run/A2.csv", scans.file(700, 870, 10, _ => "0.1") + high)
    expect run_command("order.txt run --next-run") == CommandResult {
      stdout: """
        A1 pass  A2 pass

        2 passing, 0 failing, 0 to measure again

        Next run: make every layer 2.4% thicker.
        2 of 2 would pass with 0% to +4.9%. That gains 0 and loses 0.
        Scans that don't cover the search's 772.727 to 966.667 nm: 1.
          position  now   next  passes with
          A1        pass  pass  0% to +4.9%
          A2        pass  pass  0% to +10%

        """,
    }
  })
}

test "a piece that's measured but too close to its limit beyond the range also moves it"
    with scenarios {
  with_sheets(green_order, "uncertainty 0.02\nrow A1\n", () => {
    write_file(
      "run/A1.csv",
      "nm,%R\n490,0.1\n500,0.1\n510,0.1\n520,0.1\n521,0.1\n521.1,0.5\n530,0.5\n",
    )
    expect run_command("order.txt run --next-run") == CommandResult {
      stdout: """
        A1 pass

        1 passing, 0 failing, 0 to measure again

        Next run: make every layer 0.9% thicker.
        1 of 1 would pass with -0.2% to +2%. That gains 0 and loses 0.
        Scans that don't cover the search's 454.545 to 577.778 nm: 1.
          position  now   next  passes with
          A1        pass  pass  -0.2% to +2%

        """,
    }
  })
}

test "--max-correction sets where the search ends" with scenarios {
  with_sheets(green_order, "uncertainty 0.05\nrow A1\n", () => {
    write_file("run/A1.csv", scans.file(440, 590, 10, nm => level(460 <= nm <= 560 and nm != 510)))
    expect run_command("order.txt run --next-run --max-correction 5") == CommandResult {
      exit_code: 1,
      stdout: """
        A1 FAIL

        0 passing, 1 failing, 0 to measure again
        One shift explains every failure: each would pass if moved 15 to 45 nm toward shorter wavelengths.

        A1 FAIL
          band   limit        measured  worst case  verdict  worst reading
          green  peak <= 0.5  0.7       0.75        FAIL     0.7 at 510 nm
          A shift explains it: it would pass if moved 15 to 45 nm toward shorter wavelengths.

        Next run: make every layer 4% thinner.
        1 of 1 would pass with -5% to -3%. That gains 1 and loses 0.
        That range reaches the end of the search.
          position  now   next  passes with
          A1        FAIL  pass  -5% to -3%, +3% to +5%

        """,
    }
  })
}

test "--max-correction takes any multiple of 0.1 from 0.1 to 50" with scenarios {
  (given, shown) = each(("0.1", "0.1"), ("2.50", "2.5"), ("50", "50"))
  with_chamber("row A1", () => {
    result = run_command("order.txt run --next-run --max-correction {given}")
    expect result.exit_code == 3
    expect result.stdout.ends_with("no correction of up to {shown}% makes any position pass.\n")
  })
}

test "--max-correction takes nothing else" with scenarios {
  given = each("0.25", "0", "-5", "50.1", "5%", "five", "1e30")
  with_sheets(green_order, "uncertainty 0.05\nrow A1\n", () => {
    write_file("run/A1.csv", low_between(480, 530))
    result = run_command("order.txt run --next-run --max-correction {given}")
    expect result.exit_code == 2 and result.stdout == ""
    expect result.stderr.contains("--max-correction")
  })
}

test "--max-correction needs --next-run" with scenarios {
  with_sheets(green_order, "uncertainty 0.05\nrow A1\n", () => {
    write_file("run/A1.csv", low_between(480, 530))
    expect run_command("order.txt run --max-correction {each(5, 10)}")
      == refusal("--max-correction needs --next-run (see --help)")
  })
}

// A chamber of one row. Some of its spectra are missing, and some are damaged.
fn write_any_run(edit rng: random.Rng, case: model.Case) -> List<List<model.Point>?> {
  var pieces = List<List<model.Point>?>(), row = "row"
  for i in 0..=rng.below(5) {
    points = model.points_of(model.any_case(edit rng, 50).spectrum)
    kind = rng.below(10)
    damage = if kind == 1 { "1,NaN\n" } else { "" }
    if kind > 0 { write_file("run/P{i}.csv", model.file_text(points) + damage) }
    pieces.push(if kind > 1 { points } else { none })
    row.add(" P{i}")
  }

  write_file("order.txt", model.order_text(case.order))
  write_file("run/run.txt", "uncertainty {units.percent(case.uncertainty)}\n{row}\n")
  pieces
}

fn advice_in(result: CommandResult) -> Str {
  result.stdout[result.stdout.find_bytes("\nNext run: ") else panic("there's no advice")..]
}

test "the advice leaves the report and the exit code alone, and ignores their options" (seed: u64)
    with scenarios {
  var rng = random.new(seed)
  case = model.any_case(edit rng, 50)
  with_chamber("", () => {
    _ = write_any_run(edit rng, case)
    below = "{advice_in(run_command("order.txt run --next-run"))}"
    for options in ["", " --all", " --max-shift 0.3"] {
      plain = run_command("order.txt run{options}")
      expect run_command("order.txt run{options} --next-run")
        == CommandResult { ..plain, stdout: plain.stdout + below }
    }
  })
}

test "the advice on any chamber is the plain model's" (seed: u64) with scenarios {
  var rng = random.new(seed)
  case = model.any_case(edit rng, 50)
  reach = [1, 25, 100, 300][rng.below(4)]
  with_chamber("", () => {
    pieces = write_any_run(edit rng, case)
    result = run_command("order.txt run --next-run --max-correction {reach}e-1")
    lines = advice_in(result).lines().map(line => line.words().list().join(" "))
    expect lines[1..] == advice_model.plain_advice(pieces, case, reach)
  })
}

// Nothing in a flat curve says that another thickness would be better.
test "flat pieces that pass keep their thickness, whatever wasn't measured" (seed: u64)
    with scenarios {
  var rng = random.new(seed)
  skipped = if rng.below(2) == 0 { 780 + rng.below(70) } else { 871 + rng.below(70) }
  chamber = "uncertainty 0.02\nrow A1 A2 A3\nskip {skipped} {skipped}\n"
  with_sheets(peak_order.replace("max-gap 10", "max-gap 1"), chamber, () => {
    for name in ["A1", "A2"] {
      dropout = 871 + rng.below(200)
      readings = scans.file(850 - rng.below(100), 870 + rng.below(100), 1, _ => "0.1")
      write_file("run/{name}.csv", readings.replace("\n{dropout},0.1", "\n{dropout},-999"))
    }

    below = advice_in(run_command("order.txt run --next-run"))
    expect below.starts_with("\nNext run: keep the thickness.\n2 of 3 would pass")
  })
}
