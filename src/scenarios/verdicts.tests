// The map, the tally and each position's figures.
import random
import server/scenarios { CommandResult, run_command, write_file }
import ../model
import ../units
import ../verdict { Verdict }
import ./setup { bad, good, marginal, with_chamber, with_sheets }

test "each position is mapped with its own verdict" with scenarios {
  with_chamber("row . A2\nrow B1 B2 B3\nrow C1 . C3", () => {
    write_file("run/A2.csv", good)
    write_file("run/B1.csv", bad)
    write_file("run/B2.csv", marginal)
    write_file("run/B3.csv", good)
    write_file("run/C1.csv", "400,0.2\n410,NaN\n420,0.3\n")
    result = run_command("order.txt run")
    expect result.exit_code == 1
    expect result.stdout.starts_with("""
      .          A2 pass
      B1 FAIL    B2 RETEST  B3 pass
      C1 RETEST  .          C3 RETEST

      2 passing, 1 failing, 3 to measure again
      """)
  })
}

// The words of the map, the tally and the exit code come from the model, and not from the report.
test "a chamber of any shape is mapped as the plain model judges it" (seed: u64) with scenarios {
  var rng = random.new(seed)
  case = model.any_case(edit rng, 50)
  with_chamber("", () => {
    var sheet_text = "uncertainty {units.percent(case.uncertainty)}\n"
    var map = List<Text>(), verdicts = List<Verdict>()
    for row in 0..=rng.below(3) {
      var places = List<Text>(), cells = List<Text>()
      for column in 0..=rng.below(4) {
        if not verdicts.is_empty() and rng.below(3) == 0 {
          places.push(".")
          cells.push(".")
          continue
        }

        name = "R{row}C{column}"
        points = model.points_of(model.any_case(edit rng, 50).spectrum)
        is_missing = rng.below(8) == 0
        if not is_missing { write_file("run/{name}.csv", model.file_text(points)) }
        found = if is_missing {
          Verdict.remeasure
        } else {
          model.plain_verdict(points, case.order, case.uncertainty)
        }

        verdicts.push(found)
        places.push(name)
        cells.push("{name} {model.word_for(found)}")
      }

      sheet_text.add("row {places.join(" ")}\n")
      map.push(cells.join(" "))
    }

    write_file("order.txt", model.order_text(case.order))
    write_file("run/run.txt", sheet_text)
    result = run_command("order.txt run --max-shift 1")
    lines = result.stdout.lines().map(line => line.words().list().join(" "))
    expect lines[..map.size] == map

    passing = verdicts.count(found => found is :passing)
    failing = verdicts.count(found => found is :failing)
    others = verdicts.size - passing - failing
    expect lines[map.size + 1] == "{passing} passing, {failing} failing, {others} to measure again"
    expect result.exit_code == if failing > 0 { 1 } else if others > 0 { 3 } else { 0 }
  })
}

test "--all adds the figures of the pieces that pass" with scenarios {
  with_chamber("row A1", () => {
    write_file("run/A1.csv", good)
    summary = "A1 pass\n\n1 passing, 0 failing, 0 to measure again\n"
    expect run_command("order.txt run") == CommandResult { stdout: summary }
    expect run_command("order.txt run --all").stdout.starts_with("{summary}\nA1 pass\n  band ")
  })
}

test "a dip passes right on its limit, and fails only beyond the uncertainty" with scenarios {
  wanted = "max-gap 10\nband mirror 1050 1070\naverage >= 99.2\ndip >= 99\n"
  with_sheets(wanted, "uncertainty 0.02\nrow M1 M2 M3\n", () => {
    write_file("run/M1.csv", "nm,%R\n1050,99.5\n1060,99.02\n1070,99.5\n")
    write_file("run/M2.csv", "nm,%R\n1050,99.5\n1060,98.98\n1070,99.5\n")
    write_file("run/M3.csv", "nm,%R\n1050,99.5\n1060,98.979999\n1070,99.5\n")
    expect run_command("order.txt run --all --max-shift 0") == CommandResult {
      exit_code: 1,
      stdout: """
        M1 pass  M2 RETEST  M3 FAIL

        1 passing, 1 failing, 1 to measure again
        A shift of up to 0 nm explains 0 of 1 failure.

        M1 pass
          band    limit            measured  worst case  verdict  worst reading
          mirror  average >= 99.2  99.26     99.24       pass     99.02 at 1060 nm
          mirror  dip >= 99        99.02     99          pass     99.02 at 1060 nm

        M2 RETEST
          band    limit            measured  worst case  verdict  worst reading
          mirror  average >= 99.2  99.24     99.22       pass     98.98 at 1060 nm
          mirror  dip >= 99        98.98     98.96       RETEST   98.98 at 1060 nm

        M3 FAIL
          band    limit            measured   worst case  verdict  worst reading
          mirror  average >= 99.2  99.239999  99.219999   pass     98.979999 at 1060 nm
          mirror  dip >= 99        98.979999  98.959999   FAIL     98.979999 at 1060 nm
          No shift of up to 0 nm explains it.

        """,
    }
  })
}

test "crowded readings get no extra weight, and an edge between two can hold back a pass"
    with scenarios {
  wanted = "max-gap 10\nband blue 400 420\naverage <= 0.3\npeak <= 1\n"
  with_sheets(wanted, "uncertainty 0.02\nrow A1 A2\n", () => {
    write_file("run/A1.csv", "nm,%R\n400,0.1\n401,0.1\n402,0.1\n403,0.1\n410,0.1\n420,0.9\n")
    write_file("run/A2.csv", "nm,%R\n400,0.1\n410,0.1\n419,0.1\n421,2.1\n")
    expect run_command("order.txt run --all") == CommandResult {
      exit_code: 3,
      stdout: """
        A1 RETEST  A2 RETEST

        0 passing, 0 failing, 2 to measure again

        A1 RETEST
          band  limit           measured  worst case  verdict  worst reading
          blue  average <= 0.3  0.3       0.32        RETEST   0.9 at 420 nm
          blue  peak <= 1       0.9       0.92        pass     0.9 at 420 nm

        A2 RETEST
          band  limit           measured  worst case  verdict  worst reading
          blue  average <= 0.3  0.125     0.145       pass     0.1 at 400 nm
          blue  peak <= 1       0.1       1.12        RETEST   0.1 at 400 nm

        """,
    }
  })
}

test "part of a band can fail a piece, unless one of its readings is impossible" with scenarios {
  wanted = "max-gap 10\nband blue 400 420\npeak <= 0.5\n"
  with_sheets(wanted, "uncertainty 0.02\nrow A1 A2\nrow B1 B2\n", () => {
    write_file("run/A1.csv", "nm,%R\n400,9\n410,-999\n420,0.1\n")
    write_file("run/A2.csv", "nm,%R\n405,9\n410,0.1\n420,0.1\n")
    write_file("run/B1.csv", "nm,%R\n400,0.1\n409,0.1\n420,0.1\n")
    write_file("run/B2.csv", "nm,%R\n420,0.1\n410,0.1\n415,0.1\n400,0.1\n")
    expect run_command("order.txt run --max-shift 0") == CommandResult {
      exit_code: 1,
      stdout: """
        A1 RETEST  A2 FAIL
        B1 RETEST  B2 RETEST

        0 passing, 1 failing, 3 to measure again
        A shift of up to 0 nm explains 0 of 1 failure.

        A1 RETEST
          band  limit        measured  worst case  verdict  worst reading
          blue  peak <= 0.5  9         -           RETEST   9 at 400 nm
          Band blue (400 to 420 nm) wasn't fully measured: a reading of -999% is impossible.

        A2 FAIL
          band  limit        measured  worst case  verdict  worst reading
          blue  peak <= 0.5  9         -           FAIL     9 at 405 nm
          Band blue (400 to 420 nm) wasn't fully measured: the readings start at 405 nm.
          No shift of up to 0 nm explains it.

        B1 RETEST
          band  limit        measured  worst case  verdict  worst reading
          blue  peak <= 0.5  0.1       -           RETEST   0.1 at 400 nm
          Band blue (400 to 420 nm) wasn't fully measured: a gap of 11 nm is wider than the order allows.

        B2 RETEST
          B2.csv, line 4: the wavelength is repeated or out of order.

        """,
    }
  })
}
