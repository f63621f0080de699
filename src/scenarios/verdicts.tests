// The map, the tally and each position's figures.
import random
import server/scenarios { CommandResult, run_command, write_file }
import ../model
import ../units
import ../verdict { Verdict }
import ./setup { bad, good, marginal, with_chamber }

test "each position is mapped with its own verdict" with scenarios {
  with_chamber("row . A2\nrow B1 B2 B3\nrow C1 . C3", () => {
    write_file("run/A2.csv", good)
    write_file("run/B1.csv", bad)
    write_file("run/B2.csv", marginal)
    write_file("run/B3.csv", good)
    write_file("run/C1.csv", "400,0.2\n410,NaN\n420,0.3\n")
    result = run_command("order.txt run")
    expect result.exit_code == 1
    expect result.stdout.starts_with("""
      .          A2 pass
      B1 FAIL    B2 RETEST  B3 pass
      C1 RETEST  .          C3 RETEST

      2 passing, 1 failing, 3 to measure again
      """)
  })
}

// The words of the map, the tally and the exit code come from the model, and not from the report.
test "a chamber of any shape is mapped as the plain model judges it" (seed: u64) with scenarios {
  var rng = random.new(seed)
  case = model.any_case(edit rng, 50)
  with_chamber("", () => {
    var sheet_text = "uncertainty {units.percent(case.uncertainty)}\n"
    var map = List<Text>(), verdicts = List<Verdict>()
    for row in 0..=rng.below(3) {
      var places = List<Text>(), cells = List<Text>()
      for column in 0..=rng.below(4) {
        if not verdicts.is_empty() and rng.below(3) == 0 {
          places.push(".")
          cells.push(".")
          continue
        }

        name = "R{row}C{column}"
        points = model.points_of(model.any_case(edit rng, 50).spectrum)
        is_missing = rng.below(8) == 0
        if not is_missing { write_file("run/{name}.csv", model.file_text(points)) }
        found = if is_missing {
          Verdict.remeasure
        } else {
          model.plain_verdict(points, case.order, case.uncertainty)
        }

        verdicts.push(found)
        places.push(name)
        cells.push("{name} {model.word_for(found)}")
      }

      sheet_text.add("row {places.join(" ")}\n")
      map.push(cells.join(" "))
    }

    write_file("order.txt", model.order_text(case.order))
    write_file("run/run.txt", sheet_text)
    result = run_command("order.txt run --max-shift 1")
    lines = result.stdout.lines().map(line => line.words().list().join(" "))
    expect lines[..map.size] == map

    passing = verdicts.count(found => found is :passing)
    failing = verdicts.count(found => found is :failing)
    others = verdicts.size - passing - failing
    expect lines[map.size + 1] == "{passing} passing, {failing} failing, {others} to measure again"
    expect result.exit_code == if failing > 0 { 1 } else if others > 0 { 3 } else { 0 }
  })
}

test "--all adds the figures of the pieces that pass" with scenarios {
  with_chamber("row A1", () => {
    write_file("run/A1.csv", good)
    summary = "A1 pass\n\n1 passing, 0 failing, 0 to measure again\n"
    expect run_command("order.txt run") == CommandResult { stdout: summary }
    expect run_command("order.txt run --all").stdout.starts_with("{summary}\nA1 pass\n  band ")
  })
}
