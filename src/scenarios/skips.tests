// What the `skip` lines in run.txt leave out, and what the report says of them.
import random
import server/scenarios { CommandResult, run_command, write_file }
import ../model
import ../order { Order }
import ../scans
import ../units
import ./setup { peak_order, refusal, with_sheets }

const nir_order = "max-gap 10\nband nir 850 870\naverage <= 0.3\npeak <= 0.5\nripple <= 0.3\n"

test "skipped readings don't count, and those just outside the stretch do" with scenarios {
  with_sheets(nir_order, "uncertainty 0.02\nskip 859 861\nrow A1 A2\n", () => {
    write_file(
      "run/A1.csv",
      "nm,%R\n850,0.1\n858,0.1\n859,0.9\n860,150\n861,-3\n862,0.2\n870,0.2\n",
    )
    write_file(
      "run/A2.csv",
      "nm,%R\n850,0.1\n858.999,0.1\n859,2\n861,2\n861.001,0.6\n862,0.1\n870,0.1\n",
    )
    expect run_command("order.txt run --all --max-shift 0") == CommandResult {
      exit_code: 1,
      stdout: """
        A1 pass  A2 FAIL

        1 passing, 1 failing, 0 to measure again
        Readings from 859 to 861 nm were skipped.
        A shift of up to 0 nm explains 0 of 1 failure.

        A1 pass
          band  limit           measured  worst case  verdict  worst reading
          nir   average <= 0.3  0.15      0.17        pass     0.2 at 862 nm
          nir   peak <= 0.5     0.2       0.22        pass     0.2 at 862 nm
          nir   ripple <= 0.3   0.1       0.14        pass     0.2 at 862 nm, 0.1 at 850 nm

        A2 FAIL
          band  limit           measured  worst case  verdict  worst reading
          nir   average <= 0.3  0.137513  0.157513    pass     0.6 at 861.001 nm
          nir   peak <= 0.5     0.6       0.62        FAIL     0.6 at 861.001 nm
          nir   ripple <= 0.3   0.5       0.54        FAIL     0.6 at 861.001 nm, 0.1 at 850 nm
          No shift of up to 0 nm explains it.

        """,
    }
  })
}

test "each skip line is printed, in the sheet's order" with scenarios {
  chamber = """
    skip 865 865.000 # the grating
    uncertainty 0.02
    row A1
    skip 856 858.50
    skip 855 857
    skip 319 321

    """
  with_sheets(nir_order, chamber, () => {
    write_file(
      "run/A1.csv",
      "nm,%R\n870,0.1\n866,0.1\n865,4\n864,0.1\n860,0.2\n858.5,3\n856.5,3\n855,3\n854,0.2\n850,0.2\n",
    )
    expect run_command("order.txt run --all") == CommandResult {
      stdout: """
        A1 pass

        1 passing, 0 failing, 0 to measure again
        Readings from 865 to 865 nm were skipped.
        Readings from 856 to 858.5 nm were skipped.
        Readings from 855 to 857 nm were skipped.
        Readings from 319 to 321 nm were skipped.

        A1 pass
          band  limit           measured  worst case  verdict  worst reading
          nir   average <= 0.3  0.16      0.18        pass     0.2 at 850 nm
          nir   peak <= 0.5     0.2       0.22        pass     0.2 at 850 nm
          nir   ripple <= 0.3   0.1       0.14        pass     0.2 at 850 nm, 0.1 at 864 nm

        """,
    }
  })
}

test "shifts and corrections leave out the same readings" with scenarios {
  wanted = "max-gap 4\nband nir 850 870\npeak <= 0.34\n"
  with_sheets(wanted, "uncertainty 0.02\nskip 860 860\nrow A1\n", () => {
    readings = scans.file(830, 890, 2, nm => {
      units.percent(if nm == 860 { 5_000_000 } else { 100_000 + 20_000 * (nm - 864).abs() })
    })

    write_file("run/A1.csv", readings)
    expect run_command("order.txt run --max-shift 10 --next-run --max-correction 1")
      == CommandResult {
        exit_code: 1,
        stdout: """
          A1 FAIL

          0 passing, 1 failing, 0 to measure again
          Readings from 860 to 860 nm were skipped.
          One shift explains every failure: each would pass if moved 3 to 5 nm toward shorter wavelengths.

          A1 FAIL
            band  limit         measured  worst case  verdict  worst reading
            nir   peak <= 0.34  0.38      0.4         FAIL     0.38 at 850 nm
            A shift explains it: it would pass if moved 3 to 5 nm toward shorter wavelengths.

          Next run: make every layer 0.4% thinner.
          1 of 1 would pass with -0.5% to -0.4%. That gains 1 and loses 0.
            position  now   next  passes with
            A1        FAIL  pass  -0.5% to -0.4%

          """,
      }
  })
}

test "the curve runs straight across a stretch that holds a band's edge" with scenarios {
  wanted = "max-gap 10\nband nir 860 870\naverage <= 0.3\npeak <= 0.5\n"
  with_sheets(wanted, "uncertainty 0.02\ndecimal comma\nskip 859.5 860.5\nrow A1\n", () => {
    write_file("run/A1.csv", "nm;%R\n858;0,4\n859,5;7,5\n860,5;7,5\n862;0,2\n870;0,2\n")
    expect run_command("order.txt run --all") == CommandResult {
      stdout: """
        A1 pass

        1 passing, 0 failing, 0 to measure again
        Readings from 859.5 to 860.5 nm were skipped.

        A1 pass
          band  limit           measured  worst case  verdict  worst reading
          nir   average <= 0.3  0.21      0.23        pass     0.2 at 862 nm
          nir   peak <= 0.5     0.2       0.32        pass     0.2 at 862 nm

        """,
    }
  })
}

test "damage and rounding still count inside a stretch" with scenarios {
  with_sheets(nir_order, "uncertainty 0.02\nskip 859 861\nrow A1 A2\n", () => {
    write_file("run/A1.csv", "nm,%R\n850,0.1\n858,0.1\n860,NaN\n862,0.1\n870,0.1\n")
    write_file("run/A2.csv", "nm,%R\n850,0.1\n858,0.1\n860,0.90000001\n862,0.1\n870,0.1\n")
    expect run_command("order.txt run --all") == CommandResult {
      exit_code: 3,
      stdout: """
        A1 RETEST  A2 pass

        1 passing, 0 failing, 1 to measure again
        Readings from 859 to 861 nm were skipped.

        A1 RETEST
          A1.csv, line 4: the reflectance isn't a number from -1000 to 1000.

        A2 pass
          band  limit           measured  worst case  verdict  worst reading
          nir   average <= 0.3  0.1       0.120001    pass     0.1 at 850 nm
          nir   peak <= 0.5     0.1       0.120001    pass     0.1 at 850 nm
          nir   ripple <= 0.3   0         0.040002    pass     0.1 at 850 nm, 0.1 at 850 nm

        """,
    }
  })
}

test "a skip goes by the rounded wavelength" with scenarios {
  (written, exit_code) = each(("858.9994", 1), ("858.9996", 0), ("861.0004", 0), ("861.0005", 1))
  with_sheets(nir_order, "uncertainty 0.02\nrow A1\nskip 859 861\n", () => {
    write_file("run/A1.csv", "850,0.1\n858,0.1\n{written},5\n862,0.1\n870,0.1\n")
    expect run_command("order.txt run").exit_code == exit_code
  })
}

test "a bad skip line stops the check" with scenarios {
  (line, message) = each(
    ("skip 861 859", "a skip can't end below where it starts"),
    ("skip 860", "expected skip FROM TO"),
    ("skip 859 860.0005", "860.0005 isn't a number from 0 to 1000000, with at most 3 decimals"),
  )
  with_sheets(nir_order, "uncertainty 0.02\nrow A1\n{line}\n", () => {
    write_file("run/A1.csv", "nm,%R\n850,0.1\n860,0.1\n870,0.1\n")
    expect run_command("order.txt run") == refusal("run/run.txt:3: {message}")
  })
}

test "a skip doesn't excuse a band from being fully measured" with scenarios {
  (stretch, reason) = each(
    ("855 860.001", "a gap of 10.001 nm is wider than the order allows"),
    ("840 850", "the readings start at 854.999 nm"),
    ("870 870", "the readings stop at 865 nm"),
    ("0 1000000", "it has no readings"),
  )
  with_sheets(nir_order, "uncertainty 0.02\nrow A1\nskip {stretch}\n", () => {
    write_file("run/A1.csv", "850,0.1\n854.999,0.1\n860,0.1\n865,0.1\n870,0.1\n")
    result = run_command("order.txt run")
    expect result.exit_code == 3
    expect result.stdout.ends_with("wasn't fully measured: {reason}. A skip caused that.\n")
  })
}

test "a band's line says if a skip is all that left it unmeasured" with scenarios {
  wanted = "max-gap 2\nband b 850 870\npeak <= 0.5\nband line 859.5 860.5\npeak <= 0.5\n"
  with_sheets(wanted, "uncertainty 0.02\nrow A1 A2\nskip 859 861\n", () => {
    write_file("run/A1.csv", scans.file(850, 870, 1, _ => "0.1").replace("860,0.1", "860,150"))
    write_file("run/A2.csv", scans.file(850, 866, 1, _ => "0.1"))
    expect run_command("order.txt run") == CommandResult {
      exit_code: 3,
      stdout: """
        A1 RETEST  A2 RETEST

        0 passing, 0 failing, 2 to measure again
        Readings from 859 to 861 nm were skipped.

        A1 RETEST
          band  limit        measured  worst case  verdict  worst reading
          b     peak <= 0.5  0.1       -           RETEST   0.1 at 850 nm
          line  peak <= 0.5  -         -           RETEST   -
          Band b (850 to 870 nm) wasn't fully measured: a gap of 4 nm is wider than the order allows. A skip caused that.
          Band line (859.5 to 860.5 nm) wasn't fully measured: it has no readings. A skip caused that.

        A2 RETEST
          band  limit        measured  worst case  verdict  worst reading
          b     peak <= 0.5  0.1       -           RETEST   0.1 at 850 nm
          line  peak <= 0.5  -         -           RETEST   -
          Band b (850 to 870 nm) wasn't fully measured: the readings stop at 866 nm.
          Band line (859.5 to 860.5 nm) wasn't fully measured: it has no readings. A skip caused that.

        """,
    }
  })
}

test "a skipped value makes no difference to whether the skip is blamed" with scenarios {
  value = each("0.1", "150", "-999")
  (last, ending) = each(
    ("865,0.1\n870,0.1\n", "a gap of 15 nm is wider than the order allows. A skip caused that."),
    ("865,0.1\n876,0.1\n", "a gap of 15 nm is wider than the order allows."),
    ("865,0.1\n", "the readings stop at 865 nm."),
    ("865,0.1\n870,0.1", "the readings stop at 865 nm."),
    ("865,150\n870,0.1\n", "a reading of 150% is impossible."),
  )
  with_sheets(peak_order, "uncertainty 0.02\nrow A1\nskip 860 860\n", () => {
    write_file("run/A1.csv", "850,0.1\n860,{value}\n{last}")
    expect run_command("order.txt run").stdout.contains("wasn't fully measured: {ending}\n")
  })
}

test "a skip isn't blamed for a band that also needs an unended last line" with scenarios {
  with_sheets(peak_order, "uncertainty 0.02\nskip 850 850\nrow A1 A2\n", () => {
    write_file("run/A1.csv", "nm,%R\n850,9\n855,0.1\n860,0.1\n870,0.1\n")
    write_file("run/A2.csv", "nm,%R\n850,9\n855,0.1\n860,0.1\n870,0.1")
    expect run_command("order.txt run") == CommandResult {
      exit_code: 3,
      stdout: """
        A1 RETEST  A2 RETEST

        0 passing, 0 failing, 2 to measure again
        Readings from 850 to 850 nm were skipped.

        A1 RETEST
          band  limit        measured  worst case  verdict  worst reading
          b     peak <= 0.5  0.1       -           RETEST   0.1 at 855 nm
          Band b (850 to 870 nm) wasn't fully measured: the readings start at 855 nm. A skip caused that.

        A2 RETEST
          band  limit        measured  worst case  verdict  worst reading
          b     peak <= 0.5  0.1       -           RETEST   0.1 at 855 nm
          Band b (850 to 870 nm) wasn't fully measured: the readings start at 855 nm.
          The last line of A2.csv was left out: it has no line ending, so it may be cut.

        """,
    }
  })
}

// Adds the sentence to the line of each band that lacks readings, but was scanned from edge to
// edge.
fn blaming_skips(plain: Str, pieces: [List<model.Point>], wanted: Order) -> Text {
  var text = "", position = -1
  for line in plain.lines() {
    if line.starts_with("P{position + 1} ") and line.words().count() == 2 { position += 1 }
    is_blamed = not line.ends_with("is impossible.") and wanted.bands.any(band => {
      line.starts_with("  Band {band.name} ")
        and model.spans(pieces[position], band, wanted.max_gap)
    })

    text.add(if is_blamed { "{line} A skip caused that.\n" } else { "{line}\n" })
  }

  text
}

test "a run with skips gets the report of that run without those readings, and says why" (seed: u64)
    with scenarios {
  var rng = random.new(seed)
  case = model.any_case(edit rng, 50)
  stretches = model.any_stretches(edit rng, 50)
  pieces = List.filled_by(3, _ => model.points_of(model.any_case(edit rng, 50).spectrum))
  command = "order.txt run --all --max-shift 1 --next-run"
  chamber = "uncertainty {units.percent(case.uncertainty)}\nrow P0 P1 P2\n"
  with_sheets(model.order_text(case.order), chamber, () => {
    for i, points in pieces {
      write_file("run/P{i}.csv", model.file_text(model.unskipped(points, stretches)))
    }

    plain = run_command(command)

    var skips = "", notes = ""
    for stretch in stretches {
      (from, to) = (units.nm(stretch.from), units.nm(stretch.to))
      skips.add("skip {from} {to}\n")
      notes.add("Readings from {from} to {to} nm were skipped.\n")
    }

    write_file("run/run.txt", chamber + skips)
    for i, points in pieces { write_file("run/P{i}.csv", model.file_text(points)) }
    stdout = blaming_skips(plain.stdout, pieces, case.order)
      .replace("to measure again\n", "to measure again\n{notes}")
    expect run_command(command) == CommandResult { ..plain, stdout }
  })
}
