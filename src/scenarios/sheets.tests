// Comments and names in the order and run.txt.
import server/scenarios { CommandResult, run_command, write_file }
import ./setup { good, order_text, peak_order, refusal, with_chamber, with_sheets }

test "a comment that ends with a lone CR doesn't hide the next line" with scenarios {
  (file, text, code) = each(
    ("order.txt", "{order_text}# added later\rdip >= 5\n", 1),
    ("run/run.txt", "uncertainty 0.02\nrow A1 # by the door\rrow B1\n", 3),
    ("run/A1.csv", "400,0.2\n# lamp change\r405,9\n410,0.1\n420,0.3\n", 3),
  )
  with_chamber("row A1", () => {
    write_file("run/A1.csv", good)
    write_file(file, text)
    expect run_command("order.txt run").exit_code == code
  })
}

test "a comment that holds another kind of line break stops the check" with scenarios {
  (file, text, line) = each(
    ("order.txt", "max-gap 10\nband b 850 870\naverage <= 10 # typical\u{2028}peak <= 0.5\n", 3),
    ("run/run.txt", "uncertainty 0.02\nrow A1 # by the door\u{b}row A2\n", 2),
  )
  with_sheets(peak_order, "uncertainty 0.02\nrow A1\n", () => {
    write_file("run/A1.csv", "850,9\n860,9\n870,9\n")
    write_file(file, text)
    expect run_command("order.txt run")
      == refusal("{file}:{line}: a comment can't hold a line break other than CR or LF")
  })
}

test "a comment may hold other characters, and a form feed may be outside one" with scenarios {
  wanted = "# Kunde: Müller … 0.85 µm\nmax-gap 10\nband b 850 870\n"
    + "average <= 10 # typical\rpeak <= 0.5\n\u{c}\n"
  with_sheets(wanted, "uncertainty 0.02\nrow A1\n", () => {
    write_file("run/A1.csv", "850,9\n860,9\n870,9\n")
    expect run_command("order.txt run --max-shift 0") == CommandResult {
      exit_code: 1,
      stdout: """
        A1 FAIL

        0 passing, 1 failing, 0 to measure again
        A shift of up to 0 nm explains 0 of 1 failure.

        A1 FAIL
          band  limit          measured  worst case  verdict  worst reading
          b     average <= 10  9         9.02        pass     9 at 850 nm
          b     peak <= 0.5    9         9.02        FAIL     9 at 850 nm
          No shift of up to 0 nm explains it.

        """,
    }
  })
}

test "a name with # in it is refused, and not taken for a comment" with scenarios {
  (row, word) = each(("row A1 #2 #3", "#2"), ("row A1#2 B1", "A1#2"), ("row#2 B1", "row#2"))
  with_chamber("{row}\nrow C1", () => {
    for name in ["A1", "B1", "C1"] { write_file("run/{name}.csv", good) }
    expect run_command("order.txt run")
      == refusal("run/run.txt:2: {word} isn't a name made of letters, digits, - and _")
  })
}

test "two names can't differ only in case" with scenarios {
  wanted = "max-gap 10\nband blue 400 420\npeak <= 0.5\n"
  with_sheets(wanted, "uncertainty 0.02\nrow A1\nrow a1\n", () => {
    write_file("run/A1.csv", "400,0.2\n410,0.1\n420,0.3\n")
    expect run_command("order.txt run") == refusal("run/run.txt:3: two positions are named a1")
  })
}
