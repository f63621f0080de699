// How the command ends. The other tests that run it are in scenarios/, by subject.
import server/scenarios { run_command, start_command, write_file }
import ./scenarios/setup { bad, good, marginal, refusal, with_chamber }

test "the exit code is the worst position's" with scenarios {
  (readings, code) = each((good, 0), (bad, 1), (marginal, 3))
  with_chamber("row A1 A2", () => {
    write_file("run/A1.csv", readings)
    write_file("run/A2.csv", good)
    expect run_command("order.txt run").exit_code == code
  })
}

test "bad input stops the check, with no verdicts" with scenarios {
  with_chamber("row A1 A1", () => {
    expect run_command("order.txt run") == refusal("run/run.txt:2: two positions are named A1")
    expect run_command("other.txt run") == refusal("other.txt: no such file or folder")
    write_file("order.txt", "")
    expect run_command("order.txt run") == refusal("order.txt: the order has no bands")
    expect run_command("order.txt").exit_code == 2
  })
}

test "a mistake in run.txt names the folder as it was typed" with scenarios {
  with_chamber("row A1 A1", () => {
    expect run_command("order.txt run/.") == refusal("run/./run.txt:2: two positions are named A1")
  })
}

test "a report that was lost doesn't look like a pass" with scenarios {
  with_chamber("row A1", () => {
    write_file("run/A1.csv", good)
    process = start_command("order.txt run")
    process.close_output()
    expect process.wait_for_exit(1m) == 2
  })
}
