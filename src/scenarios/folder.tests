// Files in the run's folder that are stray or can't be opened, and a folder that's replaced.
import file_details
import io
import sim
import system
import server/scenarios { CommandResult, main_host, run_command, write_file }
import ../main
import ./setup { bad, good, order_text, refusal, with_chamber }

test "a spectrum that belongs to no position is pointed out" with scenarios {
  with_chamber("row A1", () => {
    write_file("run/A1.csv", good)
    write_file("run/A2.csv", bad)
    result = run_command("order.txt run")
    expect result.exit_code == 0
    expect result.stderr == "coatcheck: warning: A2.csv isn't the file of any position in run.txt\n"
  })
}

test "the warning comes even if a spectrum can't be opened" with scenarios {
  with_chamber("row A1 A2", () => {
    write_file("run/A2.csv/inner", good)
    write_file("run/A1.CSV", good)
    expect run_command("order.txt run").stderr == """
      coatcheck: warning: A1.CSV isn't the file of any position in run.txt
      coatcheck: run/A2.csv: it's a folder

      """
  })
}

test "a spectrum that can't be opened isn't taken for a missing one" with scenarios {
  with_chamber("row A1", () => {
    write_file("run/A1.csv/inner", good)
    expect run_command("order.txt run") == refusal("run/A1.csv: it's a folder")
  })
}

// Each file of one run gives another report than the same file of the other.
fn write_two_runs(uses_links: Bool) {
  write_file("order.txt", order_text)
  runs = [("old", "uncertainty 0.02", "good", "bad"), ("new", "uncertainty 0.03", "bad", "good")]
  for (folder, uncertainty, first, second) in runs {
    write_file("{folder}/good", good)
    write_file("{folder}/bad", bad)
    write_file("{folder}/sheet", "{uncertainty}\nrow A1 A2\n")
    main_host().run_function(() => {
      for (name, target) in [("run.txt", "sheet"), ("A1.csv", first), ("A2.csv", second)] {
        at = system.any_path("{folder}/{name}")
        if uses_links {
          file_details.make_symlink(system.any_path(target), at)
        } else {
          io.copy_file("./{folder}/{target}", at)
        }
      }
    })
  }
}

type Replacement = repoint | rename | move_away | remove

fn replace_run(how: Replacement) {
  if how is :repoint {
    io.remove("latest")
    file_details.make_symlink("new", "latest")
    return
  }

  io.rename("old", "aside")
  if how is not :move_away { io.rename("new", "old") }
  if how is :remove { io.remove_tree("aside") }
}

test "whenever and however a run is replaced, the report is one run's or there's none"
    with scenarios {
  (how, uses_links, operation) = (each(Replacement.all), each(false, true), each(1..=60))
  scenarios.run(main.main, autostart: false, () => {
    write_two_runs(uses_links)
    main_host().run_function(() => file_details.make_symlink("old", "latest"))
    reports = [run_command("order.txt old"), run_command("order.txt new")]
    expect reports.all(found => found.exit_code == 1)

    (result, replaced) = sim.pause_at_file_operation(
      operation,
      1m,
      () => run_command("order.txt latest"),
      _ => main_host().run_function(() => replace_run(how)),
    )

    if operation == 60 { expect replaced is none }  // So no operation was left out.
    expect reports.has(result)
      or (replaced is not none and result is CommandResult { exit_code: 2, stdout: "", .. })
  })
}
