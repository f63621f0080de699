// The command line, and the steps of a check from the order to the exit code.
import cli
import io
import system
import tasks
import ./correction { Reach }
import ./job { Job }
import ./order { Order }
import ./output
import ./positions { check_positions }
import ./report { Entry }
import ./run { Run }
import ./run_folder { RunFolder, read_spectrum }
import ./sheet { Mistake }
import ./skip { Skips }
import ./units { Nanometers, Tenths, Wavelength }
import ./verdict { Verdict }

// Checks a coating run's spectra against an order's limits, and maps the chamber.
// Exits with 0 if every position passes, 1 if any fails, and otherwise 3 if any needs another
// measurement. Exits with 2 if the check couldn't be done.
data Options {
  order: cli.File,                 // the customer's bands and limits
  run: cli.File,                   // a folder with run.txt, and POSITION.csv for each position
  all: Bool,                       // also give the figures of the positions that pass
  max_shift: MaxShift = 50,        // how many nanometers each way to look for a shift
  next_run: Bool,                  // also say how much thicker or thinner to coat the next run
  max_correction: MaxCorrection?,  // how many percent each way to look for that, if not 10
} where next_run or max_correction is none, "--max-correction needs --next-run"

type MaxShift = Nanometers where 0 <= it <= 1_000_000
type MaxCorrection = Tenths where 0.1 <= it <= 50

const default_max_correction: MaxCorrection = 10

Options is cli.Cli {
  order as "ORDER",
  run as "RUN",
  max_shift as "--max-shift NM",
  max_correction as "--max-correction PERCENT"
}

table exit_code(verdict: Verdict) -> u8 {
  :passing   => 0
  :failing   => 1
  :remeasure => 3
}

const trouble_code = 2

type BadSheet { message: Text }

fn bad_sheet(file: Str, mistake: Mistake) -> BadSheet {
  place = if mistake.line_number is some(number) { "{file}:{number}" } else { "{file}" }
  BadSheet { message: "{place}: {mistake.message}" }
}

fn read_order(file: cli.File) -> Order {
  text = io.read_text(file.path())
  order.parse(text) catch mistake { fail bad_sheet(file.text(), mistake) }
}

fn read_run(folder: RunFolder) -> Run {
  text = folder.read_sheet()
  run.parse(text) catch mistake { fail bad_sheet(folder.sheet_name(), mistake) }
}

// Otherwise a piece that was left off the sheet would go unjudged, and nobody would be told. This
// runs beside the check of the positions, and finishes even if that fails.
fn warn_of_unplaced_spectra(folder: RunFolder, names: [Str]) {
  tasks.uncanceled(forever, () => {
    _ = tasks.sleep(0s)  // The other cores start first, so that they needn't wait for the listing.
    for file in run.unplaced_spectra(folder.list_names(), names) {
      Log.line("coatcheck: warning: {file} isn't the file of any position in run.txt")
    }
  })
}

fn worst_of(entries: [Entry]) -> Verdict {
  claim (result is :passing) == every found in entries { found.verdict is :passing }
  claim (result is :failing) == any found in entries { found.verdict is :failing }

  var overall = Verdict.passing
  for found in entries { overall = verdict.worse(overall, found.verdict) }
  overall
}

fn check(options: Options) -> Verdict {
  // Each position is judged by the order, the uncertainty, decimal mark and skips that were read.
  claim before positions.check_position(job: used) {
    (any read_order(_) returned asked { identical(asked, used.wanted) })
      and any read_run(_) returned given {
        given.uncertainty == used.uncertainty
          and given.decimal_mark == used.decimal_mark
          and used.skips.is_for(given.skips)
      }
  }

  // The run's folder is opened once, and its files are only reached through that.
  claim RunFolder.new.calls.size <= 1
  claim never uses files except [
    read_order,
    RunFolder.new,
    RunFolder.read_sheet,
    RunFolder.list_names,
    RunFolder.open,
    RunFolder.fail_if_replaced,
    read_spectrum,
  ]

  // Entries come from nowhere else, and the run's verdict is the worst of theirs.
  claim never uses report.entry except [positions.check_position]
  claim if succeeds {
    any check_positions(_, _, _) returned judged { result == worst_of(judged) }
  }

  wanted = read_order(options.order)
  folder = RunFolder(options.run)
  chamber = read_run(folder)
  max_shift = Wavelength(options.max_shift.units)
  max_correction = options.max_correction else default_max_correction
  job = Job {
    wanted,
    uncertainty: chamber.uncertainty,
    decimal_mark: chamber.decimal_mark,
    skips: Skips(chamber.skips),
    max_shift,
    lists_passes: options.all,
    reach: if options.next_run { Reach(max_correction.units) } else { none },
  }

  names = chamber.positions()
  (entries, _) = tasks.all(
    () => check_positions(folder, names, job),
    () => warn_of_unplaced_spectra(folder, names),
  )

  folder.fail_if_replaced()
  next_run = job.reach.map(reach => report.next_run(names, entries, job.wanted, reach)) else ""
  output.print_report(report.overview(chamber, entries, max_shift), entries, next_run)
  worst_of(entries)
}

fn main() -> u8 {
  options = cli.read<Options>("coatcheck") catch e { return cli.report(e) }
  overall = check(options) catch e {
    message = match e {
      BadSheet(bad) => bad.message
      io.Error(reason) => reason.unquoted()
    }

    return io.report(trouble_code, "coatcheck: {system.unquoted_line(message)}")
  }

  exit_code(overall)
}
