// Takes each position from its spectrum's file to its entry in the report.
import cores
import io
import ./assessment
import ./job { Job }
import ./reader { Damage }
import ./report { Entry }
import ./run { spectrum_name }
import ./run_folder { RunFolder, read_spectrum }
import ./skip
import ./verdict

pub fn check_positions(folder: RunFolder, positions: [Str], job: Job) -> List<Entry> {
  claim if succeeds {
    result.size == positions.size
      and every i, name in positions { result[i].position == name.bytes }
  }

  cores.map(positions, name => check_position(folder, name, job))
}

fn check_position(folder: RunFolder, name: Str, job: Job) -> Entry {
  claim if succeeds { result.position == name.bytes }

  // The only spectrum that's read is the one in this position's file.
  claim never uses files except [RunFolder.open, read_spectrum]
  claim before RunFolder.open(_, wanted) { wanted == spectrum_name(name) }
  claim before read_spectrum(opened, _) { opened.name == folder.name_of(spectrum_name(name)) }
  claim before read_spectrum(_, mark) { mark == job.decimal_mark }

  // The verdict is the one that its readings call for, less the skipped ones. With no readings,
  // it's a RETEST.
  claim if succeeds {
    every read_spectrum(_, _) returned measured {
      left = skip.leave_out(measured, job.skips).kept
      result.verdict == verdict.deserved(left, job.wanted, job.uncertainty)
    }
  }

  claim if succeeds { read_spectrum returned _ or result.verdict is :remeasure }
  claim if succeeds { read_spectrum called or RunFolder.open failed _ }

  // If advice was asked for, the forecast comes from those same readings.
  claim if succeeds {
    every read_spectrum(_, _) returned measured {
      left = skip.leave_out(measured, job.skips).kept
      if job.reach is some(reach) {
        result.forecast is some(known) and known.is_for(left, job.wanted, job.uncertainty, reach)
      }
    }
  }

  claim if succeeds { read_spectrum returned _ or result.forecast is none }

  // So do the figures, the worst readings and the shifts.
  claim before assessment.assess(piece: used) {
    any read_spectrum(_, _) returned measured {
      skip.is_rest_of(used.kept, measured, job.skips) and used.whole() == measured
    }
  }

  file = folder.open(spectrum_name(name)) catch io.Error { reason: :missing, .. } {
    return report.entry(name, :missing, job.max_shift)
  }

  whole = read_spectrum(file, job.decimal_mark) catch Damage(damage) {
    return report.entry(name, :damaged(damage), job.max_shift)
  }

  found = assessment.assess(skip.leave_out(whole, job.skips), job)
  report.entry(name, :measured(found), job.max_shift)
}
