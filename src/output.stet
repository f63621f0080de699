// Writes the report to standard output.
import io
import ./report { Entry }

const bytes_per_write = 32 * 1024

// Writes a little at a time, so that the whole report is never in memory twice.
pub fn print_report(take overview: Text, entries: [Entry], next_run: Str) {
  claim if succeeds {
    io.printed()
      == (old overview).bytes + entries.flat_map(found => found.text.bytes) + next_run.bytes
  }

  var pending = overview
  for at, found in entries {
    invariant io.printed() is some(out)
      and out + pending.bytes
        == (old overview).bytes + entries[..at].flat_map(done => done.text.bytes)

    pending.add(found.text)
    if pending.size >= bytes_per_write {
      io.write_stdout(pending)
      pending.clear()
    }
  }

  pending.add(next_run)
  io.write_stdout(pending)
}
