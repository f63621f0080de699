// Fetches a spectrum's text from its open file, for a Reader. This is part of run_folder because
// package.stet lets no other module but main use files.
part of run_folder

// Small enough to still be in the processor's nearest cache when it's parsed.
const chunk_size = 32 * 1024

fn read_in_chunks(file: io.File, size: Size, mark: DecimalMark) -> Spectrum {
  claim never uses files except [files.read]
  claim every contents: List<u8> {
    if io.holds(file.name, contents) and contents.size == size {
      (if succeeds { is_spectrum_of(result, with_points(contents, mark)) })
        and if fails Damage(_) { not is_sound(with_points(contents, mark)) }
    }
  }

  var readings = Reader(size), buffer = List.filled(min(size, chunk_size), u8(0)), at = 0
  loop {
    invariant readings.taken.size == at <= size
    invariant every contents: List<u8> {
      if io.holds(file.name, contents) { readings.taken.is_prefix_of(with_points(contents, mark)) }
    }

    wanted = min(buffer.size, size - at)
    count = file.read_at(at, edit buffer[..wanted])
    reader.use_points(edit buffer[..count], mark)
    is_last = count < wanted or at + count == size
    spec seen = readings.taken + buffer[..count]
    prove every contents: List<u8> {
      if io.holds(file.name, contents) {
        text = with_points(contents, mark)
        seen.is_prefix_of(text) and if is_last and contents.size == size { seen == text }
      }
    }

    used = readings.add(buffer[..count], is_last) catch damage {
      prove every contents: List<u8> {
        if io.holds(file.name, contents) and contents.size == size {
          not is_sound(with_points(contents, mark))
        }
      } by {
        tables.damage_stays(readings.taken, with_points(contents, mark))
      }

      fail damage
    }

    if is_last { return readings.finish() }
    if used == 0 { buffer.grow_by(buffer.size, 0) }  // The line is longer than the buffer.
    at += used
  }
}

pub fn read_spectrum(file: io.File, mark: DecimalMark) -> Spectrum {
  // If the file stays as it is, the spectrum has exactly its readings, or it's really damaged.
  claim never uses files except [files.read]
  claim every contents: List<u8> {
    if io.holds(file.name, contents)
        and (every io.File.stat(_) returned stat { stat.size == contents.size }) {
      (if succeeds { is_spectrum_of(result, with_points(contents, mark)) })
        and if fails Damage(_) { not is_sound(with_points(contents, mark)) }
    }
  }

  before = file.stat()
  if before.kind is :file and before.size > 0 {
    {
      piece = read_in_chunks(file, before.size, mark)
      if file.stat() == before { return piece }
    } catch Damage(damage) {
      if file.stat() == before { fail damage }
    }
  }

  // This copes with a file that's being rewritten, or that doesn't know its size.
  var text = file.read_all()
  reader.use_points(edit text, mark)
  reader.parse(text)
}
