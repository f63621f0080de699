import system { FakeDisk }
import server/scenarios { run_command, write_file }
import ./scenarios/setup { good, with_chamber }
import ./units

test "lines that cross chunks, or are longer than one, are read and counted" with scenarios {
  with_chamber("row A1 A2", () => {
    lines = List.filled_by(4001, i => "{units.nm(400_000 + 5 * i)},0.25\n").join("")
    heading = "x".repeat(3 * chunk_size)
    write_file("run/A1.csv", "{heading}\n{lines}")
    write_file("run/A2.csv", "{heading}\n{lines}420,0.25")
    result = run_command("order.txt run")
    expect result.stdout.starts_with("A1 pass  A2 RETEST\n")
    expect result.stdout.contains("A2.csv, line 4003: the wavelength is repeated")
  })
}

fn disk_with(readings: Str) -> FakeDisk {
  var disk = FakeDisk.new()
  disk.files["A1.csv"] = copy readings.bytes
  disk
}

test "a file that changed as it was read is read again"
    with Fs, Disk, FileInfo, FileControl = disk_with(good) {
  file = io.open("A1.csv")
  earlier_size = each(14, 18)  // One ends after a line, and the other in the middle of one.
  Disk.stat_file.answer_next(:ok(system.Stat { ..file.stat(), size: earlier_size }))
  expect read_spectrum(file, :point) == reader.parse(good)
}

test "a file that's read again keeps its decimal commas"
    with Fs, Disk, FileInfo, FileControl = disk_with("400;0,2\n410;0,1\n420;0,3\n") {
  file = io.open("A1.csv")
  Disk.stat_file.answer_next(:ok(system.Stat { ..file.stat(), size: 8 }))
  expect read_spectrum(file, :comma) == reader.parse(good)
}
