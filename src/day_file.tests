import sim
import system { FakeDisk }
import tasks
import ./samples { canals_header, farms_header }

with Fs, Disk, FileInfo, FileControl = FakeDisk.new()

// This is much shorter than the test with screens in view.tests, so more interleavings are tried.
test "of two saves at the same moment, one is kept and the other is refused" {
  district = sheets.read(canals_header + "A,,1\nB,,1", farms_header.trim())
  if each(false, true) { io.save("day.csv", sheets.write_day(district)) }
  (loaded, _) = load("day.csv", district)
  sim.set_max_delay(10ms)  // A copy only waits a few seconds for its turn.
  canals: List<Size> = [0, 1]
  is_saved = simulate(only: [], () => tasks.map(canals, canal => {
    var day = copy loaded, after = copy district
    after.set_limit(canal, 0)
    day.save(district, after) catch ChangedElsewhere(_) { return false }
    true
  }))

  kept = load("day.csv", district).1.limited_canals()
  expect kept.size == 1 and kept == canals.filter(canal => is_saved[canal])
}
