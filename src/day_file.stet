// Keeps today's limits and orders on disk.
import io
import ./district { District }
import ./sheets

// A missing file means that there are none yet.
pub fn load(path: Path, take district: District) -> District {
  text = io.read_text(path) catch io.Error { reason: :missing, .. } { return district }
  sheets.read_day(district, text)
}

// Replaces the figures of `before` with those of `after`.
pub fn save(path: Path, before: District, after: District) {
  text = sheets.write_day(after)
  io.save(path, text) catch e {
    // A save can fail after it has replaced the file. The clerk is told that nothing has changed,
    // so the old figures are put back. If that fails too, the first failure is the one to report.
    {
      if io.read_text(path) == text { io.save(path, sheets.write_day(before)) }
    } catch _ {}

    fail e
  }
}
