// Keeps today's limits and orders on disk, where other copies of the program and people with
// editors may change them too.
import io
import unix { FileInfo }
import ./day_text
import ./district { District }

pub type DayFile {
  pub readonly path: Path,
  // Whether it wasn't found at the start, and this copy hasn't saved it since.
  pub readonly was_missing: Bool = false,
  // What this copy last read or wrote. It's shared, since each key makes a copy of the app.
  known: Frozen<Text>?,
  // Whether a save failed, and the file then couldn't be read to see what that had left.
  is_in_doubt: Bool = false,
}

pub data ChangedElsewhere {}

// The screen is frozen while a save waits for another copy's, which may have been stopped halfway.
const longest_wait = 5s

// A missing file means that there are none yet, so long as its folder exists.
pub fn load(take path: Path, take district: District) -> (DayFile, District) {
  text = io.read_text(path) catch io.Error { reason: :missing, .. } {
    expect_folder(path)
    return (DayFile { path, was_missing: true, known: none }, district)
  }

  loaded = day_text.read(district, text)
  (DayFile { path, known: Frozen.of(text) }, loaded)
}

// The program's limits cover just the file, so `io.stat` would be denied its folder.
fn expect_folder(path: Path) {
  if FileInfo.open_parent(path, :read) is :failed(reason) { fail io.error(path, reason) }

  // With a slash at its end, the missing name is itself a folder.
  if path.display().ends_with("/") { fail io.error(path, :missing) }
}

// Replaces the figures of `before` with those of `after`, unless the file was changed elsewhere.
pub fn DayFile.save(edit self, before: District, after: District) {
  text = day_text.write(after)
  var has_begun = false
  io.update(@path, wait: longest_wait, found => {
    if found is some(bytes) and not @may_replace(bytes, before, text) { fail ChangedElsewhere {} }
    has_begun = true
    copy text.bytes
  }) catch io.Error(e) {
    if has_begun { @put_back(before, text) }
    fail e
  }

  @was_missing = false
  @known = Frozen.of(text)
  @is_in_doubt = false
}

fn DayFile.may_replace(self, found: [u8], before: District, text: Str) -> Bool {
  if @known is some(known) and found == known.value.bytes { return true }

  // The failed save may have left either of these. If it didn't, replacing them still loses
  // nothing.
  @is_in_doubt and (found == text.bytes or found == day_text.write(before).bytes)
}

// A save of `text` can fail after it has replaced the file. The clerk is told that nothing has
// changed, so the old figures are put back. If that fails too, the first failure is the one to
// report.
fn DayFile.put_back(edit self, before: District, text: Str) {
  old_text = day_text.write(before)
  io.update(@path, wait: longest_wait, found => {
    if found != text.bytes { fail ChangedElsewhere {} }
    copy old_text.bytes
  }) catch _ {}

  // Whichever of the two is there now, it mustn't be taken for someone else's at the next save.
  left = io.read_text(@path) catch e {
    @is_in_doubt = e.reason is not :missing
    return
  }

  if left == text or left == old_text { @known = Frozen.of(left) }
  @is_in_doubt = false
}
