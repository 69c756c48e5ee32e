// Keeps today's limits and orders on disk, where other copies of the program and people with
// editors may change them too.
import io
import unix { FileInfo }
import ./day_text
import ./district { District }

pub type DayFile { pub readonly path: Path, knowledge: Knowledge }

// A whole day file. It's shared, since each key makes a copy of the app.
type Contents = Frozen<Text>

// What this copy knows of the file. `last_seen` is what it last read or wrote there, and is none if
// there has been no file. It's in doubt when a save has failed, and the file then couldn't be read.
// That save may have left its new figures, or `old_figures`, which it tried to put back.
type Knowledge = sure(last_seen: Contents?) | in_doubt(last_seen: Contents?, old_figures: Contents)

pub data ChangedElsewhere {}

// The screen is frozen while a save waits for another copy's, which may have been stopped halfway.
const longest_wait = 5s

// A missing file means that there are no limits or orders yet, so long as its folder exists.
pub fn load(take path: Path, take district: District) -> (DayFile, District) {
  text = io.read_text(path) catch io.Error { reason: :missing, .. } {
    expect_folder(path)
    return (DayFile { path, knowledge: :sure(none) }, district)
  }

  loaded = day_text.read(district, text)
  (DayFile { path, knowledge: :sure(Frozen.of(text)) }, loaded)
}

// The program's limits cover just the file, so `io.stat` would be denied its folder.
fn expect_folder(path: Path) {
  if FileInfo.open_parent(path, :read) is :failed(reason) { fail io.error(path, reason) }

  // With a slash at its end, the missing name is itself a folder.
  if path.display().ends_with("/") { fail io.error(path, :missing) }
}

pub fn DayFile.has_been_seen(self) -> Bool { @knowledge.last_seen() is not none }

fn Knowledge.last_seen(self) -> Contents? {
  match self {
    :sure(last_seen) | :in_doubt(last_seen, _) => last_seen
  }
}

// Replaces the figures of `before` with those of `after`, unless the file was changed elsewhere.
pub fn DayFile.save(edit self, before: District, after: District) {
  new_text = day_text.write(after)
  match write_if(@path, new_text, found => @knowledge.may_replace(found, new_text)) {
    :written => @knowledge = :sure(Frozen.of(new_text))
    :declined => fail ChangedElsewhere {}
    :not_begun(problem) => fail problem
    :broken_off(problem) => {
      @undo_failed_save(day_text.write(before), new_text)
      fail problem
    }
  }
}

// Whether writing `new_text` over what's `found` would lose nothing that this copy hasn't read.
fn Knowledge.may_replace(self, found: [u8]?, new_text: Str) -> Bool {
  bytes = found else return true
  if @last_seen() is some(seen) and bytes == seen.value.bytes { return true }

  // This copy has the old figures, and writing the same text again changes nothing. So both are
  // safe, whoever wrote them. The failed save's own figures aren't safe from a different entry,
  // since another copy could have saved those.
  self is :in_doubt(_, old_figures)
    and (bytes == old_figures.value.bytes or bytes == new_text.bytes)
}

// A save can fail after it has replaced the file. The clerk is told that nothing has changed, so
// this puts the old figures back, and then looks to see what the file was left with.
fn DayFile.undo_failed_save(edit self, take old_text: Text, new_text: Str) {
  // If this fails too, the save's own failure is still the one to report.
  _ = write_if(@path, old_text, found => found == new_text.bytes)

  last_seen = @knowledge.last_seen()
  @knowledge = {
    left = io.read_text(@path)
    is_ours = left == new_text or left == old_text
    Knowledge.sure(if is_ours { Frozen.of(left) } else { last_seen })
  } catch e {
    if e.reason is :missing { :sure(last_seen) } else { :in_doubt(last_seen, Frozen.of(old_text)) }
  }
}

// How a write ended. Only one that was broken off leaves it unknown what the file holds.
type Outcome = written | declined | not_begun(io.Error) | broken_off(io.Error)

// `io.update` only leaves a file alone if its function fails.
data Declined {}

// Waits for this copy's turn, and writes `text` if `is_allowed` accepts what the file then holds,
// which is none if it's missing.
fn write_if(path: Path, text: Str, is_allowed: readonly fn([u8]?) -> Bool) -> Outcome {
  var has_begun = false
  io.update(path, wait: longest_wait, found => {
    if not is_allowed(found) { fail Declined {} }
    has_begun = true
    copy text.bytes
  }) catch e {
    return match e {
      Declined(_) => :declined
      io.Error(problem) => if has_begun { :broken_off(problem) } else { :not_begun(problem) }
    }
  }

  :written
}
