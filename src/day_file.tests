// Keeping today's orders and limits on disk, as the clerk sees it.
import sim
import system { FakeDisk }
import tasks
import ./desk { Desk, enter, escape, to_highline, unwrapped }
import ./district_files
import ./flow { Flow }
import ./samples { canals_header, day_header, farms_header, sample_farms }

with Fs, Disk, FileInfo, FileControl = FakeDisk.new()

const changed_elsewhere = "The day file was changed elsewhere."
const hale_off = "Orchard Lateral,Hale Orchards,1887-03-22,0.00\n"
const okafor_at_1 = "Willow Lateral,Okafor Seed Farm,1910-06-17,1.00\n"
const not_found = "The day file day.csv wasn't found, so there are no orders or limits."

fn day_on_disk() -> Text? {
  io.read_text("day.csv") catch io.Error { reason: :missing, .. } { return none }
}

fn figures_of(desk: Desk) -> (List<Flow>, List<Flow>) {
  (desk.app.allocation.district.orders, desk.app.allocation.district.limits)
}

// Saving, and starting again.

test "the day file has each entry at once, and starting again gives the same water" {
  var first = Desk.new(day: "day.csv")
  _ = first.press("s40" + enter)
  expect not io.exists("day.csv")
  _ = first.press(to_highline + "o8" + enter)
  expect io.read_text("day.csv") == day_header + "Highline Canal,,,8.00\n"
  _ = first.order("hale", "0")
  expect io.read_text("day.csv")
    == day_header + "Highline Canal,,,8.00\nOrchard Lateral,Hale Orchards,1887-03-22,0.00\n"

  var desk = Desk.new(day: "day.csv")
  expect desk.app.allocation.today == first.app.allocation.today
  expect desk.page_of("oleary").contains("3.50 of its 5.00 cfs")
  expect desk.press("w").contains("Nothing has been entered")
  _ = desk.press("s30" + enter)
  expect desk.rows() == [
    "Okafor Seed Farm 1910-06-17 Willow Lateral 6.00 1.00",
    "Three Sisters Farm 1910-06-17 Willow Lateral 3.00 0.50",
    "Dunmore Alfalfa 1915-05-20 Slough Ditch 2.50 0.00",
  ]

  expect desk.press("to" + enter + "o" + enter).contains("There are no limits or orders today.")
  expect io.read_text("day.csv") == day_header
}

test "an order in a day file that's spelled another way is served" {
  io.save("day.csv", day_header + "mesa lateral,o’leary  hay,1902-05-31,2")
  var desk = Desk.new(day: "day.csv")
  _ = desk.press("/oleary")
  expect desk.selected() == "O'Leary Hay 1902-05-31 2.00 *2.00 ━━━━━━━━ served"
}

test "a day file from a spreadsheet is listed and saved in the program's own form" {
  lines = [
    "Today CFS,Farm,Canal,Priority Date",
    "1,,coyote ditch,",
    "5,,Slough Ditch,",
    "60,,Main Canal,",
    "5,,ACEQUIA MADRE,",
  ]

  io.save("day.csv", lines.join("\r\n") + "\r\n")
  var desk = Desk.new(day: "day.csv")
  expect desk.order("hale", "2").contains("All of today's order of 2.00 cfs.")
  _ = desk.press("t")
  expect desk.rows().map(row => row.trim_prefix("▸ ").words().list()[..2].join(" "))
    == ["Acequia Madre", "Slough Ditch", "Coyote Ditch", "Hale Orchards"]
  expect io.read_text("day.csv")
    == day_header
      + "Acequia Madre,,,5.00\nSlough Ditch,,,5.00\nCoyote Ditch,,,1.00\n"
      + "Orchard Lateral,Hale Orchards,1887-03-22,2.00\n"
  expect desk.page_of("pena").contains("2.73 of its 3.00 cfs")
  expect desk.page_of("trujillo").contains("2.27 of its 2.50 cfs")
}

test "a name with commas and quote marks keeps its order" {
  farms = sample_farms + "\"Smith, \"\"Bud\"\" & Sons\",Main Canal,5,1850-01-01\n"
  var first = Desk.new(farms: farms, day: "day.csv")
  _ = first.order("smith", "1")
  var desk = Desk.new(farms: farms, day: "day.csv")
  expect desk.page_of("smith").contains("All of today's order of 1.00 cfs.")
}

test "without a day file, nothing is written" {
  var desk = Desk.new()
  expect desk.order("whitlock", "0").contains("1 off") and Fs.files.is_empty()
}

// A day file that isn't there.

test "the first page says that the day file wasn't found, until the first save" {
  var desk = Desk.new(supply: each(40_00, none), day: "day.csv")
  if not desk.app.has_supply { _ = desk.press("40" + enter) }
  expect desk.press("").contains(not_found) and Fs.files.is_empty()
  _ = desk.order("hale", "0")
  first_page = desk.press(escape + escape)
  expect first_page.contains("Acequia Madre") and not first_page.contains("found")
}

test "there's no notice without a day file, or for one that has only its header" {
  io.save("day.csv", day_header)
  var desk = Desk.new(), with_file = Desk.new(day: "day.csv")
  expect not desk.press("").contains("found") and with_file.press("") == desk.press("")
}

test "wherever --day leads, the file is loaded, or said to be missing, or the start is refused" {
  long = "the-north-division-" + "x".repeat(100)
  io.make_folders("days/{long}")
  io.save("days/today.csv", day_header + hale_off)
  folder = each("days", "dyas", "days/{long}", "days/2027", "dyas/../days", "days/today.csv")
  name = each("today.csv", "todya.csv")
  path = system.any_path("{folder}/{name}")
  if io.stat(system.any_path(folder))?.kind != :folder {
    expect Desk.new(day: path) fails io.Error { .. }
    return
  }

  var desk = Desk.new(day: path)
  screen = desk.press("").words().list().join("")
  expect screen.contains("1off") == io.exists(path) and screen.contains("AcequiaMadre")
  expect screen.contains("{folder}/{name}wasn'tfound") == not io.exists(path)
}

test "nothing but a save takes the notice off the first page" (choices: List<u8>) {
  var desk = Desk.new(day: "day.csv"), has_saved = false
  for choice in choices.first_items(12) {
    match choice % 6 {
      0 => _ = desk.press("s30" + enter)
      1 => _ = desk.press("o61" + enter)
      2 => Fs.failing_changes = [Int(choice) / 6 % 8]
      3 => Fs.files["day.csv"] = (day_header + "Slough Ditch,,,2\n").into_bytes()
      4 => _ = Fs.files.swap_remove("day.csv")
      else => {
        _ = desk.press("o{choice / 6}" + enter)
        has_saved = has_saved or desk.app.prompt is none
      }
    }

    expect desk.press(escape).contains(not_found) == not has_saved
  }
}

// A disk that fails.

test "if the day file's folder is gone, the screen says so and nothing changes" {
  io.make_folders("days")
  var desk = Desk.new(day: "days/day.csv")
  before = desk.page_of("whitlock")
  io.remove_tree("days")
  screen = desk.press("o0" + enter)
  expect screen.contains("It couldn't be saved") and screen.contains("no such file or folder")
  expect unwrapped(desk.press(escape)) == before and before.contains("All of its 8.00 cfs.")
  expect desk.press("t").contains("There are no limits or orders today.")
  expect desk.press("w").contains("Nothing has been entered")
}

test "wherever a save fails, the day file agrees with the screen, and Enter tries again" {
  var desk = Desk.new(day: "day.csv")
  if each(false, true) { _ = desk.order("hale", "1") }
  Fs.failing_changes = [each(0..10)]
  is_refused = desk.order("whitlock", "0").contains("It couldn't be saved")
  Fs.failing_changes = []
  expect desk.app.allocation.today.deliveries[2] == if is_refused { 8_00 } else { 0 }
  expect Desk.new(day: "day.csv").app.allocation.today == desk.app.allocation.today

  if is_refused { _ = desk.press(enter) }
  expect Desk.new(day: "day.csv").app.allocation.today.deliveries[2] == 0
}

test "a power cut during a save leaves the old figures or the new, and the new once it's accepted" {
  var desk = Desk.new(day: "day.csv")
  _ = desk.order("hale", "1")
  before = desk.app.allocation
  Disk.power_loss_after = each(0..10)
  is_accepted = not desk.order("whitlock", "0").contains("It couldn't be saved")
  Disk.restart(each(0..10))
  found = Desk.new(day: "day.csv").app.allocation.today
  expect found == before.with_order(2, 0).today or (found == before.today and not is_accepted)
}

test "a failed save doesn't stop the next, even if the old figures couldn't be written back" {
  var desk = Desk.new(day: "day.csv")
  if each(false, true) { _ = desk.order("hale", "1") }
  Fs.failing_changes = [each(0..8), each(0..8)]
  if desk.order("whitlock", "0").contains("It couldn't be saved") { _ = desk.press(escape) }
  Fs.failing_changes = []
  expect desk.order("okafor", "1").contains("All of today's order of 1.00 cfs.")
  expect figures_of(Desk.new(day: "day.csv")) == figures_of(desk)
}

test "if the disk goes away during a save, Enter tries again once it's back" {
  var desk = Desk.new(day: "day.csv")
  if each(false, true) { _ = desk.order("hale", "1") }
  Fs.failing_calls = [each(0..60)] + List.filled(100, 0)
  is_refused = desk.order("whitlock", "0").contains("It couldn't be saved")
  Fs.failing_calls = []
  if is_refused { _ = desk.press(enter) }
  expect desk.app.prompt is none and io.read_text("day.csv").contains("Whitlock Ranch")
}

fn with_shut_canal(take district: District, canal: Size) -> District {
  district.set_limit(canal, 0)
  district
}

// One call fails, and some calls later the disk goes away, so that the file can't be read either.
test "a copy that can't see what its failed save left only saves over figures that it won't lose" {
  run_as_written()
  district = district_files.read(canals_header + "A,,1\nB,,1", farms_header)
  (failed, other) = (with_shut_canal(district, 0), with_shut_canal(district, 1))

  // The blank row makes this differ from what a failed save puts back.
  if each(false, true) { io.save("day.csv", day_header + "\n") }
  var day = load("day.csv", district).0
  Fs.failing_calls = [each(0..32), each(0..32)] + List.filled(100, 0)
  _ = day.save(district, failed) catch io.Error(_) {
    Fs.failing_calls = []
    left = day_on_disk()
    if left == day_text.write(failed) {
      expect day.save(district, other) fails ChangedElsewhere {}
      expect day.save(district, failed) succeeds
    } else {
      io.save("day.csv", day_header + "B,,,0.5\n")
      expect day.save(district, failed) fails ChangedElsewhere {}
      if left is some(text) { io.save("day.csv", text) } else { io.remove("day.csv") }
      expect day.save(district, other) succeeds
    }
  }
}

// A day file that others change too.

test "a second copy can't save over the first one's order until it's started again" {
  var first = Desk.new(day: "day.csv"), second = Desk.new(day: "day.csv")
  _ = first.order("hale", "0")
  refusal = second.order("okafor", "1")
  expect refusal.contains(changed_elsewhere) and refusal.contains("start again to load it.")
  expect second.press(escape).contains("4.67 of its 6.00 cfs")
  expect second.press("t").contains("There are no limits or orders today.")
  expect second.press("w").contains("Nothing has been entered")
  expect io.read_text("day.csv") == day_header + hale_off

  second = Desk.new(day: "day.csv")
  _ = second.order("okafor", "1")
  expect second.changes().has("Dunmore Alfalfa 1915-05-20 Slough Ditch 1.00 6.00")
  expect first.order("ito", "1").contains(changed_elsewhere)
  expect io.read_text("day.csv") == day_header + hale_off + okafor_at_1
}

test "a limit that's added by hand stops orders and limits, but not a new supply" {
  var desk = Desk.new(day: "day.csv")
  _ = desk.order("hale", "0")
  edited = day_header + hale_off + "Highline Canal,,,8.00\n"
  io.save("day.csv", edited)
  expect desk.order("okafor", "1").contains(changed_elsewhere)
  expect desk.press(escape.repeat(3) + "o50" + enter).contains(changed_elsewhere)
  expect desk.press(escape + "s30" + enter).contains("Supply 30.00 cfs")
  expect io.read_text("day.csv") == edited
}

test "a day file that's deleted, or replaced by an identical copy, is still saved" {
  var desk = Desk.new(day: "day.csv")
  _ = desk.order("hale", "0")
  io.remove("day.csv")
  if each(false, true) { io.save("day.csv", day_header + hale_off) }
  expect desk.order("okafor", "1").contains("All of today's order of 1.00 cfs.")
  expect io.read_text("day.csv") == day_header + hale_off + okafor_at_1
}

// What may happen to a day file that two copies share. `failure` picks a change that the disk
// fails.
type Sharing =
  | entry(is_second: Bool, figure: u8, failure: u8?)
  | restart(is_second: Bool)
  | edit_by_hand(u8)
  | deletion

// There are few, so that two copies often enter the same one.
const shared_figures: List<Text> = [
  "/hale{enter}o0",
  "/hale{enter}o",
  "/okafor{enter}o1",
  "{to_highline}o8",
]

const hand_edits: List<Text> = [
  day_header,
  day_header + hale_off,
  day_header + hale_off + "\n",
  day_header + "Slough Ditch,,,2\n",
]

test "a copy saves just when the day file is gone, or is as that copy last read or wrote it" (
  steps: [Sharing],
) {
  if each(false, true) { io.save("day.csv", day_header) }
  var desks: List<Desk> = [Desk.new(day: "day.csv"), Desk.new(day: "day.csv")]
  var known: List<Text?> = [day_on_disk(), day_on_disk()]
  for step in steps.first_items(12) {
    match step {
      :entry(is_second, figure, failure) => {
        at = if is_second { 1 } else { 0 }
        edit desk = desks[at]
        (found, before) = (day_on_disk(), figures_of(desk))
        _ = desk.press(escape.repeat(3) + shared_figures[figure % 4])
        Fs.failing_changes = if failure is some(change) { [Int(change) % 8] } else { [] }
        screen = desk.press(enter)
        Fs.failing_changes = []

        is_foreign = found is not none and found != known[at]
        is_saved = desk.app.prompt is none
        if failure is none {
          expect is_saved == not is_foreign and screen.contains(changed_elsewhere) == is_foreign
        }

        if not is_saved { expect figures_of(desk) == before }
        if is_foreign {
          expect not is_saved and day_on_disk() == found
        } else if day_on_disk() is some(written) {
          expect figures_of(Desk.new(day: "day.csv")) == figures_of(desk)
          known[at] = written
        } else {
          expect not is_saved and found is none
        }
      }
      :restart(is_second) => {
        at = if is_second { 1 } else { 0 }
        desks[at] = Desk.new(day: "day.csv")
        known[at] = day_on_disk()
      }
      :edit_by_hand(choice) => io.save("day.csv", hand_edits[choice % 4])
      :deletion => io.remove("day.csv")
    }
  }
}

test "when copies save at the same moment, the file has each order that's accepted, and no other" {
  if each(false, true) { io.save("day.csv", day_header) }
  sim.set_max_delay(10ms)  // A copy only waits a few seconds for its turn.
  orders = [("hale", "Hale Orchards"), ("okafor", "Okafor Seed Farm"), ("ito", "Ito Peach Farm")]
  screens = simulate(only: [], () => tasks.map(orders, ((typed, _)) => {
    var desk = Desk.new(day: "day.csv")
    _ = tasks.sleep(1s)
    desk.order(typed, "0")
  }))

  saved = io.read_text("day.csv")
  expect saved.lines().size == 2
  for at, (_, name) in orders {
    expect screens[at].contains(if saved.contains(name) { "1 off" } else { changed_elsewhere })
  }
}

// This is much shorter than the test with screens above, so more interleavings are tried.
test "of two saves at the same moment, one is kept and the other is refused" {
  district = district_files.read(canals_header + "A,,1\nB,,1", farms_header.trim())
  if each(false, true) { io.save("day.csv", day_text.write(district)) }
  (loaded, _) = load("day.csv", district)
  sim.set_max_delay(10ms)  // A copy only waits a few seconds for its turn.
  canals: List<Size> = [0, 1]
  is_saved = simulate(only: [], () => tasks.map(canals, canal => {
    var day = copy loaded, after = copy district
    after.set_limit(canal, 0)
    day.save(district, after) catch ChangedElsewhere(_) { return false }
    true
  }))

  kept = load("day.csv", district).1.limited_canals()
  expect kept.size == 1 and kept == canals.filter(canal => is_saved[canal])
}

test "an order that one copy failed to save, and another then saved, isn't the first one's to undo" {
  var first = Desk.new(day: "day.csv"), second = Desk.new(day: "day.csv")
  Fs.free_bytes = 0
  expect first.order("hale", "0").contains("It couldn't be saved")
  Fs.free_bytes = 1_000_000
  _ = second.order("hale", "0")
  _ = first.press(escape)
  expect first.order("okafor", "1").contains(changed_elsewhere)
  expect io.read_text("day.csv") == day_header + hale_off
}
