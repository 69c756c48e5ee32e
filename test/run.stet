// Types into the built program, PROGRAM, on a terminal of its own, and checks what it draws.
//
// It browses the sample, and then a district of 10,000 canals and 100,000 rights. Each is started
// again with the day file that it saved.
import exec
import io
import net
import settings
import tasks
import extra/tui

const sample_canals: Str = embed "../sample/canals.csv"
const sample_farms: Str = embed "../sample/farms.csv"

// Plays the program's output on `screen`, which is a terminal emulator, until that shows `text`.
fn wait_for(terminal: net.Conn, edit screen: tui.Pane, text: Str) {
  while not screen.frame(0).text().contains(text) {
    output = tasks.limit_waits(10s, () => terminal.next()) catch _ { none }
    _ = screen.push(output else panic("it didn't show {text}, but {screen.frame(0).text()}"))
  }
}

// Each step is some keys to type, and a text that the screen should then show.
fn browse(canals: Str, farms: Str, steps: [(Str, Str)]) {
  io.save("canals.csv", canals)
  io.save("farms.csv", farms)
  program = settings.text("PROGRAM") else panic("PROGRAM isn't set")
  options = exec.Start {
    input: :terminal,
    output: :terminal,
    rows: 24,
    columns: 80,
    input_permit: exec.any_input(),
  }

  :started(child) = exec.start("{program} canals.csv farms.csv --day day.csv", options)
    else panic("it didn't start")
  terminal = Exec.stream(child, :input) else panic("it has no terminal")
  var screen = tui.Pane.new(80, 24, 0)
  wait_for(terminal, edit screen, "Today's supply")
  for (keys, text) in steps {
    terminal.add(keys.bytes)
    wait_for(terminal, edit screen, text)
  }

  terminal.add("q".bytes)

  // Read to the end, since it can't end while the terminal's buffer is full.
  while tasks.limit_waits(10s, () => terminal.next()) is not none {}
  if not exec.wait_for_end(child) is :exited(0) { panic("it didn't end cleanly") }
}

// Each canal has three branches and ten farms of 1 cfs. The farms are spread evenly over 100 dates.
fn large_district() -> (Text, Text) {
  var canals = "canal,fed_by,capacity\nCanal 0,,60000\n"
  for at in 1..10_000 { canals.add("Canal {at},Canal {(at - 1) / 3},60000\n") }

  var farms = "farm,canal,entitlement,priority_date\n"
  for at in 0..100_000 {
    farms.add("Farm {at},Canal {at / 10},1,{1900 + at % 100}-01-01\n")
  }

  (canals, farms)
}

fn main() {
  browse(sample_canals, sample_farms, [
    ("40\r", "7 served, 3 short, 8 dry"),
    ("", "The day file day.csv wasn't found"),
    ("\r\r\r", "short: Orchard Lateral"),
    ("s38.1299\r", "38.12 of 70.00 cfs delivered"),
    ("s40.004\r", "40.00 of 70.00 cfs delivered"),
    ("/stonecrop\r", "Wouldn't help."),
    ("/whitlock\ro0\r", "8 served, 2 short, 7 dry, 1 off"),
    ("w", "Dunmore Alfalfa"),
  ])

  browse(sample_canals, sample_farms, [("40\r", "8 served, 2 short, 7 dry, 1 off")])
  io.remove("day.csv")

  (canals, farms) = large_district()
  browse(canals, farms, [
    ("9500\r", "9,000 served, 1,000 short, 90,000 dry"),
    ("/99909\r", "0.50 of its 1.00 cfs (50%)."),
    ("/99999\r", "Other rights would fill Canal 0 first."),
    ("s10000000\r", "60,000 served, 0 short, 40,000 dry"),
    ("/99900\ro0\r", "59,999 served, 100 short, 39,900 dry, 1 off"),
    ("w", "Farm 160 "),
    ("\x1b[Dg\x1b[D", "Canal 9990"),
    ("o0\r", "shut"),
  ])

  browse(canals, farms, [("10000000\r", "1 off"), ("t", "*0.00")])
}
