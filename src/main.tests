// These tests run the real main on a fake terminal. Time is simulated, so waiting takes no time.
import sockets { FakeSignals }
import system { FakeDisk, FakeEnv, FakeLog, FakeStdin, FakeStdout }
import unix { FakeTerminal }
import ./samples { canals_header, day_header, farms_header, sample_canals, sample_farms }

fn disk_with_district() -> FakeDisk {
  var disk = FakeDisk.new()
  disk.files["canals.csv"] = (canals_header + "Main,,10\n").into_bytes()
  disk.files["farms.csv"] = (farms_header + "Lee,Main,4,1902-05-31\n").into_bytes()
  disk
}

with Env = FakeEnv { vars: Map(), arguments: ["canals.csv", "farms.csv", "3"] },
  Fs, Disk, FileInfo, FileControl = disk_with_district(),
  Log = FakeLog.new(),
  Signals = FakeSignals.new(),
  Stdin = FakeStdin { input: [], stays_open: true },
  Stdout, Console = FakeStdout.new(),
  Terminal = FakeTerminal.new()

test "q quits, and the terminal is put back" {
  // If the q were lost, the program would rightly keep running.
  run_as_written()
  Stdin.after(1s, "\r")
  Stdin.after(2s, "q")
  expect main() == 0 and Terminal.mode is :normal
  expect Stdout.out.contains("Lee")
}

test "Ctrl-C isn't a success" {
  run_as_written()
  Stdin.after(1s, "\x03")
  expect main() == 130
}

test "the terminal is put back after SIGTERM" {
  run_as_written()  // If the signal were lost, the program would rightly keep running.
  Signals.after(1s, :term)
  _ = main()
  expect Terminal.mode is :normal and Signals.exit_signal == :term
}

test "it says so if there's no terminal" {
  Terminal.attached = false
  expect main() == 1 and Log.lines.any(line => line.contains("can't use the terminal"))
}

test "a mistake in a file is reported with that file's name and line" {
  Fs.files["farms.csv"].extend("Kim,Mian,1,1950-01-01\n")
  expect main() == 1 and Stdout.out.is_empty()
  expect Log.lines == [`whose-water: "farms.csv", line 3: there's no canal called "Mian"`]
}

test "a mistake among the canals names their file, and not the farms'" {
  Fs.files["canals.csv"].extend("East,Mian,1\n")
  expect main() == 1
  expect Log.lines == [`whose-water: "canals.csv", line 3: there's no canal called "Mian"`]
}

test "rows that a quote mark has joined stop the program" {
  Fs.files["farms.csv"].extend("\",Main,4,1910-01-01\n\",Main,4,1920-01-01\n")
  Terminal.attached = false  // If the file were accepted, the program would wait for a key.
  expect main() == 1
  expect Log.lines
    == [`whose-water: "farms.csv", line 3: a quote mark may have joined several rows into this one`]
}

test "a command line without both files is refused" {
  Env.arguments.truncate(each(0, 1))
  expect main() == 2 and Stdout.out.is_empty()
}

test "a missing file is reported" {
  _ = Fs.files.swap_remove("canals.csv")
  expect main() == 1 and Log.lines == [`whose-water: "canals.csv": no such file or folder`]
}

test "a file that isn't UTF-8 is refused by its name" {
  Fs.files["canals.csv"] = copy sample_canals.bytes
  Fs.files["farms.csv"] = sample_farms.bytes.replace("ñ", [0xf1])  // as Windows-1252 has it
  expect main() == 1 and Log.lines == [`whose-water: "farms.csv": it isn't UTF-8 text`]
}

test "a supply that isn't a flow is refused" {
  Env.arguments[2] = each("lots", "-1", "-0.001", "10000000.011")
  expect main() == 2 and Log.lines.any(line => line.contains("SUPPLY must be a number of cfs"))
}

test "a supply on the command line is read as it is anywhere else" {
  run_as_written()
  (written, shown) = each(
    ("40.004", "40.00"),
    ("2.999", "2.99"),
    ("10000000.001", "10000000.00"),
    ("+3.339E-1", "0.33"),
    ("\u{a0}1.339\u{a0}", "1.33"),
    ("-0.000", "0.00"),
  )

  Env.arguments[2] = written
  Stdin.after(1s, "q")
  expect main() == 0 and Stdout.out.contains("Supply {shown} cfs")
}

test "a capacity that's only just below zero stops the program" {
  Fs.files["canals.csv"].extend("East,Main,-0.001\n")
  expect main() == 1
  expect Log.lines
    == [`whose-water: "canals.csv", line 3: "-0.001" isn't a number of cfs from 0 to 10000000`]
}

test "with no supply on the command line, it asks for one" {
  run_as_written()
  _ = Env.arguments.pop()
  Stdin.after(1s, "2.5\r")
  Stdin.after(2s, "q")
  expect main() == 0 and Stdout.out.contains("Supply 2.50 cfs")
}

test "with --day, an order is there at the next start, and the district's files are as they were" {
  run_as_written()
  Env.arguments.extend(["--day", "day.csv"])
  Stdin.after(1s, "\ro1\r")
  Stdin.after(2s, "q")
  expect main() == 0
  expect Fs.files["day.csv"] == (day_header + "Main,Lee,1902-05-31,1.00\n").bytes
  for name, contents in disk_with_district().files { expect Fs.files[name] == contents }

  Stdout.out.clear()
  Stdin.after(1s, "q")
  expect main() == 0 and Stdout.out.contains("1.00 of 1.00 cfs delivered")
}

test "a mistake in the day file is reported with that file's name and line" {
  Fs.files["day.csv"] = (day_header + "Main,,,1\nMain,,,2\n").into_bytes()
  Env.arguments.extend(["--day", "day.csv"])
  expect main() == 1 and Stdout.out.is_empty()
  expect Log.lines == [`whose-water: "day.csv", line 3: this canal already has a limit, on line 2`]
}

test "a day file that can't be read isn't taken for a missing one" {
  Fs.files["day.csv"] = [0xff]
  Env.arguments.extend(["--day", "day.csv"])
  expect main() == 1 and Log.lines[0].starts_with(`whose-water: "day.csv": `)
}

test "a district's file is refused as the day file, and left as it was" {
  name = each("canals.csv", "farms.csv")
  Env.arguments.extend(["--day", name])
  expect main() == 1 and Log.lines[0].starts_with("whose-water: \"{name}\", line 1: ")
  expect Fs.files == disk_with_district().files
}

test "a day file whose folder doesn't exist is refused" {
  path = each("nodir/today.csv", "nodir/")
  Env.arguments.extend(["--day", path])
  Terminal.attached = false  // If the path were accepted, the program would wait for a key.
  expect main() == 1 and Log.lines == ["whose-water: \"{path}\": no such file or folder"]
}

test "a day file that's missing is named on the screen, and quitting leaves no file" {
  run_as_written()
  Env.arguments.extend(["--day", "todya.csv"])
  Stdin.after(1s, "q")
  expect main() == 0 and Stdout.out.contains("todya.csv wasn't found")
  expect Fs.files == disk_with_district().files
}
