// whose-water CANALS FARMS [SUPPLY] [--day FILE]
//
// Loads an irrigation district, and lets the clerk browse it until she quits.
import cli
import io
import screen_io { ScreenIo }
import system
import terminal
import extra/term_ui as ui
import ./app { App }
import ./day_file { DayFile }
import ./district { District }
import ./district_files
import ./flow
import ./sheets
import ./view

// Shows who in an irrigation district gets water today, and what stops the rest.
data Options {
  canals: cli.File,  // a CSV file with the columns canal, fed_by and capacity
  farms: cli.File,   // a CSV file with the columns farm, canal, entitlement and priority_date
  supply: Text?,     // today's supply, in cfs, which is asked for if it's left out
  day: cli.File?,    // a CSV file that keeps today's orders and limits, which may not exist yet
}

Options is cli.Cli {
  canals as "CANALS", farms as "FARMS", supply as "SUPPLY", day as "--day FILE"
}

type LoadError { message: LogLine }

// How long the program has to finish after a signal such as SIGTERM.
const time_to_stop = 5s

fn load(options: Options) -> (DayFile?, District) {
  {
    district =
      district_files.read(io.read_text(options.canals.path()), io.read_text(options.farms.path()))
    file = options.day else return (none, district)
    day_file.load(file.path(), district)
  } catch e {
    fail match e {
      io.Error(problem) => LoadError { message: "{problem}" }
      sheets.SheetError(problem) => {
        file = match problem.sheet {
          :canals => options.canals
          :farms => options.farms
          :day => options.day else panic("a day file is only read if one is named")
        }

        reason = system.unquoted_line(problem.message)
        LoadError { message: "{file.path().display()}, line {problem.line}: {reason}" }
      }
    }
  }
}

// Takes over the terminal, runs the view until it ends, and then puts the terminal back.
fn run_on_screen(edit app: App) -> ui.Ending {
  (ending, received) = terminal.full_screen(time_to_stop, screen => with ScreenIo = screen.io() {
    ui.run(edit app, (edit draft, edit provider) => with ui.View = edit provider {
      view.show(edit draft)
    })
  })

  // If a signal stopped the program, it exits by that signal once main has returned.
  if received is some(signal) { Signals.exit_with_signal(signal) }
  ending
}

fn main() -> u8 {
  options = cli.read<Options>("whose-water") catch e { return cli.report(e) }
  supply = if options.supply is some(text) { flow.read(text) } else { none }
  if options.supply is not none and supply is none {
    allowed = system.unquoted_line(flow.Range.any_flow.description())
    return cli.report(cli.invalid("whose-water", "SUPPLY must be {allowed}"))
  }

  (day, district) = load(options) catch e { return io.report(1, "whose-water: {e.message}") }
  var app = App.new(district, supply, day)
  ending = run_on_screen(edit app) catch e {
    return io.report(1, "whose-water: can't use the terminal: {e}")
  }

  match ending {
    :quit => 0
    :interrupted => 130  // as a shell reports Ctrl-C
  }
}
