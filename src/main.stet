// price-index BASKET PRICES DECISIONS [--close-to FOLDER] [--decimals N]
//
// Shows a running estimate of the month's inflation.
import cli
import io
import screen_io { ScreenIo }
import terminal
import extra/term_ui as ui
import ./app { App, Files }
import ./figures { Decimals }
import ./review { Threshold }
import ./view

// Shows a running estimate of the month's inflation.
data Options {
  basket: cli.File,           // last month's CSV: category, item, shop, weight, price, size, unit
  prices: cli.File,           // this month's CSV, as it grows: item, shop, price, size, unit
  decisions: cli.File,        // where accepted and excluded jumps are saved
  threshold: Threshold = 20,  // hold a price that rises or falls by more than this
  close_to: cli.File?,        // let c save this month's figures and next month's basket here
  decimals: Decimals = 2,     // show the headline, changes and points to this many decimals
}

Options is cli.Cli {
  basket as "BASKET",
  prices as "PRICES",
  decisions as "DECISIONS",
  threshold as "--threshold PERCENT",
  close_to as "--close-to FOLDER",
  decimals as "--decimals N"
}

// Nothing is written but a verdict, or a month that's closed.
claim never uses files except [files.read, App.decide, App.confirm_closing]

// How long the program has to finish after a signal such as SIGTERM.
const time_to_stop = 5s

// Takes over the terminal, runs the view until it ends, and then puts the terminal back.
fn run_on_screen(edit app: App) -> ui.Ending {
  (ending, received) = terminal.full_screen(time_to_stop, screen => with ScreenIo = screen.io() {
    ui.run(edit app, (edit draft, edit provider) => with ui.View = edit provider {
      view.show(edit draft)
    })
  })

  // If a signal stopped the program, it exits by that signal once main has returned.
  if received is some(signal) { Signals.exit_with_signal(signal) }
  ending
}

fn main() -> u8 {
  options = cli.read<Options>("price-index") catch e { return cli.report(e) }
  files = Files {
    basket: options.basket.path(),
    prices: options.prices.path(),
    decisions: options.decisions.path(),
    close_to: options.close_to?.path(),
  }

  var app = App.open(files, options.threshold, options.decimals) catch e {
    return io.report(1, "price-index: {e.message}")
  }

  ending = run_on_screen(edit app) catch e {
    return io.report(1, "price-index: can't use the terminal: {e}")
  }

  match ending {
    :quit => 0
    :interrupted => 130  // as a shell reports Ctrl-C
  }
}
