// roomsplit
//
// Shows the board on the terminal until the group is done, and then prints their rooms and shares.
import cli
import io
import screen_io { ScreenIo }
import terminal
import extra/term_ui as ui
import ./app { App }
import ./report
import ./view

// Places friends in a rental's bedrooms, and splits the rent so that nobody is envious.
//
// Don't pipe it into a pager such as less or more, which can leave the terminal broken.
// Instead, save the printout and page the file: roomsplit > split.txt && less split.txt
data Options is cli.Cli {}

// How long the program has to finish after a signal such as SIGTERM.
const time_to_stop = 5s

// The mouse is left to the terminal, for selecting text. Esc and a quick key after it are two keys.
const screen_options = ui.Options { uses_mouse: false, uses_alt: false }

fn run_view(edit app: App) -> ui.Ending {
  ui.run(edit app, screen_options, (edit draft, edit provider) => with ui.View = edit provider {
    view.show(edit draft)
  })
}

// Takes over the terminal, runs the view until it ends, and then puts the terminal back. The board
// goes to the terminal even if the printout is going to a file.
fn run_on_screen(edit app: App) -> ui.Ending {
  (ending, received) = terminal.take_over_output(() => {
    terminal.full_screen(time_to_stop, screen => with ScreenIo = screen.io() { run_view(edit app) })
  })

  // If a signal stopped the program, it exits by that signal once main has returned.
  if received is some(signal) { Signals.exit_with_signal(signal) }
  ending
}

fn main() -> u8 {
  // The board isn't saved, so whatever can't be printed goes to standard error.
  claim after io.write_stdout(lost) failed {
    any io.print_error(shown) returned _ { shown.bytes == lost }
  }

  _ = cli.read<Options>("roomsplit") catch e { return cli.report(e) }
  var app = App.new()
  ending = run_on_screen(edit app) catch e {
    return io.report(1, "roomsplit: can't use the terminal: {e}")
  }

  if ending is :interrupted { return 130 }  // as a shell reports Ctrl-C
  if app.is_untouched() { return 0 }

  printout = report.write(app.current)
  io.write_stdout(printout) catch e {
    io.print_error(printout)
    return io.report(1, "roomsplit: can't print the shares: {e}")
  }

  0
}
