// formulas [BOOK]
//
// Reads a formula book, and shows it on the terminal until the student quits.
import cli
import io
import screen_io { ScreenIo }
import system
import terminal
import extra/term_ui as ui
import ./app { App }
import ./book { Book }
import ./help
import ./reader
import ./sample
import ./view

// Narrows a physics formula book by what you know, and finds a chain of formulas to what you want.
data Options {
  book: cli.File?,  // your department's book, in place of the sample
}

Options is cli.Cli { book as "BOOK" }

type Unreadable { message: Text }

// How long the program has to finish after a signal such as SIGTERM.
const time_to_stop = 5s

// No key needs Alt, and a quick second key after Esc shouldn't be lost. Leaving the mouse to
// the terminal lets her copy a formula.
const screen_options = ui.Options { uses_alt: false, uses_mouse: false }

fn load_book(file: cli.File?) -> Book {
  path = file?.path() else return sample.load()
  text = io.read_text(path) catch e { fail Unreadable { message: "{e.unquoted()}" } }
  reader.read_book(text) catch e {
    fail Unreadable { message: "{path.display()}:{e.line}: {e.message}" }
  }
}

// Takes over the terminal, runs the view until it ends, and then puts the terminal back.
fn run_on_screen(edit app: App) -> ui.Ending {
  (ending, received) = terminal.full_screen(time_to_stop, screen => with ScreenIo = screen.io() {
    ui.run(edit app, screen_options, (edit draft, edit provider) => with ui.View = edit provider {
      view.show(edit draft)
    })
  })

  // If a signal stopped the program, it exits by that signal once main has returned.
  if received is some(signal) { Signals.exit_with_signal(signal) }
  ending
}

fn main() -> u8 {
  options = cli.read<Options>("formulas") catch e { return cli.report(e) }
  loaded = load_book(options.book) catch e {
    return io.report(2, "formulas: {system.unquoted_line(e.message)}")
  }

  var app = App.new(loaded)
  app.notice = help.welcome
  ending = run_on_screen(edit app) catch e {
    return io.report(1, "formulas: can't use the terminal: {e}")
  }

  match ending {
    :quit => 0
    :interrupted => 130  // as a shell reports Ctrl-C
  }
}
