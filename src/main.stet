// failover FOLDER
//
// Shows what happens to a home cluster's services when one of its three machines is lost.
import cli
import io
import screen_io { ScreenIo }
import system
import terminal
import extra/term_ui as ui
import ./app { App }
import ./folder { Damaged, Folder }
import ./view

// Shows what moves, what fits and what stays down when one of three machines is lost.
data Options {
  folder: cli.File,  // holds the sheet and the plan, and is made at the first save
}

Options is cli.Cli { folder as "FOLDER" }

// How long the program has to finish after a signal such as SIGTERM.
const time_to_stop = 5s

data State { app: App, folder: Folder }

// Takes over the terminal, runs the view until it ends, and then puts the terminal back.
fn run_on_screen(edit state: State) -> ui.Ending {
  // Without these, text couldn't be selected, and a key just after Esc would be read as Alt.
  options = ui.Options { uses_mouse: false, uses_alt: false }
  (ending, received) = terminal.full_screen(time_to_stop, screen => with ScreenIo = screen.io() {
    ui.run(edit state, options, (edit draft, edit provider) => with ui.View = edit provider {
      view.show(edit draft.app, edit draft.folder)
    })
  })

  // If a signal stopped the program, it exits by that signal once main has returned.
  if received is some(signal) { Signals.exit_with_signal(signal) }
  ending
}

fn main() -> u8 {
  options = cli.read<Options>("failover") catch e { return cli.report(e) }
  folder = Folder.open(options.folder.path()) catch e {
    return match e {
      Damaged(damage) => io.report(1, "failover: {damage.file}: {system.unquoted_line(damage.why)}")
      io.Error(problem) => io.report(1, "failover: {problem}")
    }
  }

  var state = State { app: App.new(folder.saved), folder }
  ending = run_on_screen(edit state) catch e {
    return io.report(1, "failover: can't use the terminal: {e}")
  }

  match ending {
    :quit => 0
    :interrupted => 130  // as a shell reports Ctrl-C
  }
}
