// failover FOLDER
//
// Shows what happens to a home cluster's services when one of its three machines is lost.
import cli
import io
import screen_io { ScreenIo }
import system
import terminal
import extra/term_ui as ui
import ./alt_escape { WithAltEscape }
import ./app { App }
import ./folder { Damaged, Folder, encode }
import ./view

// Nothing else writes or removes a file.
claim never uses files except [files.read, Folder.save, Folder.keep_draft, Folder.discard_draft]

// Shows what moves, what fits and what stays down when one of three machines is lost.
data Options {
  folder: cli.File,  // holds the sheet and the plan, and is made at the first save
}

Options is cli.Cli { folder as "FOLDER" }

// How long the program has to finish after a signal such as SIGTERM.
const time_to_stop = 5s

data State { app: App, folder: Folder }

// Takes over the terminal, runs the view until it ends, and then puts the terminal back.
fn run_on_screen(edit state: State) -> ui.Ending {
  options = ui.Options { uses_mouse: false }  // With the mouse on, text couldn't be selected.
  (ending, received) = terminal.full_screen(time_to_stop, screen => with ScreenIo = screen.io() {
    with ScreenIo = WithAltEscape {} {
      ui.run(edit state, options, (edit draft, edit provider) => with ui.View = edit provider {
        view.show(edit draft.app, edit draft.folder)
      })
    }
  })

  // If a signal stopped the program, it exits by that signal once main has returned.
  if received is some(signal) { Signals.exit_with_signal(signal) }
  ending
}

fn open(path: Path) -> State {
  folder = Folder.open(path)
  var app = App.new(folder.saved())
  if folder.recovered() is some(draft) { app.recover(draft) }
  State { app, folder }
}

// A user who quit has already been asked about any changes. One who was interrupted hasn't.
fn close(edit state: State, ending: ui.Ending) {
  if ending is :quit or state.folder.counts_as_saved(state.app.sheet) {
    return state.folder.discard_draft()
  }

  state.folder.keep_draft(state.app.sheet) catch e {
    Console.print(encode(state.app.sheet))
    io.print_error("failover: your unsaved changes couldn't be kept, so they're printed above")
    fail e
  }

  io.print_error("failover: your unsaved changes will be back when you open this folder again")
}

fn main() -> u8 {
  options = cli.read<Options>("failover") catch e { return cli.report(e) }
  var state = open(options.folder.path()) catch e {
    return match e {
      Damaged(damage) => io.report(1, "failover: {damage.file}: {system.unquoted_line(damage.why)}")
      io.Error(problem) => io.report(1, "failover: {problem}")
    }
  }

  ending = run_on_screen(edit state) catch e {
    return io.report(1, "failover: can't use the terminal: {e}")
  }

  close(edit state, ending) catch e { return io.report(1, "failover: {e}") }

  match ending {
    :quit => 0
    :interrupted => 130  // as a shell reports Ctrl-C
  }
}
