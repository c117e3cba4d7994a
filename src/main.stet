// clocktable FOLDER
//
// Opens a wedding's folder, and shows its clock table on the terminal until the user quits.
import cli
import io
import screen_io { ScreenIo }
import system
import terminal
import extra/term_ui as ui
import ./folder { Trouble }
import ./workspace { Workspace }

// Puts the clips that FOLDER/clips.csv lists on one common timeline.
data Options { folder: cli.File }

Options is cli.Cli { folder as "FOLDER" }

// How long the program has to finish after a signal such as SIGTERM.
const time_to_stop = 5s

const ui_options = ui.Options { uses_mouse: false }

// Takes over the terminal, runs the view until it ends, and then puts the terminal back.
fn run_on_screen(edit workspace: Workspace, path: Path) -> ui.Ending {
  (ending, received) = terminal.full_screen(time_to_stop, screen => with ScreenIo = screen.io() {
    ui.run(edit workspace, ui_options, (edit draft, edit provider) => with ui.View = edit provider {
      draft.show(path)
    })
  })

  // If a signal stopped the program, it exits by that signal once main has returned.
  if received is some(signal) { Signals.exit_with_signal(signal) }
  ending
}

fn run(path: Path) -> ui.Ending {
  // **However the screen ends, the table is then saved or printed.**
  claim after run_on_screen(_, _) returned _ { save_or_print called }
  claim after run_on_screen(_, _) failed _ { save_or_print called }

  _lock = folder.lock(path)
  var workspace = Workspace.open(path)
  ending = run_on_screen(edit workspace, path) catch e {
    save_or_print(edit workspace, path)
    fail Trouble { message: "can't use the terminal: {e}" }
  }

  save_or_print(edit workspace, path)
  ending
}

fn save_or_print(edit workspace: Workspace, path: Path) {
  claim Workspace.save returned _
    or any Console.print(text) returned _ { text == workspace.app.timeline.sheet.to_json() }

  workspace.save(path) catch e {
    Console.print(workspace.app.sheet().to_json())
    fail Trouble { message: "can't save the table, so it's printed above: {e.message}" }
  }
}

fn main() -> u8 {
  options = cli.read<Options>("clocktable") catch e { return cli.report(e) }
  ending = run(options.folder.path()) catch e {
    return io.report(1, "clocktable: {system.unquoted_line(e.message)}")
  }

  match ending {
    :quit => 0
    :interrupted => 130  // as a shell reports Ctrl-C
  }
}
