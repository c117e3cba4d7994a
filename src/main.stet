// clocktable FOLDER
//
// Opens a wedding's folder, and shows its clock table on the terminal until the user quits.
import cli
import io
import screen_io { ScreenIo }
import system
import terminal
import extra/term_ui as ui
import ./app { App }
import ./folder
import ./sheet { Sheet }
import ./view

// Puts the clips that FOLDER/clips.csv lists on one common timeline.
data Options { folder: cli.File }

Options is cli.Cli { folder as "FOLDER" }

// How long the program has to finish after a signal such as SIGTERM.
const time_to_stop = 5s

// Takes over the terminal, runs the view until it ends, and then puts the terminal back.
fn run_on_screen(edit app: App) -> ui.Ending {
  (ending, received) = terminal.full_screen(time_to_stop, screen => with ScreenIo = screen.io() {
    ui.run(edit app, (edit draft, edit provider) => with ui.View = edit provider {
      view.show(edit draft)
    })
  })

  // If a signal stopped the program, it exits by that signal once main has returned.
  if received is some(signal) { Signals.exit_with_signal(signal) }
  ending
}

fn report(message: Str) -> u8 { io.report(1, "clocktable: {system.unquoted_line(message)}") }

fn main() -> u8 {
  options = cli.read<Options>("clocktable") catch e { return cli.report(e) }
  path = options.folder.path()
  clip_list = folder.read_clips(path) catch e { return report(e.message) }
  var app = App.new(clip_list, Sheet { reference: clip_list[0].device })
  ending = run_on_screen(edit app) catch e { return report("can't use the terminal: {e}") }

  match ending {
    :quit => 0
    :interrupted => 130  // as a shell reports Ctrl-C
  }
}
