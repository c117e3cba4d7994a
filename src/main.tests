// These tests run the real main on a simulated machine.
import extra/tui
import server/scenarios {
  CommandResult, HostProcess, becomes_true, run_command, start_command, write_file,
}

const clip_list =
  "device,clip,start,frames,rate\nMain,A1,10:00:00,90000,25\nSide,B1,13:00:00,90000,25\n"

fn with_wedding(scene: fn()) {
  scenarios.run(main, autostart: false, files: [("day/clips.csv", clip_list)], scene)
}

fn screen(program: HostProcess) -> Text {
  var pane = tui.Pane.new(80, 24, 0)
  _ = pane.push(program.terminal_output().bytes)
  pane.frame(0).text()
}

// Types the keys, and waits for the screen to show the text.
fn press(program: HostProcess, keys: Str, expected: Str) {
  program.type_text(keys)
  expect becomes_true(5s, () => screen(program).contains(expected))
}

fn start() -> HostProcess {
  program = start_command("day", has_terminal: true)
  press(program, "", "Side")
  program
}

fn refusal(message: Str) -> CommandResult {
  CommandResult { exit_code: 1, stderr: "clocktable: {message}\n" }
}

test "q is a success, and Ctrl-C isn't" with scenarios {
  (key, code) = each(("q", 0), ("\x03", 130))
  with_wedding(() => {
    program = start()
    program.type_text(key)
    expect program.wait_for_exit(5s) == code
  })
}

test "it says why it can't start" with scenarios {
  with_wedding(() => {
    expect run_command("day").stderr.starts_with("clocktable: can't use the terminal")
    expect run_command("night") == refusal("night/clips.csv: no such file or folder")
    write_file("day/clips.csv", "camera\n")
    expect run_command("day") == refusal("clips.csv, line 1: there's no column named device")
  })
}
