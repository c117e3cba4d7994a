// These tests run the real main on a simulated machine.
import unix
import extra/tui
import server/scenarios {
  CommandResult, HostProcess, becomes_true, read_file, run_command, start_command, write_file,
}
import ./helpers { Day, csv_of, example_day, example_moments }

const two_cameras: List<Text> = ["Main,A1,10:00:00,90000,25", "Side,B1,13:00:00,90000,25"]

// Runs the scene on a machine whose folder "day" has this clip list. It has a saved table only if
// there are moments, as a user's would.
fn with_day(day: Day, scene: fn()) {
  var files: List<(Text, Text)> = [("day/clips.csv", day.csv)]
  if not day.sheet.moments.is_empty() { files.push(("day/moments.json", day.sheet.to_json())) }
  scenarios.run(main, autostart: false, files: files.map(file => (file.0[..], file.1.bytes)), scene)
}

// Starts the program, and waits until it has drawn its last row, which names the keys.
fn start() -> HostProcess {
  program = start_command("day", has_terminal: true)
  press(program, "", "quit")
  program
}

fn screen(program: HostProcess) -> Text {
  var pane = tui.Pane.new(80, 24, 0)
  _ = pane.push(program.terminal_output().bytes)
  pane.frame(0).text()
}

// Whether the screen has these words, on one line or several.
fn says(program: HostProcess, words: Str) -> Bool {
  screen(program).words().list().join(" ").contains(words)
}

// Types the keys, and waits for the screen to show the text.
fn press(program: HostProcess, keys: Str, expected: Str) {
  program.type_text(keys)
  expect becomes_true(5s, () => screen(program).contains(expected))
}

// Types the keys, and returns the screen once the program has had time to act on them.
fn screen_after(program: HostProcess, keys: Str) -> Text {
  program.type_text(keys)
  scenarios.wait(2s)
  screen(program)
}

fn refusal(message: Str) -> CommandResult {
  CommandResult { exit_code: 1, stderr: "clocktable: {message}\n" }
}

fn set_free_space(bytes: Size) {
  scenarios.main_host().edit_disk(disk => disk.free_bytes = bytes)
}

// A terminal sends a key that's pressed with Alt as Esc and that key.
fn alt(key: Str) -> Text { "\x1b{key}" }

// Every ASCII key and one that isn't, and the named keys as each kind of terminal sends them.
fn keys_with_alt() -> List<Text> {
  var keys = List.filled_by(128, code => alt("{Char(u8(code))}"))
  keys.extend([alt("é"), alt("\x1b[Z"), "\x1b[13;3u", "\x1b[27;3;27~"])
  for last in "ABCDFH".chars { keys.extend([alt("\x1b[{last}"), "\x1b[1;3{last}"]) }
  for number in [2, 3, 5, 6] { keys.extend([alt("\x1b[{number}~"), "\x1b[{number};3~"]) }
  keys
}

const out_of_date = "wasn't written, and any earlier copy is out of date:"

test "q is a success, and Ctrl-C isn't" with scenarios {
  (key, code) = each(("q", 0), ("\x03", 130))
  with_day(Day(two_cameras), () => {
    program = start()
    expect says(program, "Device Main Side")
    program.type_text(key)
    expect program.wait_for_exit(5s) == code
  })
}

test "it says why it can't start" with scenarios {
  with_day(Day(two_cameras), () => {
    expect run_command("day").stderr.starts_with("clocktable: can't use the terminal")
    expect run_command("night") == refusal("night/: no such file or folder")
    write_file("day/clips.csv", "camera\n")
    expect run_command("day") == refusal("clips.csv, line 1: there's no column named device")
  })
}

test "Shift-Tab goes back through the screens, and ? or q closes just the help" with scenarios {
  with_day(example_day(), () => {
    program = start()
    table = screen(program)
    shift_tab = "\x1b[Z"
    press(program, shift_tab, "Starts")
    press(program, shift_tab, "Covered by")
    expect screen_after(program, shift_tab) == table
    for key in ["?", "q"] {
      press(program, "?", "Keys and marks")
      expect screen_after(program, key) == table
    }

    expect program.wait_for_exit(1s) is none
    press(program, "\t", "Covered by")
  })
}

test "Alt-Backspace takes back a word in a dialog, and erases no entry" with scenarios {
  (keys, rest) = each(
    ("aFirst dnace", "Name: First │"),
    ("n twice", "Name: Clap │"),
    ("\r", "Frame: the clip's first is 0 │"),
    ("t", "Milliseconds: │"),
  )
  with_day(example_day(), () => {
    program = start()
    table = screen(program)
    expect table.contains("8145")
    _ = screen_after(program, keys + alt("\x7f"))
    expect says(program, rest)
    for key in ["d", "b", "u", "q"] {
      expect screen_after(program, alt(key)).contains("esc cancel")
    }

    expect screen_after(program, "\x1b") == table
    for key in ["\x7f", "d", "q"] { expect screen_after(program, alt(key)) == table }
    program.type_text("q")
    expect program.wait_for_exit(5s) == 0
    expect read_file("day/moments.json") == example_moments
  })
}

test "Alt-B, Alt-D and Alt-F edit a dialog's text by words" with scenarios {
  with_day(example_day(), () => {
    program = start()
    for keys in ["aone two three", alt("b"), alt("b"), alt("d"), alt("f")] {
      _ = screen_after(program, keys)
    }

    press(program, "!", "Name: one  three! ")
  })
}

test "a key with Alt changes nothing but the text that's being typed" with scenarios {
  set_time_limit(120s)

  // The keys that lead to each screen and dialog, and the prompt of its text, if it has one.
  (keys, prompt) = each(
    ("", ""),
    ("u", ""),
    ("\t\x1b[B", ""),
    ("\t\t\x1b[B", ""),
    ("?", ""),
    ("aFirst dance", "Name:"),
    ("n", "Name:"),
    ("\r", "Frame:"),
    ("t", "Milliseconds:"),
  )
  with_day(example_day(), () => {
    program = start()
    before = screen_after(program, "\x1b[B\x1b[C{keys}").lines().map(line => Text(line))
    for key in keys_with_alt() {
      after = screen_after(program, key)
      for row, line in after.lines() {
        expect line == before[row] or (prompt != "" and line.contains(prompt))
      }
    }

    program.type_text("\x03")
    expect program.wait_for_exit(5s) == 130
    expect read_file("day/moments.json") == example_moments
  })
}

test "Esc closes a dialog for good, however often it's tapped" with scenarios {
  taps = each(1..=3)
  with_day(example_day(), () => {
    program = start()
    table = screen(program)
    expect screen_after(program, "aVows" + alt("\x1b")).contains("Name: Vows")
    for _ in 0..taps {
      program.type_text("\x1b")
      scenarios.wait(60ms)
    }

    expect screen_after(program, "") == table
  })
}

test "what's typed is there after the program is killed" with scenarios {
  with_day(Day(two_cameras), () => {
    first = start()
    press(first, "aClap\r25\r\x1b[C50\r", "+03:00:01.000")
    first.signal(each(:kill, :term))
    _ = first.wait_for_exit(10s)
    press(start(), "", "+03:00:01.000")
  })
}

test "a second copy can't open the folder until the first has quit" with scenarios {
  with_day(Day(two_cameras), () => {
    first = start()
    expect run_command("day") == refusal("that folder is already open in another terminal")
    first.type_text("aVows\rq")
    expect first.wait_for_exit(5s) == 0
    press(start(), "", "Vows")
  })
}

test "a damaged table is refused and left alone" with scenarios {
  damaged = each("", `{"reference":"Main","tolerance_ms":0}`, `{"reference":"Main","momnets":[]}`)
  with_day(Day(two_cameras), () => {
    write_file("day/moments.json", damaged)
    expect run_command("day").stderr.starts_with("clocktable: can't read moments.json")
    expect read_file("day/moments.json") == damaged
  })
}

test "l loads the clip list again, unless it has a mistake" with scenarios {
  with_day(Day(two_cameras), () => {
    program = start()
    press(program, "aClap\r25\r\x1b[C50\r", "+03:00:01.000")
    press(program, "t0\r", "+03:00:01.000")
    expect becomes_true(5s, () => read_file("day/moments.json")?.contains("800") == true)
    saved = read_file("day/moments.json")
    write_file("day/clips.csv", csv_of(two_cameras).replace("13:00", "14:00"))
    press(program, "l", "+04:00:01.000")
    write_file("day/clips.csv", csv_of(two_cameras).replace("13:00", "noon"))
    press(program, "l", "Not loaded: clips.csv, line 3")
    expect screen(program).contains("+04:00:01.000")
    expect read_file("day/moments.json") == saved
  })
}

test "a list with a reset clock is refused, at the start and on l" with scenarios {
  reset = csv_of([
    "A,A1,10:00:00,450000,25", "B,B1,00:01:00,45000,25", "B,B2,02:00:00,1500,25",
    "B,B3,00:02:00,45000,25",
  ])
  moments: List<Str> = ["Clap, A A1 0, B B1 0", "Kiss, A A1 30000, B B1 30000"]
  has_moments = each(false, true)
  with_day(Day(two_cameras, if has_moments { moments } else { [] }, reference: "A"), () => {
    program = start()
    write_file("day/clips.csv", reset)
    press(program, "l", "Not loaded: clips.csv, line 5: B films B1 and B3 at once")
    expect screen(program).contains("after a reset") and screen(program).contains("Side")
    program.type_text("q")
    expect program.wait_for_exit(5s) == 0
    expect run_command("day") == refusal(
      "clips.csv, line 5: B films B1 and B3 at once for 00:29:00.000. Check their starts and rates, or give the device another name after a reset"
    )
  })
}

test "only m moves an entry, and the move is saved at once" with scenarios {
  rows: List<Text> = [
    "Ana,A1,10:00:00,90000,25", "Ben,B1,11:00:00,1500,25", "Ben2,B2,00:00:00,1500,25",
  ]
  clap = "Clap, Ana A1 250, Ben B1 0"
  before = Day(rows, [clap, "Kiss, Ana A1 45000, Ben B2 100"])
  after = Day(rows, [clap, "Kiss, Ana A1 45000, Ben2 B2 100"])
  is_killed = each(false, true)
  with_day(before, () => {
    first = start()
    expect says(first, "100 !")
    press(first, "l", "Loaded 3 clips.")
    expect says(first, "100 !") and read_file("day/moments.json") == before.sheet.to_json()

    press(first, "\x1b[C\x1b[Cm", "Moved 1 entry to Ben2.")
    expect read_file("day/moments.json") == after.sheet.to_json()
    if is_killed { first.signal(:kill) } else { first.type_text("q") }
    _ = first.wait_for_exit(10s)

    second = start()
    expect says(second, "-10:29:56.000")
    press(second, "x", "Wrote 3 clips to timeline.csv and sequence.xml.")
    expect says(second, "45000 · 100") and not says(second, "to check")
    expect read_file("day/timeline.csv") is some(text)
      and text.contains("Ben,B1,offset only,,10.000000,70.000000,250,")
      and text.contains("Ben2,B2,offset only,,1796.000000,1856.000000,44900,")
    expect read_file("day/sequence.xml")?.contains("Not placed") == false
  })
}

test "a list with a wrong count of channels is refused, at the start and on l" with scenarios {
  row = each(
    "A,A1,10:00:00,1500,25,17",
    "A,A1,10:00:00,1500,25,-1",
    "A,A1,10:00:00,1500,25,stereo",
    "R,R1,10:00:00,48000,48000,0",
  )
  with_day(Day(two_cameras), () => {
    program = start()
    write_file("day/clips.csv", csv_of([row], extra_column: "channels"))
    press(program, "l", "Not loaded: clips.csv, line 2: channels must be")
    program.type_text("q")
    expect program.wait_for_exit(5s) == 0
    refused = run_command("day")
    expect refused.exit_code == 1
    expect refused.stderr.starts_with("clocktable: clips.csv, line 2: channels must be")
  })
}

test "a save that fails is reported, and tried again" with scenarios {
  with_day(Day(two_cameras), () => {
    program = start()
    set_free_space(0)
    press(program, "aVows\r", "NOT SAVED")
    set_free_space(1 << 20)
    expect becomes_true(5s, () => not screen(program).contains("NOT SAVED"))
    expect read_file("day/moments.json") is some(saved) and saved.contains("Vows")
  })
}

test "a table that can't be saved is printed at the end" with scenarios {
  with_day(Day(two_cameras), () => {
    program = start()
    set_free_space(0)
    program.type_text("aVows\rq")
    expect program.wait_for_exit(5s) == 1
    expect program.terminal_output().contains(`"name": "Vows"`)
  })
}

test "a signal doesn't skip the last try at saving, or the printing" with scenarios {
  (signal, has_room) = (each(unix.SignalKind.term, :hup, :int), each(true, false))
  with_day(Day(two_cameras), () => {
    program = start()
    set_free_space(0)
    press(program, "aVows\r", "NOT SAVED")
    if has_room { set_free_space(1 << 20) }
    program.signal(signal)
    expect program.wait_for_exit(10s) is not none
    expect (read_file("day/moments.json")?.contains("Vows") == true) == has_room
    expect program.terminal_output().contains(`"name": "Vows"`) == not has_room
  })
}

test "whatever fails, what was shown with no warning is there after a power cut" with scenarios {
  with_day(Day(two_cameras), () => {
    program = start()
    var shown = List<Text>()
    simulate(
      () => for name in ["Clap", "Vows"] {
        program.type_text("a{name}\r")
        scenarios.wait(1s)
        text = screen(program)
        is_accepted = text.contains(name) and not text.contains("New moment")

        // If it's stopped and still can't save, it prints the table, with a warning of its own.
        is_warned = text.contains("NOT SAVED") or text.contains("can't save the table")
        if is_accepted and not is_warned { shown.push(name) }
      }
    )

    scenarios.main_host().power_loss()
    restarted = start()
    expect shown.all(name => screen(restarted).contains(name))
  })
}

test "x writes the timeline, or says why it can't" with scenarios {
  with_day(Day(two_cameras), () => {
    program = start()
    press(program, "x", "Wrote 2 clips to timeline.csv and sequence.xml, 1 of them unsynchronized.")
    press(program, "aClap\r25\r\x1b[C50\rx", "Wrote 2 clips to timeline.csv and sequence.xml.")
    set_free_space(0)
    press(program, "x", "Not exported")
    expect read_file("day/timeline.csv") is some(text)
      and text.contains(
        "Side,B1,offset only,,0.000000,3600.000000,0,90000,00:00:00:00,25,09:59:59.000"
      )
  })
}

test "at a rate that no sequence can have, x writes only the timeline" with scenarios {
  row = each("A,A1,10:00:00,1000,12.5,0", "A,A1,10:00:00,48000,48000,1")
  with_day(Day([row], extra_column: "channels"), () => {
    write_file("day/sequence.xml", "earlier")
    program = start()
    press(program, "x", "Wrote 1 clip to timeline.csv.")
    expect says(program, "sequence.xml {out_of_date}")
    expect says(program, "whole or NTSC rate, so list such a video clip first.")
    expect read_file("day/timeline.csv")?.contains("A,A1,reference") == true
    expect read_file("day/sequence.xml") == "earlier"
  })
}

test "if either file can't be written, the other still is, on any screen" with scenarios {
  (blocked, other) = each(("timeline.csv", "sequence.xml"), ("sequence.xml", "timeline.csv"))
  tabs = "\t".repeat(each(0..3))
  day = Day(
    ["A,A1.MP4,10:00:00,1500,25,1", "D,D1.MP4,09:00:00,600,59.94,0"],
    extra_column: "channels",
  )
  with_day(day, () => {
    write_file("day/{blocked}/inside", "")
    program = start()
    press(program, "{tabs}x", "Wrote 2 clips to {other}, 1 of them unsynchronized.")
    expect says(program, "{blocked} {out_of_date} day/{blocked}: it's a folder.")
    expect read_file("day/{other}")?.contains("D1.MP4") == true
  })
}

test "if the disk fills partway through the sequence, the earlier one stays" with scenarios {
  with_day(Day(two_cameras), () => {
    write_file("day/sequence.xml", "earlier")
    program = start()
    set_free_space(1000)
    press(program, "x", "Wrote 2 clips to timeline.csv, 1 of them unsynchronized.")
    set_free_space(0)
    press(program, "x", "Not exported: 2 clips, 1 of them unsynchronized.")
    expect says(program, "timeline.csv {out_of_date}")
      and says(program, "sequence.xml {out_of_date}")
    expect read_file("day/sequence.xml") == "earlier"
  })
}

test "whatever fails during an export, each file is the old one or the new" with scenarios {
  with_day(Day(two_cameras), () => {
    files = ["day/timeline.csv", "day/sequence.xml"]
    program = start()
    press(program, "x", "Wrote 2 clips to timeline.csv and sequence.xml")
    whole = files.map(file => read_file(file))
    expect whole[1]?.contains("<pathurl>file:///here/day/Main/A1</pathurl>") == true
    press(program, "aClap\r25\r\x1b[C50\rx", "Wrote 2 clips to timeline.csv and sequence.xml.")
    earlier = files.map(file => read_file(file))
    press(program, "uuu", "Press a to add a moment")
    simulate(() => {
      program.type_text("x")
      scenarios.wait(1s)
    })

    scenarios.main_host().power_loss()
    for at, file in files { expect [earlier[at], whole[at]].has(read_file(file)) }
  })
}
