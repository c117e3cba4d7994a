// What the tests of the screens share. A Session runs the view with no terminal.
import random
import extra/term_ui as ui
import extra/tui
import ./app { App }
import ./helpers { Day, usual_rows }
import ./view

pub const up = "\x1b[A"
pub const down = "\x1b[B"
pub const right = "\x1b[C"
pub const left = "\x1b[D"
pub const backspace = "\x7f"
pub const escape = "\x1b"

pub fn render(edit session: ui.Session, edit app: App) -> tui.Frame {
  session.render((edit provider) => with ui.View = edit provider { view.show(edit app) })
}

// Types the keys, and returns the words on an 80 by 24 screen with one space between them.
pub fn press(edit app: App, keys: Str) -> Text {
  var session = ui.Session.new((80, 24))
  session.send_keys(keys)
  render(edit session, edit app).text().words().list().join(" ")
}

// The same, on a new day that has the usual clips and these moments.
pub fn screen_after(moments: [Str], keys: Str) -> Text {
  var app = Day(usual_rows, moments).app()
  press(edit app, keys)
}

// The keys that move the cursor to a cell, from anywhere.
pub fn keys_to(app: App, row: Size, device: Str) -> Text? {
  column = try app.timeline.devices.find_where(name => name == device)
  up.repeat(app.cursor.moment)
    + down.repeat(row)
    + left.repeat(app.cursor.device)
    + right.repeat(column)
}

// Up to so many columns of letters, of which some are wide or have a separate accent.
pub fn filler(edit rng: random.Rng, columns: Int) -> Text {
  letters = ["a", "b", "_", "e\u{301}", "婚", " "]
  var text = ""
  kinds = 1 + rng.below(letters.size)
  loop {
    longer = text + letters[rng.below(kinds)]
    if tui.display_width(longer) > columns { return text }
    text = longer
  }
}
