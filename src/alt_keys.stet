// Sees to it that a key with Alt edits a dialog's text, as in a shell, or else does nothing.
import extra/term_ui as ui
import extra/tui { Event }
import ./app { App, BeforeEscape }

// An Esc is only reported after 50 ms of quiet, so two that are this close were sent together.
const together = 25ms

// Returns whether it has taken the event, which nothing else should then see.
pub fn intercept(edit app: App, event: Event) -> Bool {
  before = app.before_escape.take()
  match event {
    // A dialog's text field edits by words with these four, so they're let through if one is open.
    // Otherwise they're taken, like any other key with Alt.
    :key(:backspace | :char('b' | 'd' | 'f'), :alt) => app.overlay.form is none
    :key(_, mods) if mods.has_alt => true
    :key(:escape, :plain) => take_back_escape(edit app, before)
    else => false
  }
}

// Alt-Esc alone isn't reported as one key, but as two Escs. So the second takes back the first.
fn take_back_escape(edit app: App, before: BeforeEscape?) -> Bool {
  if before is some(first) and ui.elapsed() - first.time < together {
    app.overlay = first.overlay
    return true
  }

  app.before_escape = BeforeEscape { time: ui.elapsed(), overlay: app.overlay }
  false
}
