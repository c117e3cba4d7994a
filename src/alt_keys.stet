// Sees to it that a key with Alt edits a dialog's text, as in a shell, or else does nothing.
import extra/term_ui as ui
import extra/tui { Event }
import ./app { App, BeforeEscape }

// An Esc is only reported after 50 ms of quiet, so two that are this close were sent together.
const together = 25ms

// Returns whether it has taken the event, which nothing else should then see.
pub fn intercept(edit app: App, event: Event) -> Bool {
  before = app.before_escape.take()
  match event {
    :key(:backspace | :char('b' | 'd' | 'f'), :alt) => app.form is none
    :key(_, mods) if mods.has_alt => true
    :key(:escape, :plain) => take_back_escape(edit app, before)
    else => false
  }
}

// Alt-Esc alone isn't reported as one key, but as two Escs. So the second takes back the first.
fn take_back_escape(edit app: App, before: BeforeEscape?) -> Bool {
  if before is some(first) and ui.elapsed() - first.time < together {
    (app.form, app.shows_help, app.notice) = (first.form, first.shows_help, first.notice)
    return true
  }

  app.before_escape = BeforeEscape {
    time: ui.elapsed(),
    form: app.form,
    shows_help: app.shows_help,
    notice: app.notice,
  }

  false
}
