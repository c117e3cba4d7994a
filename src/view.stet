// What surrounds every screen, and the keys that work on all of them.
import extra/term_ui as ui
import extra/tui { Style }
import ./alt_keys
import ./app { App, Screen }
import ./clips_screen
import ./coverage_screen
import ./dialogs
import ./moments_screen
import ./styles

pub fn show(edit app: App) {
  ui.intercept_keys(event => alt_keys.intercept(edit app, event))
  ui.intercept_keys(_ => {
    app.overlay.notice.clear()
    false
  })

  title_bar(app)
  ui.column(height: :fill, () => match app.screen {
    :moments => moments_screen.show(edit app)
    :coverage => coverage_screen.show(edit app)
    :clips => clips_screen.show(edit app)
  })

  if ui.is_pressed(:tab, help: "screen") { app.turn_screen(1) }
  if ui.is_pressed(:tab, mods: :shift) { app.turn_screen(-1) }
  if ui.is_pressed(:char('?'), help: "help") { app.overlay.shows_help = true }
  if ui.is_pressed(:char('q'), help: "quit") { ui.quit() }
  if not app.overlay.notice.is_empty() { ui.text(app.overlay.notice, style: styles.doubtful) }
  ui.key_help()
  dialogs.show(edit app)
  if app.overlay.shows_help { dialogs.show_help(edit app) }
}

fn title_bar(app: App) {
  unsynchronized = app.timeline.sync.clocks.count(clock => clock is none)
  highlighted = app.timeline.highlighted().size
  ui.row(gap: 1, () => {
    for screen in Screen.all {
      ui.label(" {screen.title} ", style: Style { bold: true, reverse: screen == app.screen })
    }

    ui.spacer()
    if highlighted > 0 {
      ui.label("{highlighted.with_noun("entry", "entries")} to check ", style: styles.bad)
    }

    if unsynchronized > 0 {
      ui.label("{unsynchronized} unsynchronized", style: styles.bad)
    }
  })
}
