// The dialogs in which the user types a name, a frame or the tolerance, and the help.
import extra/term_ui as ui
import ./app { App, Form }
import ./clip_name
import ./explain
import ./styles
import ./times

pub fn show(edit app: App) {
  var form = app.overlay.form else return
  var is_submitted = false, is_canceled = false
  ui.dialog("form", title(app, form), width: :fixed(64), () => {
    match form.field {
      :new_moment | :moment_name => {}
      :frame => clip_list(app, edit form)
      :tolerance => ui.text("How many milliseconds apart may two entries of a moment be?")
    }

    ui.row(gap: 1, () => {
      ui.label(form.field.prompt, style: styles.heading)
      is_submitted = ui.text_input("typed", edit form.typed, placeholder: form.field.placeholder)
    })

    ui.text(form.problem, style: styles.bad)
    ui.label("enter accept · esc cancel", style: styles.muted)
    is_canceled = ui.is_pressed(:escape)
  })

  app.overlay.form = if is_canceled { none } else { form }
  if is_submitted { app.submit() }
}

fn title(app: App, form: Form) -> Text {
  match form.field {
    :new_moment => "New moment"
    :moment_name => "Rename the moment"
    :frame => "{app.sheet().moments[app.cursor.moment].name}, on {app.device()}"
    :tolerance => "Tolerance"
  }
}

fn clip_list(app: App, edit form: Form) {
  choices = app.timeline.clips_on(app.cursor.device)
  ui.label("Choose the clip with Up and Down.", style: styles.muted)
  form.clip = ui.list(
    "clips",
    choices.size,
    form.clip,
    takes_focus: false,
    height: :fixed(min(choices.size, 8)),
    at => {
      clip = app.timeline.clips[choices[at]]
      ui.row(gap: 1, () => {
        clip_name.show(clip, app.name_beginnings.value)
        ui.label(times.clock_text(clip.start))
        ui.label(clip.frames.with_noun("frame", "frames"), align: :right, width: :fixed(20))
      })
    },
  )

  ui.separator()
  clip_name.show_whole(app.timeline.clips[choices[form.clip]])
  if app.timeline.state(app.cursor) is :empty | :judged(:outvoted)
      and app.timeline.expected_entry(app.cursor) is some(expected) {
    ui.text("The others put it near {explain.place(expected)}.", style: styles.muted)
  }
}

const help_text = """
  Tab      next screen            x  export timeline and sequence
  Arrows   move                   l  load clips.csv again
  g        next gap, in Coverage  q  quit (all is saved as you go)
  c, v     more clips or devices, if Coverage can't fit them all

  In Moments
  0-9      type a frame           a  add a moment
  Enter    change a frame         n  rename the moment
  Delete   erase a frame          d  delete the moment
  t        set the tolerance      r  make this device the reference
  u        undo                   m  move entries to this device

  ✓  agrees with the other entries
  ✗  disagrees with them, and is left out
  ?  is one of several that can't all be right
  !  names a clip or a frame that isn't in the clip list
     An entry with no mark has little or nothing to check it.
  """

pub fn show_help(edit app: App) {
  ui.dialog("help", "Keys and marks", width: :fixed(70), () => {
    for line in help_text.lines() { ui.label(line) }
    if ui.is_pressed(:escape, help: "close")
        or ui.is_pressed(:char('?'))
        or ui.is_pressed(:char('q')) {
      app.overlay.shows_help = false
    }

    ui.key_help()
  })
}
