// The state of the interface, and what the user can do to it. Nothing here draws or uses files.
import unicode
import ./clip_name { Beginnings }
import ./clips { Clip }
import ./grid { Cell }
import ./moves { Move }
import ./sheet { Entry, SharedMoment, Sheet, Tolerance }
import ./timeline { Timeline }

pub table Screen | title: Str {
  moments        | "Moments"
  coverage       | "Coverage"
  clips          | "Clips"
}

pub table Field | prompt: Str     | placeholder: Str {
  new_moment    | "Name:"         | "such as First kiss"
  moment_name   | "Name:"         | ""
  frame         | "Frame:"        | "the clip's first is 0"
  tolerance     | "Milliseconds:" | ""
}

// An open dialog. For a frame, `clip` is a position among the clips of the cursor's device.
pub data Form { field: Field, typed: Text = "", clip: Size = 0, problem: Text = "" }

// What's shown on top of the screen. Anything that Esc closes has to be in here, since this is what
// alt_keys.stet puts back when an Esc turns out to be half of Alt-Esc.
pub data Overlay {
  form: Form? = none,
  shows_help: Bool = false,
  // A message that's shown until the next key.
  notice: Text = "",
}

// The time of an Esc, and the overlay just before it.
pub data BeforeEscape { time: Duration, overlay: Overlay }

data Refusal { reason: Text }

pub type App {
  // These two are frozen because the event loop copies the App for every key.
  pub readonly timeline: Frozen<Timeline>,
  pub readonly name_beginnings: Frozen<Beginnings>,
  pub screen: Screen = :moments,
  pub readonly cursor: Cell = Cell { moment: 0, device: 0 },
  pub readonly part_row: Size = 0,
  // Which page Coverage shows of the selected part's clips, and of the devices' lanes.
  pub part_page: Size = 0,
  pub lane_page: Size = 0,
  pub clip_row: Size = 0,
  // All that Esc closes.
  pub overlay: Overlay = Overlay {},
  // Set if the last key was Esc.
  pub before_escape: BeforeEscape? = none,
  // The sheet and the cursor before each change, for undo.
  earlier: List<(Frozen<Sheet>, Cell)> = [],
}
  // **What I typed is never lost.** An action leaves the sheet alone, or keeps the old one for
  // undo.
  claim every pub method except [undo] {
    (identical(@timeline.sheet, old @timeline.sheet) and identical(@earlier, old @earlier))
      or adds_a_step(@earlier, old @earlier, old @timeline.sheet)
  }

spec fn adds_a_step(
  steps: [(Frozen<Sheet>, Cell)],
  before: [(Frozen<Sheet>, Cell)],
  sheet: Sheet,
) -> Bool {
  steps.size == before.size + 1
    and identical(steps[..before.size], before)
    and identical(steps[before.size].0.value, sheet)
}

pub fn App.new(take clip_list: List<Clip>, take sheet: Sheet) -> App {
  claim identical(result.timeline.sheet, sheet)

  App {
    name_beginnings: Frozen.of(clip_name.shared_beginnings(clip_list)),
    timeline: Frozen.of(Timeline.of(clip_list, sheet)),
  }
}

pub fn App.sheet(self) -> read Sheet { @timeline.sheet }

// The name of the device in the cursor's column.
pub fn App.device(self) -> Str { @timeline.devices[@cursor.device] }

pub fn App.turn_screen(edit self, step: Int) {
  @screen = Screen.all[(Int(@screen) + step).floor_mod(Screen.all.size)]
}

// Moves the cursor, which stops at the table's edges.
pub fn App.move(edit self, down: Int, right: Int) {
  @cursor = Cell {
    moment: max(min(@cursor.moment + down, @sheet().moments.size - 1), 0),
    device: max(min(@cursor.device + right, @timeline.devices.size - 1), 0),
  }
}

pub fn App.select_part(edit self, row: Size) {
  if row != @part_row { (@part_row, @part_page) = (row, 0) }
}

// After the last gap, this goes round to the first.
pub fn App.go_to_next_gap(edit self) {
  count = @timeline.parts.size
  for step in 1..=count {
    row = (@part_row + step) % count
    if @timeline.cover(@timeline.parts[row]) is :gap {
      @select_part(row)
      return
    }
  }

  @overlay.notice = "There are no gaps."
}

pub fn App.make_reference(edit self) {
  claim @timeline.sheet == Sheet { ..old @timeline.sheet, reference: (old self).device() }

  @change(Sheet { ..@sheet(), reference: @device() })
}

pub fn App.ask_for_new_moment(edit self) { @overlay.form = Form { field: :new_moment } }

pub fn App.ask_for_name(edit self) {
  @overlay.form = Form { field: :moment_name, typed: @sheet().moments[@cursor.moment].name }
}

pub fn App.ask_for_tolerance(edit self) {
  @overlay.form = Form { field: :tolerance, typed: "{@sheet().tolerance_ms}" }
}

// Opens the cursor's cell at its entry's clip, or else at the clip that was running at that moment.
// If the user began by typing a digit, that replaces the old frame.
pub fn App.ask_for_frame(edit self, digit: Char?) {
  choices = @timeline.clips_on(@cursor.device)
  if choices.is_empty() {
    @overlay.notice = "The clip list has no clips from {@device()}."
    return
  }

  entry = @timeline.entry(@cursor)
  likely = entry else @timeline.expected_entry(@cursor)
  @overlay.form = Form {
    field: :frame,
    typed: digit.map(first => "{first}") else entry.map(known => "{known.frame}") else "",
    clip: choices.find_where(at => likely?.clip == @timeline.clips[at].name) else 0,
  }
}

// Closes the dialog and makes its change, or leaves it open and says what's wrong.
pub fn App.submit(edit self) {
  claim if @overlay.form is some(open) {
    (old @overlay.form)?.typed == open.typed and identical(@timeline.sheet, old @timeline.sheet)
  } else {
    old @overlay.form is some(closed) and @timeline.sheet == (old self).sheet_after(closed)
  }

  form = @overlay.form.take() else panic("only an open dialog is submitted")
  changed = @sheet_after(form) catch refusal {
    @overlay.form = Form { ..form, problem: refusal.reason }
    return
  }

  @change(changed)
  if form.field is :new_moment { @move(1, 0) }
}

fn App.sheet_after(self, form: Form) -> Sheet {
  // A dialog changes only what it asked about.
  claim if succeeds {
    match form.field {
      :new_moment =>
        result.adds_only(min(@cursor.moment + 1, @timeline.sheet.moments.size), @timeline.sheet)
      :moment_name => result.renames_only(@cursor.moment, @timeline.sheet)
      :frame => result.changes_only_entry(@cursor.moment, @device(), @timeline.sheet)
      :tolerance => result == Sheet { ..@timeline.sheet, tolerance_ms: result.tolerance_ms }
    }
  }

  // The number that's kept is the one that was typed.
  claim if succeeds and form.field is :frame {
    result.moments[@cursor.moment].entries.get(@device()) is some(entry)
      and unicode.trim(form.typed).to_int() == entry.frame
  }

  claim if succeeds and form.field is :tolerance {
    unicode.trim(form.typed).to_int() == result.tolerance_ms
  }

  var sheet = copy @timeline.sheet
  typed = unicode.trim(form.typed)
  match form.field {
    :new_moment => {
      below_cursor = min(@cursor.moment + 1, sheet.moments.size)
      sheet.moments.insert(below_cursor, SharedMoment { name: read_name(typed) })
    }
    :moment_name => sheet.moments[@cursor.moment].name = read_name(typed)
    :frame => {
      clip = @timeline.clips[@timeline.clips_on(@cursor.device)[form.clip]]
      sheet.moments[@cursor.moment].entries[@device()] = read_entry(clip, typed)
    }
    :tolerance => sheet.tolerance_ms = read_tolerance(typed)
  }

  sheet
}

fn read_name(typed: Str) -> Text {
  if typed.is_empty() { fail Refusal { reason: "A moment needs a name." } }
  typed
}

fn read_entry(clip: Clip, typed: Str) -> Entry {
  if typed.to_int() is some(frame) and 0 <= frame < clip.frames {
    return Entry { clip: clip.name, frame }
  }

  fail Refusal { reason: "{clip.name} has frames 0 to {clip.frames - 1}." }
}

fn read_tolerance(typed: Str) -> Tolerance {
  if typed.to_int() is some(number) and Tolerance.of(number) is some(tolerance) { return tolerance }
  fail Refusal { reason: "Type a whole number of milliseconds, from 1 up to a day's worth." }
}

pub fn App.erase_entry(edit self) {
  claim @timeline.sheet.moments.get(old @cursor.moment) is some(moment)
    and not moment.entries.has((old self).device())
  claim @timeline.sheet.changes_only_entry(
    old @cursor.moment,
    (old self).device(),
    old @timeline.sheet,
  )

  var sheet = copy @timeline.sheet
  sheet.moments[@cursor.moment].entries.retain((device, _) => device != @device())
  @change(sheet)
}

pub fn App.delete_moment(edit self) {
  claim @timeline.sheet.has_settings_of(old @timeline.sheet)
  claim @timeline.sheet.moments == (old @timeline.sheet.moments).without(old @cursor.moment)

  var sheet = copy @timeline.sheet
  deleted = sheet.moments.remove(@cursor.moment)
  @change(sheet)
  @overlay.notice = "Deleted {deleted.name}. Press u to bring it back."
}

pub fn App.move_entries(edit self) {
  claim moves.is_move_of(
    @timeline.sheet,
    old @timeline.sheet,
    (old self).device(),
    old @timeline.clips,
  )
  claim moves.loses_nothing(@timeline.sheet, old @timeline.sheet, (old self).device())
  claim @timeline.clips == old @timeline.clips

  move = moves.to_device(@device(), @sheet(), @timeline.clips)
  @overlay.notice = move_summary(move, @device())
  @change(move.sheet)
}

fn move_summary(move: Move, device: Str) -> Text {
  summary = if move.moved == 0 {
    "No entries to move to {device}."
  } else {
    "Moved {move.moved.with_noun("entry", "entries")} to {device}."
  }

  if move.held_back == 0 { return summary }
  left = move.held_back.with_noun("entry", "entries")
  "{summary}\nLeft {left} in place, since {device} can have only one for each moment."
}

pub fn App.undo(edit self) {
  // It takes back one change exactly, and no more.
  claim if (old @earlier).is_empty() {
    identical(@timeline.sheet, old @timeline.sheet)
  } else {
    adds_a_step(old @earlier, @earlier, @timeline.sheet)
  }

  (sheet, cursor) = @earlier.pop() else {
    @overlay.notice = "There's nothing to undo."
    return
  }

  @cursor = cursor
  @show(@timeline.clips, sheet.value)
}

pub fn App.replace_clips(edit self, take clip_list: List<Clip>) {
  claim identical(@timeline.sheet, old @timeline.sheet) and @timeline.clips == clip_list

  @overlay.notice = "Loaded {clip_list.size.with_noun("clip", "clips")}."
  @name_beginnings = Frozen.of(clip_name.shared_beginnings(clip_list))
  @show(clip_list, @sheet())
}

fn App.change(edit self, take sheet: Sheet) {
  claim if sheet == old @timeline.sheet {
    identical(self, old self)
  } else {
    identical(@timeline.sheet, sheet) and adds_a_step(@earlier, old @earlier, old @timeline.sheet)
  }

  if sheet == @sheet() { return }
  @earlier.push((Frozen.of(@sheet()), @cursor))
  @show(@timeline.clips, sheet)
}

fn App.show(edit self, take clip_list: List<Clip>, take sheet: Sheet) {
  claim identical(@timeline.sheet, sheet) and @timeline.clips == clip_list
  claim identical(@earlier, old @earlier)

  @timeline = Frozen.of(Timeline.of(clip_list, sheet))

  // The table and the day may have shrunk.
  @move(0, 0)
  if @part_row >= @timeline.parts.size { @select_part(0) }
}
