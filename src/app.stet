// The state of the interface, and what the user can do to it. Nothing here draws or uses files.
import ./clips { Clip }
import ./grid { Cell }
import ./sheet { Sheet }
import ./timeline { Timeline }

pub table Screen | title: Str {
  moments        | "Moments"
  clips          | "Clips"
}

pub data App {
  // It's frozen because the event loop copies the App for every key.
  timeline: Frozen<Timeline>,
  screen: Screen = :moments,
  cursor: Cell = Cell { moment: 0, device: 0 },
  clip_row: Size = 0,
}

pub fn App.new(take clip_list: List<Clip>, take sheet: Sheet) -> App {
  App { timeline: Frozen.of(Timeline.of(clip_list, sheet)) }
}

pub fn App.sheet(self) -> read Sheet { @timeline.sheet }

// The name of the device in the cursor's column.
pub fn App.device(self) -> Str { @timeline.devices[@cursor.device] }

pub fn App.turn_screen(edit self, step: Int) {
  @screen = Screen.all[(Int(@screen) + step).floor_mod(Screen.all.size)]
}

// Moves the cursor, which stops at the table's edges.
pub fn App.move(edit self, down: Int, right: Int) {
  @cursor = Cell {
    moment: max(min(@cursor.moment + down, @sheet().moments.size - 1), 0),
    device: max(min(@cursor.device + right, @timeline.devices.size - 1), 0),
  }
}

pub fn App.make_reference(edit self) { @change(Sheet { ..@sheet(), reference: @device() }) }

fn App.change(edit self, take sheet: Sheet) { @show(@timeline.clips, sheet) }

fn App.show(edit self, take clip_list: List<Clip>, take sheet: Sheet) {
  @timeline = Frozen.of(Timeline.of(clip_list, sheet))

  // The table may have shrunk.
  @move(0, 0)
}
