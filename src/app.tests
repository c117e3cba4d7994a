import ./helpers { Day, clap, kiss, sheet_of, usual_rows }
import ./screen_helpers { backspace, down, keys_to, press, right, up }

type Action =
  | add_moment
  | rename(u8)
  | type_frame(Place, u16)
  | erase(Place)
  | delete_moment(u8)
  | choose_reference(Camera)
  | move_entries(Camera)
  | set_tolerance(Tolerance)
  | undo
  | reload(ClipList)

data Place { row: u8, camera: Camera }

table Camera | device: Str | first_clip: Str {
  main       | "Main"      | "A1"
  side       | "Side"      | "B1"
  renamed    | "Renamed"   | "B1"
}

table ClipList | rows: Str {
  usual        | "Main,A1,10:00:00,90000,25\nSide,B1,13:00:00,90000,50"
  reordered    | "Drone,D1,9:00:00,30,29.97\nSide,B1,13:00:00,90000,50\nMain,A1,11:00:00,90000,25"
  without_side | "Main,A1,10:00:00,90000,25"
  renamed      | "Main,A1,10:00:00,90000,25\nRenamed,B1,13:00:00,90000,50"
}

fn ClipList.clips(self) -> List<Clip> { Day([@rows]).clips() }

fn ClipList.has(self, device: Str) -> Bool { @rows.contains("{device},") }

type Actions = List<Action> where it.size <= 20

test "each change can be undone" {
  var app = Day(usual_rows, [clap, kiss]).app()
  _ = press(edit app, right + each("d", backspace, "7\r", "r", "t0\r", "aVows\r", "n2\r"))
  expect app.sheet() != sheet_of([clap, kiss])
  _ = press(edit app, "u")
  expect app.sheet() == sheet_of([clap, kiss])
  expect press(edit app, "u").contains("There's nothing to undo.")
  expect not press(edit app, down).contains("There's nothing to undo.")
}

test "the sheet is just what the keys made it, through any undos and reloads" (actions: Actions) {
  set_time_limit(120s)
  var versions: List<Sheet> = [
    Sheet { ..sheet_of(["Clap, Main A1 5, Side B1 7"]), tolerance_ms: 120 },
  ]
  var app = App.new(ClipList.usual.clips(), versions[0]), list = ClipList.usual
  for action in actions {
    var sheet = copy versions[versions.size - 1]
    rows = sheet.moments.size
    match action {
      :add_moment => {
        _ = press(edit app, down.repeat(rows) + "aVows\r")
        sheet.moments.push(SharedMoment { name: "Vows" })
      }
      :rename(row) => if rows > 0 {
        _ = press(edit app, up.repeat(rows) + down.repeat(row % rows) + "n2\r")
        sheet.moments[row % rows].name += "2"
      }
      :type_frame(place, frame) => if rows > 0 and list.has(place.camera.device) {
        keys = keys_to(app, place.row % rows, place.camera.device) else panic("it has clips")
        _ = press(edit app, "{keys}{frame}\r")
        sheet.moments[place.row % rows].entries[place.camera.device] = Entry {
          clip: place.camera.first_clip,
          frame,
        }
      }
      :erase(place) => if rows > 0
          and keys_to(app, place.row % rows, place.camera.device) is some(keys) {
        _ = press(edit app, keys + backspace)
        _ = sheet.moments[place.row % rows].entries.swap_remove(place.camera.device)
      }
      :delete_moment(row) => if rows > 0 {
        _ = press(edit app, up.repeat(rows) + down.repeat(row % rows) + "d")
        _ = sheet.moments.remove(row % rows)
      }
      :choose_reference(camera) => if keys_to(app, 0, camera.device) is some(keys) {
        _ = press(edit app, keys + "r")
        sheet.reference = camera.device
      }
      :move_entries(camera) => if keys_to(app, 0, camera.device) is some(keys) {
        _ = press(edit app, keys + "m")

        // Only Side and Renamed share a clip's name, and no list has them both.
        if camera != :main and list.has(camera.device) {
          former = if camera == :side { "Renamed" } else { "Side" }
          for edit moment in sheet.moments {
            entry = moment.entries.get(former) else continue
            if moment.entries.get(camera.device) is some(other) and other != entry { continue }
            moment.entries[camera.device] = entry
            _ = moment.entries.swap_remove(former)
          }
        }
      }
      :set_tolerance(tolerance) => {
        _ = press(edit app, "t{backspace.repeat(8)}{tolerance}\r")
        sheet.tolerance_ms = tolerance
      }
      :undo => {
        _ = press(edit app, "u")
        versions.truncate(max(versions.size - 1, 1))
        sheet = versions[versions.size - 1]
      }
      :reload(next) => {
        app.replace_clips(next.clips())
        list = next
      }
    }

    if sheet != versions[versions.size - 1] { versions.push(sheet) }
    expect app.sheet() == versions[versions.size - 1] and app.overlay.form is none
  }
}
