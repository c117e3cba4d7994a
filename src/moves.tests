import ./helpers { Day, sheet_of }

const rows: List<Text> = [
  "Main,A1,10:00:00,90000,25", "Ben,B1,11:00:00,1500,25", "New,B1,12:00:00,3000,25",
  "New,B2,00:00:00,1500,25", "Cy,B2,00:00:00,3000,25",
]

fn move_to_new(moments: [Str]) -> Move { to_device("New", sheet_of(moments), Day(rows).clips()) }

test "entries move from any device in every moment, whoever else lists their clip" {
  expect move_to_new(["Clap, Main A1 5, Ben B2 0", "Vows", "Kiss, Gone B2 1499, Ben B1 7"])
    == Move {
      sheet: sheet_of(["Clap, Main A1 5, New B2 0", "Vows", "Kiss, New B2 1499, Ben B1 7"]),
      moved: 2,
    }
}

test "an entry stays if its device lists its clip, or the target hasn't that very frame" {
  entry =
    each("Ben B1 7", "Ben B1 2000", "Cy B2 7", "Ben B2 1500", "Ben b2 0", "Ben A1 0", "New B9 0")
  expect move_to_new(["Clap, {entry}"]) == Move { sheet: sheet_of(["Clap, {entry}"]) }
}

test "an entry that's in the cell is never overwritten, even if it's stale" {
  taken = "Clap, Ben B2 7, New {each("B2 8", "B1 7", "B9 7")}"
  expect move_to_new([taken, "Kiss, Ben B2 9"])
    == Move { sheet: sheet_of([taken, "Kiss, New B2 9"]), moved: 1, held_back: 1 }
}

test "different entries that would share an empty cell all stay" {
  rivals = "Clap, Ben B2 7, Gone B2 7, Lost {each("B2 8", "B1 7")}"
  expect move_to_new([rivals]) == Move { sheet: sheet_of([rivals]), held_back: 3 }
}

test "entries with the same clip and frame become one" {
  expect move_to_new(["Clap, Ben B2 7, Gone B2 7"])
    == Move { sheet: sheet_of(["Clap, New B2 7"]), moved: 2 }
  expect move_to_new(["Clap, Gone B2 8, Ben B2 7, New B2 7"])
    == Move { sheet: sheet_of(["Clap, Gone B2 8, New B2 7"]), moved: 1, held_back: 1 }
}

test "the entries that stay keep their order" {
  after = move_to_new(["Clap, Ben B2 7, Gone G1 0, Lost L1 0"]).sheet
  expect after.moments[0].entries.keys() == ["Gone", "Lost", "New"]
}
