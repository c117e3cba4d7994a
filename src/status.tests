import ./helpers { Mistyped, grid_of, mistyped_tables, tolerance, verdicts }
import ./rate { second }

test "a device whose drift comes from a disputed one is disputed, though its offset isn't" {
  entered = grid_of(["0 0 0", "5000 5000 -", "10000 10004 -", "- 9004 9000"])
  expect verdicts(entered) == "uuu ??- ??- -uu"
  expect reached_by_dispute(Sync.of(entered, 0, tolerance), entered, 0, tolerance)
    == [false, true, true]
}

test "an outvoted entry doesn't stand in for the disputed ones that a drift rests on" {
  entered = grid_of([
    "758.6 758.56 758.68",
    "1622.2 1622.12 1621.96",
    "2322.48 2322.52 2322.88",
    "3086.28 3086.08 3086.64",
    "- 3872.36 3872.76",
  ])
  expect verdicts(entered) == "aa? aaX ?a? aXa -aa"
  expect reached_by_dispute(Sync.of(entered, 0, tolerance), entered, 0, tolerance)
    == [false, true, true]
}

test "a highlighted mistake doesn't move a device that's shown as synchronized" {
  set_time_limit(120s)
  for seed in 0..mistyped_tables {
    table = Mistyped.new(u32(seed))
    found = Sync.of(table.entered, 0, tolerance)
    if not found.verdict(table.wrong).is_highlighted { continue }

    is_reached = reached_by_dispute(found, table.entered, 0, tolerance)
    mended = Fit.of(table.entered.without(Set.of([table.wrong])), 0, tolerance)
    for device in 1..4 {
      (some(shown), some(correct)) = (found.clocks[device], mended.clocks[device]) else continue
      if not is_reached[device] and shown.drift?.is_relative == false {
        for time in table.wedding.moments {
          reading = table.wedding.reading(device, time)
          expect (shown.common_time(reading) - correct.common_time(reading)).abs() < second
        }
      }
    }
  }
}
