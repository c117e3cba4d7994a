import ./helpers { grid_of, tolerance }

test "devices are linked through each other, by the shortest chain" {
  expect grid_of(["- - 5 6", "- 3 4 -", "1 2 - -"]).chain_lengths(0) == [0, 1, 2, 3]
  expect grid_of(["- - 5 6", "- 3 4 -", "1 2 - -", "7 - - 8"]).chain_lengths(3) == [1, 2, 1, 0]
}

test "two devices that only share moments with each other have no chain" {
  expect grid_of(["1 2 - -", "- - 3 4", "- - 5 6"]).chain_lengths(0) == [0, 1, none, none]
  expect Grid { devices: 2, rows: [] }.chain_lengths(1) == [none, 0]
}

test "drift needs two shared moments ten minutes apart, in any order" {
  expect grid_of(["600 700", "0 100"]).may_estimate_drift(0, 1, tolerance)
  expect not grid_of(["0 100"]).may_estimate_drift(0, 1, tolerance)
  expect not grid_of(["0 100", "0 100"]).may_estimate_drift(0, 1, tolerance)
  expect not grid_of(["0 100", "599.9 699.9"]).may_estimate_drift(0, 1, tolerance)
  expect not grid_of(["0 100", "- 9000"]).may_estimate_drift(0, 1, tolerance)
}
