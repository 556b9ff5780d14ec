import ./samples { positions, reads }

fn bursts(log: Str) -> List<(Size, Size)> {
  readings = reads(log)
  find(readings, positions(readings), 1m).map(pass => (pass.first, pass.last))
}

test "reads within the window of each other are one pass, however long it lasts" {
  expect bursts("") == []
  expect bursts("A5 A5") == [(0, 1)]
  expect bursts("A5 A6 A7 A8") == [(0, 3)]
  expect bursts("A5 A6.001") == [(0, 0), (1, 1)]
}

test "another mat neither joins a pass nor splits it" {
  expect bursts("A5 B5.2 A5.4 B5.6") == [(0, 2), (1, 3)]
}

test "readings may come in any order" { expect bursts("A9 A5.5 B7 A5") == [(3, 1), (2, 2), (0, 0)] }
