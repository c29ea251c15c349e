import ./division { divide }

test "guests keep their cuts, and newcomers get the new ones" {
  expect hand_out([1, 3, 5, 6, 0], [0, 3, none, 6, none], 8) is [0, 3, 1 | 5, 6, 1 | 5]
}

test "a guest whose cut has gone takes the nearest free one, even across the top" {
  expect hand_out([0, 4, 8, 12], [none, 15, 8, 5], 16) == [12, 0, 8, 4]
}

test "a guest whose cut has gone doesn't take one that someone has kept" {
  expect hand_out([0, 4], [1, 0], 8) == [4, 0]
}

test "of two guests whose cuts have gone, the first on the list chooses first" {
  expect hand_out([0, 4, 8], [3, 5, none], 12) == [4, 8, 0]
  expect hand_out([0, 4, 8], [none, 5, 3], 12) == [8, 4, 0]
}

test "nobody is moved from a cut that's kept" (steps: Steps, from: Step, to: Step, first: Step) {
  before = divide(steps, from % steps + 1, first % steps).cuts
  cuts = divide(steps, to % steps + 1, 0).cuts
  had = List.filled_by(cuts.size, guest => before.get(cuts.size - 1 - guest))
  for guest, seat in hand_out(cuts, had, steps) {
    if had[guest] is some(cut) and cuts.has(cut) { expect seat == cut }
  }
}
