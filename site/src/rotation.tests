test "with no old cuts, the first cut is on the pin, or else at the top" {
  expect recut(8, 3, none, []).pattern() == "x..x..x."
  expect recut(8, 3, 2, []).pattern() == "x.x..x.."
}

test "two more guests join the tresillo without moving any of its cuts" {
  // "x.xx.xx." keeps all three too, but it's further round.
  expect recut(8, 5, 0, [0, 3, 6]).pattern() == "xx.x.xx."
}

test "the pin wins over the old cuts" {
  expect recut(8, 4, none, [1, 3, 5]).pattern() == ".x.x.x.x"
  expect recut(8, 4, 0, [1, 3, 5]).pattern() == "x.x.x.x."
}

test "of the rotations that keep as many cuts, the one that moves the rest least wins" {
  // Cuts at 0 and 6 would keep step 0, but the others would be 1 and 2 steps away, not 1 and 1.
  expect recut(12, 2, none, [0, 1, 2]).pattern() == ".x.....x...."
}

test "the same guests keep the same cuts, however they lie" (
  steps: Steps,
  guests: Step,
  first: Step,
) {
  before = divide(steps, guests % steps + 1, first % steps)
  for pin in [none, before.cuts.last()] {
    expect recut(steps, before.cuts.size, pin, before.cuts).pattern() == before.pattern()
  }
}

// This works on the drummer's notation, and shares no code with `recut`.
fn most_kept(steps: Int, guests: Int, pin: Step?, before: Str) -> Int {
  hits = List.filled_by(steps * 2, step => step * guests % steps < guests)
  var most = 0
  for start in 0..steps {
    if pin is some(step) and not hits[start + step] { continue }
    most =
      max(most, List.filled_by(steps, at => hits[start + at] and before[at] == 'x').count(it => it))
  }

  most
}

test "no rotation keeps more cuts" (
  steps: Steps,
  from: Step,
  to: Step,
  first: Step,
  pinned: Step?,
) {
  before = divide(steps, from % steps + 1, first % steps)
  pin: Step? = pinned.map(step => step % steps)
  guests = to % steps + 1
  after = recut(steps, guests, pin, before.cuts)
  expect after.cuts.count(cut => before.cuts.has(cut))
    == most_kept(steps, guests, pin, before.pattern())
}

// Walks both ways from a step until it meets a cut.
fn walk_to_cut(pattern: Str, from: Int) -> Int {
  var walked = 0
  while [from + walked, from - walked].all(at => pattern[at.floor_mod(pattern.size)] != 'x') {
    walked += 1
  }

  walked
}

// The README's whole rule, in the drummer's notation too.
fn winner(steps: Int, guests: Int, pin: Step?, before: [Step], favorite: Str = "") -> Text {
  var ranked = List<(Int, Bool, Int, Int, Text)>()
  for turn in 0..steps {
    marks = List.filled_by(steps, at => {
      if ((at - (pin else 0) - turn) * guests).floor_mod(steps) < guests { "x" } else { "." }
    })

    pattern = marks.join("")
    if pin is some(step) and pattern[step] != 'x' { continue }
    walks = before.map(cut => walk_to_cut(pattern, cut))
    ranked.push((walks.count(walk => walk > 0), pattern != favorite, walks.sum(), turn, pattern))
  }

  ranked.sorted()[0].4
}

test "ties go to the least moved, and then to the first clockwise, on every small tier" {
  steps: Steps = each(2..=10)
  pin: Step? = each(none, some(0), some(steps - 1))
  for from in 0..=steps {
    for first in 0..steps {
      before = divide(steps, from, first).cuts
      for guests in 1..=steps {
        expect recut(steps, guests, pin, before).pattern() == winner(steps, guests, pin, before)
      }
    }
  }
}

test "a favorite comes ahead of the pin's own turn, the least moved and the first clockwise" {
  expect recut(8, 3, 0, [], favorite: divide(8, 3, 5)).pattern() == "x..x.x.."
  expect recut(8, 3, none, [], favorite: divide(8, 3, 1)).pattern() == ".x..x..x"
  expect recut(12, 2, none, [0, 1, 2], favorite: divide(12, 2, 0)).pattern() == "x.....x....."
  expect recut(8, 5, 0, [0, 3, 6], favorite: divide(8, 5, 6)).pattern() == "x.xx.xx."
}

test "a favorite costs neither the pin nor an old cut" {
  expect recut(8, 3, 0, [], favorite: divide(8, 3, 1)).pattern() == "x..x..x."
  expect recut(8, 3, 0, [0, 3, 6], favorite: divide(8, 3, 5)).pattern() == "x..x..x."
}

test "a favorite wins just the ties, on every small tier" {
  set_time_limit(120s)
  steps: Steps = each(2..=8)
  pin: Step? = each(none, some(0), some(steps - 1))
  for from in 0..=steps {
    for first in 0..steps {
      before = divide(steps, from, first).cuts
      for guests in 1..=steps {
        for turn in 0..steps {
          favorite = divide(steps, guests, turn)
          expect recut(steps, guests, pin, before, favorite: favorite).pattern()
            == winner(steps, guests, pin, before, favorite: favorite.pattern())
        }
      }
    }
  }
}

test "a favorite that would have been played anyway changes nothing, not even the first cut" {
  expect recut(16, 4, 6, [], favorite: divide(16, 4, 2)) == recut(16, 4, 6, [])
}
