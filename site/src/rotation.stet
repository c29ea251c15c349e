// Which way round a new division goes, so that it disturbs the old cuts least.
import ./division { Division, Step, Steps, cuts_after_turn, divide, has_same_steps }

// One way to place a division, and how well it does.
pub data Rotation { division: Division, honors_pin: Bool, kept: Int, is_favorite: Bool }

// A pinned step has to be cut, unless there's nobody to cut the tier for.
spec fn honors(cuts: [Int], pin: Step?) -> Bool {
  if pin is some(step) { cuts.is_empty() or cuts.has(step) } else { true }
}

spec fn kept_by(cuts: [Int], previous: [Step]) -> Int {
  previous.count(old_cut => cuts.has(old_cut))
}

// The cuts honor the pin, and no rotation of them that also does keeps more of the previous cuts.
pub spec fn is_best_turn(cuts: [Step], steps: Steps, pin: Step?, previous: [Step]) -> Bool {
  honors(cuts, pin) and every turn in 0..steps {
    other = cuts_after_turn(cuts, turn, steps)
    if honors(other, pin) { kept_by(other, previous) <= kept_by(cuts, previous) }
  }
}

// How many steps it is from one to the other, going clockwise.
spec fn clockwise(from: Int, to: Int, steps: Steps) -> Int { (to - from).floor_mod(steps) }

// The same, by the shorter way round.
pub spec fn steps_apart(a: Int, b: Int, steps: Steps) -> Int {
  min(clockwise(a, b, steps), clockwise(b, a, steps))
}

spec fn steps_to_nearest(cuts: [Int], from: Int, steps: Steps) -> Int {
  claim every cut in cuts { result <= steps_apart(cut, from, steps) }
  claim cuts.is_empty() or any cut in cuts { result == steps_apart(cut, from, steps) }

  last = cuts.last() else return 0
  if cuts.size == 1 { return steps_apart(last, from, steps) }
  min(steps_to_nearest(cuts[..cuts.size - 1], from, steps), steps_apart(last, from, steps))
}

spec fn moved_by(cuts: [Int], previous: [Step], steps: Steps) -> Int {
  previous.sum(old_cut => steps_to_nearest(cuts, old_cut, steps))
}

spec fn is_favored(cuts: [Int], favorite: Division?) -> Bool {
  if favorite is some(division) { has_same_steps(cuts, division.cuts) } else { false }
}

// Of the rotations that honor the pin and keep as many cuts, the favorite comes first. After that,
// none moves the others less. Of those that move them as little, none has its first cut sooner,
// going clockwise from the pin or the top.
pub spec fn wins_ties(
  cuts: [Step],
  steps: Steps,
  pin: Step?,
  previous: [Step],
  favorite: Division?,
) -> Bool {
  cuts.is_empty() or every turn in 0..steps {
    other = cuts_after_turn(cuts, turn, steps)
    if honors(other, pin) and kept_by(other, previous) == kept_by(cuts, previous) {
      if is_favored(cuts, favorite) != is_favored(other, favorite) {
        is_favored(cuts, favorite)
      } else if moved_by(cuts, previous, steps) == moved_by(other, previous, steps) {
        clockwise(pin else 0, cuts[0], steps) <= clockwise(pin else 0, other[0], steps)
      } else {
        moved_by(cuts, previous, steps) < moved_by(other, previous, steps)
      }
    }
  }
}

fn judge(take division: Division, pin: Step?, previous: [Step], favorite: Division?) -> Rotation {
  claim result.division == old division
  claim result.honors_pin == honors(result.division.cuts, pin)
  claim result.kept == kept_by(result.division.cuts, previous)
  claim result.is_favorite == is_favored(result.division.cuts, favorite)

  honors_pin = division.cuts.is_empty() or division.cuts.has(pin else division.cuts[0])
  kept = previous.count(old_cut => division.cuts.has(old_cut))
  is_favorite = favorite is some(it) and division.is_cut_like(it)
  Rotation { division, honors_pin, kept, is_favorite }
}

// Every rotation of the even division, starting with the one whose first cut is on the pin.
pub fn rotations(
  steps: Steps,
  guests: Int,
  pin: Step?,
  previous: [Step],
  favorite: Division?,
) -> List<Rotation> {
  require 0 <= guests <= steps, (pin else 0) < steps
  claim result.size == steps and result[0].honors_pin
  claim every turn, candidate in result {
    cuts = candidate.division.cuts
    candidate.division.steps == steps
      and cuts == cuts_after_turn(divide(steps, guests, pin else 0).cuts, turn, steps)
      and candidate.honors_pin == honors(cuts, pin)
      and candidate.kept == kept_by(cuts, previous)
      and candidate.is_favorite == is_favored(cuts, favorite)
  }

  home = divide(steps, guests, pin else 0)
  List.filled_by(steps, turn => judge(home.rotated(turn), pin, previous, favorite))
}

// Cuts a tier for the next bar. If several rotations keep as many cuts, it takes the favorite,
// or else the one that moves the others least, and then the first.
pub fn recut(
  steps: Steps,
  guests: Int,
  pin: Step?,
  previous: [Step],
  favorite: Division? = none,
) -> Division {
  require 0 <= guests <= steps, (pin else 0) < steps
  proved require every cut in previous { cut < steps }
  claim result.steps == steps and result.cuts.size == guests
  claim is_best_turn(result.cuts, steps, pin, previous)
  claim wins_ties(result.cuts, steps, pin, previous, favorite)
  claim if previous.is_empty() and guests > 0 and not is_favored(result.cuts, favorite) {
    result.cuts[0] == (pin else 0)
  }

  candidates = rotations(steps, guests, pin, previous, favorite)
  var best = 0
  for turn, candidate in candidates {
    invariant 0 <= best < steps and candidates[best].honors_pin
    invariant every other in candidates[..turn] {
      if other.honors_pin { other.kept <= candidates[best].kept }
    }

    invariant best <= turn and every rival in 0..turn {
      if candidates[rival].honors_pin and candidates[rival].kept == candidates[best].kept {
        least = moved_by(candidates[best].division.cuts, previous, steps)
        moved = moved_by(candidates[rival].division.cuts, previous, steps)
        if candidates[rival].is_favorite != candidates[best].is_favorite {
          candidates[best].is_favorite
        } else {
          least < moved or (least == moved and best <= rival)
        }
      }
    }

    if candidate.honors_pin and is_better(candidate, candidates[best], previous) { best = turn }
  }

  // Turning the winner any further just gives one of the other candidates.
  spec home = divide(steps, guests, pin else 0).cuts
  spec chosen = candidates[best].division.cuts
  prove every turn in 0..steps {
    cuts_after_turn(chosen, turn, steps) == candidates[(best + turn) % steps].division.cuts
  } by {
    turns_add_up(home, chosen, best, turn, steps)
  }

  candidates[best].division
}

proof fn turns_add_up(home: [Step], once: [Step], first: Int, second: Int, steps: Steps) {
  require 0 <= first < steps, 0 <= second < steps, every cut in home { cut < steps }
  require once == cuts_after_turn(home, first, steps)
  claim cuts_after_turn(once, second, steps)
    == cuts_after_turn(home, (first + second) % steps, steps)
}

// Two divisions for as many guests are rotations of each other, so the best turn loses no cut.
pub proof fn one_turn_keeps_all(now: Division, before: Division, pin: Step?) {
  require now.steps == before.steps, is_best_turn(now.cuts, now.steps, pin, before.cuts)
  claim if now.cuts.size == before.cuts.size and honors(before.cuts, pin) {
    every cut in before.cuts { now.cuts.has(cut) }
  }

  if now.cuts.size == before.cuts.size and not now.cuts.is_empty() {
    turn = clockwise(now.cuts[0], before.cuts[0], now.steps)
    prove every i, cut in now.cuts { (cut + turn) % now.steps == before.cuts[i] }
    prove cuts_after_turn(now.cuts, turn, now.steps) == before.cuts
    prove kept_by(before.cuts, before.cuts) == before.cuts.size
  }
}

// The favorite is passed over only if it misses the pin, or would lose more of the old cuts.
pub spec fn heeds(cuts: [Step], favorite: Division?, pin: Step?, previous: [Step]) -> Bool {
  wish = favorite else return true
  has_same_steps(cuts, wish.cuts)
    or not honors(wish.cuts, pin)
    or kept_by(wish.cuts, previous) < kept_by(cuts, previous)
}

// The favorite is one of the rotations that were weighed.
pub proof fn favorite_is_heeded(now: Division, favorite: Division, pin: Step?, previous: [Step]) {
  require now.steps == favorite.steps, now.cuts.size == favorite.cuts.size
  require is_best_turn(now.cuts, now.steps, pin, previous)
  require wins_ties(now.cuts, now.steps, pin, previous, favorite)
  claim heeds(now.cuts, favorite, pin, previous)

  if not now.cuts.is_empty() {
    turn = clockwise(now.cuts[0], favorite.cuts[0], now.steps)
    prove every i, cut in now.cuts { (cut + turn) % now.steps == favorite.cuts[i] }
    prove cuts_after_turn(now.cuts, turn, now.steps) == favorite.cuts
  }
}

fn is_better(one: Rotation, other: Rotation, previous: [Step]) -> Bool {
  if one.kept != other.kept { return one.kept > other.kept }
  if one.is_favorite != other.is_favorite { return one.is_favorite }
  movement(one.division, previous) < movement(other.division, previous)
}

// How far the old cuts are from the nearest new ones, in all.
fn movement(division: Division, previous: [Step]) -> Int {
  claim if every cut in previous { cut < division.steps } {
    result == moved_by(division.cuts, previous, division.steps)
  }

  previous.sum(
    old_cut => division.cuts.map(cut => distance(cut, old_cut, division.steps)).min() else 0
  )
}

// How many steps apart two steps are, by the shorter way round.
pub fn distance(a: Step, b: Step, steps: Steps) -> Int {
  claim if a < steps and b < steps { result == steps_apart(a, b, steps) }

  apart = (a - b).abs()
  min(apart, steps - apart)
}
