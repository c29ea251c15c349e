// Which guest gets which cut.
import ./division { Step, Steps }
import ./rotation { distance, steps_apart }

// A guest whose old cut is still among the cuts has that one.
pub spec fn is_seat_kept(seat: Step, had: Step?, cuts: [Step]) -> Bool {
  if had is some(cut) and cuts.has(cut) { seat == cut } else { true }
}

// Those whose cuts have gone choose in the order of the list, and before any newcomer.
spec fn chooses_after(other: Int, guest: Int, had: [Step?], cuts: [Step]) -> Bool {
  require 0 <= other < had.size

  if had[other] is some(cut) { other > guest and not cuts.has(cut) } else { true }
}

// If this guest's cut has gone, nobody who chose later has one that's nearer to it.
pub spec fn took_nearest(
  guest: Int,
  seats: [Step],
  had: [Step?],
  cuts: [Step],
  steps: Steps,
) -> Bool {
  require 0 <= guest < had.size, seats.size == had.size

  lost = had[guest] else return true
  cuts.has(lost) or every other in 0..had.size {
    if chooses_after(other, guest, had, cuts) {
      steps_apart(seats[guest], lost, steps) <= steps_apart(seats[other], lost, steps)
    }
  }
}

// Gives one cut to each guest. `had` is the cut that each had in the bar before, if they were here.
// Those whose cuts are still there keep them, those who have lost theirs take the nearest that's
// free, and newcomers get the rest.
pub fn hand_out(cuts: [Step], had: [Step?], steps: Steps) -> List<Step> {
  require had.size == cuts.size
  proved require every cut in cuts { cut < steps }
  proved require every seat in had { (seat else 0) < steps }
  proved require every later in 0..had.size {
    every earlier in 0..later { had[later] is none or had[earlier] != had[later] }
  }

  claim is_permutation(result, cuts)
  claim every guest in 0..had.size { is_seat_kept(result[guest], had[guest], cuts) }
  claim every guest in 0..had.size { took_nearest(guest, result, had, cuts, steps) }

  var seats: List<Step> = cuts
  for guest in 0..had.size {
    invariant is_permutation(seats, cuts)
    invariant every done in 0..guest { is_seat_kept(seats[done], had[done], cuts) }

    if had[guest] is some(cut) and seats.find(cut) is some(holder) { seats.swap(guest, holder) }
  }

  for guest in 0..had.size {
    invariant is_permutation(seats, cuts)
    invariant every anyone in 0..had.size { is_seat_kept(seats[anyone], had[anyone], cuts) }
    invariant every done in 0..guest { took_nearest(done, seats, had, cuts, steps) }

    lost = had[guest] else continue
    if seats[guest] == lost { continue }

    // The guests before this one have their seats already, unless they're new.
    var nearest = guest
    for other in 0..had.size {
      invariant nearest == guest or chooses_after(nearest, guest, had, cuts)
      invariant every seen in 0..other {
        if chooses_after(seen, guest, had, cuts) {
          steps_apart(seats[nearest], lost, steps) <= steps_apart(seats[seen], lost, steps)
        }
      }

      invariant steps_apart(seats[nearest], lost, steps) <= steps_apart(seats[guest], lost, steps)

      is_free = had[other] is none or (other > guest and had[other] != seats[other])
      if is_free and distance(seats[other], lost, steps) < distance(seats[nearest], lost, steps) {
        nearest = other
      }
    }

    seats.swap(guest, nearest)
  }

  seats
}
