// Which guest gets which cut.
import ./division { Step, Steps }
import ./rotation { distance }

// A guest whose old cut is still among the cuts has that one.
pub spec fn is_seat_kept(seat: Step, had: Step?, cuts: [Step]) -> Bool {
  if had is some(cut) and cuts.has(cut) { seat == cut } else { true }
}

// Gives one cut to each guest. `had` is the cut that each had in the bar before, if they were here.
// Those whose cuts are still there keep them, those who have lost theirs take the nearest that's
// free, and newcomers get the rest.
pub fn hand_out(cuts: [Step], had: [Step?], steps: Steps) -> List<Step> {
  require had.size == cuts.size
  proved require every later in 0..had.size {
    every earlier in 0..later { had[later] is none or had[earlier] != had[later] }
  }

  claim is_permutation(result, cuts)
  claim every guest in 0..had.size { is_seat_kept(result[guest], had[guest], cuts) }

  var seats: List<Step> = cuts
  for guest in 0..had.size {
    invariant is_permutation(seats, cuts)
    invariant every done in 0..guest { is_seat_kept(seats[done], had[done], cuts) }

    if had[guest] is some(cut) and seats.find(cut) is some(holder) { seats.swap(guest, holder) }
  }

  for guest in 0..had.size {
    invariant is_permutation(seats, cuts)

    lost = had[guest] else continue
    if seats[guest] == lost { continue }

    // The guests before this one have their seats already, unless they're new.
    var nearest = guest
    for other in 0..had.size {
      is_free = had[other] is none or (other > guest and had[other] != seats[other])
      if is_free and distance(seats[other], lost, steps) < distance(seats[nearest], lost, steps) {
        nearest = other
      }
    }

    seats.swap(guest, nearest)
  }

  seats
}
