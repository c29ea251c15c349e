// Which guest gets which cut.
import ./division { Step, Steps }
import ./rotation { distance }

// Gives one cut to each guest. `had` is the cut that each had in the bar before, if they were here.
// Those whose cuts are still there keep them, those who have lost theirs take the nearest that's
// free, and newcomers get the rest.
pub fn hand_out(cuts: [Step], had: [Step?], steps: Steps) -> List<Step> {
  require had.size == cuts.size
  claim is_permutation(result, cuts)

  var seats: List<Step> = cuts
  for guest in 0..had.size {
    if had[guest] is some(cut) and seats.find(cut) is some(holder) { seats.swap(guest, holder) }
  }

  for guest in 0..had.size {
    lost = had[guest] else continue
    if seats[guest] == lost { continue }

    // The guests before this one have their seats already, unless they're new.
    var nearest = guest
    for other in 0..had.size {
      is_free = had[other] is none or (other > guest and had[other] != seats[other])
      if is_free and distance(seats[other], lost, steps) < distance(seats[nearest], lost, steps) {
        nearest = other
      }
    }

    seats.swap(guest, nearest)
  }

  seats
}
