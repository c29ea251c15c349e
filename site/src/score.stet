// Turns cuts into drum hits, and says when each is due. Times here are in whole ticks, so that
// rounding can't lose or repeat a hit.
import ./drum { Sound }
import ./round { Cake }

pub const ticks_per_bar = 1_000_000

pub data Hit { at: Int, sound: Sound, gain: F64 }

// A hit for each cut on each tier that isn't muted, timed from the top of the bar.
pub fn hits(cake: Cake) -> List<Hit> {
  var found = List<Hit>()
  for layer in cake.layers {
    if layer.tier.is_muted { continue }
    division = layer.serving.division
    for index, cut in division.cuts {
      // The pinned cut is accented, and the bigger slices are hit a little harder than the rest.
      is_big = division.slices[index] * division.cuts.size >= division.steps
      gain = if layer.tier.pin == cut { 1.0 } else if is_big { 0.8 } else { 0.62 }
      sound = layer.tier.drum.sound_for(layer.name_at(cut))
      found.push(Hit { at: cut * ticks_per_bar / division.steps, sound, gain })
    }
  }

  found
}

// Sounds have to be sent to the speaker a little before they're heard. `tick` is how far round the
// knife is, and the hits before `booked` have been sent. That can be in the next bar, but no
// further.
pub type Knife { pub readonly tick: Int, booked: Int }
  claim 0 <= @tick < ticks_per_bar and @tick <= @booked <= @tick + ticks_per_bar

pub fn Knife.new() -> Knife { Knife { tick: 0, booked: 0 } }

// Returns true if the knife has passed the top. It waits at the end of what's booked, so if the
// page stalls, the music is late and doesn't come all at once.
pub fn Knife.move(edit self, elapsed: Size) -> Bool {
  reached = min(@tick + elapsed, @booked)
  passed = if reached >= ticks_per_bar { ticks_per_bar } else { 0 }
  (@tick, @booked) = (reached - passed, @booked - passed)
  passed > 0
}

// The hits within `ahead` of the knife that haven't been sent yet, timed from where it is now.
pub fn Knife.book(edit self, ahead: Size, this_bar: [Hit], next_bar: [Hit]) -> List<Hit> {
  (from, to) = (@booked, max(@booked, @tick + min(ahead, ticks_per_bar)))
  @booked = to

  coming = this_bar + next_bar.map(hit => Hit { ..hit, at: hit.at + ticks_per_bar })
  coming.filter(hit => from <= hit.at < to).map(hit => Hit { ..hit, at: hit.at - @tick })
}
