// Turns cuts into drum hits, and says when each is due. Times here are in whole ticks, so that
// rounding can't lose or repeat a hit.
import ./drum { Drum, Sound }
import ./round { BarPlan, Layer }

part proofs/score

pub const ticks_per_bar = 1_000_000

pub data Hit { at: Int, sound: Sound, gain: F64 }

// How hard a cut is hit, on the page and in MIDI.
pub table Accent | gain: F64 | velocity: u8 {
  pinned         | 1.0       | 127
  plain          | 0.8       | 102
  light          | 0.62      | 79
}

// The pinned cut is accented, and the bigger slices are hit a little harder than the rest.
pub fn accent_of(layer: Layer, slice: Int) -> Accent {
  spec slices = layer.serving.division.slices
  require 0 <= slice < layer.serving.division.cuts.size
  claim result.velocity
    == if layer.tier.pin == layer.serving.division.cuts[slice] {
      127
    } else if slices.any(other => other > slices[slice]) {
      79
    } else {
      102
    }

  division = layer.serving.division
  is_big = division.slices[slice] * division.cuts.size >= division.steps
  if layer.tier.pin == division.cuts[slice] { :pinned } else if is_big { :plain } else { :light }
}

// When a tier should be heard, and on which drum. A cut is as far through the bar as it is round
// the tier.
spec fn beats_of(layer: Layer) -> [(Int, Drum)] {
  if layer.tier.is_muted { return [] }
  layer.serving.division.cuts.map(cut => (cut * ticks_per_bar / layer.tier.steps, layer.tier.drum))
}

spec fn beats_in(played: [Hit]) -> [(Int, Drum)] { played.map(hit => (hit.at, hit.sound.drum)) }

// A hit for each cut on each tier that isn't muted, timed from the top of the bar.
pub fn hits(plan: BarPlan) -> List<Hit> {
  claim beats_in(result) == plan.layers.flat_map(beats_of)

  // The knife meets every hit within its bar, and none is silent.
  claim every hit in result { 0 <= hit.at < ticks_per_bar and 0.5 <= hit.gain <= 1.0 }

  var found = List<Hit>()
  for level, layer in plan.layers {
    // The tiers below this one have all of their hits.
    invariant beats_in(found) == plan.layers[..level].flat_map(beats_of)

    if layer.tier.is_muted { continue }
    division = layer.serving.division
    for index, cut in division.cuts {
      invariant beats_in(found)
        == plan.layers[..level].flat_map(beats_of) + beats_of(layer)[..index]

      gain = accent_of(layer, index).gain
      sound = layer.tier.drum.sound_for(layer.name_at(cut))
      found.push(Hit { at: cut * ticks_per_bar / division.steps, sound, gain })
    }
  }

  found
}

// Sounds have to be sent to the speaker a little before they're heard. `tick` is how far round the
// knife is, and the hits before `booked` have been sent. That can be in the next bar, but no
// further.
pub type Knife { pub readonly tick: Int, booked: Int }
  claim 0 <= @tick < ticks_per_bar and @tick <= @booked <= @tick + ticks_per_bar

pub fn Knife.new() -> Knife {
  claim result.tick == 0 and result.booked == 0

  Knife { tick: 0, booked: 0 }
}

// How far the knife can go before it comes to the end of what's booked.
pub fn Knife.ticks_booked(self) -> Size { @booked - @tick }

// Returns true if the knife has passed the top. It waits at the end of what's booked, so if the
// page stalls, the music is late and doesn't come all at once.
pub fn Knife.move(edit self, elapsed: Size) -> Bool {
  spec traveled = min(elapsed, old @booked - old @tick)
  claim result == (old @tick + traveled >= ticks_per_bar)
  claim @tick == (old @tick + traveled) % ticks_per_bar
  claim @booked - @tick == old @booked - old @tick - traveled

  reached = min(@tick + elapsed, @booked)
  passed = if reached >= ticks_per_bar { ticks_per_bar } else { 0 }
  (@tick, @booked) = (reached - passed, @booked - passed)
  passed > 0
}

// How many of the hits are at this tick, with the sound and gain of `like`. Two tiers can have the
// same drum, so there may be several.
spec fn hits_at(among: [Hit], tick: Int, like: Hit) -> Int {
  among.count(hit => hit.at == tick and hit.sound == like.sound and hit.gain == like.gain)
}

// The hits within `ahead` of the knife that haven't been sent yet, timed from where it is now.
pub fn Knife.book(edit self, ahead: Size, this_bar: [Hit], next_bar: [Hit]) -> List<Hit> {
  claim @tick == old @tick
  claim @booked - @tick == max(old @booked - @tick, min(ahead, ticks_per_bar))

  // Nothing is sent for a time that's past, or that was booked before.
  claim every hit in result { old @booked <= @tick + hit.at < @booked }

  // What's sent for the time between is just what the two bars have then.
  claim every like: Hit {
    every tick in old @booked..@booked {
      hits_at(result, tick - @tick, like)
        == hits_at(this_bar, tick, like) + hits_at(next_bar, tick - ticks_per_bar, like)
    }
  }

  (from, to) = (@booked, max(@booked, @tick + min(ahead, ticks_per_bar)))
  @booked = to

  coming = this_bar + next_bar.map(hit => Hit { ..hit, at: hit.at + ticks_per_bar })
  coming.filter(hit => from <= hit.at < to).map(hit => Hit { ..hit, at: hit.at - @tick })
}
