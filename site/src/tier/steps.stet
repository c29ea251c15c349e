// The Steps control, and what it does to the guests, the pin and the favorites.
part of tier

// Comes as near to `wanted` as the guests allow. Those who never come give up as many places as
// they have to, and the pin goes to the step that's nearest to where it was on the circle. The
// favorites mean nothing on other steps.
pub fn Tier.set_steps(edit self, wanted: Steps, bars: Bars) {
  claim @steps == max(wanted, (old @guests).count(guest => guest.bars_left(0, bars) > 0))
  claim every guest in old @guests {
    if guest.bars_left(0, bars) > 0 { @guests.has(guest) }
  }

  // Nobody is dropped whose place isn't needed, and the rest are as they were, in their order.
  claim @guests.size == min(old @guests.size, @steps)
  claim @guests == (old @guests).filter(guest => @guests.has(guest))

  // A typed name isn't dropped while a stock one could have been.
  claim if any guest in @guests { guest.has_stock_name() and guest.bars_left(0, bars) == 0 } {
    every guest in old @guests {
      (guest.has_stock_name() and not guest.is_typed) or @guests.has(guest)
    }
  }

  // A pinned downbeat stays put, and any other pin moves by half a step at most.
  claim (@pin is none) == (old @pin is none)
  claim if old @pin == 0 { @pin == 0 }
  claim is_nearest_step(@pin else 0, @steps, old @pin else 0, old @steps)

  claim if @steps == old @steps {
    @favorites == old @favorites
  } else {
    every first in @favorites { first is none }
  }

  claim (@flavor, @batch, @drum, @is_muted, @next_guest_id)
    == old (@flavor, @batch, @drum, @is_muted, @next_guest_id)

  steps = max(wanted, @fewest_steps(bars))
  while @guests.size > steps {
    // Those who are left are in their old order, which is what `removal_keeps_order` carries on.
    invariant @guests == (old @guests).filter(guest => @guests.has(guest))

    place = @least_missed(bars)
    spec before = @guests
    @uninvite(place)
    proof removal_keeps_order(old @guests, before, @guests, place)
  }

  if @pin is some(pin) { @pin = (2 * pin * steps + @steps) / (2 * @steps) % steps }
  if steps != @steps { @favorites = no_favorites }
  @steps = steps
}

// The tier can't have fewer steps than guests who come.
pub fn Tier.fewest_steps(self, bars: Bars) -> Int {
  max(min_steps, @guests.count(guest => guest.bars_left(0, bars) > 0))
}

// The place of the last guest who never comes, or better, the last of those with a stock name.
fn Tier.least_missed(self, bars: Bars) -> Int {
  @guests.find_last_where(guest => guest.bars_left(0, bars) == 0 and guest.has_stock_name())
    else @guests.find_last_where(guest => guest.bars_left(0, bars) == 0)
    else panic("everyone comes")
}

// `step` is within half a step of where `was` lay on the circle. The top is also the end.
spec fn is_nearest_step(step: Int, steps: Int, was: Int, old_steps: Int) -> Bool {
  2 * (step * old_steps - was * steps).abs() <= old_steps
    or (step == 0 and 2 * (steps * old_steps - was * steps) <= old_steps)
}
