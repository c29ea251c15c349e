// The Guests control, which is given a number, and decides who comes or goes.
part of tier

// Has guests come or go, from this bar on, until it has as near to `wanted` as there are steps for.
// Newcomers get names that aren't `taken`.
pub fn Tier.set_headcount(edit self, wanted: Int, bar: Bar, bars: Bars, take taken: List<Name>) {
  require bar < bars
  claim @headcount(bar) == min(max(wanted, 0), @steps)
  claim if wanted >= old @headcount(bar) { @has_only_welcomed(old self, bar) }
  claim if wanted <= old @headcount(bar) { @has_only_sent_home(old self, bar) }
  claim @differs_only_in_guests(old self)

  // A name that was typed is never taken off the list, however it's spelled.
  claim every was in old @guests {
    if was.is_typed {
      any guest in @guests { guest == Guest { ..was, is_here: guest.is_here } }
    }
  }

  headcount = @headcount(bar)
  for count in reverse wanted..headcount {
    invariant @headcount(bar) == max(count, 0)

    @send_one_home(bar, bars)
  }

  for count in headcount..wanted {
    invariant if wanted >= headcount { @headcount(bar) == min(count, @steps) }

    name = fresh_name(taken)
    @welcome_one(bar, bars, name)
    taken.push(name)
  }
}

// Everyone on the old list is still in their place. Those below them have new ids, and are here
// from `bar` on.
pub spec fn Tier.has_only_welcomed(self, before: Tier, bar: Bar) -> Bool {
  @guests.size >= before.guests.size and every place, guest in @guests {
    if place < before.guests.size {
      guest.follows(before.guests[place], bar, true)
    } else {
      guest.id >= before.next_guest_id
        and every each_bar in 0..max_bars { guest.is_here[each_bar] == (each_bar >= bar) }
    }
  }
}

// Nobody has joined the list. Anyone who's left it had a stock name, and was sent home from the
// first bar that they came for.
pub spec fn Tier.has_only_sent_home(self, before: Tier, bar: Bar) -> Bool {
  is_nobody_new = every guest in @guests {
    any was in before.guests { guest.follows(was, bar, false) }
  }

  is_nobody_new and every was in before.guests {
    (was.has_stock_name()
        and was.is_here[bar]
        and every earlier in 0..bar { not was.is_here[earlier] })
      or any guest in @guests { guest.follows(was, bar, false) }
  }
}

// Has one more guest here from this bar on, unless every step is taken. That's someone on the list
// who wasn't going to come again, or else a newcomer called `name`. If the list is full, someone
// comes early.
fn Tier.welcome_one(edit self, bar: Bar, bars: Bars, name: Name) {
  require bar < bars
  claim @headcount(bar) == min(old @headcount(bar) + 1, @steps)
  claim @has_only_welcomed(old self, bar)
  claim @differs_only_in_guests(old self)

  if @guests.find_where(guest => guest.bars_left(bar, bars) == 0) is some(place) {
    @guests[place].set_from(bar, true)
  } else if not @is_full() {
    @invite(Guest(name, bar))
  } else if @guests.find_where(guest => not guest.is_here[bar]) is some(place) {
    @guests[place].set_from(bar, true)
  }
}

// Has one guest fewer from this bar on. Whoever would have stayed longest goes, so that the later
// bars thin out too, and among those it's the last on the list.
fn Tier.send_one_home(edit self, bar: Bar, bars: Bars) {
  require bar < bars
  claim @headcount(bar) == max(old @headcount(bar) - 1, 0)
  claim @has_only_sent_home(old self, bar)
  claim @differs_only_in_guests(old self)

  leaver = @present(bar).max_by(place => (@guests[place].bars_left(bar, bars), place)) else return
  @guests[leaver].set_from(bar, false)

  // A name that someone has typed is worth keeping, even for a guest who now never comes.
  if @guests[leaver].bars_left(0, bars) == 0 and @guests[leaver].has_stock_name() {
    @uninvite(leaver)
  }
}
