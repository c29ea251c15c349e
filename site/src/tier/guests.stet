// The edits of a tier's guest list.
part of tier

// Nothing but the guest list has changed, and no id has become free to be given again.
pub spec fn Tier.differs_only_in_guests(self, before: Tier) -> Bool {
  (@flavor, @batch, @steps, @pin, @drum, @is_muted)
      == (before.flavor, before.batch, before.steps, before.pin, before.drum, before.is_muted)
    and @favorites == before.favorites
    and @next_guest_id >= before.next_guest_id
}

// Returns false if the list is full.
pub fn Tier.invite(edit self, take guest: Guest) -> ignorable Bool {
  claim result == not (old self).is_full()
  spec newcomer = Guest { ..old guest, id: old @next_guest_id }
  claim @guests == if result { old @guests + [newcomer] } else { old @guests }
  claim @differs_only_in_guests(old self)

  if @is_full() { return false }
  @guests.push(Guest { ..guest, id: @next_guest_id })
  @next_guest_id += 1
  true
}

// Keeps newcomers from getting any id that another version of this tier has given out.
pub fn Tier.skip_ids_of(edit self, other: Tier) {
  claim @guests == old @guests
  claim @differs_only_in_guests(old self)
  claim every guest in other.guests { guest.id < @next_guest_id }

  @next_guest_id = max(@next_guest_id, other.next_guest_id)
}

// Invites guests so that each bar has its headcount, and the last headcount lasts to the end. They
// get names that aren't `taken`, and the last to come is the first to go.
pub fn Tier.invite_enough_for(edit self, headcounts: [Int], take taken: List<Name>) {
  for place in 0..(headcounts.max() else 0) {
    var guest = Guest { name: fresh_name(taken) }
    for bar in 0..max_bars {
      guest.is_here[bar] = place < headcounts[min(bar, headcounts.size - 1)]
    }

    taken.push(guest.name)
    @invite(guest)
  }
}

pub fn Tier.uninvite(edit self, place: Int) {
  require 0 <= place < @guests.size
  claim @guests == (old @guests)[..place] + (old @guests)[place + 1..]
  claim @differs_only_in_guests(old self)

  _ = @guests.remove(place)
}

pub fn Tier.rename(edit self, place: Int, take name: Name) {
  require 0 <= place < @guests.size
  claim @guests.size == old @guests.size and every at, was in old @guests {
    @guests[at] == if at == place { Guest { ..was, name: old name, is_typed: true } } else { was }
  }

  claim @differs_only_in_guests(old self)

  @guests[place].name = name
  @guests[place].is_typed = true
}

pub fn Tier.set_here(edit self, place: Int, bar: Bar, is_here: Bool) {
  require 0 <= place < @guests.size
  claim @guests.size == old @guests.size and every at, was in old @guests {
    if at == place { @guests[at].is_ticked(was, bar, is_here) } else { @guests[at] == was }
  }

  claim @differs_only_in_guests(old self)

  @guests[place].is_here[bar] = is_here
}

// Everyone's box for bar `to` is as their box for bar `from` was, and nothing else has changed.
pub spec fn Tier.has_copied_bar(self, before: Tier, from: Bar, to: Bar) -> Bool {
  @differs_only_in_guests(before)
    and @guests.size == before.guests.size
    and every at, was in before.guests { @guests[at].is_ticked(was, to, was.is_here[from]) }
}

// Those who are here for bar `from` are also the ones who are here for bar `to`.
pub fn Tier.copy_bar(edit self, from: Bar, to: Bar) {
  claim @has_copied_bar(old self, from, to)

  for edit guest in @guests { guest.is_here[to] = guest.is_here[from] }
}
