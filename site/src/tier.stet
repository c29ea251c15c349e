// One tier of the cake, and its guest list.
import fnv
import json { Json }
import ./division { Division, Step, Steps, divide, has_same_steps, max_steps, min_steps }
import ./drum { Drum }
import ./guest { Bar, Bars, Guest, Name, fresh_name, has_distinct_ids, max_bars }

part proofs/tier

pub table Flavor | label: Str {
  chocolate      | "Chocolate"
  strawberry     | "Strawberry"
  lemon          | "Lemon"
  pistachio      | "Pistachio"
  blueberry      | "Blueberry"
}

pub Flavor is Json

// For each number of guests, the first cut of the favorite turn, if there is one.
type Favorites = [Step?; max_steps + 1]

const no_favorites: Favorites = [none; max_steps + 1]

// A flavor can be used again, so `batch` tells this tier from the others that have had it.
pub type Tier {
  pub readonly flavor: Flavor,
  pub readonly batch: Int = 0,
  pub readonly steps: Steps,
  pub readonly pin: Step?,
  pub readonly guests: List<Guest>,
  pub drum: Drum,
  pub is_muted: Bool = false,
  pub readonly next_guest_id: Int = 0,
  pub readonly favorites: Favorites = no_favorites,
}
  // There's a step for everyone, even if they all come at once.
  claim @guests.size <= @steps
  claim (@pin else 0) < @steps
  // No two guests have the same id, and nobody has the next one yet.
  claim has_distinct_ids(@guests)
  claim every guest in @guests { guest.id < @next_guest_id }
  // Each favorite is a way to cut this tier.
  claim every guests, first in @favorites {
    if first is some(step) { 1 <= guests <= @steps and step < @steps }
  }

// A tier as it's saved, or put in a link. `guest_ids` has each guest's id, and then the next one.
// Without it, they're numbered by place. Without `batch`, it's known by what's written.
// `typed_names` has the places of the guests whose names were typed. `favorites` has each one's
// number of guests, and its first cut.
pub data WrittenTier {
  flavor: Flavor,
  steps: Steps,
  pin: Step?,
  guests: List<Guest>,
  drum: Drum,
  is_muted: Bool = false,
  batch: Int? = none,
  guest_ids: (List<Int>, Int)? = none,
  typed_names: List<Int>? = none,
  favorites: List<(Int, Step)>? = none,
}

pub WrittenTier is Json

pub Tier is StandIn {
  fn stand_in(self) -> WrittenTier {
    ids = (@guests.map(guest => guest.id), @next_guest_id)
    typed = List.filled_by(@guests.size, place => place).filter(place => @guests[place].is_typed)
    var favorites = List<(Int, Step)>()
    for headcount, first in @favorites {
      if first is some(step) { favorites.push((headcount, step)) }
    }

    WrittenTier {
      flavor: @flavor,
      steps: @steps,
      pin: @pin,
      guests: @guests,
      drum: @drum,
      is_muted: @is_muted,
      batch: @batch,
      guest_ids: if ids == ids_by_place(@guests) { none } else { ids },
      typed_names: if typed.is_empty() { none } else { typed },
      favorites: if favorites.is_empty() { none } else { favorites },
    }
  }

  fn from_stand_in(take written: WrittenTier) -> Tier? {
    batch = written.batch else Int(fnv.hash_32(json.encode(written)))
    favorites = try read_favorites(written.favorites else [], written.steps)
    WrittenTier { flavor, steps, pin, guests, drum, is_muted, guest_ids, typed_names, .. } =
      take written
    typed = typed_names else []
    (ids, next_guest_id) = guest_ids else ids_by_place(guests)
    if guests.size > steps or (pin else 0) >= steps { return none }
    if typed.any(place => not (0 <= place < guests.size)) { return none }

    // A count that's too big for a Size could overflow as more guests are invited.
    if ids.size != guests.size or Size.of(next_guest_id) is none { return none }
    numbered = List.filled_by(guests.size, place => Guest {
      ..guests[place],
      id: ids[place],
      is_typed: typed.has(place),
    })

    if not has_distinct_ids(numbered) or ids.any(id => id >= next_guest_id) { return none }
    Tier { flavor, batch, steps, pin, guests: numbered, drum, is_muted, next_guest_id, favorites }
  }
}

fn read_favorites(written: [(Int, Step)], steps: Steps) -> Favorites? {
  var favorites = no_favorites
  for (guests, first) in written {
    if not (1 <= guests <= steps) or first >= steps or favorites[guests] is not none { return none }
    favorites[guests] = first
  }

  favorites
}

fn ids_by_place(guests: [Guest]) -> (List<Int>, Int) {
  (List.filled_by(guests.size, place => place), guests.size)
}

pub fn Tier.new(flavor: Flavor, drum: Drum, steps: Steps, pin: Step?) -> Tier {
  require (pin else 0) < steps
  claim result.flavor == flavor
  claim every first in result.favorites { first is none }

  Tier { flavor, steps, pin, guests: [], drum }
}

// Whether these are the same tier, perhaps before and after some edits.
pub fn Tier.is_version_of(self, other: Tier) -> Bool {
  @flavor == other.flavor and @batch == other.batch
}

// A new tier that's just like this one, but has none of its past.
pub fn Tier.rebaked(self, batch: Int) -> Tier {
  claim result.batch == batch
  claim (result.flavor, result.steps, result.pin, result.drum, result.is_muted)
    == (@flavor, @steps, @pin, @drum, @is_muted)
  claim result.favorites == @favorites
  claim result.guests.size == @guests.size
    and every place, guest in result.guests { guest == Guest { ..@guests[place], id: guest.id } }

  guests = List.filled_by(@guests.size, place => Guest { ..@guests[place], id: place })
  Tier { ..self, batch, guests, next_guest_id: guests.size }
}

// The places on the guest list of those who are here in this bar.
pub fn Tier.present(self, bar: Bar) -> List<Int> {
  claim result.size == @headcount(bar)
  claim every place in result { 0 <= place < @guests.size and @guests[place].is_here[bar] }
  claim every place, guest in @guests {
    if guest.is_here[bar] { result.has(place) }
  }

  claim every later in 0..result.size {
    every earlier in 0..later { result[earlier] < result[later] }
  }

  var places = List<Int>()
  for place, guest in @guests {
    if guest.is_here[bar] { places.push(place) }
  }

  places
}

pub fn Tier.headcount(self, bar: Bar) -> Int { @guests.count(guest => guest.is_here[bar]) }

pub fn Tier.is_full(self) -> Bool { @guests.size == @steps }

// Nothing but the guest list has changed, and no id has become free to be given again.
pub spec fn Tier.differs_only_in_guests(self, before: Tier) -> Bool {
  (@flavor, @batch, @steps, @pin, @drum, @is_muted)
      == (before.flavor, before.batch, before.steps, before.pin, before.drum, before.is_muted)
    and @favorites == before.favorites
    and @next_guest_id >= before.next_guest_id
}

// Returns false if the list is full.
pub fn Tier.invite(edit self, take guest: Guest) -> ignorable Bool {
  claim result == not (old self).is_full()
  spec newcomer = Guest { ..old guest, id: old @next_guest_id }
  claim @guests == if result { old @guests + [newcomer] } else { old @guests }
  claim @differs_only_in_guests(old self)

  if @is_full() { return false }
  @guests.push(Guest { ..guest, id: @next_guest_id })
  @next_guest_id += 1
  true
}

// Keeps newcomers from getting any id that another version of this tier has given out.
pub fn Tier.skip_ids_of(edit self, other: Tier) {
  claim @guests == old @guests
  claim @differs_only_in_guests(old self)
  claim every guest in other.guests { guest.id < @next_guest_id }

  @next_guest_id = max(@next_guest_id, other.next_guest_id)
}

// Invites guests so that each bar has its headcount, and the last headcount lasts to the end. They
// get names that aren't `taken`, and the last to come is the first to go.
pub fn Tier.invite_enough_for(edit self, headcounts: [Int], take taken: List<Name>) {
  for place in 0..(headcounts.max() else 0) {
    var guest = Guest { name: fresh_name(taken) }
    for bar in 0..max_bars {
      guest.is_here[bar] = place < headcounts[min(bar, headcounts.size - 1)]
    }

    taken.push(guest.name)
    @invite(guest)
  }
}

pub fn Tier.uninvite(edit self, place: Int) {
  require 0 <= place < @guests.size
  claim @guests == (old @guests)[..place] + (old @guests)[place + 1..]
  claim @differs_only_in_guests(old self)

  _ = @guests.remove(place)
}

pub fn Tier.rename(edit self, place: Int, take name: Name) {
  require 0 <= place < @guests.size
  claim @guests.size == old @guests.size and every at, was in old @guests {
    @guests[at] == if at == place { Guest { ..was, name: old name, is_typed: true } } else { was }
  }

  claim @differs_only_in_guests(old self)

  @guests[place].name = name
  @guests[place].is_typed = true
}

pub fn Tier.set_here(edit self, place: Int, bar: Bar, is_here: Bool) {
  require 0 <= place < @guests.size
  claim @guests.size == old @guests.size and every at, was in old @guests {
    if at == place { @guests[at].is_ticked(was, bar, is_here) } else { @guests[at] == was }
  }

  claim @differs_only_in_guests(old self)

  @guests[place].is_here[bar] = is_here
}

// Everyone on the old list is still in their place. Those below them have new ids, and are here
// from `bar` on.
pub spec fn Tier.has_only_welcomed(self, before: Tier, bar: Bar) -> Bool {
  @guests.size >= before.guests.size and every place, guest in @guests {
    if place < before.guests.size {
      guest.follows(before.guests[place], bar, true)
    } else {
      guest.id >= before.next_guest_id
        and every each_bar in 0..max_bars { guest.is_here[each_bar] == (each_bar >= bar) }
    }
  }
}

// Nobody has joined the list. Anyone who's left it had a stock name, and was sent home from the
// first bar that they came for.
pub spec fn Tier.has_only_sent_home(self, before: Tier, bar: Bar) -> Bool {
  is_nobody_new = every guest in @guests {
    any was in before.guests { guest.follows(was, bar, false) }
  }

  is_nobody_new and every was in before.guests {
    (was.has_stock_name()
        and was.is_here[bar]
        and every earlier in 0..bar { not was.is_here[earlier] })
      or any guest in @guests { guest.follows(was, bar, false) }
  }
}

// Has one more guest here from this bar on, unless every step is taken. That's someone on the list
// who wasn't going to come again, or else a newcomer called `name`. If the list is full, someone
// comes early.
fn Tier.welcome_one(edit self, bar: Bar, bars: Bars, name: Name) {
  require bar < bars
  claim @headcount(bar) == min(old @headcount(bar) + 1, @steps)
  claim @has_only_welcomed(old self, bar)
  claim @differs_only_in_guests(old self)

  if @guests.find_where(guest => guest.bars_left(bar, bars) == 0) is some(place) {
    @guests[place].set_from(bar, true)
  } else if not @is_full() {
    @invite(Guest(name, bar))
  } else if @guests.find_where(guest => not guest.is_here[bar]) is some(place) {
    @guests[place].set_from(bar, true)
  }
}

// Has one guest fewer from this bar on. Whoever would have stayed longest goes, so that the later
// bars thin out too, and among those it's the last on the list.
fn Tier.send_one_home(edit self, bar: Bar, bars: Bars) {
  require bar < bars
  claim @headcount(bar) == max(old @headcount(bar) - 1, 0)
  claim @has_only_sent_home(old self, bar)
  claim @differs_only_in_guests(old self)

  leaver = @present(bar).max_by(place => (@guests[place].bars_left(bar, bars), place)) else return
  @guests[leaver].set_from(bar, false)

  // A name that someone has typed is worth keeping, even for a guest who now never comes.
  if @guests[leaver].bars_left(0, bars) == 0 and @guests[leaver].has_stock_name() {
    @uninvite(leaver)
  }
}

// Has guests come or go, from this bar on, until it has as near to `wanted` as there are steps for.
// Newcomers get names that aren't `taken`.
pub fn Tier.set_headcount(edit self, wanted: Int, bar: Bar, bars: Bars, take taken: List<Name>) {
  require bar < bars
  claim @headcount(bar) == min(max(wanted, 0), @steps)
  claim if wanted >= old @headcount(bar) { @has_only_welcomed(old self, bar) }
  claim if wanted <= old @headcount(bar) { @has_only_sent_home(old self, bar) }
  claim @differs_only_in_guests(old self)

  // A name that was typed is never taken off the list, however it's spelled.
  claim every was in old @guests {
    if was.is_typed {
      any guest in @guests { guest == Guest { ..was, is_here: guest.is_here } }
    }
  }

  headcount = @headcount(bar)
  for count in reverse wanted..headcount {
    invariant @headcount(bar) == max(count, 0)

    @send_one_home(bar, bars)
  }

  for count in headcount..wanted {
    invariant if wanted >= headcount { @headcount(bar) == min(count, @steps) }

    name = fresh_name(taken)
    @welcome_one(bar, bars, name)
    taken.push(name)
  }
}

// Everyone's box for bar `to` is as their box for bar `from` was, and nothing else has changed.
pub spec fn Tier.has_copied_bar(self, before: Tier, from: Bar, to: Bar) -> Bool {
  @differs_only_in_guests(before)
    and @guests.size == before.guests.size
    and every at, was in before.guests { @guests[at].is_ticked(was, to, was.is_here[from]) }
}

// Those who are here for bar `from` are also the ones who are here for bar `to`.
pub fn Tier.copy_bar(edit self, from: Bar, to: Bar) {
  claim @has_copied_bar(old self, from, to)

  for edit guest in @guests { guest.is_here[to] = guest.is_here[from] }
}

pub fn Tier.set_pin(edit self, pin: Step?) {
  require (pin else 0) < @steps
  claim identical(self, Tier { ..old self, pin })

  @pin = pin
}

// The cuts that are preferred for this many guests.
pub fn Tier.favorite(self, guests: Int) -> Division? {
  require 0 <= guests <= @steps
  claim (result is none) == (@favorites[guests] is none)
  claim if result is some(division) { division.steps == @steps and division.cuts.size == guests }

  divide(@steps, guests, try @favorites[guests])
}

// Makes these cuts the favorite for their number of guests, or drops them if they already are.
pub fn Tier.toggle_favorite(edit self, division: Division) {
  require division.steps == @steps, 1 <= division.cuts.size <= @steps
  spec was_favorite =
    (old self).favorite(division.cuts.size) is some(was) and has_same_steps(was.cuts, division.cuts)
  claim if @favorite(division.cuts.size) is some(now) {
    not was_favorite and has_same_steps(now.cuts, division.cuts)
  } else {
    was_favorite
  }

  // The favorites for other numbers of guests, and the rest of the tier, are as they were.
  claim every other, first in old @favorites {
    other == division.cuts.size or @favorites[other] == first
  }

  claim identical(self, Tier { ..old self, favorites: @favorites })

  guests = division.cuts.size
  is_favorite = @favorite(guests) is some(favorite) and favorite.is_cut_like(division)
  @favorites[guests] = if is_favorite { none } else { division.earliest_first_cut() }
}

// The tier can't have fewer steps than guests who come.
pub fn Tier.fewest_steps(self, bars: Bars) -> Int {
  max(min_steps, @guests.count(guest => guest.bars_left(0, bars) > 0))
}

// The place of the last guest who never comes, or better, the last of those with a stock name.
fn Tier.least_missed(self, bars: Bars) -> Int {
  @guests.find_last_where(guest => guest.bars_left(0, bars) == 0 and guest.has_stock_name())
    else @guests.find_last_where(guest => guest.bars_left(0, bars) == 0)
    else panic("everyone comes")
}

// `step` is within half a step of where `was` lay on the circle. The top is also the end.
spec fn is_nearest_step(step: Int, steps: Int, was: Int, old_steps: Int) -> Bool {
  2 * (step * old_steps - was * steps).abs() <= old_steps
    or (step == 0 and 2 * (steps * old_steps - was * steps) <= old_steps)
}

// Comes as near to `wanted` as the guests allow. Those who never come give up as many places as
// they have to, and the pin goes to the step that's nearest to where it was on the circle. The
// favorites mean nothing on other steps.
pub fn Tier.set_steps(edit self, wanted: Steps, bars: Bars) {
  claim @steps == max(wanted, (old @guests).count(guest => guest.bars_left(0, bars) > 0))
  claim every guest in old @guests {
    if guest.bars_left(0, bars) > 0 { @guests.has(guest) }
  }

  // Nobody is dropped whose place isn't needed, and the rest are as they were, in their order.
  claim @guests.size == min(old @guests.size, @steps)
  claim @guests == (old @guests).filter(guest => @guests.has(guest))

  // A typed name isn't dropped while a stock one could have been.
  claim if any guest in @guests { guest.has_stock_name() and guest.bars_left(0, bars) == 0 } {
    every guest in old @guests {
      (guest.has_stock_name() and not guest.is_typed) or @guests.has(guest)
    }
  }

  // A pinned downbeat stays put, and any other pin moves by half a step at most.
  claim (@pin is none) == (old @pin is none)
  claim if old @pin == 0 { @pin == 0 }
  claim is_nearest_step(@pin else 0, @steps, old @pin else 0, old @steps)

  claim if @steps == old @steps {
    @favorites == old @favorites
  } else {
    every first in @favorites { first is none }
  }

  claim (@flavor, @batch, @drum, @is_muted, @next_guest_id)
    == old (@flavor, @batch, @drum, @is_muted, @next_guest_id)

  steps = max(wanted, @fewest_steps(bars))
  while @guests.size > steps {
    // Those who are left are in their old order, which is what `removal_keeps_order` carries on.
    invariant @guests == (old @guests).filter(guest => @guests.has(guest))

    place = @least_missed(bars)
    spec before = @guests
    @uninvite(place)
    proof removal_keeps_order(old @guests, before, @guests, place)
  }

  if @pin is some(pin) { @pin = (2 * pin * steps + @steps) / (2 * @steps) % steps }
  if steps != @steps { @favorites = no_favorites }
  @steps = steps
}
