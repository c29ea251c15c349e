// One tier of the cake. Its parts in tier/ edit the guest list, set the number of guests and of
// steps, choose favorites, and write it down.
import fnv
import json { Json }
import ./division { Division, Step, Steps, divide, has_same_steps, max_steps, min_steps }
import ./drum { Drum }
import ./guest { Bar, Bars, Guest, Name, fresh_name, has_distinct_ids, max_bars }

part tier/guests, tier/headcount, tier/steps, tier/favorites, tier/written, proofs/tier

pub table Flavor | label: Str {
  chocolate      | "Chocolate"
  strawberry     | "Strawberry"
  lemon          | "Lemon"
  pistachio      | "Pistachio"
  blueberry      | "Blueberry"
}

pub Flavor is Json

// For each number of guests, the first cut of the favorite turn, if there is one.
type Favorites = [Step?; max_steps + 1]

const no_favorites: Favorites = [none; max_steps + 1]

// A flavor can be used again, so `batch` tells this tier from the others that have had it.
pub type Tier {
  pub readonly flavor: Flavor,
  pub readonly batch: Int = 0,
  pub readonly steps: Steps,
  pub readonly pin: Step?,
  pub readonly guests: List<Guest>,
  pub drum: Drum,
  pub is_muted: Bool = false,
  pub readonly next_guest_id: Int = 0,
  pub readonly favorites: Favorites = no_favorites,
}
  // There's a step for everyone, even if they all come at once.
  claim @guests.size <= @steps
  claim (@pin else 0) < @steps
  // No two guests have the same id, and nobody has the next one yet.
  claim has_distinct_ids(@guests)
  claim every guest in @guests { guest.id < @next_guest_id }
  // Each favorite is a way to cut this tier.
  claim every guests, first in @favorites {
    if first is some(step) { 1 <= guests <= @steps and step < @steps }
  }

pub fn Tier.new(flavor: Flavor, drum: Drum, steps: Steps, pin: Step?) -> Tier {
  require (pin else 0) < steps
  claim result.flavor == flavor
  claim every first in result.favorites { first is none }

  Tier { flavor, steps, pin, guests: [], drum }
}

// Whether these are the same tier, perhaps before and after some edits.
pub fn Tier.is_version_of(self, other: Tier) -> Bool {
  @flavor == other.flavor and @batch == other.batch
}

// A new tier that's just like this one, but has none of its past.
pub fn Tier.rebaked(self, batch: Int) -> Tier {
  claim result.batch == batch
  claim (result.flavor, result.steps, result.pin, result.drum, result.is_muted)
    == (@flavor, @steps, @pin, @drum, @is_muted)
  claim result.favorites == @favorites
  claim result.guests.size == @guests.size
    and every place, guest in result.guests { guest == Guest { ..@guests[place], id: guest.id } }

  guests = List.filled_by(@guests.size, place => Guest { ..@guests[place], id: place })
  Tier { ..self, batch, guests, next_guest_id: guests.size }
}

// The places on the guest list of those who are here in this bar.
pub fn Tier.present(self, bar: Bar) -> List<Int> {
  claim result.size == @headcount(bar)
  claim every place in result { 0 <= place < @guests.size and @guests[place].is_here[bar] }
  claim every place, guest in @guests {
    if guest.is_here[bar] { result.has(place) }
  }

  claim every later in 0..result.size {
    every earlier in 0..later { result[earlier] < result[later] }
  }

  var places = List<Int>()
  for place, guest in @guests {
    if guest.is_here[bar] { places.push(place) }
  }

  places
}

pub fn Tier.headcount(self, bar: Bar) -> Int { @guests.count(guest => guest.is_here[bar]) }

pub fn Tier.is_full(self) -> Bool { @guests.size == @steps }

pub fn Tier.set_pin(edit self, pin: Step?) {
  require (pin else 0) < @steps
  claim identical(self, Tier { ..old self, pin })

  @pin = pin
}
