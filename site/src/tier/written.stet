// How a tier is saved, or put in a link, and how it's read back.
part of tier

// `guest_ids` has each guest's id, and then the next one. `typed_names` has the places of the
// guests whose names were typed. `favorites` has each one's number of guests, and its first cut.
pub data WrittenTier {
  flavor: Flavor,
  steps: Steps,
  pin: Step?,
  guests: List<Guest>,
  drum: Drum,
  is_muted: Bool = false,
  batch: Int? = none,
  guest_ids: (List<Int>, Int)? = none,
  typed_names: List<Int>? = none,
  favorites: List<(Int, Step)>? = none,
}

pub WrittenTier is Json

pub Tier is StandIn {
  fn stand_in(self) -> WrittenTier {
    ids = (@guests.map(guest => guest.id), @next_guest_id)
    typed = List.filled_by(@guests.size, place => place).filter(place => @guests[place].is_typed)
    var favorites = List<(Int, Step)>()
    for headcount, first in @favorites {
      if first is some(step) { favorites.push((headcount, step)) }
    }

    WrittenTier {
      flavor: @flavor,
      steps: @steps,
      pin: @pin,
      guests: @guests,
      drum: @drum,
      is_muted: @is_muted,
      batch: @batch,
      guest_ids: if ids == ids_by_place(@guests) { none } else { ids },
      typed_names: if typed.is_empty() { none } else { typed },
      favorites: if favorites.is_empty() { none } else { favorites },
    }
  }

  fn from_stand_in(take written: WrittenTier) -> Tier? { read_tier(written, written.extras()) }
}

// The fields that a written tier may leave out, as older links and saved cakes do.
data Extras {
  batch: Int,
  guest_ids: List<Int>,
  next_guest_id: Int,
  typed_names: List<Int>,
  favorites: List<(Int, Step)>,
}

// Fills in whichever are missing, and refuses nothing. The batch follows from what's written, so
// that every tab gives an old tier the same one.
fn WrittenTier.extras(self) -> Extras {
  (guest_ids, next_guest_id) = @guest_ids else ids_by_place(@guests)
  Extras {
    batch: @batch else Int(fnv.hash_32(json.encode(self))),
    guest_ids,
    next_guest_id,
    typed_names: @typed_names else [],
    favorites: @favorites else [],
  }
}

fn ids_by_place(guests: [Guest]) -> (List<Int>, Int) {
  (List.filled_by(guests.size, place => place), guests.size)
}

// This and the two readers below fill in nothing, and give none for whatever is damaged.
fn read_tier(written: WrittenTier, extras: Extras) -> Tier? {
  if written.guests.size > written.steps or (written.pin else 0) >= written.steps { return none }
  Tier {
    flavor: written.flavor,
    batch: extras.batch,
    steps: written.steps,
    pin: written.pin,
    guests: try read_guests(written.guests, extras),
    drum: written.drum,
    is_muted: written.is_muted,
    next_guest_id: extras.next_guest_id,
    favorites: try read_favorites(extras.favorites, written.steps),
  }
}

fn read_guests(written: [Guest], extras: Extras) -> List<Guest>? {
  (ids, typed) = (extras.guest_ids, extras.typed_names)
  if ids.size != written.size or ids.any(id => id >= extras.next_guest_id) { return none }
  if typed.any(place => not (0 <= place < written.size)) { return none }

  // A count that's too big for a Size could overflow as more guests are invited.
  if Size.of(extras.next_guest_id) is none { return none }

  guests = List.filled_by(written.size, place => Guest {
    ..written[place],
    id: ids[place],
    is_typed: typed.has(place),
  })

  if has_distinct_ids(guests) { guests } else { none }
}

fn read_favorites(written: [(Int, Step)], steps: Steps) -> Favorites? {
  var favorites = no_favorites
  for (guests, first) in written {
    if not (1 <= guests <= steps) or first >= steps or favorites[guests] is not none { return none }
    favorites[guests] = first
  }

  favorites
}
