// How a tier is saved, or put in a link, and how it's read back.
part of tier

// A tier as it's saved, or put in a link. `guest_ids` has each guest's id, and then the next one.
// Without it, they're numbered by place. Without `batch`, it's known by what's written.
// `typed_names` has the places of the guests whose names were typed. `favorites` has each one's
// number of guests, and its first cut.
pub data WrittenTier {
  flavor: Flavor,
  steps: Steps,
  pin: Step?,
  guests: List<Guest>,
  drum: Drum,
  is_muted: Bool = false,
  batch: Int? = none,
  guest_ids: (List<Int>, Int)? = none,
  typed_names: List<Int>? = none,
  favorites: List<(Int, Step)>? = none,
}

pub WrittenTier is Json

pub Tier is StandIn {
  fn stand_in(self) -> WrittenTier {
    ids = (@guests.map(guest => guest.id), @next_guest_id)
    typed = List.filled_by(@guests.size, place => place).filter(place => @guests[place].is_typed)
    var favorites = List<(Int, Step)>()
    for headcount, first in @favorites {
      if first is some(step) { favorites.push((headcount, step)) }
    }

    WrittenTier {
      flavor: @flavor,
      steps: @steps,
      pin: @pin,
      guests: @guests,
      drum: @drum,
      is_muted: @is_muted,
      batch: @batch,
      guest_ids: if ids == ids_by_place(@guests) { none } else { ids },
      typed_names: if typed.is_empty() { none } else { typed },
      favorites: if favorites.is_empty() { none } else { favorites },
    }
  }

  fn from_stand_in(take written: WrittenTier) -> Tier? {
    batch = written.batch else Int(fnv.hash_32(json.encode(written)))
    favorites = try read_favorites(written.favorites else [], written.steps)
    WrittenTier { flavor, steps, pin, guests, drum, is_muted, guest_ids, typed_names, .. } =
      take written
    typed = typed_names else []
    (ids, next_guest_id) = guest_ids else ids_by_place(guests)
    if guests.size > steps or (pin else 0) >= steps { return none }
    if typed.any(place => not (0 <= place < guests.size)) { return none }

    // A count that's too big for a Size could overflow as more guests are invited.
    if ids.size != guests.size or Size.of(next_guest_id) is none { return none }
    numbered = List.filled_by(guests.size, place => Guest {
      ..guests[place],
      id: ids[place],
      is_typed: typed.has(place),
    })

    if not has_distinct_ids(numbered) or ids.any(id => id >= next_guest_id) { return none }
    Tier { flavor, batch, steps, pin, guests: numbered, drum, is_muted, next_guest_id, favorites }
  }
}

fn read_favorites(written: [(Int, Step)], steps: Steps) -> Favorites? {
  var favorites = no_favorites
  for (guests, first) in written {
    if not (1 <= guests <= steps) or first >= steps or favorites[guests] is not none { return none }
    favorites[guests] = first
  }

  favorites
}

fn ids_by_place(guests: [Guest]) -> (List<Int>, Int) {
  (List.filled_by(guests.size, place => place), guests.size)
}
