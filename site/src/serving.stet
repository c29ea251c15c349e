// What becomes of a tier in each bar, as its guests come and go.
import ./division { Division, Step }
import ./guest { Bar, Bars, Guest, has_distinct_ids }
import ./rotation { favorite_is_heeded, heeds, is_best_turn, one_turn_keeps_all, recut, wins_ties }
import ./seating { hand_out, is_seat_kept, took_nearest }
import ./tier { Tier }

// One tier in one bar. `guests` has those who are here, and `seats` has each one's cut. `previous`
// is the cuts of the bar before.
pub type Serving {
  pub readonly division: Division,
  pub readonly previous: List<Step>,
  pub readonly guests: List<Guest>,
  pub readonly seats: List<Step>,
}
  // Every guest has one cut, and every cut has one guest.
  claim @seats.size == @guests.size and is_permutation(@seats, @division.cuts)
  claim has_distinct_ids(@guests)

pub fn Serving.seat_of(self, guest: Guest) -> Step? {
  claim (result is none) == every other in @guests { other.id != guest.id }
  claim every place, other in @guests {
    if other.id == guest.id { result == @seats[place] }
  }

  @seats[try @guests.find_where(other => other.id == guest.id)]
}

pub fn Serving.guest_at(self, cut: Step) -> read Guest {
  claim any place, seat in @seats { seat == cut and result == @guests[place] }

  @guests[@seats.find(cut) else panic("there's no cut there")]
}

pub fn Serving.kept(self) -> Int { @previous.count(cut => @division.cuts.has(cut)) }

// Whether the step is cut now and wasn't before. A tier's first cuts don't count.
pub fn Serving.is_new(self, step: Step) -> Bool {
  @division.cuts.has(step) and not @previous.is_empty() and not @previous.has(step)
}

// The old cuts that have been iced over.
pub fn Serving.lost(self) -> List<Step> { @previous.filter(cut => not @division.cuts.has(cut)) }

pub spec fn cuts_of(serving: Serving?) -> [Step] {
  if serving is some(it) { it.division.cuts } else { [] }
}

// The bar has one cut for each guest who's here, turned to honor the pin and keep the most old
// cuts, as the brief asks. It also follows this page's own rules for ties and favorites.
pub spec fn is_served_well(serving: Serving, tier: Tier, bar: Bar, previous: [Step]) -> Bool {
  serving.division.steps == tier.steps
    and serving.division.cuts.size == tier.guests.count(guest => guest.is_here[bar])
    and serving.guests == tier.guests.filter(guest => guest.is_here[bar])
    and serving.previous == previous
    and is_best_turn(serving.division.cuts, tier.steps, tier.pin, previous)
    and wins_ties(
      serving.division.cuts,
      tier.steps,
      tier.pin,
      previous,
      tier.favorite(serving.guests.size),
    )
    and heeds(serving.division.cuts, tier.favorite(serving.guests.size), tier.pin, previous)
    and holds_steady(serving, tier.pin)
}

// The groove doesn't lurch for no reason. With as many guests as before, and the pin on an old cut
// if there is one, every cut stays.
pub spec fn holds_steady(serving: Serving, pin: Step?) -> Bool {
  is_pin_met = if pin is some(step) { serving.previous.has(step) } else { true }
  if serving.guests.size == serving.previous.size and is_pin_met {
    every cut in serving.previous { serving.division.cuts.has(cut) }
  } else {
    true
  }
}

// Everyone who's in both bars, and whose cut is kept, is still on it.
pub spec fn keeps_seats(serving: Serving, before: Serving?) -> Bool {
  last = before else return true
  every now, guest in serving.guests {
    every then, earlier in last.guests {
      if guest.id == earlier.id {
        is_seat_kept(serving.seats[now], last.seats[then], serving.division.cuts)
      }
    }
  }
}

// Everyone who's in both bars, and whose cut has gone, has the nearest one that was free.
pub spec fn reseats_nearby(serving: Serving, before: Serving?) -> Bool {
  last = before else return true
  had = serving.guests.map(guest => last.seat_of(guest))
  every guest in 0..had.size {
    took_nearest(guest, serving.seats, had, serving.division.cuts, serving.division.steps)
  }
}

fn serve(tier: Tier, bar: Bar, before: Serving?) -> Serving {
  proved require if before is some(last) { last.division.steps == tier.steps }
  claim is_served_well(result, tier, bar, cuts_of(before))
  claim keeps_seats(result, before)
  claim reseats_nearby(result, before)

  guests = tier.guests.filter(guest => guest.is_here[bar])
  previous: List<Step> = if before is some(it) { it.division.cuts } else { [] }
  favorite = tier.favorite(guests.size)
  division = recut(tier.steps, guests.size, tier.pin, previous, favorite: favorite)
  proof if favorite is some(it) { favorite_is_heeded(division, it, tier.pin, previous) }
  proof if before is some(last) { one_turn_keeps_all(division, last.division, tier.pin) }
  seats = hand_out(division.cuts, guests.map(guest => before?.seat_of(guest)), tier.steps)
  Serving { division, previous, guests, seats }
}

// Serves each bar in turn. The first follows `before`, which is the last bar of the round before.
pub fn serve_bars(tier: Tier, bars: Bars, before: Serving?) -> List<Serving> {
  proved require if before is some(last) { last.division.steps == tier.steps }
  claim result.size == bars
  claim is_served_well(result[0], tier, 0, cuts_of(before))
  claim every bar in 1..bars {
    is_served_well(result[bar], tier, bar, result[bar - 1].division.cuts)
  }

  claim keeps_seats(result[0], before)
  claim every bar in 1..bars { keeps_seats(result[bar], result[bar - 1]) }
  claim reseats_nearby(result[0], before)
  claim every bar in 1..bars { reseats_nearby(result[bar], result[bar - 1]) }

  var servings: List<Serving> = [serve(tier, 0, before)]
  for bar in 1..bars { servings.push(serve(tier, bar, servings[bar - 1])) }
  servings
}
