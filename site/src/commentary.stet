// Says in words how a tier has been cut and why, and what tells one cake from another.
import ./division { Division }
import ./party { Party }
import ./rotation { Rotation, rotations }
import ./round { Layer }

pub fn slice_sizes(division: Division) -> Text {
  small = division.slices.min() else return "With no guests, this tier stays whole."
  smalls = division.slices.count(size => size == small)
  bigs = division.slices.size - smalls
  if bigs == 0 {
    return "{smalls.with_noun("slice", "slices")} of {small.with_noun("step", "steps")}."
  }

  "{bigs.with_noun("slice", "slices")} of {small + 1} steps, and {smalls} of {small}."
}

pub fn reason(layer: Layer) -> Text {
  if layer.serving.guests.is_empty() { return "" }
  favorite =
    distinct_turns(layer).first_where(turn => turn.is_favorite) else return usual_reason(layer)
  if favorite.division.is_cut_like(layer.serving.division) {
    why = if layer.serving.previous.is_empty() {
      "There are no old cuts to keep."
    } else {
      usual_reason(layer)
    }

    return "{why} These cuts are your favorite."
  }

  if not favorite.honors_pin { return "{usual_reason(layer)} Your favorite misses the pin." }
  fewer = if favorite.kept == 0 { "none" } else { "only {favorite.kept}" }
  "{usual_reason(layer)} Your favorite would keep {fewer}."
}

fn usual_reason(layer: Layer) -> Text {
  (kept, before) = (layer.serving.kept(), layer.serving.previous.size)
  if before == 0 {
    start = if layer.tier.pin is none { "top" } else { "pin" }
    return "There are no old cuts to keep, so it starts from the {start}."
  }

  if kept == before { return "This turn keeps every old cut." }
  most = distinct_turns(layer).map(turn => turn.kept).max() else kept
  limit = if most > kept { "Without the pin it could keep {most}." } else { "No turn keeps more." }
  "This turn keeps {kept} of {before.with_noun("old cut", "old cuts")}. {limit}"
}

// The rotations that were weighed. A pattern that repeats has fewer of them than it has steps.
pub fn distinct_turns(layer: Layer) -> List<Rotation> {
  if layer.serving.guests.is_empty() { return [] }

  (tier, guests) = (layer.tier, layer.serving.guests.size)
  all = rotations(tier.steps, guests, tier.pin, layer.serving.previous, tier.favorite(guests))
  first = all[0].division.pattern()
  repeat = all[1..].find_where(turn => turn.division.pattern() == first) else return all
  all[..=repeat]
}

// A cake has no name, so it goes by its tempo and the names that were typed.
pub fn cake_title(party: Party) -> Text {
  friends = party.tiers
    .flat_map(tier => tier.guests.filter(guest => not guest.has_stock_name()))
    .map(guest => Text(guest.label()))
  if friends.is_empty() { return "{party.tempo} bpm" }
  more = if friends.size > 4 { " and {friends.size - 4} more" } else { "" }
  "{party.tempo} bpm, with {friends[..min(friends.size, 4)].join(", ")}{more}"
}

// Each tier as its tab shows it in the first bar.
pub fn tier_shares(party: Party) -> Text {
  party.tiers
    .map(tier => {
      muted = if tier.is_muted { " (muted)" } else { "" }
      "{tier.drum.label} {tier.headcount(0)}/{tier.steps}{muted}"
    })
    .join(", ")
}

pub fn guests_in_each_bar(party: Party) -> Text {
  counts = List.filled_by(party.bars, bar => "{party.tiers.sum(tier => tier.headcount(bar))}")
  "Guests in each bar: {counts.join(", ")}"
}

// From Godfried Toussaint's "The Euclidean Algorithm Generates Traditional Musical Rhythms". Each
// is some rotation of the even division.
pub table tradition(guests: Int, steps: Int) -> Str? {
  2  | 5  => "Persian khafif-e-ramal"
  3  | 4  => "Colombian cumbia"
  3  | 7  => "Bulgarian ruchenitza"
  3  | 8  => "Cuban tresillo"
  4  | 9  => "Turkish aksak"
  4  | 12 => "Spanish fandango"
  5  | 6  => "Arab york-samai"
  5  | 7  => "Arab nawakhat"
  5  | 8  => "Cuban cinquillo"
  5  | 9  => "Arab agsag-samai"
  5  | 12 => "Venda clapping song"
  5  | 16 => "Brazilian bossa nova"
  7  | 8  => "Tuareg bendir rhythm"
  7  | 12 => "West African bell"
  7  | 16 => "Brazilian samba"
  9  | 16 => "samba's cowbell"
  11 | 24 => "Aka rhythm"
  13 | 24 => "Aka rhythm"
  _  | _  => none
}
