// Says in words how a tier has been cut and why, and what tells one cake from another.
import ./division { Division }
import ./party { Party }
import ./rotation { Rotation, rotations }
import ./round { Layer }

pub fn slice_sizes(division: Division) -> Text {
  small = division.slices.min() else return "With no guests, this tier stays whole."
  smalls = division.slices.count(size => size == small)
  bigs = division.slices.size - smalls
  if bigs == 0 {
    return "{smalls.with_noun("slice", "slices")} of {small.with_noun("step", "steps")}."
  }

  "{bigs.with_noun("slice", "slices")} of {small + 1} steps, and {smalls} of {small}."
}

// The rotations that were weighed. A pattern that repeats has fewer of them than it has steps.
pub fn distinct_turns(layer: Layer) -> List<Rotation> {
  if layer.serving.guests.is_empty() { return [] }

  (tier, guests) = (layer.tier, layer.serving.guests.size)
  all = rotations(tier.steps, guests, tier.pin, layer.serving.previous, tier.favorite(guests))
  repeat = all[1..].find_where(turn => turn.division.is_cut_like(all[0].division)) else return all
  all[..=repeat]
}

// What became of the tier's favorite for this many guests.
type Fate = no_favorite | played | misses_pin | keeps_fewer(kept: Int)

fn fate_of_favorite(layer: Layer, turns: [Rotation]) -> Fate {
  favorite = turns.first_where(turn => turn.is_favorite) else return :no_favorite
  if favorite.division.is_cut_like(layer.serving.division) { return :played }
  if favorite.honors_pin { :keeps_fewer(favorite.kept) } else { :misses_pin }
}

// Why the layer is cut as it is. `turns` has its distinct turns.
pub fn reason(layer: Layer, turns: [Rotation]) -> Text {
  if layer.serving.guests.is_empty() { return "" }
  fate = fate_of_favorite(layer, turns)
  old_cuts = about_old_cuts(layer, turns, fate)
  match fate {
    :no_favorite => old_cuts
    :played => "{old_cuts} These cuts are your favorite."
    :misses_pin => "{old_cuts} Your favorite misses the pin."
    :keeps_fewer(0) => "{old_cuts} Your favorite would keep none."
    :keeps_fewer(kept) => "{old_cuts} Your favorite would keep only {kept}."
  }
}

fn about_old_cuts(layer: Layer, turns: [Rotation], fate: Fate) -> Text {
  (kept, before) = (layer.serving.kept(), layer.serving.previous.size)
  if before == 0 {
    // A favorite that's played needn't start from either of these.
    start = if layer.tier.pin is none { "top" } else { "pin" }
    outcome = if fate == :played { "" } else { ", so it starts from the {start}" }
    return "There are no old cuts to keep{outcome}."
  }

  if kept == before { return "This turn keeps every old cut." }
  most = turns.map(turn => turn.kept).max() else kept
  limit = if most > kept { "Without the pin it could keep {most}." } else { "No turn keeps more." }
  "This turn keeps {kept} of {before.with_noun("old cut", "old cuts")}. {limit}"
}

// A wheel's name, which is also its tooltip.
pub fn turn_summary(turn: Rotation, is_chosen: Bool) -> Text {
  verdict = if is_chosen {
    ", and is chosen"
  } else if turn.honors_pin {
    ""
  } else {
    ", but misses the pin"
  }

  favor = if turn.is_favorite { ". It's your favorite." } else { "" }
  "This turn keeps {turn.kept.with_noun("old cut", "old cuts")}{verdict}{favor}"
}

// What a wheel shows, for someone who can't see it.
pub fn cut_steps(division: Division) -> Text {
  "Steps that are cut: {division.cuts.sorted().map(cut => "{cut + 1}").join(", ")}"
}

// A cake has no name, so it goes by its tempo and the names that were typed.
pub fn cake_title(party: Party) -> Text {
  friends = party.tiers
    .flat_map(tier => tier.guests.filter(guest => not guest.has_stock_name()))
    .map(guest => Text(guest.label()))
  if friends.is_empty() { return "{party.tempo} bpm" }
  more = if friends.size > 4 { " and {friends.size - 4} more" } else { "" }
  "{party.tempo} bpm, with {friends[..min(friends.size, 4)].join(", ")}{more}"
}

// Each tier as its tab shows it in the first bar.
pub fn tier_shares(party: Party) -> Text {
  party.tiers
    .map(tier => {
      muted = if tier.is_muted { " (muted)" } else { "" }
      "{tier.drum.label} {tier.headcount(0)}/{tier.steps}{muted}"
    })
    .join(", ")
}

pub fn guests_in_each_bar(party: Party) -> Text {
  counts = List.filled_by(party.bars, bar => "{party.tiers.sum(tier => tier.headcount(bar))}")
  "Guests in each bar: {counts.join(", ")}"
}

// From Godfried Toussaint's "The Euclidean Algorithm Generates Traditional Musical Rhythms". Each
// is some rotation of the even division.
pub table tradition(guests: Int, steps: Int) -> Str? {
  2  | 5  => "Persian khafif-e-ramal"
  3  | 4  => "Colombian cumbia"
  3  | 7  => "Bulgarian ruchenitza"
  3  | 8  => "Cuban tresillo"
  4  | 9  => "Turkish aksak"
  4  | 12 => "Spanish fandango"
  5  | 6  => "Arab york-samai"
  5  | 7  => "Arab nawakhat"
  5  | 8  => "Cuban cinquillo"
  5  | 9  => "Arab agsag-samai"
  5  | 12 => "Venda clapping song"
  5  | 16 => "Brazilian bossa nova"
  7  | 8  => "Tuareg bendir rhythm"
  7  | 12 => "West African bell"
  7  | 16 => "Brazilian samba"
  9  | 16 => "samba's cowbell"
  11 | 24 => "Aka rhythm"
  13 | 24 => "Aka rhythm"
  _  | _  => none
}
