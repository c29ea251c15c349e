// Everything that a person chooses: the tiers, their guests, and how long and how fast it plays.
// The page calls a Party a cake, and so do the names and comments here.
import json { Json }
import ./drum { Drum }
import ./guest { Bars, Name, max_bars }
import ./tier { Flavor, Tier }

pub const min_tempo = 50
pub const max_tempo = 180

// In beats a minute. The knife goes round once a bar, which is four beats.
pub type Tempo = Int where min_tempo <= it <= max_tempo

// The tiers go from the bottom, which is the outermost ring, to the top. No two have the same
// flavor.
pub data Party { tiers: List<Tier>, bars: Bars, tempo: Tempo }
  where not tiers.is_empty() and has_distinct_flavors(tiers)

pub Party is Json

fn has_distinct_flavors(tiers: [Tier]) -> Bool {
  Flavor.all.all(flavor => tiers.count(tier => tier.flavor == flavor) <= 1)
}

pub fn Party.bar_seconds(self) -> F64 { 240.0 / F64(@tempo) }

pub fn Party.level_of(self, flavor: Flavor) -> Int? {
  @tiers.find_where(tier => tier.flavor == flavor)
}

pub fn Party.spare_flavor(self) -> Flavor? {
  Flavor.all.first_where(flavor => @level_of(flavor) is none)
}

// Everyone's name, on every tier.
pub fn names_on(tiers: [Tier]) -> List<Name> {
  tiers.flat_map(tier => tier.guests.map(guest => guest.name))
}

pub fn Party.change_tier(edit self, level: Int, make_change: fn(edit Tier)) {
  var tier = copy @tiers[level]
  make_change(edit tier)

  // allow(slow-guard): There are at most five tiers.
  @tiers[level] = tier
}

// Whether these are the same cake, before and after an edit. No edit replaces every tier.
pub fn Party.is_version_of(self, other: Party) -> Bool {
  @tiers.any(tier => other.tiers.any(it => it.is_version_of(tier)))
}

// Keeps newcomers from getting any id that another version of this party has given out.
pub fn Party.skip_ids_of(edit self, other: Party) {
  for edit tier in @tiers {
    if other.tiers.first_where(it => it.is_version_of(tier)) is some(same) {
      tier.skip_ids_of(same)
    }
  }
}

// A new cake that's just like this one, but whose tiers are of another batch, and so have no old
// cuts.
pub fn Party.rebaked(self, batch: Int) -> Party {
  claim (result.bars, result.tempo) == (@bars, @tempo)
  claim result.tiers.size == @tiers.size
    and every level, tier in @tiers { result.tiers[level] == tier.rebaked(batch) }

  Party { ..self, tiers: @tiers.map(tier => tier.rebaked(batch)) }
}

// The cake with just what a person chose. Its batches and ids, which tell of how it came about, are
// the same for every such cake, so two that are just alike are equal.
pub fn Party.without_past(self) -> Party {
  claim identical(result, @rebaked(0))

  @rebaked(0)
}

// Puts a tier on top, if there's a flavor left. It has three guests, so that it's heard at once.
pub fn Party.add_tier(edit self, batch: Int) {
  spec has_room = any flavor in Flavor.all { (old @tiers).all(tier => tier.flavor != flavor) }
  claim @tiers.size == old @tiers.size + if has_room { 1 } else { 0 }
  claim every level, tier in @tiers {
    if level < old @tiers.size { tier == (old @tiers)[level] } else { tier.batch == batch }
  }

  flavor = @spare_flavor() else return
  preferred_drums = [Drum.clave, Drum.glass, Drum.conga, Drum.shaker, Drum.bass]
  drum = preferred_drums.first_where(drum => @tiers.all(tier => tier.drum != drum)) else Drum.clave
  var tier = Tier(flavor, drum, 8, 0)
  tier.invite_enough_for([3], names_on(@tiers))

  // allow(slow-guard): There are at most five tiers.
  @tiers.push(tier.rebaked(batch))
}

// The last tier stays, since there'd be no cake without it.
pub fn Party.remove_tier(edit self, flavor: Flavor) {
  claim @tiers == (old @tiers).filter(tier => tier.flavor != flavor or old @tiers.size == 1)

  // allow(slow-guard): There are at most five tiers.
  if @tiers.size > 1 { @tiers.retain(tier => tier.flavor != flavor) }
}

// The new bar has the same guests as the one before it.
pub fn Party.add_bar(edit self) {
  claim @bars == min(old @bars + 1, max_bars)
  claim @tiers.size == old @tiers.size and every level, was in old @tiers {
    if old @bars == max_bars {
      @tiers[level] == was
    } else {
      @tiers[level].has_copied_bar(was, old @bars - 1, old @bars)
    }
  }

  bars = @bars
  if bars == max_bars { return }
  for edit tier in @tiers { tier.copy_bar(bars - 1, bars) }
  @bars += 1
}

pub fn Party.remove_bar(edit self) {
  claim @bars == max(old @bars - 1, 1) and @tiers == old @tiers

  if @bars > 1 { @bars -= 1 }
}
