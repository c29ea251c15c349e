// The tier that the controls are for.
import ./kitchen { Gesture }
import ./tier { Flavor, Tier }

var wanted_flavor: Flavor? = none

// If the chosen tier has gone, the bottom one stands in.
pub live level = kitchen.party.tiers.find_where(tier => tier.flavor == @wanted_flavor) else 0
pub live tier = kitchen.party.tiers[@level]

pub fn choose(flavor: Flavor) {
  kitchen.end_gesture()
  @wanted_flavor = flavor
}

pub fn change_tier(make_change: fn(edit Tier)) {
  kitchen.change(party => party.change_tier(@level, tier => make_change(edit tier)))
}

pub fn adjust_tier(gesture: Gesture, make_change: fn(edit Tier)) {
  kitchen.adjust(gesture, party => party.change_tier(@level, tier => make_change(edit tier)))
}

pub fn toggle_mute() { change_tier(tier => tier.is_muted = not tier.is_muted) }

// The new tier becomes the chosen one.
pub fn add_tier() {
  choose(kitchen.party.spare_flavor() else return)
  kitchen.change(party => party.add_tier(kitchen.new_batch()))
}
