// The party that's being edited, and the tier that the controls are for.
import ./party { Party }
import ./recipes
import ./tier { Flavor, Tier }

pub var party = recipes.birthday()

var chosen: Flavor? = none

// The party as it was when a slider was picked up.
var before_gesture: Party? = none

// If the chosen tier has gone, the bottom one stands in.
pub live level = @party.tiers.find_where(tier => tier.flavor == @chosen) else 0
pub live tier = @party.tiers[@level]

pub fn choose(flavor: Flavor) { @chosen = flavor }

pub fn change(make_change: fn(edit Party)) {
  end_gesture()
  adjust(party => make_change(edit party))
  end_gesture()
}

pub fn change_tier(make_change: fn(edit Tier)) {
  chosen_level = @level
  change(party => party.change_tier(chosen_level, tier => make_change(edit tier)))
}

// Makes a change in place of the others since the gesture began. So a slider that's dragged too far
// and back again leaves the guest list and the pin just as they were.
pub fn adjust(make_change: fn(edit Party)) {
  var changed = @before_gesture else @party
  @before_gesture = changed
  make_change(edit changed)
  @party = changed
}

pub fn adjust_tier(make_change: fn(edit Tier)) {
  chosen_level = @level
  adjust(party => party.change_tier(chosen_level, tier => make_change(edit tier)))
}

pub fn end_gesture() { @before_gesture = none }

pub fn add_tier() {
  choose(@party.spare_flavor() else return)
  change(party => party.add_tier())
}
