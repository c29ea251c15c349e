// The tests of a tier are beside its parts, in tier/, and these are what they share.

fn tier_of(steps: Steps, guests: [Guest]) -> Tier {
  var tier = Tier(:lemon, :kick, steps, 0)
  for guest in guests { tier.invite(guest) }
  tier
}

fn names(tier: Tier) -> List<Text> { tier.guests.map(guest => guest.name) }
