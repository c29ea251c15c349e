test "nobody in a recipe shares a name" {
  for recipe in Recipe.all {
    names = names_on(recipe.party().tiers)
    expect Set.of(names).size == names.size
  }
}

test "every tier of a surprise is heard at once, and thickens" (seed: Int) {
  for tier in surprise(seed).tiers { expect 0 < tier.headcount(0) < tier.headcount(6) }
}

test "no recipe, surprise or new tier has a favorite" (seed: Int) {
  var party = surprise(seed)
  party.add_tier(0)
  for tier in party.tiers + Recipe.all.flat_map(recipe => recipe.party().tiers) {
    expect tier.favorites.all(first => first is none)
  }
}
