test "nobody in a recipe shares a name" {
  for recipe in Recipe.all {
    names = names_on(recipe.party().tiers)
    expect Set.of(names).size == names.size
  }
}

test "every tier of a surprise is heard at once, and thickens" (seed: Int) {
  for tier in surprise(seed).tiers { expect 0 < tier.headcount(0) < tier.headcount(6) }
}
