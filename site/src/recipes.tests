import test_tabs { css, open_tab }
import ./helpers { choose_recipe, pattern }

test "nobody in a recipe shares a name" {
  for recipe in Recipe.all {
    names = names_on(recipe.party().tiers)
    expect Set.of(names).size == names.size
  }
}

test "every tier of a surprise is heard at once, and thickens" (seed: Int) {
  for tier in surprise(seed).tiers { expect 0 < tier.headcount(0) < tier.headcount(6) }
}

test "no recipe, surprise or new tier has a favorite" (seed: Int) {
  var party = surprise(seed)
  party.add_tier(0)
  for tier in party.tiers + Recipe.all.flat_map(recipe => recipe.party().tiers) {
    expect tier.favorites.all(first => first is none)
  }
}

test "Twelve bells has the West African bell in its third bar" with test_tabs {
  tab = open_tab("/")
  choose_recipe(tab, "Twelve bells")
  tab.click("Bar 3")
  expect tab.is_visible("116 bpm")
    and tab.texts(css(".sound")) == ["Cowbell", "Shaker", "Conga", "Kick"]
  expect pattern(tab, :blueberry) == "xx.x.x.xx.x." and pattern(tab, :strawberry) == "..x...x...x."
  expect tab.texts(css(".tradition")) == ["Same slices as the West African bell"]
}

test "Midnight snack ends with a roll on the snare, one kick and no bass" with test_tabs {
  tab = open_tab("/")
  choose_recipe(tab, "Midnight snack")
  tab.click("Bar 8")
  expect tab.is_visible("126 bpm")
  expect tab.texts(css(".sound")) == ["Hi-hat", "Bass", "Snare", "Glass", "Kick"]
  expect pattern(tab, :pistachio) == "x.xxx.xx.xx.xx.x" and pattern(tab, :chocolate) == "x..."
  expect pattern(tab, :strawberry) == "................"
}
