// Replacing the whole cake, with a recipe, a surprise or one of Earlier cakes.
import ./chosen
import ./kitchen
import ./party { Party }
import ./player
import ./recipes { Recipe, surprise }

pub fn with_recipe(recipe: Recipe) { with_cake(recipe.party(), is_changed: false) }

pub fn with_surprise() {
  with_cake(surprise(Random.below(1_000_000_000)), is_changed: false)
}

// It counts as changed, so that it's kept again when another replaces it.
pub fn with_earlier(cake: Party) { with_cake(cake, is_changed: true) }

// The page goes to the bottom tier and the first bar, even if that cake is already showing.
fn with_cake(fresh: Party, is_changed: Bool) {
  kitchen.replace_cake(fresh, is_changed)
  chosen.choose(fresh.tiers[0].flavor)
  player.rewind()
}
