// The party that's being edited.
import ./recipes

pub var party = recipes.birthday()
