// The party that's being edited.
import ./party { Party }
import ./recipes

pub var party = recipes.birthday()

pub fn change(make_change: fn(edit Party)) {
  var changed = @party
  make_change(edit changed)
  @party = changed
}
