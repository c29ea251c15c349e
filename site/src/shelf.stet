// What the browser keeps between visits, and shares between tabs: the person's own cake, and their
// Earlier cakes.
import format { Flat }
import json { Json }
import storage
import ./earlier
import ./party { Party }
import ./recipes { Recipe }

// `is_changed` is false for a recipe or a surprise that's untouched, which isn't worth keeping. A
// cake that's saved without it counts as changed.
pub data OwnCake { party: Flat<Party>, is_changed: Bool = true }
pub OwnCake is Json

pub fn OwnCake.new(take party: Party, is_changed: Bool = true) -> OwnCake {
  OwnCake { party: Flat(party), is_changed }
}

// `on.outside_change` runs when another tab has changed the person's own cake.
pub helper browser_shelf(on.outside_change) {
  live own_slot = storage.slot(
    "party",
    OwnCake(Recipe.birthday.party(), is_changed: false),
    on.outside_change: on.outside_change(),
  )

  live earlier_slot =
    storage.slot("earlier", List<Party>(), from_text: earlier.read, to_text: earlier.write)

  pub live own = @own_slot.value
  pub live earlier_cakes = @earlier_slot.value

  pub fn keep_in_earlier(cake: Party) {
    @earlier_slot.change(list => earlier.keep(edit list, cake))
  }

  // If there was no room for the list, the saved cake may be the only copy of one that it has kept.
  // So that's not written over until the list has been saved.
  pub fn save_own(cake: OwnCake) {
    if @earlier_slot.has_failed { retry_saving_earlier() }
    if not @earlier_slot.has_failed { @own_slot.set(cake) }
  }

  // A slot still holds a value that it couldn't save, and saves after any change, even an empty
  // one.
  fn retry_saving_earlier() {
    @earlier_slot.change(_ => {})
  }
}
