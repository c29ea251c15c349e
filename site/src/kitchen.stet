// The cake that's showing, the ways to change it, and Undo.
import router
import extra/undo
import ./party { Party }
import ./shelf { OwnCake, browser_shelf }

// A drag of a slider, or a burst of typing.
pub type Gesture = steps | guests | tempo | name(place: Int)

// A friend's cake is shown in front of the person's own. Only `own` is ever saved, and a step to
// undo has both, so that it brings back a cake that a friend's has replaced.
data Cakes { own: OwnCake, borrowed: Party? = none }

fn Cakes.new(take party: Party, is_changed: Bool = true) -> Cakes {
  Cakes { own: OwnCake(party, is_changed) }
}

fn Cakes.showing(self) -> Party { @borrowed else @own.party.value }

live saved = browser_shelf(on.outside_change: follow_other_tab())

var cakes = Cakes { own: @saved.own }
pub live party = @cakes.showing()
pub live earlier_cakes = @saved.earlier_cakes

var history = undo.History<Cakes>.new(max_steps: 200)

// A gesture that has changed something and isn't over, and the cakes as they were before it.
data Ongoing { gesture: Gesture, before: Cakes }

var ongoing: Ongoing? = none

pub live can_undo = @history.can_undo()
pub live can_redo = @history.can_redo()

// Makes a change as one step to undo.
pub fn change(make_change: fn(edit Party)) {
  end_gesture()
  var changed = @party
  make_change(edit changed)
  if changed == @party { return }
  @history.record(@cakes)
  go_on_to(Cakes(changed))
}

// Makes a change in place of the others since the gesture began. So a slider that's dragged too far
// and back again leaves the guest list and the pin just as they were, and it's all one step to
// undo.
pub fn adjust(gesture: Gesture, make_change: fn(edit Party)) {
  if @ongoing?.gesture != gesture { end_gesture() }
  before = @ongoing?.before else @cakes
  var changed = before.showing()
  make_change(edit changed)
  if changed == @party { return }
  if @ongoing is none {
    @history.record(@cakes)
    @ongoing = Ongoing { gesture, before }
  }

  go_on_to(Cakes(changed, is_changed: before.own.is_changed or changed != before.own.party.value))
}

pub fn end_gesture() { @ongoing = none }

// Puts another cake in place of the person's own, as one step to undo. It does nothing if that cake
// is already showing.
pub fn replace_cake(fresh: Party, is_changed: Bool) {
  end_gesture()
  if fresh.without_past() == @party.without_past() { return }
  @history.record(@cakes)
  go_on_to(Cakes(fresh.rebaked(new_batch()), is_changed))
}

// It's drawn at random, so that neither Undo nor another tab can lead to one being used again.
pub fn new_batch() -> Int { Random.below(1 << 48) }

pub fn undo_change() {
  end_gesture()
  var before = @cakes
  if @history.undo(edit before) { show(before) }
}

pub fn redo_change() {
  end_gesture()
  var later = @cakes
  if @history.redo(edit later) { go_on_to(later) }
}

// Every step but Undo's goes through here, so none can replace a changed cake without keeping it.
fn go_on_to(take next: Cakes) {
  mine = @cakes.own.party.value
  if @cakes.own.is_changed and not next.own.party.value.is_version_of(mine) {
    @saved.keep_in_earlier(mine)
  }

  show(next)
}

fn show(take next: Cakes) {
  // Undo, or a slider that's dragged back, can take away a guest who had a seat in the last round.
  next.own.party.value.skip_ids_of(@party)
  if edit next.borrowed is some(borrowed) { borrowed.skip_ids_of(@party) }
  if next.own != @cakes.own { @saved.save_own(next.own) }
  @cakes = next

  // The cake is no longer the one in the link, which a reload would otherwise bring back.
  if router.fragment() != "" { router.replace("./") }
}

// Shows a friend's cake, or with none, the person's own again. A friend's doesn't replace the one
// that's saved here until it's changed.
pub fn borrow(shared: Party?) {
  if shared is none and @cakes.borrowed is none { return }
  end_gesture()
  @history.record(@cakes)
  @cakes.borrowed = shared?.rebaked(new_batch())
}

fn follow_other_tab() {
  end_gesture()
  @cakes.own = @saved.own

  // Undo mustn't erase the other tab's work, but it's still the way back from a friend's cake.
  @history.clear()
  if @cakes.borrowed is not none { @history.record(Cakes { own: @cakes.own }) }
}
