// The party that's being edited, those that it has replaced, and the tier that the controls are
// for.
import router
import extra/undo
import ./party { Party }
import ./shelf { OwnCake, browser_shelf }
import ./tier { Flavor, Tier }

// A drag of a slider, or a burst of typing.
pub type Gesture = steps | guests | tempo | name(place: Int)

// A friend's cake is shown in front of the person's own. Only `own` is ever saved, and a step to
// undo has both, so that it brings back a cake that a friend's has replaced.
data Cakes { own: OwnCake, borrowed: Party? = none }

fn Cakes.new(take party: Party, is_changed: Bool = true) -> Cakes {
  Cakes { own: OwnCake(party, is_changed) }
}

fn Cakes.showing(self) -> Party { @borrowed else @own.party.value }

live saved = browser_shelf(on.outside_change: follow_other_tab())

var cakes = Cakes { own: @saved.own }
pub live party = @cakes.showing()
pub live earlier_cakes = @saved.earlier_cakes

var chosen: Flavor? = none
var history = undo.History<Cakes>.new(max_steps: 200)

// A gesture that has changed something and isn't over, and the cakes as they were before it.
data Ongoing { gesture: Gesture, before: Cakes }

var ongoing: Ongoing? = none

// If the chosen tier has gone, the bottom one stands in.
pub live level = @party.tiers.find_where(tier => tier.flavor == @chosen) else 0
pub live tier = @party.tiers[@level]

pub live can_undo = @history.can_undo()
pub live can_redo = @history.can_redo()

pub fn choose(flavor: Flavor) {
  end_gesture()
  @chosen = flavor
}

// Makes a change as one step to undo.
pub fn change(make_change: fn(edit Party)) {
  end_gesture()
  var changed = @party
  make_change(edit changed)
  if changed == @party { return }
  @history.record(@cakes)
  go_on_to(Cakes(changed))
}

pub fn change_tier(make_change: fn(edit Tier)) {
  change(party => party.change_tier(@level, tier => make_change(edit tier)))
}

// Makes a change in place of the others since the gesture began. So a slider that's dragged too far
// and back again leaves the guest list and the pin just as they were, and it's all one step to
// undo.
pub fn adjust(gesture: Gesture, make_change: fn(edit Party)) {
  if @ongoing?.gesture != gesture { end_gesture() }
  before = @ongoing?.before else @cakes
  var changed = before.showing()
  make_change(edit changed)
  if changed == @party { return }
  if @ongoing is none {
    @history.record(@cakes)
    @ongoing = Ongoing { gesture, before }
  }

  go_on_to(Cakes(changed, is_changed: before.own.is_changed or changed != before.own.party.value))
}

pub fn adjust_tier(gesture: Gesture, make_change: fn(edit Tier)) {
  adjust(gesture, party => party.change_tier(@level, tier => make_change(edit tier)))
}

pub fn end_gesture() { @ongoing = none }

pub fn toggle_mute() { change_tier(tier => tier.is_muted = not tier.is_muted) }

pub fn add_tier() {
  choose(@party.spare_flavor() else return)
  change(party => party.add_tier(new_batch()))
}

// Choosing the cake that's already showing isn't a step to undo.
pub fn start_over_with(fresh: Party, is_changed: Bool) {
  if fresh.without_past() != @party.without_past() {
    @history.record(@cakes)
    go_on_to(Cakes(fresh.rebaked(new_batch()), is_changed))
  }

  choose(fresh.tiers[0].flavor)
}

// It's drawn at random, so that neither Undo nor another tab can lead to one being used again.
fn new_batch() -> Int { Random.below(1 << 48) }

pub fn undo_change() {
  end_gesture()
  var before = @cakes
  if @history.undo(edit before) { show(before) }
}

pub fn redo_change() {
  end_gesture()
  var later = @cakes
  if @history.redo(edit later) { go_on_to(later) }
}

// Every step but Undo's goes through here, so none can replace a changed cake without keeping it.
fn go_on_to(take next: Cakes) {
  mine = @cakes.own.party.value
  if @cakes.own.is_changed and not next.own.party.value.is_version_of(mine) {
    @saved.keep_in_earlier(mine)
  }

  show(next)
}

fn show(take next: Cakes) {
  // Undo, or a slider that's dragged back, can take away a guest who had a seat in the last round.
  next.own.party.value.skip_ids_of(@party)
  if edit next.borrowed is some(borrowed) { borrowed.skip_ids_of(@party) }
  if next.own != @cakes.own { @saved.save_own(next.own) }
  @cakes = next

  // The cake is no longer the one in the link, which a reload would otherwise bring back.
  if router.fragment() != "" { router.replace("./") }
}

// Shows a friend's cake, or with none, the person's own again. A friend's doesn't replace the one
// that's saved here until it's changed.
pub fn borrow(shared: Party?) {
  if shared is none and @cakes.borrowed is none { return }
  end_gesture()
  @history.record(@cakes)
  @cakes.borrowed = shared?.rebaked(new_batch())
}

fn follow_other_tab() {
  end_gesture()
  @cakes.own = @saved.own

  // Undo mustn't erase the other tab's work, but it's still the way back from a friend's cake.
  @history.clear()
  if @cakes.borrowed is not none { @history.record(Cakes { own: @cakes.own }) }
}
