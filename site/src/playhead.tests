// What's handed on when the music loops, as the page shows it.
import random
import test_tabs { BrowserTab, becomes_true, css, open_tab }
import ./division { Step, Steps }
import ./guest { Name }
import ./helpers {
  QuietSpeaker, choose_recipe, drag_guests_to, link_to_this_cake, loop_round, open_saved, seats,
  steps_of, stored_cake, tier_with,
}
import ./party { Party }
import ./rotation { recut }
import ./seating { hand_out }
import ./speaker { Speaker }
import ./tier { Flavor, Tier }

with test_tabs, Speaker = QuietSpeaker {}

fn three_bars(steps: Steps, guests: [(Name, Int)]) -> Party {
  Party { tiers: [tier_with(guests, steps: steps)], bars: 3, tempo: 180 }
}

// Zed is here for the second bar only.
fn small_cake() -> Party {
  three_bars(8, [("Zed", 0b010), ("Ada", 0b111), ("Bo", 0b111), ("Cleo", 0b111)])
}

test "removing a guest after a loop leaves the others on the cuts that are kept" {
  tab = open_tab("/")
  choose_recipe(tab, "Havana")
  loop_round(tab)
  tab.click("Remove Ada")
  expect steps_of(tab, :lemon, ".cut").sorted() == [0, 3, 5, 7, 10, 12, 14]
  expect seats(tab).ends_with("11 Fay, 13 Gus, 15 Hana")
}

test "removing a guest who's in neither bar moves nobody, and nor do Undo and Redo" {
  tab = open_saved(small_cake())
  loop_round(tab)
  expect seats(tab) == "1 Ada, 4 Bo, 7 Cleo"
  for label in ["Remove Zed", "Undo", "Redo"] {
    tab.click(label)
    expect seats(tab) == "1 Ada, 4 Bo, 7 Cleo"
  }
}

test "guests who share a name keep their own seats" {
  tab = open_saved(three_bars(8, [("Sam", 0b010), ("Sam", 0b111), ("Bo", 0b111), ("Sam", 0b111)]))
  loop_round(tab)
  tab.click(css(".guest-list tbody tr:nth-child(1) button"))
  expect seats(tab) == "1 Sam, 4 Bo, 7 Sam"
  tab.type("Name of guest 3", "Max")
  expect seats(tab) == "1 Sam, 4 Bo, 7 Max"
}

test "guests who swap names keep their own seats" {
  tab = open_saved(small_cake())
  loop_round(tab)
  tab.type("Name of guest 2", "Cleo")
  tab.type("Name of guest 4", "Ada")
  tab.click("Remove Zed")
  expect seats(tab) == "1 Cleo, 4 Bo, 7 Ada"
}

test "the Guests control takes someone off the list without moving the others" {
  tab = open_saved(three_bars(4, [("Ada", 0b111), ("Bo", 0b101), ("Cleo", 0b101), ("Dev", 0b101)]))
  loop_round(tab)
  expect seats(tab) == "1 Ada, 2 Bo, 3 Cleo, 4 Dev"
  tab.click("One guest fewer")
  expect seats(tab) == "1 Bo, 3 Cleo, 4 Dev"
}

test "a removal in another tab moves nobody in this one" {
  tab = open_saved(small_cake())
  loop_round(tab)
  open_tab("/").click("Remove Zed")
  expect not tab.is_visible("Remove Zed") and seats(tab) == "1 Ada, 4 Bo, 7 Cleo"
}

// Bo is here for the first bar only. So after a loop, a third guest who had a seat gets step 4,
// which is nearest to it, and one who had none gets step 7.
fn cake_for_two() -> Party { three_bars(8, [("Ada", 0b111), ("Bo", 0b001)]) }

test "a newcomer had no seat, even with the name of someone who's gone" {
  tab = open_saved(cake_for_two())
  tab.click("Invite from bar 1")
  loop_round(tab)
  expect seats(tab) == "1 Ada, 4 Cleo, 7 Bo"
  tab.click(each("Remove Cleo", "One guest fewer", "Undo"))
  tab.click("Invite from bar 1")
  expect seats(tab) == "1 Ada, 4 Bo, 7 Cleo"
}

test "a guest whom a slider brings is one person, until it's let go without them" {
  set_time_limit(120s)
  tab = open_saved(cake_for_two())
  tab.set_frame_rate(2)
  drag_guests_to(tab, 2)
  tab.pointer_down()
  drag_guests_to(tab, 3)
  tab.press("space")
  expect becomes_true(5s, () => tab.is_visible("Round 2"))
  tab.press("space")
  for guests in [4, 2, 3] { drag_guests_to(tab, guests) }
  expect seats(tab) == "1 Ada, 4 Cleo, 7 Bo"
  drag_guests_to(tab, 2)
  tab.pointer_up()
  tab.click("Invite from bar 1")
  expect seats(tab) == "1 Ada, 4 Bo, 7 Cleo"
}

type ListEdit =
  | remove
  | invite
  | rename
  | tick
  | one_more
  | one_fewer
  | squeeze_steps
  | undo
  | redo
  | play_on

// The model gives each person a tag of its own, and never gives one twice.
data Tagged { tier: Tier, tags: List<Int> }
data ModelBar { steps: Steps = 2, cuts: List<Step> = [], seat_by_tag: Map<Int, Step> = Map() }

fn saved_tier(tab: BrowserTab) -> Tier { stored_cake(tab).tiers[0] }

// Cutting and handing out have their own claims and tests. This models who's who.
fn model_bar(list: Tagged, bar: Bar, before: ModelBar) -> ModelBar {
  steps = list.tier.steps
  last = if before.steps == steps { before } else { ModelBar {} }
  tags = list.tier.present(bar).map(place => list.tags[place])
  cuts = recut(steps, tags.size, 0, last.cuts).cuts
  handed = hand_out(cuts, tags.map(tag => last.seat_by_tag.get(tag)), steps)
  var seat_by_tag = Map<Int, Step>()
  for index, tag in tags { seat_by_tag[tag] = handed[index] }
  ModelBar { steps, cuts, seat_by_tag }
}

fn model_seats(list: Tagged, bar: ModelBar) -> Text {
  var found = List<(Int, Text)>()
  for place, tag in list.tags {
    if bar.seat_by_tag.get(tag) is some(seat) { found.push((seat, list.tier.guests[place].name)) }
  }

  found.sorted().map(((seat, name)) => "{seat + 1} {name}").join(", ")
}

// Makes an edit, and returns the places of those whom it took off the list.
fn edit_list(tab: BrowserTab, change: ListEdit, edit rng: random.Rng) -> List<Int> {
  before = saved_tier(tab)
  size = before.guests.size
  places = List.filled_by(size, place => place)
  chosen = rng.below(max(size, 1))
  row = ".guest-list tbody tr:nth-child({chosen + 1})"

  // These aren't stock names, so the Guests control never takes a namesake off the list.
  name = ["Sam", "Max"][rng.below(2)]
  match change {
    :remove if size > 0 => {
      tab.click(css("{row} button"))
      return [chosen]
    }
    :invite if not before.is_full() => {
      tab.type("New guest's name", name)
      tab.press("enter")
    }
    :rename if size > 0 and before.guests[chosen].name != name => {
      tab.type("Name of guest {chosen + 1}", name)
      tab.focus("New guest's name")
    }
    :tick if size > 0 => tab.click(css("{row} > :nth-child({rng.below(3) + 2}) input"))
    :one_more if tab.is_enabled("One guest more") => tab.click("One guest more")
    :one_fewer if tab.is_enabled("One guest fewer") => {
      tab.click("One guest fewer")
      names = saved_tier(tab).guests.map(guest => guest.name)
      return places.filter(place => not names.has(before.guests[place].name))
    }
    :squeeze_steps => {
      tab.type("Steps", if before.steps == 8 { "2" } else { "8" })
      tab.focus("New guest's name")
      absent = places
        .filter(place => before.guests[place].bars_left(0, 3) == 0)
        .sorted_by(place => (not before.guests[place].has_stock_name(), -place))
      return absent[..size - saved_tier(tab).guests.size].sorted()
    }
    else => {}
  }

  []
}

// A session takes seconds, so these come from a few seeds, and not from hundreds of parameters.
test "a seat follows its own guest across the loop, however the list is edited" {
  set_time_limit(120s)
  seed = each(0..12)
  var rng = random.new(seed)
  tab = open_saved(three_bars(8, [
    ("Zed", 0), ("Ada", 0b110), ("Sam", 0b111), ("Bo", 0b101), ("Cleo", 0b111),
  ]))
  editor = if seed % 3 == 0 { open_tab("/") } else { tab }
  var list = Tagged { tier: saved_tier(tab), tags: [0, 1, 2, 3, 4] }, next_tag = 5
  var past = List<Tagged>(), future = List<Tagged>(), last_bar = ModelBar {}

  // Some sessions dwell on taking back an invitation after the guest has had a seat.
  kinds: List<ListEdit> = if seed < 9 { ListEdit.all } else { [:invite, :play_on, :undo] }
  for turn in 0..50 {
    change = if turn == 0 { ListEdit.play_on } else { kinds[rng.below(kinds.size)] }
    match change {
      :play_on => {
        loop_round(tab)
        for bar in 0..3 { last_bar = model_bar(list, bar, last_bar) }
      }
      :undo => if past.pop() is some(earlier) {
        editor.click("Undo")
        future.push(replace(edit list, earlier))
      }
      :redo => if future.pop() is some(later) {
        editor.click("Redo")
        past.push(replace(edit list, later))
      }
      else => {
        before = saved_tier(editor)
        leavers = edit_list(editor, change, edit rng)
        if saved_tier(editor) == before { continue }
        past.push(list)
        future.clear()
        list.tier = saved_tier(editor)
        for place in leavers.reversed() { _ = list.tags.remove(place) }
        if list.tier.guests.size > list.tags.size {
          list.tags.push(next_tag)
          next_tag += 1
        }
      }
    }

    expect seats(tab) == model_seats(list, model_bar(list, 0, last_bar))
  }
}

const no_old_cuts = "There are no old cuts to keep, so it starts from the pin."

fn choose_tier(tab: BrowserTab, flavor: Flavor) { tab.click(css(".tab-label.{flavor.name}")) }

test "a newcomer to a friend's cake had no seat, even after Undo has taken another one off it" {
  tab = open_saved(cake_for_two())
  tab.visit(link_to_this_cake(tab))
  tab.click("Invite from bar 1")
  loop_round(tab)
  expect seats(tab) == "1 Ada, 4 Cleo, 7 Bo"
  tab.click("Undo")
  tab.click("Invite from bar 1")
  expect seats(tab) == "1 Ada, 4 Bo, 7 Cleo"
}

test "a new tier has no old cuts, and Undo brings the old one back with its own" {
  tab = open_tab("/")
  loop_round(tab)
  choose_tier(tab, :chocolate)
  tab.click("Remove this tier")
  tab.click("Add a tier")
  expect steps_of(tab, :chocolate, ".cut").sorted() == [0, 3, 6]
  expect tab.has_text(css(".reason"), no_old_cuts)
  tab.click("Undo")
  tab.click("Undo")
  expect seats(tab, :chocolate) == "1 Wren, 3 Xia, 6 Yuki"
}

test "a cake that Undo brings back has none of the cuts of a recipe or a link" {
  tab = open_tab("/")
  if each(true, false) { choose_recipe(tab, "Havana") } else { tab.visit(link_to_this_cake(tab)) }
  loop_round(tab)
  tab.click("Undo")
  choose_tier(tab, :strawberry)
  expect tab.has_text(css(".reason"), no_old_cuts)
}

test "a recipe that's chosen in another tab has none of this one's cuts" {
  tab = open_tab("/")
  loop_round(tab)
  choose_recipe(open_tab("/"), "One by one")
  expect tab.is_visible("Round 2") and tab.has_text(css(".reason"), no_old_cuts)
}

type CakeEdit = remove_tier | add_tier | recipe | link | undo | redo | play_on

fn flavors_shown(tab: BrowserTab) -> List<Flavor> {
  Flavor.all.filter(flavor => tab.count(css(".tier.{flavor.name}")) == 1)
}

fn old_cuts_shown(tab: BrowserTab, flavor: Flavor) -> List<Step> {
  choose_tier(tab, flavor)
  if tab.has_text(css(".reason"), "There are no old cuts") { return [] }
  (steps_of(tab, flavor, ".cut:not(.new)") + steps_of(tab, flavor, ".lost")).sorted()
}

// The model tags each tier with the turn that brought it, which Undo and Redo bring back.
test "a tier's old cuts are just its own, however tiers and cakes are replaced" {
  set_time_limit(120s)
  seed = each(0..6)
  var rng = random.new(seed)
  tab = open_tab("/")
  link = link_to_this_cake(tab)
  is_edited_here = seed % 3 != 0
  editor = if is_edited_here { tab } else { open_tab("/") }
  var tags = Map.of(flavors_shown(tab), flavor => (flavor, 0))
  var past = List<Map<Flavor, Int>>(), future = List<Map<Flavor, Int>>()
  var last_cuts = Map<(Flavor, Int), List<Step>>()
  for turn in 0..20 {
    change = if turn == 0 { CakeEdit.play_on } else { CakeEdit.all[rng.below(CakeEdit.all.size)] }
    before = copy tags
    match change {
      :play_on => {
        tab.click("Bar 8")
        last_cuts = Map()
        for flavor, tag in tags {
          last_cuts[(flavor, tag)] = steps_of(tab, flavor, ".cut").sorted()
        }

        loop_round(tab)
      }
      :undo => {
        future.push(replace(edit tags, past.pop() else continue))
        editor.click("Undo")
      }
      :redo => {
        past.push(replace(edit tags, future.pop() else continue))
        editor.click("Redo")
      }
      :remove_tier if tags.size > 1 => {
        flavor = tags.keys()[rng.below(tags.size)]
        choose_tier(editor, flavor)
        editor.click("Remove this tier")
        _ = tags.swap_remove(flavor)
      }
      :add_tier if tags.size < 5 => {
        editor.click("Add a tier")
        for flavor in flavors_shown(tab) { _ = tags.get_or_insert(flavor, turn) }
      }
      :recipe =>
        choose_recipe(editor, if tab.is_visible("104 bpm") { "Havana" } else { "Birthday" })
      :link if is_edited_here and tab.address() == "/" => tab.visit(link)
      else => continue
    }

    if change is :recipe | :link {
      tags = Map.of(flavors_shown(tab), flavor => (flavor, turn))
      if is_edited_here { last_cuts = Map() }
    }

    if change is :remove_tier | :add_tier | :recipe | :link {
      past.push(before)
      future.clear()
    }

    for flavor, tag in tags {
      expect old_cuts_shown(tab, flavor) == (last_cuts.get((flavor, tag)) else [])
    }
  }
}
