// What's handed on when the music loops, as the page shows it.
import test_tabs { BrowserTab, becomes_true, css, open_blank_tab, open_tab }
import ./helpers { QuietSpeaker, steps_of }
import ./tier { Flavor }
import ./speaker { Speaker }

with test_tabs, Speaker = QuietSpeaker {}

// A cake of three bars, as the first version of the page wrote it. Each guest has a name, and one
// bit for each bar.
fn cake_of(steps: Int, guests: [(Str, Int)]) -> Text {
  list = guests.map(((name, bars)) => "[\"{name}\",{bars}]").join(",")
  tier =
    `{"flavor":"lemon","steps":` + "{steps}" + `,"pin":0,"guests":[` + list + `],"drum":"kick"}`
  `{"tiers":[` + tier + `],"bars":3,"tempo":180}`
}

// Zed is here for the second bar only.
fn small_cake() -> Text {
  cake_of(8, [("Zed", 0b010), ("Ada", 0b111), ("Bo", 0b111), ("Cleo", 0b111)])
}

fn open_saved(cake: Str) -> BrowserTab {
  tab = open_blank_tab()
  tab.store(:local, "party", cake)
  tab.visit("/")
  tab
}

fn choose_recipe(tab: BrowserTab, recipe: Str) {
  tab.click("Recipes")
  tab.click(recipe)
}

// Plays the last bar, and pauses at the top of the next round.
fn loop_round(tab: BrowserTab) {
  tab.set_frame_rate(2)
  tab.click("Bar {tab.count(css(".bar"))}")
  tab.click("Play")
  expect becomes_true(5s, () => tab.has_text(css(".position"), "Bar 1 of"))
  tab.click("Pause")
}

// Who's on each cut, clockwise, with steps counted from 1.
fn seats(tab: BrowserTab, flavor: Flavor = :lemon) -> Text {
  names = tab.texts(css(".tier.{flavor.name} .slice"))
  cuts = steps_of(tab, flavor, ".cut")
  cuts.sorted().map(cut => "{cut + 1} {names[cuts.find(cut) else panic("no cut")]}").join(", ")
}

test "removing a guest after a loop leaves the others on the cuts that are kept" {
  tab = open_tab("/")
  choose_recipe(tab, "Havana")
  loop_round(tab)
  tab.click("Remove Ada")
  expect steps_of(tab, :lemon, ".cut").sorted() == [0, 3, 5, 7, 10, 12, 14]
  expect seats(tab).ends_with("11 Fay, 13 Gus, 15 Hana")
}

test "removing a guest who's in neither bar moves nobody, and nor do Undo and Redo" {
  tab = open_saved(small_cake())
  loop_round(tab)
  expect seats(tab) == "1 Ada, 4 Bo, 7 Cleo"
  for label in ["Remove Zed", "Undo", "Redo"] {
    tab.click(label)
    expect seats(tab) == "1 Ada, 4 Bo, 7 Cleo"
  }
}

test "guests who share a name keep their own seats" {
  tab = open_saved(cake_of(8, [("Sam", 0b010), ("Sam", 0b111), ("Bo", 0b111), ("Sam", 0b111)]))
  loop_round(tab)
  tab.click(css(".guest-list tbody tr:nth-child(1) button"))
  expect seats(tab) == "1 Sam, 4 Bo, 7 Sam"
  tab.type("Name of guest 3", "Max")
  expect seats(tab) == "1 Sam, 4 Bo, 7 Max"
}

test "guests who swap names keep their own seats" {
  tab = open_saved(small_cake())
  loop_round(tab)
  tab.type("Name of guest 2", "Cleo")
  tab.type("Name of guest 4", "Ada")
  tab.click("Remove Zed")
  expect seats(tab) == "1 Cleo, 4 Bo, 7 Ada"
}

test "the Guests control takes someone off the list without moving the others" {
  tab = open_saved(cake_of(4, [("Ada", 0b111), ("Bo", 0b101), ("Cleo", 0b101), ("Dev", 0b101)]))
  loop_round(tab)
  expect seats(tab) == "1 Ada, 2 Bo, 3 Cleo, 4 Dev"
  tab.click("One guest fewer")
  expect seats(tab) == "1 Bo, 3 Cleo, 4 Dev"
}

test "a removal in another tab moves nobody in this one" {
  tab = open_saved(small_cake())
  loop_round(tab)
  open_tab("/").click("Remove Zed")
  expect not tab.is_visible("Remove Zed") and seats(tab) == "1 Ada, 4 Bo, 7 Cleo"
}
