import json
import test_tabs { css, open_tab, wait }
import ./helpers {
  choose_earlier, choose_recipe, drag_guests_to, earlier_cakes, guests_by_bar, invite,
  link_to_this_cake, stored_cake,
}

with test_tabs

test "a recipe starts from its first bar, and Undo brings the old cake back" {
  tab = open_tab("/")
  tab.click("One guest more")
  tab.click("Bar 6")
  tab.click("Recipes")
  tab.click("Clockwork")
  expect tab.texts(css(".share")) == ["1/7", "2/5", "4/4", "1/3"]
  expect tab.texts(css("[aria-selected=true] .sound")) == ["Glass"] and tab.is_visible("76 bpm")
  tab.click("Undo")
  expect tab.texts(css(".share")) == ["6/16", "4/16", "3/8", "2/8"]
}

test "choosing the recipe that's already showing isn't a step to undo" {
  tab = open_tab("/")
  tab.click("One guest more")
  tab.click("Undo")
  tab.click("Recipes")
  tab.click("Birthday")
  expect tab.is_disabled("Undo") and tab.is_enabled("Redo")
}

test "each surprise is a different cake" {
  tab = open_tab("/")
  var seen = Set<Text>()
  for _ in 0..3 {
    tab.click("Surprise me")
    seen.add(json.encode(stored_cake(tab).rebaked(0)))
  }

  expect seen.size == 3
}

test "the sound is saved at the cake's own length and tempo" {
  tab = open_tab("/")
  for _ in 0..7 { tab.click("Remove the last bar") }
  tab.type("Tempo", "120")
  tab.click("Save sound")
  tab.click("Save")
  wait(100ms)

  // One bar of two seconds, and 1.2 more to ring out.
  expect tab.downloads().map(file => (file.name, file.body.size))
    == [("cake-120bpm-1bar.wav", 44 + 2 * 141_120)]
}

test "my cake outlasts a recipe, a dozen surprises and a reload" {
  tab = open_tab("/")
  invite(tab, "Grandma")
  choose_recipe(tab, "Havana")
  for _ in 0..12 { tab.click("Surprise me") }
  tab.reload()
  last_surprise = tab.texts(css(".tab-label, .tempo, .slice"))
  expect earlier_cakes(tab) == ["104 bpm, with Grandma"]
  choose_earlier(tab, "104 bpm, with Grandma")
  expect tab.value("Tempo") == "104" and tab.value("Name of guest 10") == "Grandma"
  expect guests_by_bar(tab, :strawberry) == [6, 6, 7, 8, 8, 10, 10, 8]
  tab.click("Undo")
  expect tab.texts(css(".tab-label, .tempo, .slice")) == last_surprise and tab.is_disabled("Undo")
  expect earlier_cakes(tab) == ["104 bpm, with Grandma"]
}

test "a change to a friend's cake keeps mine" {
  friend = open_tab("/", browser: "friend")
  choose_recipe(friend, "Havana")
  tab = open_tab("/")
  invite(tab, "Grandma")
  tab.visit(link_to_this_cake(friend))
  expect earlier_cakes(tab) == []
  tab.type("Tempo", "90")
  tab.reload()
  expect tab.is_visible("90 bpm") and tab.texts(css(".sound"))[0] == "Shaker"
  expect earlier_cakes(tab) == ["104 bpm, with Grandma"]
}

test "Earlier cakes has the newest ten, and one that's replaced again moves to the top" {
  set_time_limit(120s)
  tab = open_tab("/")
  for tempo in 61..=71 {
    choose_recipe(tab, "Birthday")
    tab.type("Tempo", "{tempo}")
  }

  choose_recipe(tab, "Havana")
  from_71_to_63 = List.filled_by(9, place => "{71 - place} bpm")
  expect earlier_cakes(tab) == from_71_to_63 + ["62 bpm"]
  choose_earlier(tab, "62 bpm")
  expect earlier_cakes(tab) == from_71_to_63 + ["62 bpm"]
  choose_recipe(tab, "Havana")
  expect earlier_cakes(tab) == ["62 bpm"] + from_71_to_63

  // Keeping mine pushes off the tenth, even as it's chosen. It's kept again when it's replaced.
  tab.type("Tempo", "80")
  choose_earlier(tab, "63 bpm")
  expect tab.value("Tempo") == "63"
  expect earlier_cakes(tab) == ["80 bpm", "62 bpm"] + from_71_to_63[..8]
  choose_recipe(tab, "Havana")
  expect earlier_cakes(tab) == ["63 bpm", "80 bpm", "62 bpm"] + from_71_to_63[..7]
}

test "a recipe isn't kept if its change was undone, or a slider was dragged and put back" {
  set_time_limit(120s)
  tab = open_tab("/")
  is_undone = each(true, false)
  drag_guests_to(tab, 5)
  tab.pointer_down()
  drag_guests_to(tab, 7)
  expect tab.value("Guests in bar 1") == "7"
  if not is_undone { drag_guests_to(tab, 5) }
  tab.pointer_up()
  if is_undone { tab.click("Undo") }
  tab.reload()
  choose_recipe(tab, "Havana")
  expect earlier_cakes(tab) == []
  tab.click("Earlier cakes")
  expect tab.has_text(css(".none-kept"), "None yet")
}

test "an entry tells its tempo, its friends, its tiers and its bars" {
  tab = open_tab("/")
  for name in ["Grandma", "Al", "Sam", "Max", "Jo"] { invite(tab, name) }
  tab.click("Mute")
  tab.click("Remove the last bar")
  tab.click("Surprise me")
  tab.click("Earlier cakes")
  expect tab.texts(css(".earlier-cake > *")) == [
    "104 bpm, with Grandma, Al, Sam, Max and 1 more",
    "Marimba 10/16 (muted), Hi-hat 4/16, Kick 3/8, Clap 2/8",
    "Guests in each bar: 19, 21, 24, 25, 28, 31, 35",
  ]
}

test "a damaged entry is left out, and the others are still there after another is kept" {
  tab = open_tab("/")
  for tempo in [61, 62, 63] {
    tab.type("Tempo", "{tempo}")
    choose_recipe(tab, "Birthday")
  }

  tab.store(:local, "earlier", tab.stored(:local, "earlier")?.replace(`"tempo":62`, `"tem`))
  tab.reload()
  expect earlier_cakes(tab) == ["63 bpm", "61 bpm"]
  tab.type("Tempo", "64")
  tab.click("Surprise me")
  tab.reload()
  expect earlier_cakes(tab) == ["64 bpm", "63 bpm", "61 bpm"]
}
