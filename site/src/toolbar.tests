import json
import test_tabs { css, open_tab }
import ./helpers { choose_earlier, choose_recipe, earlier_cakes, guests_by_bar, invite }

with test_tabs

test "a recipe starts from its first bar, and Undo brings the old cake back" {
  tab = open_tab("/")
  tab.click("One guest more")
  tab.click("Bar 6")
  tab.click("Recipes")
  tab.click("Clockwork")
  expect tab.texts(css(".share")) == ["1/7", "2/5", "4/4", "1/3"]
  expect tab.texts(css("[aria-selected=true] .sound")) == ["Glass"] and tab.is_visible("76 bpm")
  tab.click("Undo")
  expect tab.texts(css(".share")) == ["6/16", "4/16", "3/8", "2/8"]
}

test "choosing the recipe that's already showing isn't a step to undo" {
  tab = open_tab("/")
  tab.click("One guest more")
  tab.click("Undo")
  tab.click("Recipes")
  tab.click("Birthday")
  expect tab.is_disabled("Undo") and tab.is_enabled("Redo")
}

test "each surprise is a different cake" {
  tab = open_tab("/")
  var seen = Set<Text>()
  for _ in 0..3 {
    tab.click("Surprise me")
    seen.add(json.encode(json.decode<Party>(tab.stored(:local, "party") else "").rebaked(0)))
  }

  expect seen.size == 3
}

test "the sound is saved at the cake's own length and tempo" {
  tab = open_tab("/")
  for _ in 0..7 { tab.click("Remove the last bar") }
  tab.type("Tempo", "120")
  tab.click("Save sound")

  // One bar of two seconds, and 1.2 more to ring out.
  expect tab.downloads().map(file => (file.name, file.body.size))
    == [("cake-rhythm.wav", 44 + 2 * 141_120)]
}

test "my cake outlasts a recipe, a dozen surprises and a reload" {
  tab = open_tab("/")
  invite(tab, "Grandma")
  choose_recipe(tab, "Havana")
  for _ in 0..12 { tab.click("Surprise me") }
  tab.reload()
  last_surprise = tab.texts(css(".tab-label, .tempo, .slice"))
  expect earlier_cakes(tab) == ["104 bpm, with Grandma"]
  choose_earlier(tab, "104 bpm, with Grandma")
  expect tab.value("Tempo") == "104" and tab.value("Name of guest 10") == "Grandma"
  expect guests_by_bar(tab, :strawberry) == [6, 6, 7, 8, 8, 10, 10, 8]
  tab.click("Undo")
  expect tab.texts(css(".tab-label, .tempo, .slice")) == last_surprise and tab.is_disabled("Undo")
  expect earlier_cakes(tab) == ["104 bpm, with Grandma"]
}
