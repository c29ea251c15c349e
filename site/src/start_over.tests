import json
import test_tabs { css, open_tab }
import ./helpers { stored_cake }

with test_tabs

test "a recipe starts from its first bar, and Undo brings the old cake back" {
  tab = open_tab("/")
  tab.click("One guest more")
  tab.click("Bar 6")
  tab.click("Recipes")
  tab.click("Clockwork")
  expect tab.texts(css(".share")) == ["1/7", "2/5", "4/4", "1/3"]
  expect tab.texts(css("[aria-selected=true] .sound")) == ["Glass"] and tab.is_visible("76 bpm")
  tab.click("Undo")
  expect tab.texts(css(".share")) == ["6/16", "4/16", "3/8", "2/8"]
}

test "choosing the recipe that's already showing isn't a step to undo" {
  tab = open_tab("/")
  tab.click("One guest more")
  tab.click("Undo")
  tab.click("Recipes")
  tab.click("Birthday")
  expect tab.is_disabled("Undo") and tab.is_enabled("Redo")
}

test "each surprise is a different cake" {
  tab = open_tab("/")
  var seen = Set<Text>()
  for _ in 0..3 {
    tab.click("Surprise me")
    seen.add(json.encode(stored_cake(tab).without_past()))
  }

  expect seen.size == 3
}

test "choosing the recipe that's already showing still goes to its bottom tier and first bar" {
  tab = open_tab("/")
  for target in ["3/8 Chocolate Kick", "Bar 6", "Recipes", "Birthday"] { tab.click(target) }
  expect tab.value("Sound") == "marimba" and tab.is_visible("Bar 1 of 8")
}
