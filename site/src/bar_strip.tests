import random
import test_tabs { css, open_tab, role }
import ./helpers { angles, guests_by_bar }

with test_tabs

test "choosing a bar shows its cuts, with the new ones and those that have gone" {
  tab = open_tab("/")
  expect tab.count(css(".cake .new")) == 0
  tab.click("Bar 5")

  // The kick's tresillo, x..x..x., becomes four on the floor.
  expect angles(tab, ".tier.chocolate .cut") == [0.0, 90.0, 180.0, 270.0]
  expect angles(tab, ".tier.chocolate .new") == [90.0, 180.0]
  expect angles(tab, ".tier.chocolate .lost") == [135.0]
  expect tab.count(css(".tier.chocolate .star")) == 2
  expect tab.texts(css(".bar[aria-pressed=true]")) == ["5"]
}

test "each small cake has its own bar's cuts" {
  tab = open_tab("/")
  expect guests_by_bar(tab, :strawberry) == [5, 5, 6, 7, 7, 9, 9, 7]
  expect tab.attribute(css(".bar:nth-child(1) .lemon line:nth-of-type(1)"), "x2") == "86.5"
  expect tab.attribute("Bar 1", "data-tip") == "14 guests"
}

test "removing the bar that's showing shows the one before" {
  tab = open_tab("/")
  tab.click("Bar 8")
  tab.click("Remove the last bar")
  expect tab.texts(css(".bar[aria-pressed=true]")) == ["7"]
  for _ in 0..6 { tab.click("Remove the last bar") }
  expect tab.is_disabled("Remove the last bar")
  for _ in 0..15 { tab.click("Add a bar") }
  expect tab.count(css(".bar")) == 16 and tab.is_disabled("Add a bar")
}

test "adding a bar in place of the one that was showing doesn't move to it" {
  tab = open_tab("/")
  for label in ["Bar 8", "Remove the last bar", "Add a bar"] { tab.click(label) }
  expect tab.is_visible("Bar 7 of 8")
}

test "the bar that's showing changes only if it's gone, however bars come and go" {
  set_time_limit(120s)
  var rng = random.new(each(0..2))
  tabs = [open_tab("/"), open_tab("/")]
  var showing = 1
  for turn in 0..30 {
    if turn % 5 == 0 {
      showing = tabs[0].count(css(".bar"))
      tabs[0].click("Bar {showing}")
    }

    editor = tabs[turn / 10 % 2]
    button = role(:button, ["Add a bar", "Remove the last bar", "Undo", "Redo"][rng.below(4)])
    if editor.is_enabled(button) { editor.click(button) }
    showing = min(showing, tabs[0].count(css(".bar")))
    expect tabs[0].texts(css(".bar[aria-pressed=true]")) == ["{showing}"]
  }
}
