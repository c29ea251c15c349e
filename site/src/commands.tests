import test_tabs { BrowserTab, css, open_tab, role }
import ./helpers { QuietSpeaker }
import ./speaker { Speaker }

with test_tabs, Speaker = QuietSpeaker {}

test "the keys play, move between bars, hold, mute and undo" {
  tab = open_tab("/")
  tab.press("space")
  expect tab.is_visible("Pause")
  tab.press("space")
  for key in ["[", "]", "]", "[", "h", "m"] { tab.press(key) }
  expect tab.texts(css(".position")) == ["Bar 2 of 8 Holding"] and tab.is_visible("Play")
  expect tab.attribute("Mute", "aria-pressed") == "true"
  tab.press("ctrl+z")
  expect tab.attribute("Mute", "aria-pressed") == "false"
}

test "typing a name sets off no shortcuts" {
  tab = open_tab("/")
  tab.type("New guest's name", "miss h")
  expect tab.is_visible("Play") and tab.is_disabled("Undo")
}

test "Space still ticks a box that has the focus" {
  tab = open_tab("/")
  tab.press_in("Gus in bar 1", "space")
  expect tab.is_checked("Gus in bar 1") and tab.is_visible("Play")
}

test "the help opens and closes" {
  tab = open_tab("/")
  tab.press("?")
  expect tab.has_text(role(:dialog), "Play or pause")
  tab.click("Close")
  expect tab.count(role(:dialog)) == 0
}

test "a letter in the menu of recipes isn't a shortcut" {
  tab = open_tab("/")
  tab.click("Recipes")
  tab.press("m")
  expect tab.is_focused("Midnight snack") and tab.is_disabled("Undo")
}

fn hold_down(tab: BrowserTab, key: Str, repeats: Int) {
  tab.key_down(key)
  for _ in 0..repeats { tab.key_repeat(key) }
  tab.key_up(key)
}

test "S that's held down makes one surprise, so one Undo brings my cake back" {
  tab = open_tab("/")
  tab.click("One step more")
  hold_down(tab, "s", 3)
  tab.click("Undo")
  expect tab.value("Steps") == "17"
}
