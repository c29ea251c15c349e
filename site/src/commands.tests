import test_tabs { BrowserTab, css, open_tab, role }
import ./helpers { QuietSpeaker }
import ./speaker { Speaker }

with test_tabs, Speaker = QuietSpeaker {}

test "the keys play, move between bars, hold, mute and undo" {
  tab = open_tab("/")
  tab.press("space")
  expect tab.is_visible("Pause")
  tab.press("space")
  for key in ["[", "]", "]", "[", "h", "m"] { tab.press(key) }
  expect tab.texts(css(".position")) == ["Bar 2 of 8 Holding"] and tab.is_visible("Play")
  expect tab.attribute("Mute", "aria-pressed") == "true"
  tab.press("ctrl+z")
  expect tab.attribute("Mute", "aria-pressed") == "false"
}

test "typing a name sets off no shortcuts" {
  tab = open_tab("/")
  tab.type("New guest's name", "miss h")
  expect tab.is_visible("Play") and tab.is_disabled("Undo")
}

test "Space still ticks a box that has the focus" {
  tab = open_tab("/")
  tab.press_in("Gus in bar 1", "space")
  expect tab.is_checked("Gus in bar 1") and tab.is_visible("Play")
}

test "the help opens and closes" {
  tab = open_tab("/")
  tab.press("?")
  expect tab.has_text(role(:dialog), "Play or pause")
  tab.click("Close")
  expect tab.count(role(:dialog)) == 0
}

test "a letter in the menu of recipes isn't a shortcut" {
  tab = open_tab("/")
  tab.click("Recipes")
  tab.press("m")
  expect tab.is_focused("Midnight snack") and tab.is_disabled("Undo")
}

fn hold_down(tab: BrowserTab, key: Str, repeats: Int) {
  tab.key_down(key)
  for _ in 0..repeats { tab.key_repeat(key) }
  tab.key_up(key)
}

test "a key that's held down makes one surprise, so one Undo brings my cake back" {
  tab = open_tab("/")
  tab.click("One step more")
  tab.focus("Surprise me")
  hold_down(tab, each("s", "enter"), 3)
  tab.click("Undo")
  expect tab.texts(css(".share")) == ["5/17", "4/16", "3/8", "2/8"]
}

// What a key has done: the bar, the switches, and how many steps there are to undo.
fn effect_of(key: Str, repeats: Int) -> (List<Text>, Bool, Int) {
  tab = open_tab("/", browser: "{key} {repeats}")
  hold_down(tab, key, repeats)
  (position, is_playing) = (tab.texts(css(".position")), tab.is_visible("Pause"))
  var steps = 0
  while tab.is_enabled("Undo") {
    tab.click("Undo")
    steps += 1
  }

  (position, is_playing, steps)
}

test "every shortcut acts once for a press, unless it steps through the bars or the changes" {
  stepping = [Action.previous_bar, Action.next_bar, Action.undo, Action.redo]
  command = commands[each(0..commands.size)]
  if not stepping.has(command.id) {
    expect effect_of(command.keys, 1) == effect_of(command.keys, 0)
  }
}

test "a key that steps through the bars goes on while it's held" {
  expect effect_of("]", 2).0 == ["Bar 4 of 8 Round 1"]
}
