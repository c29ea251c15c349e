import test_tabs { BrowserTab, css, open_tab, role, wait }
import ./helpers { QuietSpeaker, choose_recipe, earlier_cakes, invite, link_to_this_cake }
import ./speaker { Speaker }

with test_tabs, Speaker = QuietSpeaker {}

// Makes these choices in the open dialog, and returns the file's name and bytes.
fn finish_saving(tab: BrowserTab, choices: [Str]) -> (Text, List<u8>) {
  before = tab.downloads().size
  for choice in choices { tab.click(choice) }
  tab.click("Save")
  wait(100ms)
  expect tab.downloads().size == before + 1 and tab.count(role(:dialog)) == 0
  file = tab.downloads()[before]
  (file.name, file.body)
}

fn open_dialog(tab: BrowserTab) {
  tab.click("Save sound")
  wait(100ms)
}

fn save(tab: BrowserTab, choices: [Str]) -> (Text, List<u8>) {
  open_dialog(tab)
  finish_saving(tab, choices)
}

fn length(tab: BrowserTab) -> Text { tab.texts(css(".length")).join("") }

fn samples_in(file: (Text, List<u8>)) -> (Text, Int) { (file.0, (file.1.size - 44) / 2) }

test "it always begins on this round as sound, and a loop leaves out the tail" {
  set_time_limit(120s)
  tab = open_tab("/")
  expect samples_in(save(tab, ["Sound that loops"])) == ("cake-104bpm-8bars-loop.wav", 814_154)
  expect samples_in(save(tab, ["This bar"])) == ("cake-104bpm-1bar.wav", 154_689)
  expect samples_in(save(tab, [])) == ("cake-104bpm-8bars.wav", 867_074)
}

test "it says how many bars and seconds I'd get, and Cancel saves nothing" {
  tab = open_tab("/")
  tab.click("Bar 3")
  open_dialog(tab)
  expect tab.is_checked("This round") and tab.is_checked("Sound")
  expect tab.is_visible("Bar 3 of round 1") and length(tab) == "8 bars, 19.7 seconds"
  tab.click("Sound that loops")
  expect length(tab) == "8 bars, 18.5 seconds"
  tab.click("This bar")
  expect length(tab) == "1 bar, 2.3 seconds"
  tab.click("Cancel")
  wait(1s)
  expect tab.count(role(:dialog)) == 0 and tab.downloads().is_empty()
}

test "a friend's cake is saved without replacing mine" {
  friend = open_tab("/", browser: "friend")
  choose_recipe(friend, "Havana")
  link = link_to_this_cake(friend)
  tab = open_tab("/")
  invite(tab, "Grandma")
  mine = tab.stored(:local, "party")
  tab.visit(link)
  expect save(tab, ["This bar"]).0 == "cake-112bpm-1bar.wav"
  expect tab.stored(:local, "party") == mine and earlier_cakes(tab) == []
  expect tab.address() == link
}

test "it's worked by the keyboard, whose shortcuts don't reach the cake meanwhile" {
  tab = open_tab("/")
  tab.press_in("Save sound", "enter")
  expect tab.is_focused("This round")
  for key in ["s", "m", "]", "space", "up", "tab", "down", "enter"] { tab.press(key) }
  wait(100ms)
  expect tab.downloads().map(file => file.name) == ["cake-104bpm-1bar-loop.wav"]
  expect tab.is_focused("Save sound") and tab.is_disabled("Undo") and tab.is_visible("Play")
  expect tab.texts(css(".position")) == ["Bar 1 of 8 Round 1"]
  tab.press("space")
  expect tab.count(role(:dialog)) == 1
  tab.press("escape")
  expect tab.count(role(:dialog)) == 0
}

test "Enter only opens it, however long that's held down" {
  tab = open_tab("/")
  tab.focus("Save sound")
  tab.key_down("enter")
  for _ in 0..4 { tab.key_repeat("enter") }
  tab.key_up("enter")
  wait(100ms)
  expect tab.count(role(:dialog)) == 1 and tab.downloads().is_empty()
}
