import random
import test_tabs { BrowserTab, css, open_tab }
import ./helpers { QuietSpeaker, earlier_cakes, friends_link, invite, names }
import ./speaker { Speaker }

with test_tabs, Speaker = QuietSpeaker {}

// The simulated browser has no Undo of its own to get in the way, and measuring needs Chromium.
fn open_in_chromium() -> BrowserTab {
  tab = open_tab("/")
  expect tab.bounding_box("Undo").width > 0.0
  tab
}

fn rename_ada(tab: BrowserTab) {
  tab.click("Name of guest 1")
  for key in ["end", "backspace", "backspace", "backspace", "M", "u", "m"] { tab.press(key) }
}

test "in an empty box for a friend's name, the keys bring back a guest, and then her old name" {
  set_time_limit(120s)
  tab = open_in_chromium()
  rename_ada(tab)
  for target in ["Remove Mum", "New guest's name"] { tab.click(target) }
  tab.press("ctrl+z")
  expect names(tab)[..3] == ["Mum", "Bo", "Cleo"]
  tab.press("ctrl+z")
  expect names(tab)[..3] == ["Ada", "Bo", "Cleo"] and tab.is_disabled("Undo")
  tab.press("ctrl+shift+z")
  expect names(tab)[..3] == ["Mum", "Bo", "Cleo"]
  tab.reload()
  expect names(tab)[..3] == ["Mum", "Bo", "Cleo"]
}

test "with nothing to undo, the key in a guest's name leaves Redo its steps" {
  set_time_limit(120s)
  tab = open_in_chromium()
  rename_ada(tab)
  for target in ["One guest more", "Add a bar", "Undo", "Undo", "Undo", "Name of guest 1"] {
    tab.click(target)
  }

  before = tab.screen()
  tab.press("ctrl+z")
  expect tab.screen() == before and tab.is_enabled("Redo")
  for _ in 0..3 { tab.click("Redo") }
  expect names(tab)[0] == "Mum" and tab.value("Guests in bar 1") == "6"
  expect tab.count(css(".bar")) == 9
}

test "in a name on a friend's cake, the key returns to my cake" {
  set_time_limit(120s)
  tab = open_in_chromium()
  rename_ada(tab)
  tab.visit(friends_link())
  expect names(tab) == ["Zoe", "Yan"] and tab.is_focused("Name of guest 1")
  tab.press("ctrl+z")
  expect tab.is_visible("104 bpm") and names(tab)[0] == "Mum" and earlier_cakes(tab) == []
}

type Place = guests_name | empty_box | box_with_text | button | menu | dialog

// Puts the focus there, presses the key, and comes away again.
fn press_at(tab: BrowserTab, place: Place, guest: Int, key: Str) {
  match place {
    :guests_name => tab.focus("Name of guest {guest + 1}")
    :empty_box => tab.focus("New guest's name")
    :box_with_text => tab.type("New guest's name", "Kim")
    :button => tab.focus("Play")
    :menu => tab.click("Recipes")
    :dialog => tab.click("How it works")
  }

  // With text in the box, a second press goes on to whatever the browser remembers before that.
  tab.press(key)
  if place == :box_with_text and tab.value("New guest's name") != "" { tab.press(key) }
  if place is :menu | :dialog { tab.press("escape") }
  if place == :box_with_text { tab.type("New guest's name", "") }
  expect tab.value("New guest's name") == ""
}

// `steps` has the guest list as each step left it, and `at` is the one that should be showing.
test "Undo and Redo only move through the lists that there have been, by any key and from anywhere" {
  set_time_limit(120s)
  var rng = random.new(each(0..3))
  tab = open_in_chromium()
  tab.visit(friends_link())
  var steps: List<List<Text>> = [names(tab)], at = 0
  for turn in 0..30 {
    var list = copy steps[at]
    guest = rng.below(list.size)
    if turn < 3 or rng.below(3) == 0 {
      if turn >= 3 and list.size > 1 and rng.below(2) == 0 {
        tab.click("Remove {list.remove(guest)}")
      } else if list.size < 4 and rng.below(2) == 0 {
        list.push("Pal {turn}")
        invite(tab, "Pal {turn}")
      } else {
        list[guest] = "Guest {turn}"
        tab.type("Name of guest {guest + 1}", list[guest])
        tab.focus("Play")
      }

      steps.truncate(at + 1)
      steps.push(list)
      at += 1
    } else {
      place = Place.all[rng.below(Place.all.size)]

      // The step before the first is the cake that the link replaced. Ctrl+Y is the browser's Redo.
      key = ["ctrl+y", "ctrl+shift+z", "ctrl+z", "ctrl+z"][rng.below(if at > 0 { 4 } else { 2 })]
      press_at(tab, place, guest, key)
      if place is :guests_name | :empty_box | :button {
        if key == "ctrl+z" { at -= 1 }
        if key == "ctrl+shift+z" { at = min(at + 1, steps.size - 1) }
      }
    }

    expect (names(tab), tab.is_enabled("Redo")) == (steps[at], at + 1 < steps.size)
  }

  // No step was lost or altered on the way.
  for _ in 0..at { tab.click("Undo") }
  for later in steps[1..] {
    tab.click("Redo")
    expect names(tab) == later
  }
}

test "while there's a friend's name in the box, the key undoes that and no more" {
  set_time_limit(120s)
  tab = open_in_chromium()
  rename_ada(tab)
  tab.type("New guest's name", "Kim")
  tab.press("ctrl+z")
  expect tab.value("New guest's name") == "" and names(tab)[0] == "Mum"
  tab.press("ctrl+z")
  expect names(tab)[0] == "Ada"
}

test "the keys go on working when they take away the name that has the cursor" {
  set_time_limit(120s)
  tab = open_in_chromium()
  rename_ada(tab)
  invite(tab, "Kim")
  tab.type("Name of guest 10", "Kit")
  for _ in 0..3 { tab.press("ctrl+z") }
  expect names(tab).size == 9 and names(tab)[0] == "Ada"
  for _ in 0..3 { tab.press("ctrl+shift+z") }
  expect names(tab)[0] == "Mum" and names(tab)[9..] == ["Kit"]
}
