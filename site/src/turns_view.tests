import test_tabs { BrowserTab, css, open_tab, wait }
import ./helpers { QuietSpeaker }
import ./speaker { Speaker }

with test_tabs

fn reason_on(tab: BrowserTab) -> Text { tab.texts(css(".reason")).join("") }

test "the first bar has no old cuts, and a known rhythm is named" {
  tab = open_tab("/")
  tab.click("3/8 Chocolate Kick")
  expect reason_on(tab)
    == "2 slices of 3 steps, and 1 of 2. There are no old cuts to keep, so it starts from the pin."
  expect tab.texts(css(".tradition")) == ["Same slices as the Cuban tresillo"]
  tab.click("Bar 2")
  expect reason_on(tab) == "2 slices of 3 steps, and 1 of 2. This turn keeps every old cut."

  // This is how many cuts x..x..x. shares with itself, turned by 0 to 7 steps.
  expect tab.texts(css(".turn text")) == ["3", "0", "1", "2", "0", "2", "1", "0"]
  expect tab.count(css(".turn.ruled-out")) == 5
}

test "a pattern that repeats is only weighed once each way" {
  tab = open_tab("/")
  tab.click("3/8 Chocolate Kick")
  tab.click("Bar 5")
  expect reason_on(tab)
    == "4 slices of 2 steps. This turn keeps 2 of 3 old cuts. No turn keeps more."
  expect tab.texts(css(".turn text")) == ["2", "1"]
  expect tab.name_of(css(".turn.chosen")) == "This turn keeps 2 old cuts, and is chosen"
  expect tab.name_of(css(".turn.ruled-out")) == "This turn keeps 1 old cut, but misses the pin"
  expect tab.attribute(css(".turn.chosen line:nth-of-type(2)"), "x2") == "18.5"
  expect tab.count(css(".turn.chosen .kept")) == 2 and tab.count(css(".tradition")) == 0
}

test "it says when the pin costs a cut" with Speaker = QuietSpeaker {} {
  tab = open_tab("/")
  tab.set_frame_rate(4)
  tab.click("2/8 Lemon Clap")
  tab.click("Bar 8")
  tab.click("Play")
  wait(3s)
  tab.click("Pause")

  // The last round left cuts at steps 3 and 7.
  tab.type("Pin", "Downbeat")
  expect reason_on(tab)
    == "2 slices of 4 steps. This turn keeps 0 of 2 old cuts. Without the pin it could keep 2."
}

test "a tier with no guests has no turns to compare" {
  tab = open_tab("/")
  expect tab.count(css(".turn")) == 16
  tab.type("Guests in bar 1", "0")
  expect reason_on(tab) == "With no guests, this tier stays whole." and tab.count(css(".turn")) == 0
}
