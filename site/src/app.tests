import test_tabs { css, open_tab, wait }
import ./helpers { QuietSpeaker, angles, finish_saving, open_dialog, pattern }

with test_tabs

test "the first screen has a cake with a cut and a name for each guest" {
  tab = open_tab("/")
  expect angles(tab, ".tier.strawberry .cut") == [0.0, 90.0, 157.5, 225.0, 292.5]
  expect angles(tab, ".tier.chocolate .cut") == [0.0, 135.0, 270.0]
  expect angles(tab, ".tier.lemon .cut") == [90.0, 270.0]
  expect tab.texts(css(".tier.strawberry .slice")) == ["Ada", "Bo", "Cleo", "Dev", "Eli"]
  expect tab.count(css(".tier.strawberry .step")) == 16
  expect tab.count(css(".tier.strawberry .berry")) == 5
  expect tab.count(css(".cake .candle")) == 3
}

test "a screen reader is told each tier's slices and steps" {
  expect open_tab("/").name_of(css(".cake"))
    == "The cake. Strawberry has 5 slices on 16 steps. Pistachio has 4 slices on 16 steps. "
      + "Chocolate has 3 slices on 8 steps. Lemon has 2 slices on 8 steps."
}

test "slices, names, berries and candles are drawn at their own steps" {
  tab = open_tab("/")

  // The chocolate tier's radius is 147, and its first slice runs from the top to 135 degrees.
  slice = ".tier.chocolate :nth-child(1 of .slice)"
  expect tab.attribute(css("{slice} path"), "d")
    == "M0 0 L0 -147 A147 147 0 0 1 135.81 -56.25 A147 147 0 0 1 103.94 103.94 Z"
  expect tab.attribute(css("{slice} text"), "transform") == "translate(102.58 -42.49) rotate(67.5)"

  // The lemon tier is pinned a quarter of the way round.
  third_step = ".tier.lemon :nth-child(3 of .step)"
  expect tab.attribute(css(third_step), "transform") == "translate(77.5 0) scale(1)"
  expect tab.count(css("{third_step} .berry")) == 1
  expect tab.attribute(css(".cake > :nth-child(3 of .candle)"), "transform") == "translate(77.5 0)"
}

test "the fullest controls fit a phone, and the cake stays in sight above them" {
  set_time_limit(120s)
  tab = open_tab("/")
  tab.resize(360, 740)
  tab.click("Add a tier")
  tab.type("Steps", "32")
  for _ in 0..8 { tab.click("Add a bar") }
  expect not tab.overflows_horizontally(css("html"))
  expect tab.bounding_box("Save sound").y == tab.bounding_box("Recipes").y
  tab.focus("New guest's name")
  expect tab.bounding_box(css(".cake")).y >= 0.0
}

test "the example in README.md goes as it says" with Speaker = QuietSpeaker {} {
  set_time_limit(120s)
  tab = open_tab("/")
  tab.click("3/8 Chocolate Kick")
  expect pattern(tab, :chocolate) == "x..x..x."
  tab.click("Bar 5")
  expect pattern(tab, :chocolate) == "x.x.x.x."
  expect tab.has_text(css(".reason"), "This turn keeps 2 of 3 old cuts.")
  tab.click("One guest more")
  expect pattern(tab, :chocolate) == "xx.x.xx." and tab.value("Guests in bar 5") == "5"
  expect tab.has_text(css(".reason"), "This turn keeps every old cut.")
  tab.set_frame_rate(2)
  tab.click("Play")
  wait(1s)
  open_dialog(tab)
  tab.click("Sound that loops")
  expect tab.is_visible("8 bars, 18.5 seconds")
  expect finish_saving(tab, []).0 == "cake-104bpm-8bars-loop.wav"
}

test "nothing breaks under random use" with Speaker = QuietSpeaker {} {
  set_time_limit(240s)
  open_tab("/").run_random_steps(60)
}
