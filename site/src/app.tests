import test_tabs { css, open_tab, role, wait }
import ./helpers { QuietSpeaker, angles, friends_link }

with test_tabs

test "the first screen has a cake with a cut and a name for each guest" {
  tab = open_tab("/")
  expect angles(tab, ".tier.strawberry .cut") == [0.0, 90.0, 157.5, 225.0, 292.5]
  expect angles(tab, ".tier.chocolate .cut") == [0.0, 135.0, 270.0]
  expect angles(tab, ".tier.lemon .cut") == [90.0, 270.0]
  expect tab.texts(css(".tier.strawberry .slice")) == ["Ada", "Bo", "Cleo", "Dev", "Eli"]
  expect tab.count(css(".tier.strawberry .step")) == 16
  expect tab.count(css(".tier.strawberry .berry")) == 5
  expect tab.count(css(".cake .candle")) == 3
}

test "slices, names, berries and candles are drawn at their own steps" {
  tab = open_tab("/")

  // The chocolate tier's radius is 147, and its first slice runs from the top to 135 degrees.
  slice = ".tier.chocolate :nth-child(1 of .slice)"
  expect tab.attribute(css("{slice} path"), "d")
    == "M0 0 L0 -147 A147 147 0 0 1 135.81 -56.25 A147 147 0 0 1 103.94 103.94 Z"
  expect tab.attribute(css("{slice} text"), "transform") == "translate(102.58 -42.49) rotate(67.5)"

  // The lemon tier is pinned a quarter of the way round.
  third_step = ".tier.lemon :nth-child(3 of .step)"
  expect tab.attribute(css(third_step), "transform") == "translate(77.5 0) scale(1)"
  expect tab.count(css("{third_step} .berry")) == 1
  expect tab.attribute(css(".cake > :nth-child(3 of .candle)"), "transform") == "translate(77.5 0)"
}

test "the fullest controls fit a phone, and the cake stays in sight above them" {
  set_time_limit(120s)
  tab = open_tab("/")
  tab.resize(360, 740)
  tab.click("Add a tier")
  tab.type("Steps", "32")
  for _ in 0..8 { tab.click("Add a bar") }
  expect not tab.overflows_horizontally(css("html"))
  expect tab.bounding_box("Save sound").y == tab.bounding_box("Recipes").y
  tab.focus("New guest's name")
  expect tab.bounding_box(css(".cake")).y >= 0.0
}

// Mute's words never change, and each of the others' change in some of these ways.
test "a tooltip stays while it's true and no longer, whatever changes"
    with Speaker = QuietSpeaker {} {
  set_time_limit(120s)
  tab = open_tab("/")
  tab.set_frame_rate(2)
  (target, by_key) = each(
    (css(".turn:nth-child(1)"), false),
    (css(".turn:nth-child(2)"), true),
    (css(".tier.strawberry :nth-child(1 of .step)"), false),
    (css(".bar:nth-child(1)"), false),
    (role(:button, "Mute"), false),
  )

  cause = each("music", "another tab", "link")
  if cause == "music" { tab.click("Play") }
  if by_key { tab.press_in(css(".turn:nth-child(1)"), "tab") } else { tab.hover(target) }

  wait(500ms)
  before = tab.attribute(target, "data-tip") else ""
  expect tab.texts(role(:tooltip)) == [before]
  match cause {
    "music" => wait(2s)
    "link" => tab.visit(friends_link())
    else => {
      other = open_tab("/")
      other.click("One guest more")
      other.type("Pin", "Step 4")
      other.press("tab")
    }
  }

  wait(500ms)
  now = tab.attribute(target, "data-tip") else ""
  shown = tab.texts(role(:tooltip))
  expect shown == [now] or (shown == [] and (now != before or cause == "link"))
}

test "nothing breaks under random use" with Speaker = QuietSpeaker {} {
  set_time_limit(240s)
  open_tab("/").run_random_steps(60)
}
