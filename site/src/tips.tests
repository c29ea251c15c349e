import test_tabs { becomes_true, css, open_tab, role, wait }
import ./helpers { QuietSpeaker, choose_wheel, friends_link, hearts, open_havana, wheel }
import ./speaker { Speaker }

with test_tabs, Speaker = QuietSpeaker {}

test "a wheel's tooltip doesn't keep the pointer from the wheel below" {
  set_time_limit(120s)
  tab = open_tab("/")
  tab.type("Steps", "32")
  tab.point_at(css(wheel(8)), 12.0, 12.0)
  wait(1s)
  expect tab.count(role(:tooltip)) == 1
  tab.point_at(css(wheel(24)), 12.0, 12.0)
  wait(1s)
  tab.pointer_down()
  tab.pointer_up()
  expect hearts(tab) == [24]
}

test "a wheel's tooltip doesn't go on describing an earlier bar" {
  set_time_limit(120s)
  tab = open_havana("3/8 Pistachio Bass")
  tab.set_frame_rate(2)
  choose_wheel(tab, 6)
  for target in ["Bar 4", "Play"] { tab.click(target) }
  tab.hover(css(wheel(6)))
  wait(1s)
  expect tab.texts(role(:tooltip))
    == ["This turn keeps 3 old cuts, and is chosen. It's your favorite."]
  for bar in 5..=8 {
    expect becomes_true(3s, () => tab.is_visible("Bar {bar} of 8"))
    wait(1s)
    kept = if bar == 5 { "1 old cut" } else { "2 old cuts" }
    expect tab.texts(role(:tooltip)).all(it => it == "This turn keeps {kept}, but misses the pin")
  }
}

// Mute's words never change, and each of the others' change in some of these ways.
test "a tooltip stays while it's true and no longer, whatever changes" {
  set_time_limit(120s)
  tab = open_tab("/")
  tab.set_frame_rate(2)
  (target, by_key) = each(
    (css(".turn:nth-child(1)"), false),
    (css(".turn:nth-child(2)"), true),
    (css(".tier.strawberry :nth-child(1 of .step)"), false),
    (css(".bar:nth-child(1)"), false),
    (role(:button, "Mute"), false),
  )

  cause = each("music", "another tab", "link")
  if cause == "music" { tab.click("Play") }
  if by_key { tab.press_in(css(".turn:nth-child(1)"), "tab") } else { tab.hover(target) }

  wait(500ms)
  before = tab.attribute(target, "data-tip") else ""
  expect tab.texts(role(:tooltip)) == [before]
  match cause {
    "music" => wait(2s)
    "link" => tab.visit(friends_link())
    else => {
      other = open_tab("/")
      other.click("One guest more")
      other.type("Pin", "Step 4")
      other.press("tab")
    }
  }

  wait(500ms)
  now = tab.attribute(target, "data-tip") else ""
  shown = tab.texts(role(:tooltip))
  expect shown == [now] or (shown == [] and (now != before or cause == "link"))
}
