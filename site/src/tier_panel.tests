import random
import test_tabs { BrowserTab, becomes_true, css, open_blank_tab, open_tab, role, wait }
import ./helpers { QuietSpeaker, angles, choose_recipe, drag_guests_to, guests_by_bar, names }
import ./speaker { Speaker }

with test_tabs, Speaker = QuietSpeaker {}

test "the steps and the guests set the cuts" {
  tab = open_tab("/")
  tab.type("Steps", "12")
  tab.type("Guests in bar 1", "4")
  expect angles(tab, ".tier.strawberry .cut") == [0.0, 90.0, 180.0, 270.0]
  tab.click("One guest fewer")
  expect angles(tab, ".tier.strawberry .cut") == [0.0, 120.0, 240.0]
  expect tab.texts(css(".share")) == ["3/12", "4/16", "3/8", "2/8"]
  expect tab.texts(css("output")) == ["12", "3"]
}

test "a guest who's added stays for the later bars, and the earlier ones are left alone" {
  tab = open_tab("/")
  tab.click("Bar 3")
  tab.click("One guest more")
  expect guests_by_bar(tab, :strawberry) == [5, 5, 7, 8, 8, 10, 10, 8]
}

test "a tier has from no guests to one for each step" {
  tab = open_tab("/")
  tab.type("Guests in bar 1", "0")
  expect tab.count(css(".tier.strawberry .cut")) == 0 and tab.is_disabled("One guest fewer")
  tab.type("Guests in bar 1", "16")
  expect tab.count(css(".tier.strawberry .cut")) == 16 and tab.is_disabled("One guest more")
}

test "too few steps for the guests are refused, with the reason" {
  tab = open_tab("/")
  tab.type("Steps", "4")
  expect tab.value("Steps") == "9"
  expect tab.has_text(role(:alert), "9 guests come to this tier")
  tab.type("Steps", "3")
  expect tab.value("Steps") == "9"
  tab.click("One step more")
  expect tab.value("Steps") == "10" and tab.count(role(:alert)) == 0
}

test "a slider that's dragged too far and back leaves the guest list as it was" {
  set_time_limit(120s)
  tab = open_tab("/")
  box = tab.bounding_box("Guests in bar 1")
  start = 8.0 + (box.width - 16.0) * 5.0 / 16.0
  tab.point_at("Guests in bar 1", start, box.height / 2.0)
  tab.pointer_down()
  tab.point_at("Guests in bar 1", box.width, box.height / 2.0)
  expect tab.count(css(".tier.strawberry .cut")) == 16
  tab.point_at("Guests in bar 1", start, box.height / 2.0)
  tab.pointer_up()
  expect guests_by_bar(tab, :strawberry) == [5, 5, 6, 7, 7, 9, 9, 7]
}

test "a step on the cake pins its own tier, and a second click takes the pin out" {
  tab = open_tab("/")
  second_step = css(".tier.chocolate :nth-child(2 of .step)")
  tab.click(second_step)
  expect angles(tab, ".tier.chocolate .cut") == [45.0, 180.0, 315.0]
  expect tab.value("Pin") == "1" and tab.value("Sound") == "kick"
  tab.click(second_step)
  expect tab.value("Pin") == "-1" and tab.count(css(".cake .candle")) == 2
  tab.type("Pin", "Step 3")
  expect angles(tab, ".tier.chocolate .cut") == [0.0, 90.0, 225.0]
}

test "a click on a step moves the pin, though the bar goes by during it" {
  set_time_limit(120s)
  tab = open_tab("/")
  tab.set_frame_rate(2)
  choose_recipe(tab, "Havana")
  for target in ["3/8 Pistachio Bass", "Bar 4", "Play"] { tab.click(target) }
  second_step = css(".tier.pistachio :nth-child(2 of .step)")
  box = tab.bounding_box(second_step)
  tab.point_at(second_step, box.width / 2.0, box.height / 2.0)
  tab.pointer_down()
  expect tab.is_visible("Bar 4 of 8") and becomes_true(3s, () => tab.is_visible("Bar 5 of 8"))
  tab.pointer_up()
  expect tab.value("Pin") == "1"
  tab.click("Undo")
  expect tab.value("Pin") == "0"
}

test "a click on a slice chooses its tier, though the slice goes meanwhile" {
  set_time_limit(120s)
  tab = open_tab("/")
  tab.click("Bar 4")

  // This is in Xia's slice of the chocolate tier, which bar 5 cuts afresh.
  tab.point_at(css(".cake"), -20.0, 110.0)
  tab.pointer_down()
  tab.press("]")
  tab.pointer_up()
  expect tab.value("Sound") == "kick" and tab.is_visible("Bar 5 of 8") and tab.is_disabled("Undo")
}

test "a cake has from one tier to five" {
  tab = open_tab("/")
  tab.click("Add a tier")
  expect tab.texts(css("[aria-selected=true] .sound")) == ["Clave"]
  expect tab.count(css(".tier")) == 5 and not tab.is_visible("Add a tier")
  for _ in 0..4 { tab.click("Remove this tier") }
  expect tab.texts(css(".sound")) == ["Clap"] and tab.is_disabled("Remove this tier")
}

test "a new tier has a spare flavor, a sound of its own and three guests, pinned on the downbeat" {
  (recipe, label, guests) = each(
    ("Havana", "3/8 Blueberry Glass", "Joy, Kofi, Lou"),
    ("Clockwork", "3/8 Chocolate Conga", "Tess, Uma, Vic"),
  )
  tab = open_tab("/")
  choose_recipe(tab, recipe)
  tab.click("Add a tier")
  expect tab.name_of(css("[aria-selected=true]")) == label
  expect names(tab).join(", ") == guests and tab.value("Pin") == "0"
}

fn guests_dial(tab: BrowserTab) -> List<Text> {
  tab.texts(css("label[for=guests], output[for=guests]"))
}

test "a drag of Guests stays with its bar while the music goes on" {
  set_time_limit(120s)
  tab = open_tab("/")
  tab.set_frame_rate(2)
  tab.click("Play")
  drag_guests_to(tab, 5)
  tab.pointer_down()
  drag_guests_to(tab, 6)
  expect becomes_true(3s, () => tab.is_visible("Bar 2 of 8"))
  expect guests_dial(tab) == ["Guests in bar 1", "6"]
  drag_guests_to(tab, 7)
  tab.pointer_up()
  expect guests_by_bar(tab, :strawberry) == [7, 7, 8, 9, 9, 11, 11, 9]
  expect tab.is_visible("Guests in bar 2")
  tab.click("Undo")
  expect guests_by_bar(tab, :strawberry) == [5, 5, 6, 7, 7, 9, 9, 7] and tab.is_disabled("Undo")
}

fn bar_showing(tab: BrowserTab) -> Int {
  tab.texts(css(".bar[aria-pressed=true]"))[0].to_int() else panic("no bar")
}

// Another browser sets the last number in one go, with the music stopped.
test "a drag of Guests does what one move would have, wherever the music goes meanwhile" {
  set_time_limit(120s)
  var rng = random.new(each(0..3))
  (tab, still) = (open_tab("/"), open_tab("/", browser: "still"))
  tab.set_frame_rate(2)
  tab.click("Play")
  for _ in 0..3 {
    bar = bar_showing(tab)
    var guests = guests_by_bar(tab, :strawberry)[bar - 1]
    drag_guests_to(tab, guests)
    tab.pointer_down()

    // The bar may go by before the pointer has moved at all.
    for _ in 0..2 {
      if rng.below(2) == 0 { wait(2.4s) } else { tab.press(["[", "]"][rng.below(2)]) }
      expect guests_dial(tab) == ["Guests in bar {bar}", "{guests}"]
      guests = rng.below(17)
      drag_guests_to(tab, guests)
    }

    tab.pointer_up()
    still.click("Bar {bar}")
    still.type(css("#guests"), "{guests}")
    counts = guests_by_bar(tab, :strawberry)
    expect counts == guests_by_bar(still, :strawberry) and counts[bar - 1] == guests
    now = bar_showing(tab)
    expect guests_dial(tab) == ["Guests in bar {now}", "{counts[now - 1]}"]
  }
}

test "Guests follows the music again once it's let go, however that happens" {
  set_time_limit(120s)
  tab = open_blank_tab()
  tab.add_touch_screen()
  tab.visit("/")
  box = tab.bounding_box(css("#guests"))
  (x, y) = (8.0 + (box.width - 16.0) * 5.0 / 16.0, box.height / 2.0)
  way = each("away", "cancel", "lift", "right button", "key")
  match way {
    "away" => {
      drag_guests_to(tab, 5)
      tab.pointer_down()
      tab.point_at(css("#guests"), x, 200.0)
      tab.pointer_up()
    }
    "cancel" | "lift" => {
      tab.finger_down(css("#guests"), x, y)
      if way == "lift" { tab.finger_up() } else { tab.cancel_touch() }
    }
    "right button" => tab.right_click(css("#guests"))
    else => tab.press_in(css("#guests"), "right")
  }

  tab.press("]")
  expect tab.is_visible("Guests in bar 2")
}
