import random
import test_tabs { BrowserTab, css, open_blank_tab }
import ./helpers { earlier_cakes, friends_link, names }

with test_tabs

fn open_on_phone() -> BrowserTab {
  tab = open_blank_tab()
  tab.add_touch_screen()
  tab.resize(390, 844)
  tab.visit("/")
  tab
}

// Puts a finger down this share of the way along a control, and takes it through these offsets.
// Returns whether that scrolled the page.
fn stroke(tab: BrowserTab, target: Str, share: F64, path: [(F64, F64)]) -> Bool {
  box = tab.bounding_box(target)
  (x, y) = (box.width * share, box.height / 2.0)
  tab.finger_down(target, x, y)

  // A point is measured from the control, which moves as the page scrolls.
  top = page_top(tab)
  for (right, down) in path {
    on_screen = (box.x + x + right).clamp(1.0, 389.0) - box.x
    tab.finger_move(target, on_screen, y + down + top - page_top(tab))
  }

  page_top(tab) != top
}

fn page_top(tab: BrowserTab) -> F64 { tab.bounding_box(css("body")).y }

fn scroll_back(tab: BrowserTab) { tab.scroll_by(css(".cake"), 0.0, -2000.0) }

fn swipe_up(tab: BrowserTab, target: Str, share: F64) {
  scroll_back(tab)
  expect stroke(tab, target, share, [(0.0, -200.0)])
  tab.finger_up()
}

test "a swipe up from a slider scrolls, and leaves my cake and its favorite" {
  set_time_limit(120s)
  tab = open_on_phone()
  tab.tap(css(".turn:nth-child(4)"))
  for (slider, share) in [("Guests in bar 1", 0.1), ("Steps", 0.98), ("Tempo", 0.9)] {
    swipe_up(tab, slider, share)
  }

  expect ["Steps", "Guests in bar 1", "Tempo"].map(it => tab.value(it)) == ["16", "5", "104"]
  expect tab.texts(css("output")) == ["16", "5"] and tab.is_visible("104 bpm")
  expect names(tab).size == 9 and tab.count(css(".heart")) == 1
  tab.tap("Undo")
  expect tab.count(css(".heart")) == 0 and tab.is_disabled("Undo")
}

test "a swipe leaves a friend's link as it was, but a tap or a drag sets a slider" {
  set_time_limit(120s)
  tab = open_on_phone()
  tab.tap("One guest more")
  tab.visit(friends_link())
  swipe_up(tab, "Tempo", 0.9)
  expect tab.is_visible("90 bpm") and tab.address() == friends_link() and earlier_cakes(tab) == []
  tab.tap("Undo")
  expect tab.is_visible("104 bpm") and tab.texts(css("output")) == ["16", "6"]

  expect not stroke(tab, "Steps", 0.98, [])
  tab.finger_up()
  expect tab.texts(css("output")) == ["32", "6"]
  tab.tap("Undo")
  expect not stroke(tab, "Steps", 0.47, [(50.0, 0.0)])

  // The cake follows a drag before the finger lifts.
  expect tab.texts(css("output")) == ["32", "6"]
  tab.finger_up()
  expect tab.value("Steps") == "32"
  tab.tap("Undo")
  expect tab.value("Steps") == "16" and tab.texts(css("output")) == ["16", "6"]
}

// All that a swipe has to leave alone. The screen has the knobs, and whether Undo and Redo are on.
fn state_of(tab: BrowserTab) -> (Text, Text?, Text?) {
  (tab.screen(), tab.stored(:local, "party"), tab.stored(:local, "earlier"))
}

// One control of every other kind that changes a cake.
const others: List<Text> = [
  "One step more",
  "Add a bar",
  "Mute",
  "Pin",
  "Name of guest 1",
  "Yan in bar 2",
  "Remove Yan",
]

// The browser is the judge of what's a scroll. A path may wander or slant before it makes up its
// mind, and may turn afterward.
test "a finger that scrolls changes nothing, wherever it lands and whichever way it goes" {
  set_time_limit(120s)
  var rng = random.new(each(0..3))
  tab = open_on_phone()
  tab.tap("One guest more")
  tab.visit(friends_link())
  for target in ["Mute", "Undo"] { tab.tap(target) }
  sliders = ["Tempo", "Steps", "Guests in bar 1"]
  expect tab.count(css("[type=range]")) == sliders.size
  var scrolls = 0
  for turn in 0..12 {
    target = if turn % 4 == 3 { others[rng.below(others.size)] } else { sliders[turn % 4] }
    side = if rng.below(2) == 0 { 1.0 } else { -1.0 }
    slant = [0.0, 0.5, 0.9, 1.0, 1.1][rng.below(5)] * side
    drift = [(0.0, 0.0), (0.0, 0.0), (11.0 * side, 0.0), (4.0 * side, 6.0)][rng.below(4)]
    path = [drift, (drift.0 + 40.0 * slant, -40.0), (-30.0 * side, -80.0)]
    scroll_back(tab)
    before = state_of(tab)
    has_scrolled = stroke(tab, target, 0.1 + 0.8 * rng.float(), path)
    if rng.below(4) == 0 { tab.cancel_touch() } else { tab.finger_up() }
    if has_scrolled {
      expect state_of(tab) == before
      scrolls += 1
    }
  }

  expect scrolls >= 6
}

// A test's swipe never leaves the page gliding, so this sends the events that a flick does.
test "a finger that only stops the page from gliding sets nothing, and the next tap does" {
  set_time_limit(120s)
  tab = open_on_phone()
  tab.fire_event(css("main"), "scroll")
  tab.finger_down("Tempo", 1.0, 10.0)
  tab.fire_event(css("main"), "scrollend")
  tab.finger_up()
  expect tab.value("Tempo") == "104" and tab.is_disabled("Undo")
  tab.finger_down("Tempo", 1.0, 10.0)
  tab.finger_up()
  expect tab.is_visible("50 bpm")
}
