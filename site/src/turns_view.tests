import test_tabs { BrowserTab, css, open_blank_tab, open_tab, role, wait }
import ./helpers {
  QuietSpeaker, choose_earlier, choose_recipe, choose_wheel, claves, hearts, link_to_this_cake,
  drag_steps_to, loop_round, open_dialog, open_havana, open_saved, pattern, save_midi, store_cake,
  wheel,
}
import ./speaker { Speaker }
import ./tier { Flavor }

with test_tabs, Speaker = QuietSpeaker {}

fn reason_on(tab: BrowserTab) -> Text { tab.texts(css(".reason")).join("") }

test "the first bar has no old cuts, and a known rhythm is named" {
  tab = open_tab("/")
  tab.click("3/8 Chocolate Kick")
  expect reason_on(tab)
    == "2 slices of 3 steps, and 1 of 2. There are no old cuts to keep, so it starts from the pin."
  expect tab.texts(css(".tradition")) == ["Same slices as the Cuban tresillo"]
  tab.click("Bar 2")
  expect reason_on(tab) == "2 slices of 3 steps, and 1 of 2. This turn keeps every old cut."

  // This is how many cuts x..x..x. shares with itself, turned by 0 to 7 steps.
  expect tab.texts(css(".turn text")) == ["3", "0", "1", "2", "0", "2", "1", "0"]
  expect tab.count(css(".turn.ruled-out")) == 5
}

test "a tier with no pin starts from the top" {
  tab = open_tab("/")
  tab.click("4/16 Pistachio Hi-hat")
  expect reason_on(tab)
    == "4 slices of 4 steps. There are no old cuts to keep, so it starts from the top."
}

test "a pattern that repeats is only weighed once each way" {
  tab = open_tab("/")
  tab.click("3/8 Chocolate Kick")
  tab.click("Bar 5")
  expect reason_on(tab)
    == "4 slices of 2 steps. This turn keeps 2 of 3 old cuts. No turn keeps more."
  expect tab.texts(css(".turn text")) == ["2", "1"]
  expect tab.name_of(css(".turn.chosen")) == "This turn keeps 2 old cuts, and is chosen"
  expect tab.name_of(css(".turn.ruled-out")) == "This turn keeps 1 old cut, but misses the pin"
  expect tab.attribute(css(".turn.chosen line:nth-of-type(2)"), "x2") == "18.5"
  expect tab.count(css(".turn.chosen .kept")) == 2 and tab.count(css(".tradition")) == 0
}

test "it says when the pin costs a cut" {
  tab = open_tab("/")
  tab.click("2/8 Lemon Clap")
  loop_round(tab)

  // The last round left cuts at steps 3 and 7.
  tab.type("Pin", "Downbeat")
  expect reason_on(tab)
    == "2 slices of 4 steps. This turn keeps 0 of 2 old cuts. Without the pin it could keep 2."
}

test "a tier with no guests has no turns to compare" {
  tab = open_tab("/")
  expect tab.count(css(".turn")) == 16
  tab.type("Guests in bar 1", "0")
  expect reason_on(tab) == "With no guests, this tier stays whole." and tab.count(css(".turn")) == 0
}

// It leaves the last bar showing.
fn patterns(tab: BrowserTab, flavor: Flavor) -> List<Text> {
  var found = List<Text>()
  for bar in 1..=8 {
    tab.click("Bar {bar}")
    found.push(pattern(tab, flavor))
  }

  found
}

const usual_clave = "x...x..x..x..x.."
const bossa_nova = "x..x..x...x..x.."

test "Havana's clave plays the bossa nova in every bar and round, and the other tiers don't change" {
  set_time_limit(120s)
  tab = open_havana("5/16 Strawberry Clave")
  others = [Flavor.lemon, Flavor.chocolate, Flavor.pistachio]
  before = others.map(flavor => patterns(tab, flavor))
  tab.click("Bar 1")
  expect pattern(tab, :strawberry) == usual_clave
  choose_wheel(tab, 7)
  expect save_midi(tab, "This bar")
      .track("Strawberry Clave").notes
      .map(it => (it.start, it.velocity))
    == [(0, 127), (720, 79), (1440, 102), (2400, 79), (3120, 79)]
  expect patterns(tab, :strawberry).all(it => it == bossa_nova)
  expect others.map(flavor => patterns(tab, flavor)) == before
  loop_round(tab)
  expect patterns(tab, :strawberry).all(it => it == bossa_nova)
}

test "by keyboard, another wheel replaces the favorite, the same one drops it, and each is undone" {
  tab = open_havana("5/16 Strawberry Clave")
  choose_wheel(tab, 7)
  key = each("enter", "space")
  for _ in 7..13 { tab.press("tab") }
  tab.press(key)
  expect pattern(tab, :strawberry) == "x..x..x..x..x..." and hearts(tab) == [13]
  tab.press(key)
  expect pattern(tab, :strawberry) == usual_clave and hearts(tab) == [] and tab.is_visible("Play")
  for _ in 0..2 { tab.click("Undo") }
  expect pattern(tab, :strawberry) == bossa_nova and hearts(tab) == [7]
}

test "the bars after a favorite follow from it, into the next round" {
  tab = open_tab("/")
  tab.click("3/8 Chocolate Kick")
  before = patterns(tab, :chocolate)
  tab.click("Bar 7")
  choose_wheel(tab, 7)
  expect before[7] == "x.x..x.."
  expect patterns(tab, :chocolate) == before[..6] + ["x.xx.xx.", "x..x..x."]
  expect save_midi(tab, "The repeating rounds").track("Chocolate Kick").starts()[..3]
    == [0, 1440, 2880]
  loop_round(tab)
  expect pattern(tab, :chocolate) == "x..x..x."
}

test "a favorite on Havana's conga makes round 1 repeat alone" {
  tab = open_havana("3/16 Chocolate Conga")
  expect patterns(tab, :chocolate)[2..4] == ["x..x..x..x..x...", "x..x..x..x..x..."]
  tab.click("Bar 3")
  choose_wheel(tab, 10)
  expect patterns(tab, :chocolate)[2..5]
    == ["...x..x..x..x..x", "...x..x..x..x..x", ".x.x..x.x.x.x..x"]
  open_dialog(tab)
  expect tab.is_visible("Round 1 alone")
}

test "a favorite lasts through the next round, a reload, a link and Earlier cakes" {
  set_time_limit(120s)
  favorite = "..x...x...x...x."
  tab = open_tab("/")
  tab.click("4/16 Pistachio Hi-hat")
  choose_wheel(tab, 3)
  expect patterns(tab, :pistachio)[..2] == [favorite, "x..x..x.x..x..x."]
  loop_round(tab)
  expect pattern(tab, :pistachio) == favorite
  tab.reload()
  expect pattern(tab, :pistachio) == favorite
  expect pattern(open_tab(link_to_this_cake(tab), browser: "friend"), :pistachio) == favorite
  tab.click("Surprise me")
  choose_earlier(tab, "104 bpm")
  tab.click("4/16 Pistachio Hi-hat")
  expect pattern(tab, :pistachio) == favorite and hearts(tab) == [3]

  // The recipe that it came from has none.
  choose_recipe(tab, "Birthday")
  tab.click("4/16 Pistachio Hi-hat")
  expect pattern(tab, :pistachio) == "x...x...x...x..." and hearts(tab) == []
}

// The bass's cuts in each bar, and the hearts of its first and last bars.
fn bass(tab: BrowserTab) -> (List<Text>, List<Int>) {
  tab.click("Bar 1")
  first = hearts(tab)
  cuts = patterns(tab, :pistachio)
  (cuts, first + hearts(tab))
}

test "a tier has a favorite for each number of guests, until its steps change" {
  tab = open_havana("3/8 Pistachio Bass")
  choose_wheel(tab, 6)
  tab.click("Bar 5")
  choose_wheel(tab, 7)
  favored = bass(tab)
  expect favored == (List.filled(4, "x..x.x..") + List.filled(4, "x.xx.xx."), [6, 7])
  for target in ["One step more", "One step fewer"] { tab.click(target) }
  expect bass(tab) == (List.filled(4, "x..x..x.") + List.filled(4, "xx.x.xx."), [])
  for _ in 0..2 { tab.click("Undo") }
  expect bass(tab) == favored
}

test "Steps that's dragged away and back without letting go leaves the pin and the favorite" {
  set_time_limit(120s)
  tab = open_tab("/")
  tab.type("Pin", "Step 4")
  choose_wheel(tab, 4)
  expect pattern(tab, :strawberry) == "x..x..x...x..x.."
  drag_steps_to(tab, 16)
  tab.pointer_down()
  drag_steps_to(tab, 9)

  // The Pin menu's values count from 0.
  expect (tab.value("Steps"), tab.value("Pin")) == ("9", "2") and hearts(tab) == []
  drag_steps_to(tab, 16)
  tab.pointer_up()
  expect (tab.value("Steps"), tab.value("Pin")) == ("16", "3") and hearts(tab) == [4]
  expect pattern(tab, :strawberry) == "x..x..x...x..x.."
}

test "the words and the wheel's name say when the cuts are my favorite" {
  tab = open_tab("/")
  tab.click("3/8 Chocolate Kick")
  expect tab.has_text(css(".why"), "Choose one as your favorite.")
  choose_wheel(tab, 6)
  sizes = "2 slices of 3 steps, and 1 of 2."
  expect reason_on(tab) == "{sizes} There are no old cuts to keep. These cuts are your favorite."
  expect tab.name_of(css(wheel(6)))
    == "This turn keeps 0 old cuts, and is chosen. It's your favorite."
  expect tab.attribute(css(".turn[aria-pressed=true]"), "aria-description")
    == "Steps that are cut: 1, 4, 6"
  tab.click("Bar 2")
  expect reason_on(tab) == "{sizes} This turn keeps every old cut. These cuts are your favorite."
  tab.press("?")
  expect tab.has_text(role(:dialog), "Choose a favorite turn.")
}

test "a favorite that misses the pin waits, and keeps its steps when the pin moves" {
  tab = open_tab("/")
  tab.click("3/8 Chocolate Kick")
  choose_wheel(tab, 2)
  expect pattern(tab, :chocolate) == "x..x..x." and hearts(tab) == [2]
  expect reason_on(tab).ends_with("so it starts from the pin. Your favorite misses the pin.")
  expect tab.name_of(css(wheel(2)))
    == "This turn keeps 0 old cuts, but misses the pin. It's your favorite."
  tab.type("Pin", "Step 5")
  expect pattern(tab, :chocolate) == ".x..x..x" and hearts(tab) == [6]
}

test "a favorite that would cost an old cut waits, and the words say so" {
  tab = open_havana("5/16 Strawberry Clave")
  loop_round(tab)
  choose_wheel(tab, 7)
  expect pattern(tab, :strawberry) == usual_clave and hearts(tab) == [7]
  expect reason_on(tab).ends_with("keeps every old cut. Your favorite would keep only 3.")
  tab.type("Pin", "No pin")
  choose_wheel(tab, 2)
  expect reason_on(tab).ends_with("keeps every old cut. Your favorite would keep none.")
  tab.click("Back to the start")
  expect pattern(tab, :strawberry) == ".x...x..x..x..x."
}

test "a favorite that's dropped in a later round goes on sounding until Back to the start" {
  tab = open_havana("5/16 Strawberry Clave")
  choose_wheel(tab, 7)
  loop_round(tab)
  expect hearts(tab) == [7]
  choose_wheel(tab, 7)
  expect pattern(tab, :strawberry) == bossa_nova and hearts(tab) == []
  expect reason_on(tab).ends_with("This turn keeps every old cut.")
  tab.click("Back to the start")
  expect pattern(tab, :strawberry) == usual_clave
}

test "a favorite outlasts other edits, and a time when no bar has that many guests" {
  tab = open_havana("5/16 Strawberry Clave")
  choose_wheel(tab, 7)
  tab.type("Guests in bar 1", "0")
  tab.type("Sound", "Cowbell")
  for target in ["Mute", "Add a bar", "Remove the last bar"] { tab.click(target) }
  tab.reload()
  tab.click("0/16 Strawberry Cowbell")
  tab.type("Guests in bar 1", "5")
  expect pattern(tab, :strawberry) == bossa_nova and hearts(tab) == [7]
}

test "a press chooses the wheel that it began on, though the bar goes by meanwhile" {
  set_time_limit(120s)
  tab = open_havana("3/8 Pistachio Bass")
  tab.set_frame_rate(2)
  for target in ["Bar 4", "Play"] { tab.click(target) }
  by_key = each(false, true)
  if by_key {
    tab.focus(css(wheel(6)))
    tab.key_down("space")
  } else {
    tab.point_at(css(wheel(6)), 12.0, 12.0)
    tab.pointer_down()
  }

  wait(3s)
  if by_key { tab.key_up("space") } else { tab.pointer_up() }
  expect tab.texts(css(".position")) == ["Bar 5 of 8 Round 1"] and hearts(tab) == []
  tab.click("Pause")
  tab.click("Bar 4")
  expect pattern(tab, :pistachio) == "x..x.x.." and hearts(tab) == [6]
}

test "a press chooses nothing if another tab changes the steps meanwhile" {
  tab = open_tab("/")
  tab.focus(css(wheel(4)))
  tab.key_down("space")
  open_tab("/").click("One step more")
  wait(1s)
  tab.key_up("space")
  expect tab.value("Steps") == "17" and hearts(tab) == [] and tab.is_disabled("Undo")
}

test "a key that's held down chooses once" {
  tab = open_tab("/")
  tab.focus(css(wheel(4)))
  key = each("enter", "space")
  tab.key_down(key)
  for _ in 0..3 { tab.key_repeat(key) }
  tab.key_up(key)
  expect hearts(tab) == [4]
  tab.click("Undo")
  expect tab.is_disabled("Undo")
}

test "the focus stays with the wheels when its own goes with its bar" {
  tab = open_tab("/")
  tab.click("4/16 Pistachio Hi-hat")
  tab.press_in(css(wheel(4)), "]")
  expect tab.is_focused(css(wheel(4)))
  tab.press("]")
  expect tab.count(css(".turn")) == 2 and tab.is_focused(role(:group, "Turns"))
}

test "the wheels fit a finger, and stay under it however long the words get" {
  set_time_limit(120s)
  tab = open_blank_tab()
  tab.add_touch_screen()
  store_cake(tab, claves(2, [(32, 0, [13, 21])]))
  tab.resize(each(320, 360, 430, 600, 960, 1280), 900)
  tab.visit("/")
  tab.tap("Bar 2")
  for nth in [1, 2, 3, 4, 20] {
    tab.focus(css(wheel(nth)))
    box = tab.bounding_box(css(wheel(nth)))
    tab.tap(css(wheel(nth)))
    expect hearts(tab) == [nth] and tab.bounding_box(css(wheel(nth))) == box and box.width >= 24.0
  }

  expect not tab.overflows_horizontally(css("html"))
}

test "the music goes on through a choice, and is soon heard with the favorite's cuts" {
  tab = open_saved(claves(2, [(8, 0, [3])]))
  tab.set_frame_rate(2)
  tab.click("Play")
  wait(1s)
  choose_wheel(tab, 6)
  wait(3s)

  // A step lasts a quarter of a second, and the choice came between the second cut and the third.
  calls = Speaker.play.calls
  heard = calls.map(call => ((call.args.at - calls[0].args.at) * 4.0).round().to_int() else -1)
  expect heard[..6] == [0, 3, 5, 8, 11, 13] and Speaker.hush.calls.is_empty()
}
