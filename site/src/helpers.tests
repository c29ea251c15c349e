// Ways to make a cake, to work the page and to read it back, for the tests.
import json
import test_tabs { BrowserTab, becomes_true, css, open_blank_tab, open_tab, role, wait }
import ./division { Step, Steps, divide }
import ./drum { Drum, Sound }
import ./excerpt { Excerpt }
import ./guest { Bars, Guest, Name, max_bars }
import ./link
import ./midi_reader { MidiFile, read_midi }
import ./party { Party, Tempo }
import ./round { BarPlan, plan_round }
import ./speaker { Speaker }
import ./tier { Flavor, Tier }

// Each guest has a name, and one bit for each bar that they come for. The lowest is the first
// bar's.
pub fn tier_with(
  guests: [(Name, Int)],
  steps: Steps = 8,
  pin: Step? = 0,
  flavor: Flavor = :lemon,
  drum: Drum = :kick,
) -> Tier {
  var tier = Tier(flavor, drum, steps, pin)
  for (name, bits) in guests {
    var guest = Guest { name }
    for bar in 0..max_bars { guest.is_here[bar] = ((bits >> bar) & 1) == 1 }
    expect tier.invite(guest)
  }

  tier
}

// This is much quicker to draw than the first screen's.
pub fn plain_cake(tempo: Tempo) -> Party {
  Party { tiers: [tier_with([], steps: 2, pin: none)], bars: 1, tempo }
}

// A cake whose tiers all play the clave, with their steps, pins and guests in each bar.
pub fn claves(bars: Bars, parts: [(Steps, Step?, List<Int>)]) -> Party {
  tiers = List.filled_by(parts.size, level => {
    (steps, pin, headcounts) = parts[level]
    var tier = Tier(Flavor.all[level], :clave, steps, pin)
    tier.invite_enough_for(headcounts, [])
    tier
  })

  Party { tiers, bars, tempo: 120 }
}

// Puts a cake in the browser's storage, as the person's own.
pub fn store_cake(tab: BrowserTab, cake: Party) { tab.store(:local, "party", json.encode(cake)) }

pub fn stored_cake(tab: BrowserTab) -> Party {
  json.decode<Party>(tab.stored(:local, "party") else "")
}

pub fn open_saved(cake: Party) -> BrowserTab {
  tab = open_blank_tab()
  store_cake(tab, cake)
  tab.visit("/")
  tab
}

pub fn link_to(cake: Party) -> Text { "/#{link.write(cake)}" }

pub fn friends_link() -> Text {
  tier =
    tier_with([("Zoe", 0b1111), ("Yan", 0b1111)], pin: none, flavor: :strawberry, drum: :marimba)
  link_to(Party { tiers: [tier], bars: 4, tempo: 90 })
}

// The angles of the matching lines on the cake, in degrees, in clockwise order.
pub fn angles(tab: BrowserTab, selector: Str) -> List<F64> {
  var found = angles_as_drawn(tab, selector)
  found.sort_with((a, b) => a < b)
  found
}

// The steps that a tier's matching lines are on, counted from 0, in the order of its slices.
pub fn steps_of(tab: BrowserTab, flavor: Flavor, selector: Str) -> List<Step> {
  steps = F64(tab.count(css(".tier.{flavor.name} .step")))
  angles_as_drawn(tab, ".tier.{flavor.name} {selector}")
    .map(angle => (angle / 360.0 * steps).round().to_int() else panic("{angle}"))
}

fn angles_as_drawn(tab: BrowserTab, selector: Str) -> List<F64> {
  var found = List<F64>()
  for nth in 1..=tab.count(css(selector)) {
    transform = tab.attribute(css(":nth-child({nth} of {selector})"), "transform") else ""
    found.push(
      transform.replace("rotate(", "").replace(")", "").to_float() else panic("{transform}")
    )
  }

  found
}

// A tier's cuts, as the cake shows them.
pub fn pattern(tab: BrowserTab, flavor: Flavor) -> Text {
  (steps, cuts) = (tab.count(css(".tier.{flavor.name} .step")), steps_of(tab, flavor, ".cut"))
  List.filled_by(steps, step => if cuts.has(step) { "x" } else { "." }).join("")
}

// Who's on each cut, clockwise, with steps counted from 1.
pub fn seats(tab: BrowserTab, flavor: Flavor = :lemon) -> Text {
  names = tab.texts(css(".tier.{flavor.name} .slice"))
  cuts = steps_of(tab, flavor, ".cut")
  cuts.sorted().map(cut => "{cut + 1} {names[cuts.find(cut) else panic("no cut")]}").join(", ")
}

// How many guests a tier has in each bar, as the small cakes show it.
pub fn guests_by_bar(tab: BrowserTab, flavor: Flavor) -> List<Int> {
  List.filled_by(
    tab.count(css(".bar")),
    bar => tab.count(css(".bar:nth-child({bar + 1}) .{flavor.name} line")),
  )
}

// The names on the guest list, from the top.
pub fn names(tab: BrowserTab) -> List<Text> {
  List.filled_by(tab.count(css(".name")), place => tab.value("Name of guest {place + 1}"))
}

pub fn shares(tab: BrowserTab) -> List<Text> { tab.texts(css(".share")) }

pub fn tempo_shown(tab: BrowserTab) -> Int { tab.value("Tempo").to_int() else panic("no tempo") }

pub fn invite(tab: BrowserTab, name: Str) {
  tab.type("New guest's name", name)
  tab.press("enter")
}

// Moves the pointer to a number on one of a tier's sliders, whose thumb is 16 pixels wide.
fn drag_to(tab: BrowserTab, slider: Str, number: Int, least: Int, most: Int) {
  box = tab.bounding_box(slider)
  x = 8.0 + (box.width - 16.0) * F64(number - least) / F64(most - least)
  tab.point_at(slider, x, box.height / 2.0)
}

pub fn drag_guests_to(tab: BrowserTab, guests: Int) {
  drag_to(tab, css("#guests"), guests, 0, tab.value("Steps").to_int() else panic("no steps"))
}

pub fn drag_steps_to(tab: BrowserTab, steps: Steps) { drag_to(tab, css("#steps"), steps, 2, 32) }

pub fn choose_recipe(tab: BrowserTab, recipe: Str) {
  tab.click("Recipes")
  tab.click(recipe)
}

// Plays the last bar, and pauses at the top of the next round.
pub fn loop_round(tab: BrowserTab) {
  bars = tab.count(css(".bar"))
  round =
    tab.texts(css(".position small"))[0].replace("Round ", "").to_int() else panic("it's held")
  tab.set_frame_rate(2)
  tab.click("Bar {bars}")
  tab.click("Play")
  expect becomes_true(5s, () => tab.has_text(css(".position"), "Bar 1 of"))
  tab.click("Pause")
  expect tab.texts(css(".position")) == ["Bar 1 of {bars} Round {round + 1}"]
}

pub fn open_havana(tier: Str) -> BrowserTab {
  tab = open_tab("/")
  choose_recipe(tab, "Havana")
  tab.click(tier)
  tab
}

// Wheels are counted from 1.
pub fn wheel(nth: Int) -> Text { ".turn:nth-child({nth})" }

pub fn choose_wheel(tab: BrowserTab, nth: Int) { tab.click(css(wheel(nth))) }

pub fn hearts(tab: BrowserTab) -> List<Int> {
  List
    .filled_by(tab.count(css(".turn")), place => place + 1)
    .filter(nth => tab.count(css("{wheel(nth)} .heart")) == 1)
}

pub fn link_to_this_cake(tab: BrowserTab) -> Text {
  tab.click("Copy link")
  (_, fragment) = (tab.copied() else "").cut('#')
  "/#{fragment else ""}"
}

// The title of each entry in Earlier cakes, from the top.
pub fn earlier_cakes(tab: BrowserTab) -> List<Text> {
  tab.click("Earlier cakes")
  titles = tab.texts(css(".earlier-cake b"))
  tab.press("escape")
  titles
}

pub fn choose_earlier(tab: BrowserTab, title: Str) {
  tab.click("Earlier cakes")
  tab.click(css(".earlier-cake b", text: title))
}

// Makes these choices in the open dialog, and returns the file's name and bytes.
pub fn finish_saving(tab: BrowserTab, choices: [Str]) -> (Text, List<u8>) {
  before = tab.downloads().size
  for choice in choices { tab.click(choice) }
  tab.click("Save")
  wait(600ms)
  expect tab.downloads().size == before + 1 and tab.count(role(:dialog)) == 0
  file = tab.downloads()[before]
  (file.name, file.body)
}

pub fn open_dialog(tab: BrowserTab) {
  tab.click("Save sound")
  wait(100ms)
}

pub fn save(tab: BrowserTab, choices: [Str]) -> (Text, List<u8>) {
  open_dialog(tab)
  finish_saving(tab, choices)
}

pub fn save_midi(tab: BrowserTab, span: Str) -> MidiFile { read_midi(save(tab, [span, "MIDI"]).1) }

pub fn first_round(party: Party) -> Excerpt {
  Excerpt { party, bars: plan_round(party, BarPlan {}) }
}

// A Tier that's generated whole seldom has more than a few guests, since their ids have to differ.
pub data DrawnTier {
  flavor: Flavor,
  drum: Drum,
  is_muted: Bool,
  batch: Int,
  steps: Steps,
  pin: Step?,
  guests: List<Guest>,
  favorites: List<(Step, Step)>,
}

pub fn DrawnTier.tier(self) -> Tier {
  var tier = Tier(@flavor, @drum, @steps, @pin.map(pin => pin % @steps)).rebaked(@batch)
  tier.is_muted = @is_muted
  for guest in @guests {
    // Some of them leave again at once, which makes gaps in the ids.
    if tier.invite(guest) and guest.id < 0 { tier.uninvite(tier.guests.size - 1) }
  }

  for (guests, first) in @favorites {
    tier.toggle_favorite(divide(@steps, guests % @steps + 1, first % @steps))
  }

  tier
}

// A speaker that makes no sound. What it was asked to play is in `Speaker.play.calls`.
pub data QuietSpeaker {}

pub QuietSpeaker is Speaker {
  fn wake(self) -> Speaker.wake { :ready }
  fn latency(self) -> F64 { 0.0 }
  fn prepare(self, _sound: Sound) {}
  fn play(self, _sound: Sound, _gain: F64, _at: F64) {}
  fn hush(self) {}
}
