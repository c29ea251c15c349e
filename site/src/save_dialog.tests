import test_tabs { BrowserTab, css, open_blank_tab, open_tab, role, wait }
import ./drum { Sound }
import ./helpers {
  QuietSpeaker, choose_recipe, claves, earlier_cakes, finish_saving, invite, link_to_this_cake,
  loop_round, open_dialog, open_saved, save, save_midi, steps_of,
}
import ./midi_reader { read_midi }
import ./speaker { Speaker }

with test_tabs, Speaker = QuietSpeaker {}

fn length(tab: BrowserTab) -> Text { tab.texts(css(".length")).join("") }

fn samples_in(file: (Text, List<u8>)) -> (Text, Int) { (file.0, (file.1.size - 44) / 2) }

test "it always begins on this round as sound, and a loop leaves out the tail" {
  set_time_limit(120s)
  tab = open_tab("/")
  expect samples_in(save(tab, ["Sound that loops"])) == ("cake-104bpm-8bars-loop.wav", 814_154)
  expect samples_in(save(tab, ["This bar"])) == ("cake-104bpm-1bar.wav", 154_689)
  expect samples_in(save(tab, [])) == ("cake-104bpm-8bars.wav", 867_074)
}

test "the sound is saved at the cake's own length and tempo" {
  tab = open_tab("/")
  for _ in 0..7 { tab.click("Remove the last bar") }
  tab.type("Tempo", "120")
  tab.click("Save sound")
  tab.click("Save")
  wait(100ms)

  // One bar of two seconds, and 1.2 more to ring out.
  expect tab.downloads().map(file => (file.name, file.body.size))
    == [("cake-120bpm-1bar.wav", 44 + 2 * 141_120)]
}

test "it says how many bars and seconds I'd get, and Cancel saves nothing" {
  tab = open_tab("/")
  tab.click("Bar 3")
  open_dialog(tab)
  expect tab.is_checked("This round") and tab.is_checked("Sound")
  expect tab.is_visible("Bar 3 of round 1") and length(tab) == "8 bars, 19.7 seconds"
  tab.click("Sound that loops")
  expect length(tab) == "8 bars, 18.5 seconds"
  tab.click("This bar")
  expect length(tab) == "1 bar, 2.3 seconds"
  tab.click("Cancel")
  wait(1s)
  expect tab.count(role(:dialog)) == 0 and tab.downloads().is_empty()
}

test "a friend's cake is saved without replacing mine" {
  friend = open_tab("/", browser: "friend")
  choose_recipe(friend, "Havana")
  link = link_to_this_cake(friend)
  tab = open_tab("/")
  invite(tab, "Grandma")
  mine = tab.stored(:local, "party")
  tab.visit(link)
  expect save(tab, ["This bar"]).0 == "cake-112bpm-1bar.wav"
  expect tab.stored(:local, "party") == mine and earlier_cakes(tab) == []
  expect tab.address() == link
}

test "it's worked by the keyboard, whose shortcuts don't reach the cake meanwhile" {
  tab = open_tab("/")
  tab.press_in("Save sound", "enter")
  expect tab.is_focused("This round")
  for key in ["s", "m", "]", "space", "up", "tab", "down", "enter"] { tab.press(key) }
  wait(600ms)
  expect tab.downloads().map(file => file.name) == ["cake-104bpm-1bar-loop.wav"]
  expect tab.is_focused("Save sound") and tab.is_disabled("Undo") and tab.is_visible("Play")
  expect tab.texts(css(".position")) == ["Bar 1 of 8 Round 1"]
  tab.press("space")
  expect tab.count(role(:dialog)) == 1
  tab.press("escape")
  expect tab.count(role(:dialog)) == 0
}

test "Enter only opens it, however long that's held down" {
  tab = open_tab("/")
  tab.focus("Save sound")
  tab.key_down("enter")
  for _ in 0..4 { tab.key_repeat("enter") }
  tab.key_up("enter")
  wait(100ms)
  expect tab.count(role(:dialog)) == 1 and tab.downloads().is_empty()
}

test "this round is as the page has it, even after an edit in a later round, and Hold is ignored" {
  set_time_limit(120s)
  tab = open_tab("/")
  tab.click("3/8 Chocolate Kick")
  loop_round(tab)
  tab.click("Bar 8")
  tab.click("One guest more")
  tab.click("Hold this bar")
  kicks = save_midi(tab, "This round").track("Chocolate Kick").starts()
  expect kicks[..3] == [0, 960, 2400] and kicks.size == 29
  expect save_midi(tab, "This bar").track("Chocolate Kick").starts()
    == steps_of(tab, :chocolate, ".cut").sorted().map(step => step * 480)
  tab.click("Back to the start")
  expect save_midi(tab, "This round").track("Chocolate Kick").starts()[..3] == [0, 1440, 2880]
}

// Everything that's been played since the call `first`, timed in milliseconds from that one.
fn heard_since(first: Int) -> List<(Sound, F64, Text)> {
  calls = Speaker.play.calls[first..]
  calls.map(
    call => (call.args.sound, call.args.gain, (call.args.at - calls[0].args.at).to_fixed(3))
  )
}

test "the bar that was showing is saved, and the music goes on just as it would have" {
  set_time_limit(120s)
  tab = open_tab("/")
  tab.set_frame_rate(2)
  tab.click("Play")
  wait(5s)
  open_dialog(tab)
  wait(2.5s)
  expect tab.texts(css(".position")) == ["Bar 4 of 8 Round 1"]
  (name, bytes) = finish_saving(tab, ["This bar", "MIDI"])
  file = read_midi(bytes)
  expect name == "cake-104bpm-1bar.mid" and file.tracks.all(track => track.end == 3840)
  expect file.tracks.map(track => track.notes.size) == [0, 6, 8, 3, 2]
  wait(2s)
  expect tab.is_disabled("Undo") and Speaker.hush.calls.is_empty()

  // Four bars have 14, 16, 19 and 20 hits.
  tab.click("Pause")
  while_saving = heard_since(0)
  tab.click("Back to the start")
  tab.click("Play")
  wait(12s)
  expect while_saving.size > 69
  expect heard_since(while_saving.size)[..69].sorted_by(hit => (hit.2, hit.0.drum.label))
    == while_saving[..69].sorted_by(hit => (hit.2, hit.0.drum.label))
}

test "a change in another tab doesn't change what an open dialog saves" {
  tab = open_tab("/")
  expected = save(tab, ["MIDI"])
  open_dialog(tab)
  choose_recipe(open_tab("/"), "Havana")
  wait(1s)
  expect tab.texts(css(".tempo")) == ["112 bpm"] and finish_saving(tab, ["MIDI"]) == expected
}

test "Birthday's repeating rounds are round 2 alone" {
  tab = open_tab("/")
  open_dialog(tab)
  expect tab.is_visible("Round 2 alone")
  (name, bytes) = finish_saving(tab, ["The repeating rounds", "MIDI"])
  expect name == "cake-104bpm-8bars.mid"
  expect read_midi(bytes).track("Chocolate Kick").starts()[..3] == [0, 960, 2400]
  expect tab.texts(css(".position")) == ["Bar 1 of 8 Round 1"]
}

test "Havana's are rounds 1 and 2, or with the conga muted, round 1 alone" {
  set_time_limit(120s)
  tab = open_tab("/")
  choose_recipe(tab, "Havana")
  open_dialog(tab)
  for choice in ["The repeating rounds", "Sound that loops"] { tab.click(choice) }
  expect tab.is_visible("Rounds 1 and 2") and length(tab) == "16 bars, 34.3 seconds"
  expect samples_in(finish_saving(tab, [])) == ("cake-112bpm-16bars-loop.wav", 1_512_000)
  congas = save_midi(tab, "The repeating rounds").track("Chocolate Conga").starts()
  expect congas.filter(tick => tick / 3840 % 8 == 0) == [240, 1440, 2880, 30_720, 32_160, 33_360]

  tab.click("3/16 Chocolate Conga")
  tab.click("Mute")
  open_dialog(tab)
  expect tab.is_visible("Round 1 alone")
  file = read_midi(finish_saving(tab, ["The repeating rounds", "MIDI"]).1)
  expect file.tracks[1..].map(track => (track.name, track.end))
    == [("Lemon Shaker", 30_720), ("Strawberry Clave", 30_720), ("Pistachio Bass", 30_720)]
}

test "repeating rounds of over 64 bars are off, and the other choices still work" {
  party = claves(5, [(16, none, [1, 3, 4, 4, 4]), (16, none, [1, 5, 3, 3, 3])])
  tab = open_saved(party)
  open_dialog(tab)
  expect tab.is_visible("Rounds 1 to 12")
  expect finish_saving(tab, ["The repeating rounds", "MIDI"]).0 == "cake-120bpm-60bars.mid"

  tab.click("Add a bar")
  open_dialog(tab)
  expect tab.is_disabled("The repeating rounds")
  expect tab.is_visible("They come to over 64 bars, which is too many to save.")
  expect finish_saving(tab, ["MIDI"]).0 == "cake-120bpm-6bars.mid"
  expect save(tab, ["This bar", "MIDI"]).0 == "cake-120bpm-1bar.mid"
}

test "the repeating rounds, twice over, are the cuts that the page goes on to play" {
  set_time_limit(120s)
  tab = open_saved(claves(3, [(16, none, [1, 3, 4])]))
  tab.set_frame_rate(1)
  tab.click("Play")
  wait(6.5s)
  open_dialog(tab)
  expect tab.is_visible("Rounds 2 to 5")
  saved = read_midi(finish_saving(tab, ["The repeating rounds", "MIDI"]).1).tracks[1].starts()
  wait(48s)

  // A bar has 3840 ticks and lasts two seconds. The first hit was on the first downbeat.
  calls = Speaker.play.calls
  heard = calls.map(call => ((call.args.at - calls[0].args.at) * 1920.0).round().to_int() else -1)
  expect heard.sorted().map(tick => tick - 3 * 3840).filter(tick => 0 <= tick < 24 * 3840)
    == saved + saved.map(tick => tick + 12 * 3840)
}

test "a double click on Save makes one file, and doesn't reach the cake behind" {
  set_time_limit(120s)
  tab = open_tab("/")
  open_dialog(tab)
  tab.click("MIDI")
  tab.point_at("Save", 10.0, 10.0)
  for _ in 0..2 {
    expect tab.count(role(:dialog)) == 1
    tab.pointer_down()
    tab.pointer_up()
    wait(300ms)
  }

  expect tab.downloads().size == 1 and tab.count(role(:dialog)) == 0 and tab.is_disabled("Undo")
}

test "it fits a phone, and is worked by touch" {
  set_time_limit(120s)
  tab = open_blank_tab()
  tab.add_touch_screen()
  tab.resize(360, 640)
  tab.visit("/")
  tab.tap("Save sound")
  wait(1s)
  (box, button) = (tab.bounding_box(role(:dialog)), tab.bounding_box("Save"))
  expect box.x >= 0.0 and box.x + box.width <= 360.0 and box.y >= 0.0
  expect button.y + button.height <= min(640.0, box.y + box.height)
  expect not tab.overflows_horizontally(role(:dialog))
  for target in ["This bar", "MIDI", "Save"] { tab.tap(target) }
  wait(600ms)
  expect tab.downloads().map(file => file.name) == ["cake-104bpm-1bar.mid"]
}

test "Escape just after Save loses no file, and the dialog stays when it's opened again" {
  tab = open_tab("/")
  tab.click("Save sound")
  for target in ["MIDI", "Save"] { tab.click(target) }
  tab.press("escape")
  tab.click("Save sound")
  wait(1s)
  expect tab.downloads().size == 1 and tab.count(role(:dialog)) == 1
}
