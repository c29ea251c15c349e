// Links and saved cakes that older versions of the page wrote still open. They're spelled out by
// hand on purpose, so don't bring them up to date, or build them with today's code.
import codec
import json
import test_tabs { BrowserTab, css, open_blank_tab, open_tab, wait }
import ./helpers { QuietSpeaker, choose_recipe, earlier_cakes, loop_round, names, seats }
import ./link
import ./recipes { Recipe }
import ./speaker { Speaker }

with test_tabs, Speaker = QuietSpeaker {}

// The first version wrote no ids, batches, typed names or favorites, and didn't say whether the
// cake had been changed. Zed is here for the second bar only.
const cake_for_four = `{"tiers":[{"flavor":"lemon","steps":8,"pin":0,`
  + `"guests":[["Zed",2],["Ada",7],["Bo",7],["Cleo",7]],"drum":"kick"}],"bars":3,"tempo":180}`

const cake_for_two = `{"tiers":[{"flavor":"lemon","steps":8,"pin":0,`
  + `"guests":[["Ada",7],["Bo",1]],"drum":"kick"}],"bars":3,"tempo":180}`

// Its fields may come in any order, and a tier with no pin doesn't mention it.
const unpinned_cake = `{"tempo":120,"bars":1,"tiers":[{"flavor":"lemon","drum":"kick","steps":8,`
  + `"guests":[["Zoe",1],["Yan",1],["Zoe",1]]}]}`

fn open_written(cake: Str) -> BrowserTab {
  tab = open_blank_tab()
  tab.store(:local, "party", cake)
  tab.visit("/")
  tab
}

test "an old cake opens and plays, whether it was saved or is in a link" {
  is_saved = each(true, false)
  tab = if is_saved {
    open_written(unpinned_cake)
  } else {
    open_tab("/#{codec.base64_url(unpinned_cake)}")
  }

  expect seats(tab) == "1 Zoe, 4 Yan, 7 Zoe" and tab.value("Pin") == "-1"
  expect tab.value("Sound") == "kick" and tab.is_visible("120 bpm") and tab.is_visible("Bar 1 of 1")
  tab.set_frame_rate(2)
  tab.click("Play")
  wait(1.8s)
  calls = Speaker.play.calls
  expect calls.map(call => (call.args.at - calls[0].args.at).to_fixed(3))
    == ["0.000", "0.750", "1.500"]
}

// Each tab has to give the tier the same batch, and its guests the same ids.
test "an old cake's guests keep their seats through its first edit, in this tab or another" {
  tab = open_written(cake_for_four)
  loop_round(tab)
  editor = if each(true, false) { tab } else { open_tab("/") }
  for label in ["Remove Zed", "Undo", "Redo"] {
    editor.click(label)
    expect names(tab).has("Zed") == (label == "Undo")
    expect seats(tab) == "1 Ada, 4 Bo, 7 Cleo"
      and tab.has_text(css(".reason"), "keeps every old cut")
  }
}

test "a cake that's saved by the first version of the page has none of another's cuts" {
  tab = open_written(cake_for_four)
  loop_round(tab)
  tab.store(:local, "party", cake_for_two)
  expect tab.is_visible("Round 2")
    and tab.has_text(css(".reason"), "There are no old cuts to keep, so it starts from the pin.")
}

test "an old cake is kept when it's replaced, whether or not it's been edited since" {
  tab = open_written(cake_for_two)
  is_edited = each(true, false)
  if is_edited { tab.type("Tempo", "170") }
  choose_recipe(tab, "One by one")
  expect earlier_cakes(tab) == [if is_edited { "170 bpm" } else { "180 bpm" }]
}

test "a cake that was saved before there was a list is kept, even if it's just like a recipe" {
  tab = open_written(json.encode(Recipe.birthday.party()))
  choose_recipe(tab, "Havana")
  expect earlier_cakes(tab) == ["104 bpm"]
}

test "a link from before there were ids opens as the same cake" {
  first = `{"flavor":"lemon","steps":5,"pin":3,"guests":[["Sam",5],["Sam",65534]],"drum":"glass"`
  second = `{"flavor":"chocolate","steps":2,"guests":[],"drum":"kick","is_muted":true}`
  written = `{"tiers":[` + first + `,"is_muted":false},` + second + `],"bars":3,"tempo":76}`
  party = link.read(codec.base64_url(written)) else panic("it was refused")
  expect party.tiers[0].guests.map(guest => (guest.name, guest.id)) == [("Sam", 0), ("Sam", 1)]
  expect party.tiers[0].present(0) == [0] and party.tiers[0].present(1) == [1]
  expect json.encode(party.rebaked(0)).replace(`,"batch":0`, "") == written
}

test "in a link from before typed names were recorded, a stock spelling counts as stock" {
  tier = `{"flavor":"lemon","steps":2,"guests":[["Zoe",1],["Grandma",1]],"drum":"kick"}`
  party = link.read(codec.base64_url(`{"tiers":[` + tier + `],"bars":1,"tempo":90}`))
    else panic("refused")
  var emptied = copy party.tiers[0]
  emptied.set_headcount(0, 0, 1, [])
  expect emptied.guests.map(guest => guest.name) == ["Grandma"]
}
