import random
import test_tabs { BrowserTab, open_blank_tab, open_tab }
import ./helpers {
  choose_earlier, choose_recipe, earlier_cakes, link_to, open_saved, plain_cake, shares,
  stored_cake, tempo_shown,
}

with test_tabs

test "changes can be undone and redone, one at a time" {
  tab = open_tab("/")
  expect tab.is_disabled("Undo")
  tab.click("One guest more")
  tab.click("One guest more")
  tab.click("Remove this tier")
  tab.click("Undo")
  expect shares(tab) == ["7/16", "4/16", "3/8", "2/8"]
  tab.click("Undo")
  expect shares(tab)[0] == "6/16"
  tab.click("Redo")
  expect shares(tab)[0] == "7/16"
  tab.click("Mute")
  expect tab.is_disabled("Redo")
}

test "a name that's typed is one step to undo" {
  tab = open_tab("/")
  tab.type("Name of guest 1", "Grandma")
  tab.click("Undo")
  expect tab.value("Name of guest 1") == "Ada" and tab.is_disabled("Undo")
}

test "a change that's refused isn't a step to undo" {
  tab = open_tab("/")
  tab.type("Steps", "9")
  tab.click("One step fewer")
  tab.click("Undo")
  expect tab.value("Steps") == "16" and tab.is_disabled("Undo")
}

test "the cake is still there after a reload, as it was after the last undo" {
  tab = open_tab("/")
  tab.click("One guest more")
  tab.click("One step more")
  tab.click("Undo")
  tab.reload()
  expect shares(tab) == ["6/16", "4/16", "3/8", "2/8"]
}

test "a saved cake that can't be read gives way to the first one" {
  tab = open_blank_tab()
  tab.store(:local, "party", `{"tiers":[],"bars":4,"tempo":100}`)
  tab.visit("/")
  expect shares(tab) == ["5/16", "4/16", "3/8", "2/8"]
}

test "the page still works when nothing more can be saved" {
  tab = open_tab("/")
  tab.set_storage_full(true)
  tab.click("One guest more")
  expect shares(tab)[0] == "6/16"
}

test "two tabs take turns at one cake, and neither undoes the other's work" {
  (first, second) = (open_tab("/"), open_tab("/"))
  first.click("One guest more")
  second.click("One step more")
  expect shares(first)[0] == "6/17" and shares(second)[0] == "6/17"
  expect first.is_disabled("Undo")
}

type Errand = recipe | surprise | earlier | open_link | undo | redo | reload

// A cake is known by its tempo. Mine are 130 or faster, and no recipe, surprise or friend's is.
test "Earlier cakes has the last ten changed cakes that were replaced, however that came about" {
  set_time_limit(120s)
  var rng = random.new(each(0..3))
  tabs = [open_saved(plain_cake(130)), open_tab("/")]
  var kept = List<Int>()
  for turn in 1..=50 {
    tab = tabs[rng.below(2)]
    if rng.below(3) > 0 {
      mine = stored_cake(tab)
      tab.type("Tempo", "{130 + turn}")
      note_if_replaced(edit kept, mine, tab)
    }

    var before = stored_cake(tab)
    errand = Errand.all[rng.below(Errand.all.size)]
    match errand {
      :recipe => choose_recipe(tab, "One by one")
      :surprise => tab.click("Surprise me")
      :earlier if not kept.is_empty() => {
        tempo = kept[rng.below(kept.size)]
        choose_earlier(tab, "{tempo} bpm")
        expect tempo_shown(tab) == tempo
      }
      :open_link => tab.visit(link_to(plain_cake(60)))
      :undo | :redo => {
        // Undo takes a step back, and replaces nothing. Redo may replace a cake over again.
        for _ in 0..=rng.below(3) {
          if tab.is_enabled("Undo") { tab.click("Undo") }
        }

        before = stored_cake(tab)
        if errand == :redo and tab.is_enabled("Redo") { tab.click("Redo") }
      }
      :reload => tab.reload()
      else => {}
    }

    note_if_replaced(edit kept, before, tab)
    expect earlier_cakes(tabs[turn % 2]) == kept.map(tempo => "{tempo} bpm")
  }
}

// A change of tempo leaves the batch as it was, and a new cake has another.
fn note_if_replaced(edit kept: List<Int>, mine: Party, tab: BrowserTab) {
  if mine.tempo < 130 or stored_cake(tab).tiers[0].batch == mine.tiers[0].batch { return }
  kept.retain(tempo => tempo != mine.tempo)
  kept.insert(0, mine.tempo)
  kept.truncate(10)
}

test "my cake isn't written over before there's been room to keep it" {
  tab = open_tab("/")
  tab.type("Tempo", "61")
  tab.set_storage_full(true)
  choose_recipe(tab, "One by one")
  expect tab.screen().contains("saved") and tempo_shown(tab) == 120
  tab.set_storage_full(false)
  is_edited = each(true, false)
  if is_edited { tab.type("Tempo", "62") }
  tab.reload()
  expect (tempo_shown(tab), earlier_cakes(tab))
    == if is_edited { (62, ["61 bpm"]) } else { (61, []) }
}
