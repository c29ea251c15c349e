import random
import test_tabs { BrowserTab, css, open_blank_tab, open_tab }
import ./helpers {
  choose_earlier, choose_recipe, earlier_cakes, link_to, link_to_this_cake, open_saved, plain_cake,
  stored_cake,
}

with test_tabs

fn shares(tab: BrowserTab) -> List<Text> { tab.texts(css(".share")) }

test "changes can be undone and redone, one at a time" {
  tab = open_tab("/")
  expect tab.is_disabled("Undo")
  tab.click("One guest more")
  tab.click("One guest more")
  tab.click("Remove this tier")
  tab.click("Undo")
  expect shares(tab) == ["7/16", "4/16", "3/8", "2/8"]
  tab.click("Undo")
  expect shares(tab)[0] == "6/16"
  tab.click("Redo")
  expect shares(tab)[0] == "7/16"
  tab.click("Mute")
  expect tab.is_disabled("Redo")
}

test "a name that's typed is one step to undo" {
  tab = open_tab("/")
  tab.type("Name of guest 1", "Grandma")
  tab.click("Undo")
  expect tab.value("Name of guest 1") == "Ada" and tab.is_disabled("Undo")
}

test "a change that's refused isn't a step to undo" {
  tab = open_tab("/")
  tab.type("Steps", "9")
  tab.click("One step fewer")
  tab.click("Undo")
  expect tab.value("Steps") == "16" and tab.is_disabled("Undo")
}

test "the cake is still there after a reload, as it was after the last undo" {
  tab = open_tab("/")
  tab.click("One guest more")
  tab.click("One step more")
  tab.click("Undo")
  tab.reload()
  expect shares(tab) == ["6/16", "4/16", "3/8", "2/8"]
}

test "a saved cake that can't be read gives way to the first one" {
  tab = open_blank_tab()
  tab.store(:local, "party", `{"tiers":[],"bars":4,"tempo":100}`)
  tab.visit("/")
  expect shares(tab) == ["5/16", "4/16", "3/8", "2/8"]
}

test "the page still works when nothing more can be saved" {
  tab = open_tab("/")
  tab.set_storage_full(true)
  tab.click("One guest more")
  expect shares(tab)[0] == "6/16"
}

test "two tabs take turns at one cake, and neither undoes the other's work" {
  (first, second) = (open_tab("/"), open_tab("/"))
  first.click("One guest more")
  second.click("One step more")
  expect shares(first)[0] == "6/17" and shares(second)[0] == "6/17"
  expect first.is_disabled("Undo")
}

fn link_to_six_guests() -> Text {
  friend = open_tab("/", browser: "friend")
  friend.click("One guest more")
  friend.type("Name of guest 1", "Zoë 🎂")
  link_to_this_cake(friend)
}

test "a friend's link opens their cake, and leaves mine saved" {
  address = link_to_six_guests()
  tab = open_tab("/")
  tab.click("One step more")
  tab.visit(address)
  expect shares(tab)[0] == "6/16" and tab.value("Name of guest 1") == "Zoë 🎂"
  expect shares(open_tab("/"))[0] == "5/17"
}

test "changes to a friend's cake last through a reload" {
  tab = open_tab(link_to_six_guests())
  tab.click("One guest more")
  expect tab.address() == "/"
  tab.reload()
  expect shares(tab)[0] == "7/16"
}

test "a link that was cut short says so" {
  tab = open_tab(link_to_six_guests().first_bytes(200))
  expect tab.has_text(css(".toast"), "That link is damaged") and shares(tab)[0] == "5/16"
}

fn link_to_tempo(tempo: Int) -> Text {
  friend = open_tab("/", browser: "friend")
  friend.type("Tempo", "{tempo}")
  address = link_to_this_cake(friend)
  friend.close()
  address
}

test "a tab with a damaged link doesn't erase what another tab has done" {
  (damaged, other) = (open_tab("/#oops"), open_tab("/"))
  other.click("One step more")
  damaged.click("One guest more")
  expect shares(other)[0] == "6/17"
}

test "Undo brings my cake back after a friend's replaces it, though another tab changed it last" {
  (borrower, other) = (open_tab(link_to_tempo(60)), open_tab("/"))
  other.click("One step more")
  borrower.click("One guest more")
  borrower.click("Undo")
  expect shares(other)[0] == "5/17"
  borrower.click("Undo")
  expect shares(borrower)[0] == "5/17"
}

test "going back to a friend's cake by Undo leaves mine saved" {
  tab = open_tab("/")
  tab.click("One step more")
  for tempo in [60, 61] { tab.visit(link_to_tempo(tempo)) }
  tab.click("Undo")
  expect tab.value("Tempo") == "60" and shares(open_tab("/"))[0] == "5/17"
}

test "Back from a friend's link shows my cake" {
  tab = open_tab("/")
  tab.click("One step more")
  tab.visit(link_to_tempo(60))
  tab.back()
  expect shares(tab)[0] == "5/17" and tab.value("Tempo") == "104"
}

type Move = change | open_link | open_damaged_link | back | undo | redo | reload

fn tempo_shown(tab: BrowserTab) -> Int { tab.value("Tempo").to_int() else panic("no tempo") }

fn tempo_saved(tab: BrowserTab) -> Int { stored_cake(tab).tempo }

// A cake is known by its tempo. Friends' cakes are slow, and each change gives a new, faster one.
test "only a change replaces my cake, and Undo brings it back, whatever the links and the tabs" {
  set_time_limit(120s)
  var rng = random.new(each(0..8))
  links = Map.of([60, 61], tempo => (tempo, link_to(plain_cake(tempo))))
  tabs = [open_saved(plain_cake(70)), open_tab("/")]
  for turn in 1..=40 {
    which = rng.below(2)
    (tab, other) = (tabs[which], tabs[1 - which])
    (mine, shown, shown_in_other) = (tempo_saved(tab), tempo_shown(tab), tempo_shown(other))
    move = Move.all[rng.below(Move.all.size)]
    match move {
      :change => {
        tab.type("Tempo", "{70 + turn}")
        tab.click("Undo")
        expect (tempo_saved(tab), tempo_shown(tab)) == (mine, shown)
        tab.click("Redo")
        expect (tempo_saved(tab), tempo_shown(tab)) == (70 + turn, 70 + turn)
      }
      :open_link | :back if tab.address() == "/" => {
        theirs = links.keys()[rng.below(2)]
        tab.visit(links[theirs])
        expect tempo_shown(tab) == theirs
        if move == :back {
          tab.back()
          expect tempo_shown(tab) == mine
        }
      }
      :open_link => tab.visit(links.values()[rng.below(2)])
      :open_damaged_link => tab.visit("/#oops")
      :undo if tab.is_enabled("Undo") => tab.click("Undo")
      :redo if tab.is_enabled("Redo") => tab.click("Redo")
      :reload => tab.reload()
      else => continue
    }

    saved_now = tempo_saved(tab)
    expect not links.has(saved_now)
    if move is not :change | :undo | :redo { expect saved_now == mine }

    // A tab shows my cake as it is now, or else a friend's, with a way back to mine.
    expect tempo_shown(other) == if links.has(shown_in_other) { shown_in_other } else { saved_now }
    for either in tabs {
      expect tempo_shown(either) == saved_now
        or (links.has(tempo_shown(either)) and either.is_enabled("Undo"))
    }
  }
}

type Errand = recipe | surprise | earlier | open_link | undo | redo | reload

// A cake is known by its tempo. Mine are 130 or faster, and no recipe, surprise or friend's is.
test "Earlier cakes has the last ten changed cakes that were replaced, however that came about" {
  set_time_limit(120s)
  var rng = random.new(each(0..3))
  tabs = [open_saved(plain_cake(130)), open_tab("/")]
  var kept = List<Int>()
  for turn in 1..=50 {
    tab = tabs[rng.below(2)]
    if rng.below(3) > 0 {
      mine = stored_cake(tab)
      tab.type("Tempo", "{130 + turn}")
      note_if_replaced(edit kept, mine, tab)
    }

    var before = stored_cake(tab)
    errand = Errand.all[rng.below(Errand.all.size)]
    match errand {
      :recipe => choose_recipe(tab, "One by one")
      :surprise => tab.click("Surprise me")
      :earlier if not kept.is_empty() => {
        tempo = kept[rng.below(kept.size)]
        choose_earlier(tab, "{tempo} bpm")
        expect tempo_shown(tab) == tempo
      }
      :open_link => tab.visit(link_to(plain_cake(60)))
      :undo | :redo => {
        // Undo takes a step back, and replaces nothing. Redo may replace a cake over again.
        for _ in 0..=rng.below(3) {
          if tab.is_enabled("Undo") { tab.click("Undo") }
        }

        before = stored_cake(tab)
        if errand == :redo and tab.is_enabled("Redo") { tab.click("Redo") }
      }
      :reload => tab.reload()
      else => {}
    }

    note_if_replaced(edit kept, before, tab)
    expect earlier_cakes(tabs[turn % 2]) == kept.map(tempo => "{tempo} bpm")
  }
}

// A change of tempo leaves the batch as it was, and a new cake has another.
fn note_if_replaced(edit kept: List<Int>, mine: Party, tab: BrowserTab) {
  if mine.tempo < 130 or stored_cake(tab).tiers[0].batch == mine.tiers[0].batch { return }
  kept.retain(tempo => tempo != mine.tempo)
  kept.insert(0, mine.tempo)
  kept.truncate(10)
}

test "my cake isn't written over before there's been room to keep it" {
  tab = open_tab("/")
  tab.type("Tempo", "61")
  tab.set_storage_full(true)
  choose_recipe(tab, "One by one")
  expect tab.screen().contains("saved") and tempo_shown(tab) == 120
  tab.set_storage_full(false)
  is_edited = each(true, false)
  if is_edited { tab.type("Tempo", "62") }
  tab.reload()
  expect (tempo_shown(tab), earlier_cakes(tab))
    == if is_edited { (62, ["61 bpm"]) } else { (61, []) }
}
