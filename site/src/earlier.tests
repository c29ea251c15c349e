import random
import test_tabs { BrowserTab, css, open_tab }
import ./guest { Bars }
import ./helpers {
  DrawnTier, choose_earlier, choose_recipe, drag_guests_to, earlier_cakes, guests_by_bar, invite,
  link_to, link_to_this_cake, open_saved, plain_cake, stored_cake, tempo_shown,
}
import ./party { Tempo }
import ./recipes { Recipe }

fn birthday_at(tempo: Tempo) -> Party { Party { ..Recipe.birthday.party(), tempo } }

fn kept_in_turn(tempos: [Tempo]) -> List<Party> {
  var cakes = List<Party>()
  for tempo in tempos { keep(edit cakes, birthday_at(tempo)) }
  cakes
}

test "a cake that's there already moves to the top, even from another batch" {
  var cakes = kept_in_turn([61, 62, 63])
  keep(edit cakes, birthday_at(62).rebaked(7))
  expect cakes.map(cake => cake.tempo) == [62, 63, 61]
}

test "the list reads back as it was written" (drawn: List<(DrawnTier, Bars, Tempo)>) {
  var cakes = List<Party>()
  for (tier, bars, tempo) in drawn {
    keep(edit cakes, Party { tiers: [tier.tier()], bars, tempo })
  }

  expect read(write(cakes)) == cakes
}

test "an entry that's damaged in any way is left out, and the others are read" {
  written = write(kept_in_turn([61, 62, 63]))
  entry = json.encode(birthday_at(62))
  damaged = each(
    "",
    "null",
    "]\"",
    entry.first_bytes(200),
    entry.replace(`"tempo":62`, `"tempo":0`),
    entry.replace("marimba", "tuba"),
  )
  expect read(written.replace(entry, damaged)) == kept_in_turn([61, 63])
}

test "my cake outlasts a recipe, a dozen surprises and a reload" with test_tabs {
  tab = open_tab("/")
  invite(tab, "Grandma")
  choose_recipe(tab, "Havana")
  for _ in 0..12 { tab.click("Surprise me") }
  tab.reload()
  last_surprise = tab.texts(css(".tab-label, .tempo, .slice"))
  expect earlier_cakes(tab) == ["104 bpm, with Grandma"]
  choose_earlier(tab, "104 bpm, with Grandma")
  expect tab.value("Tempo") == "104" and tab.value("Name of guest 10") == "Grandma"
  expect guests_by_bar(tab, :strawberry) == [6, 6, 7, 8, 8, 10, 10, 8]
  tab.click("Undo")
  expect tab.texts(css(".tab-label, .tempo, .slice")) == last_surprise and tab.is_disabled("Undo")
  expect earlier_cakes(tab) == ["104 bpm, with Grandma"]
}

test "a change to a friend's cake keeps mine" with test_tabs {
  friend = open_tab("/", browser: "friend")
  choose_recipe(friend, "Havana")
  tab = open_tab("/")
  invite(tab, "Grandma")
  tab.visit(link_to_this_cake(friend))
  expect earlier_cakes(tab) == []
  tab.type("Tempo", "90")
  tab.reload()
  expect tab.is_visible("90 bpm") and tab.texts(css(".sound"))[0] == "Shaker"
  expect earlier_cakes(tab) == ["104 bpm, with Grandma"]
}

test "Earlier cakes has the newest ten, and one that's replaced again moves to the top"
    with test_tabs {
  set_time_limit(120s)
  tab = open_tab("/")
  for tempo in 61..=71 {
    choose_recipe(tab, "Birthday")
    tab.type("Tempo", "{tempo}")
  }

  choose_recipe(tab, "Havana")
  from_71_to_63 = List.filled_by(9, place => "{71 - place} bpm")
  expect earlier_cakes(tab) == from_71_to_63 + ["62 bpm"]
  choose_earlier(tab, "62 bpm")
  expect earlier_cakes(tab) == from_71_to_63 + ["62 bpm"]
  choose_recipe(tab, "Havana")
  expect earlier_cakes(tab) == ["62 bpm"] + from_71_to_63

  // Keeping mine pushes off the tenth, even as it's chosen. It's kept again when it's replaced.
  tab.type("Tempo", "80")
  choose_earlier(tab, "63 bpm")
  expect tab.value("Tempo") == "63"
  expect earlier_cakes(tab) == ["80 bpm", "62 bpm"] + from_71_to_63[..8]
  choose_recipe(tab, "Havana")
  expect earlier_cakes(tab) == ["63 bpm", "80 bpm", "62 bpm"] + from_71_to_63[..7]
}

test "Undo and Redo of choosing the tenth earlier cake leave the list alone" with test_tabs {
  set_time_limit(120s)
  tab = open_tab("/")
  for tempo in 61..=71 {
    choose_recipe(tab, "Birthday")
    tab.type("Tempo", "{tempo}")
  }

  expect earlier_cakes(tab) == List.filled_by(10, place => "{70 - place} bpm")
  choose_earlier(tab, "61 bpm")
  from_71_to_62 = List.filled_by(10, place => "{71 - place} bpm")
  expect earlier_cakes(tab) == from_71_to_62
  tab.click("Undo")
  expect tempo_shown(tab) == 71 and earlier_cakes(tab) == from_71_to_62
  tab.click("Redo")
  expect tempo_shown(tab) == 61 and earlier_cakes(tab) == from_71_to_62
}

test "a recipe isn't kept if its change was undone, or a slider was dragged and put back"
    with test_tabs {
  set_time_limit(120s)
  tab = open_tab("/")
  is_undone = each(true, false)
  drag_guests_to(tab, 5)
  tab.pointer_down()
  drag_guests_to(tab, 7)
  expect tab.value("Guests in bar 1") == "7"
  if not is_undone { drag_guests_to(tab, 5) }
  tab.pointer_up()
  if is_undone { tab.click("Undo") }
  tab.reload()
  choose_recipe(tab, "Havana")
  expect earlier_cakes(tab) == []
  tab.click("Earlier cakes")
  expect tab.has_text(css(".none-kept"), "None yet")
}

test "an entry tells its tempo, its friends, its tiers and its bars" with test_tabs {
  tab = open_tab("/")
  for name in ["Grandma", "Al", "Sam", "Max", "Jo"] { invite(tab, name) }
  tab.click("Mute")
  tab.click("Remove the last bar")
  tab.click("Surprise me")
  tab.click("Earlier cakes")
  expect tab.texts(css(".earlier-cake > *")) == [
    "104 bpm, with Grandma, Al, Sam, Max and 1 more",
    "Marimba 10/16 (muted), Hi-hat 4/16, Kick 3/8, Clap 2/8",
    "Guests in each bar: 19, 21, 24, 25, 28, 31, 35",
  ]
}

test "a damaged entry is left out, and the others are still there after another is kept"
    with test_tabs {
  tab = open_tab("/")
  for tempo in [61, 62, 63] {
    tab.type("Tempo", "{tempo}")
    choose_recipe(tab, "Birthday")
  }

  tab.store(:local, "earlier", tab.stored(:local, "earlier")?.replace(`"tempo":62`, `"tem`))
  tab.reload()
  expect earlier_cakes(tab) == ["63 bpm", "61 bpm"]
  tab.type("Tempo", "64")
  tab.click("Surprise me")
  tab.reload()
  expect earlier_cakes(tab) == ["64 bpm", "63 bpm", "61 bpm"]
}

test "my cake isn't written over before there's been room to keep it" with test_tabs {
  tab = open_tab("/")
  tab.type("Tempo", "61")
  tab.set_storage_full(true)
  choose_recipe(tab, "One by one")
  expect tab.screen().contains("saved") and tempo_shown(tab) == 120
  tab.set_storage_full(false)
  is_edited = each(true, false)
  if is_edited { tab.type("Tempo", "62") }
  tab.reload()
  expect (tempo_shown(tab), earlier_cakes(tab))
    == if is_edited { (62, ["61 bpm"]) } else { (61, []) }
}

type Errand = recipe | surprise | earlier | open_link | undo | redo | reload

// A cake is known by its tempo. Mine are 130 or faster, and no recipe, surprise or friend's is.
test "Earlier cakes has the last ten changed cakes that were replaced, however that came about"
    with test_tabs {
  set_time_limit(120s)
  var rng = random.new(each(0..3))
  tabs = [open_saved(plain_cake(130)), open_tab("/")]
  var kept = List<Int>()
  for turn in 1..=50 {
    tab = tabs[rng.below(2)]
    if rng.below(3) > 0 {
      mine = stored_cake(tab)
      tab.type("Tempo", "{130 + turn}")
      note_if_replaced(edit kept, mine, tab)
    }

    var before = stored_cake(tab)
    errand = Errand.all[rng.below(Errand.all.size)]
    match errand {
      :recipe => choose_recipe(tab, "One by one")
      :surprise => tab.click("Surprise me")
      :earlier if not kept.is_empty() => {
        tempo = kept[rng.below(kept.size)]
        choose_earlier(tab, "{tempo} bpm")
        expect tempo_shown(tab) == tempo
      }
      :open_link => tab.visit(link_to(plain_cake(60)))
      :undo | :redo => {
        // Undo takes a step back, and replaces nothing. Redo may replace a cake over again.
        for _ in 0..=rng.below(3) {
          if tab.is_enabled("Undo") { tab.click("Undo") }
        }

        before = stored_cake(tab)
        if errand == :redo and tab.is_enabled("Redo") { tab.click("Redo") }
      }
      :reload => tab.reload()
      else => {}
    }

    note_if_replaced(edit kept, before, tab)
    expect earlier_cakes(tabs[turn % 2]) == kept.map(tempo => "{tempo} bpm")
  }
}

// A change of tempo leaves the batch as it was, and a new cake has another.
fn note_if_replaced(edit kept: List<Int>, mine: Party, tab: BrowserTab) {
  if mine.tempo < 130 or stored_cake(tab).tiers[0].batch == mine.tiers[0].batch { return }
  kept.retain(tempo => tempo != mine.tempo)
  kept.insert(0, mine.tempo)
  kept.truncate(10)
}
