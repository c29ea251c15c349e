import random
import test_tabs { BrowserTab, css, open_tab }
import ./helpers {
  link_to, link_to_this_cake, open_saved, plain_cake, shares, stored_cake, tempo_shown,
}

with test_tabs

// test/clipboard.mjs has a browser that refuses.
test "Copy link says that it has copied the link" {
  tab = open_tab("/")
  tab.click("Copy link")
  expect tab.has_text(css(".toast"), "A link to this cake has been copied.")
}

fn link_to_six_guests() -> Text {
  friend = open_tab("/", browser: "friend")
  friend.click("One guest more")
  friend.type("Name of guest 1", "Zoë 🎂")
  link_to_this_cake(friend)
}

test "a friend's link opens their cake, and leaves mine saved" {
  address = link_to_six_guests()
  tab = open_tab("/")
  tab.click("One step more")
  tab.visit(address)
  expect shares(tab)[0] == "6/16" and tab.value("Name of guest 1") == "Zoë 🎂"
  expect shares(open_tab("/"))[0] == "5/17"
}

test "changes to a friend's cake last through a reload" {
  tab = open_tab(link_to_six_guests())
  tab.click("One guest more")
  expect tab.address() == "/"
  tab.reload()
  expect shares(tab)[0] == "7/16"
}

test "a link that was cut short says so" {
  tab = open_tab(link_to_six_guests().first_bytes(200))
  expect tab.has_text(css(".toast"), "That link is damaged") and shares(tab)[0] == "5/16"
}

fn link_to_tempo(tempo: Int) -> Text {
  friend = open_tab("/", browser: "friend")
  friend.type("Tempo", "{tempo}")
  address = link_to_this_cake(friend)
  friend.close()
  address
}

test "a tab with a damaged link doesn't erase what another tab has done" {
  (damaged, other) = (open_tab("/#oops"), open_tab("/"))
  other.click("One step more")
  damaged.click("One guest more")
  expect shares(other)[0] == "6/17"
}

test "Undo brings my cake back after a friend's replaces it, though another tab changed it last" {
  (borrower, other) = (open_tab(link_to_tempo(60)), open_tab("/"))
  other.click("One step more")
  borrower.click("One guest more")
  borrower.click("Undo")
  expect shares(other)[0] == "5/17"
  borrower.click("Undo")
  expect shares(borrower)[0] == "5/17"
}

test "going back to a friend's cake by Undo leaves mine saved" {
  tab = open_tab("/")
  tab.click("One step more")
  for tempo in [60, 61] { tab.visit(link_to_tempo(tempo)) }
  tab.click("Undo")
  expect tab.value("Tempo") == "60" and shares(open_tab("/"))[0] == "5/17"
}

test "Back from a friend's link shows my cake" {
  tab = open_tab("/")
  tab.click("One step more")
  tab.visit(link_to_tempo(60))
  tab.back()
  expect shares(tab)[0] == "5/17" and tab.value("Tempo") == "104"
}

type Move = change | open_link | open_damaged_link | back | undo | redo | reload

fn tempo_saved(tab: BrowserTab) -> Int { stored_cake(tab).tempo }

// A cake is known by its tempo. Friends' cakes are slow, and each change gives a new, faster one.
test "only a change replaces my cake, and Undo brings it back, whatever the links and the tabs" {
  set_time_limit(120s)
  var rng = random.new(each(0..8))
  links = Map.of([60, 61], tempo => (tempo, link_to(plain_cake(tempo))))
  tabs = [open_saved(plain_cake(70)), open_tab("/")]
  for turn in 1..=40 {
    which = rng.below(2)
    (tab, other) = (tabs[which], tabs[1 - which])
    (mine, shown, shown_in_other) = (tempo_saved(tab), tempo_shown(tab), tempo_shown(other))
    move = Move.all[rng.below(Move.all.size)]
    match move {
      :change => {
        tab.type("Tempo", "{70 + turn}")
        tab.click("Undo")
        expect (tempo_saved(tab), tempo_shown(tab)) == (mine, shown)
        tab.click("Redo")
        expect (tempo_saved(tab), tempo_shown(tab)) == (70 + turn, 70 + turn)
      }
      :open_link | :back if tab.address() == "/" => {
        theirs = links.keys()[rng.below(2)]
        tab.visit(links[theirs])
        expect tempo_shown(tab) == theirs
        if move == :back {
          tab.back()
          expect tempo_shown(tab) == mine
        }
      }
      :open_link => tab.visit(links.values()[rng.below(2)])
      :open_damaged_link => tab.visit("/#oops")
      :undo if tab.is_enabled("Undo") => tab.click("Undo")
      :redo if tab.is_enabled("Redo") => tab.click("Redo")
      :reload => tab.reload()
      else => continue
    }

    saved_now = tempo_saved(tab)
    expect not links.has(saved_now)
    if move is not :change | :undo | :redo { expect saved_now == mine }

    // A tab shows my cake as it is now, or else a friend's, with a way back to mine.
    expect tempo_shown(other) == if links.has(shown_in_other) { shown_in_other } else { saved_now }
    for either in tabs {
      expect tempo_shown(either) == saved_now
        or (links.has(tempo_shown(either)) and either.is_enabled("Undo"))
    }
  }
}
