import test_tabs { css, open_tab }
import ./helpers { angles, invite, link_to_this_cake }

with test_tabs

test "the list shows who's here in each bar" {
  tab = open_tab("/")
  ticked = List.filled_by(8, bar => tab.is_checked("Gus in bar {bar + 1}"))
  expect ticked == [false, false, false, true, true, true, true, true]
  expect tab.count(css(".attendance")) == 9 * 8
  tab.click("3/8 Chocolate Kick")
  expect tab.count(css(".attendance")) == 5 * 8 and tab.value("Name of guest 1") == "Wren"
}

test "a guest can sit out one bar" {
  tab = open_tab("/")
  tab.click("Bo in bar 1")
  expect tab.texts(css(".tier.strawberry .slice")) == ["Ada", "Cleo", "Dev", "Eli"]
  expect angles(tab, ".tier.strawberry .cut") == [0.0, 90.0, 180.0, 270.0]
  tab.click("Bar 2")
  expect tab.count(css(".tier.strawberry .cut")) == 5
}

test "a friend who's invited gets a slice from this bar on" {
  tab = open_tab("/")
  tab.click("Bar 2")
  tab.type("New guest's name", " Grandma ")
  tab.press("enter")
  expect tab.texts(css(".tier.strawberry .slice")).has("Grandma")
  expect not tab.is_checked("Grandma in bar 1") and tab.is_checked("Grandma in bar 8")
  expect tab.value("New guest's name") == ""
}

test "a guest who's invited without a name is given one" {
  tab = open_tab("/")
  tab.click("Invite from bar 1")
  expect tab.value("Name of guest 10") == "Ezra"
}

test "a full list takes nobody else, and keeps what was typed" {
  tab = open_tab("/")
  tab.type("Steps", "9")
  tab.type("New guest's name", "Grandma")
  tab.press("enter")
  expect tab.is_disabled("Invite from bar 1") and tab.value("New guest's name") == "Grandma"
  expect tab.has_text(css(".invitation"), "The list is full")
  tab.click("Remove Ivo")
  tab.click("Invite from bar 1")
  expect tab.value("Name of guest 9") == "Grandma"
}

test "guests can be renamed, even to nothing" {
  tab = open_tab("/")
  tab.type("Name of guest 1", "Zoë")
  tab.type("Name of guest 2", "")
  expect tab.texts(css(".tier.strawberry .slice")) == ["Zoë", "Someone", "Cleo", "Dev", "Eli"]
}

test "a tier whose guests have all been removed says so" {
  tab = open_tab("/")
  tab.click("2/8 Lemon Clap")
  for name in ["Bea", "Cy", "Dot"] { tab.click("Remove {name}") }
  expect tab.is_visible("Nobody's invited, so this tier stays whole and silent.")
  expect tab.count(css(".tier.lemon .cut")) == 0
}

test "removing a guest from the middle leaves the others" {
  tab = open_tab("/")
  tab.click("Remove Cleo")
  expect tab.texts(css(".tier.strawberry .slice")) == ["Ada", "Bo", "Dev", "Eli"]
  expect tab.value("Name of guest 3") == "Dev"
}

test "a friend with a stock name is only unticked, even after a reload, a link or Undo" {
  var tab = open_tab("/")
  invite(tab, "Zoe")
  match each("reload", "link", "undo") {
    "reload" => tab.reload()
    "link" => tab = open_tab(link_to_this_cake(tab), browser: "friend")
    else => for label in ["Remove Zoe", "Undo"] { tab.click(label) }
  }

  tab.click("One guest fewer")
  expect tab.count(css(".name")) == 10 and tab.value("Name of guest 10") == "Zoe"
  for bar in 1..=8 { expect not tab.is_checked("Zoe in bar {bar}") }
}

test "a guest who's renamed to a stock name is only unticked" {
  tab = open_tab("/")
  tab.type("Name of guest 5", "Zoe")
  tab.click("One guest fewer")
  expect tab.value("Name of guest 5") == "Zoe" and not tab.is_checked("Zoe in bar 1")
}

test "a guest whom the page named leaves the list again" {
  tab = open_tab("/")
  tab.click(each("One guest more", "Invite from bar 1"))
  expect tab.count(css(".name")) == 10
  tab.click("One guest fewer")
  expect tab.count(css(".name")) == 9
}

test "fewer steps take the place of a stock name before a friend's who's spelled like one" {
  tab = open_tab("/")
  invite(tab, "Zoe")
  for bar in 1..=8 { tab.click("Zoe in bar {bar}") }
  tab.click("Ivo in bar 7")
  tab.click("Ivo in bar 6")
  tab.type("Steps", "9")
  expect tab.count(css(".name")) == 9 and tab.value("Name of guest 9") == "Zoe"
}
