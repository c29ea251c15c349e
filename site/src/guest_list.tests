import test_tabs { css, open_tab }
import ./helpers { angles }

with test_tabs

test "the list shows who's here in each bar" {
  tab = open_tab("/")
  ticked = List.filled_by(8, bar => tab.is_checked("Gus in bar {bar + 1}"))
  expect ticked == [false, false, false, true, true, true, true, true]
  expect tab.count(css(".attendance")) == 9 * 8
  tab.click("3/8 Chocolate Kick")
  expect tab.count(css(".attendance")) == 5 * 8 and tab.value("Name of guest 1") == "Wren"
}

test "a guest can sit out one bar" {
  tab = open_tab("/")
  tab.click("Bo in bar 1")
  expect tab.texts(css(".tier.strawberry .slice")) == ["Ada", "Cleo", "Dev", "Eli"]
  expect angles(tab, ".tier.strawberry .cut") == [0.0, 90.0, 180.0, 270.0]
  tab.click("Bar 2")
  expect tab.count(css(".tier.strawberry .cut")) == 5
}

test "a friend who's invited gets a slice from this bar on" {
  tab = open_tab("/")
  tab.click("Bar 2")
  tab.type("New guest's name", " Grandma ")
  tab.press("enter")
  expect tab.texts(css(".tier.strawberry .slice")).has("Grandma")
  expect not tab.is_checked("Grandma in bar 1") and tab.is_checked("Grandma in bar 8")
  expect tab.value("New guest's name") == ""
}

test "a guest who's invited without a name is given one" {
  tab = open_tab("/")
  tab.click("Invite from bar 1")
  expect tab.value("Name of guest 10") == "Ezra"
}

test "a full list takes nobody else, and keeps what was typed" {
  tab = open_tab("/")
  tab.type("Steps", "9")
  tab.type("New guest's name", "Grandma")
  tab.press("enter")
  expect tab.is_disabled("Invite from bar 1") and tab.value("New guest's name") == "Grandma"
  expect tab.has_text(css(".invitation"), "The list is full")
  tab.click("Remove Ivo")
  tab.click("Invite from bar 1")
  expect tab.value("Name of guest 9") == "Grandma"
}

test "guests can be renamed, even to nothing" {
  tab = open_tab("/")
  tab.type("Name of guest 1", "Zoë")
  tab.type("Name of guest 2", "")
  expect tab.texts(css(".tier.strawberry .slice")) == ["Zoë", "Someone", "Cleo", "Dev", "Eli"]
}

test "a tier whose guests have all been removed says so" {
  tab = open_tab("/")
  tab.click("2/8 Lemon Clap")
  for name in ["Bea", "Cy", "Dot"] { tab.click("Remove {name}") }
  expect tab.is_visible("Nobody's invited, so this tier stays whole and silent.")
  expect tab.count(css(".tier.lemon .cut")) == 0
}

test "removing a guest from the middle leaves the others" {
  tab = open_tab("/")
  tab.click("Remove Cleo")
  expect tab.texts(css(".tier.strawberry .slice")) == ["Ada", "Bo", "Dev", "Eli"]
  expect tab.value("Name of guest 3") == "Dev"
}
