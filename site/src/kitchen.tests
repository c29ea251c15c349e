import test_tabs { open_tab }
import ./helpers { shares }

with test_tabs

test "changes can be undone and redone, one at a time" {
  tab = open_tab("/")
  expect tab.is_disabled("Undo")
  tab.click("One guest more")
  tab.click("One guest more")
  tab.click("Remove this tier")
  tab.click("Undo")
  expect shares(tab) == ["7/16", "4/16", "3/8", "2/8"]
  tab.click("Undo")
  expect shares(tab)[0] == "6/16"
  tab.click("Redo")
  expect shares(tab)[0] == "7/16"
  tab.click("Mute")
  expect tab.is_disabled("Redo")
}

test "a name that's typed is one step to undo" {
  tab = open_tab("/")
  tab.type("Name of guest 1", "Grandma")
  tab.click("Undo")
  expect tab.value("Name of guest 1") == "Ada" and tab.is_disabled("Undo")
}

test "a change that's refused isn't a step to undo" {
  tab = open_tab("/")
  tab.type("Steps", "9")
  tab.click("One step fewer")
  tab.click("Undo")
  expect tab.value("Steps") == "16" and tab.is_disabled("Undo")
}

test "two tabs take turns at one cake, and neither undoes the other's work" {
  (first, second) = (open_tab("/"), open_tab("/"))
  first.click("One guest more")
  second.click("One step more")
  expect shares(first)[0] == "6/17" and shares(second)[0] == "6/17"
  expect first.is_disabled("Undo")
}
