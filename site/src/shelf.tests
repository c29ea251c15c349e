import test_tabs { open_blank_tab, open_tab }
import ./helpers { shares }

with test_tabs

test "the cake is still there after a reload, as it was after the last undo" {
  tab = open_tab("/")
  tab.click("One guest more")
  tab.click("One step more")
  tab.click("Undo")
  tab.reload()
  expect shares(tab) == ["6/16", "4/16", "3/8", "2/8"]
}

test "a saved cake that can't be read gives way to the first one" {
  tab = open_blank_tab()
  tab.store(:local, "party", `{"tiers":[],"bars":4,"tempo":100}`)
  tab.visit("/")
  expect shares(tab) == ["5/16", "4/16", "3/8", "2/8"]
}

test "the page still works when nothing more can be saved" {
  tab = open_tab("/")
  tab.set_storage_full(true)
  tab.click("One guest more")
  expect shares(tab)[0] == "6/16"
}
