import test_tabs { css, open_tab }
import ./helpers { angles }

with test_tabs

test "the first screen has a cake with a cut and a name for each guest" {
  tab = open_tab("/")
  expect angles(tab, ".tier.strawberry .cut") == [0.0, 90.0, 157.5, 225.0, 292.5]
  expect angles(tab, ".tier.chocolate .cut") == [0.0, 135.0, 270.0]
  expect angles(tab, ".tier.lemon .cut") == [90.0, 270.0]
  expect tab.texts(css(".tier.strawberry .slice")) == ["Ada", "Bo", "Cleo", "Dev", "Eli"]
  expect tab.count(css(".tier.strawberry .step")) == 16
  expect tab.count(css(".tier.strawberry .berry")) == 5
  expect tab.count(css(".cake .candle")) == 3
}
