import test_tabs { css, open_tab, role }

test "each picture in the help shows what its caption says" with test_tabs {
  tab = open_tab("/")
  tab.press("?")
  expect tab.count(css("figure .forecast")) == 6
  expect tab.texts(css("figure:has(.blocked) strong")) == ["Jams", "Knots"]
  expect tab.texts(css("figure:has(.rub) strong")) == ["Rubs"]
  tab.click("Close")
  expect tab.count(role(:dialog)) == 0
}

test "the legend puts each kind of crate beside its own words" with test_tabs {
  tab = open_tab("/")
  expect tab.texts(css(".kind:has(.timber) strong")) == ["straight on"]
  expect tab.texts(css(".kind:has(.clockwise) strong")) == ["right"]
  expect tab.texts(css(".kind:has(.counterclockwise) strong")) == ["left"]
}
