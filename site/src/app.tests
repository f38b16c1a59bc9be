import test_tabs { css, open_tab }

with test_tabs

test "the first week opens with two lines, one meeting and two markers" {
  tab = open_tab("/")
  expect tab.count(css(".life")) == 2

  // Monday midnight is three steps of 29 along, and the market is three steps of 50 down.
  expect tab.attribute(css(".heart"), "transform") == "translate(235,234)"
  expect tab.attribute(css(".marker.ada.origin"), "transform") == "translate(525,134)"
  expect tab.attribute(css(".marker.otto.occasion"), "transform") == "translate(322,334)"
}
