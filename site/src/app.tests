import test_tabs { css, open_tab }

test "the page opens on a sample day" with test_tabs {
  tab = open_tab("/")
  expect tab.texts(css(".totals dd")) == ["4,650", "4,033", "617", "2m 47s"]
  expect tab.count(css(".credited rect")) > 10 and tab.count(css(".received")) > 100
}
