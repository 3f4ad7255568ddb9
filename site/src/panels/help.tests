import test_tabs { css }
import ../testing/page_steps { shown_times }
import ../testing/small_day { open_small_day }

with test_tabs

test "each shortcut does what the help says" {
  tab = open_small_day()
  for key in ["n", "n", "p"] { tab.press(key) }
  expect tab.texts(css(".details h2")) == ["Boiling"] and tab.is_visible("Unpin")
  tab.press("escape")
  expect not tab.is_visible("Unpin")
  tab.click("Zoom in")
  tab.press("w")
  expect shown_times(tab) == "09:00 to 10:00"
  tab.press("?")
  expect tab.is_visible("Pin the next moment")
}

test "typing in a field isn't taken for shortcuts" {
  tab = open_small_day()
  tab.type(css(".moments input[type=search]"), "pan")
  expect tab.count(css(".faded")) == 0
}
