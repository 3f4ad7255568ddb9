import test_tabs { css }
import ../testing/small_day { open_small_day }

with test_tabs

test "the table lists every moment, with the best first and the unrated last" {
  expect open_small_day().texts(css(".moments tr:has(.product)")) == [
    "Teaser Kettle Price reveal 09:00 1.0 31 31.0 ±13.9",
    "Hurry Quilt Countdown 09:40 2.0 60 30.0 ±9.7",
    "Pouring Kettle Demonstration 09:42 1.0 20 20.0 ±11.2",
    "Boiling Kettle Demonstration 09:20 4.0 40 10.0 ±4.0",
    "Maureen Quilt Testimonial 09:24 6.0 30 5.0 ±2.3",
    "Folding Quilt Demonstration 09:50 0.0 of 10.0 0 Not rated",
  ]
}

test "a search finds a product's moments, a row pins one, and another day starts afresh" {
  tab = open_small_day()
  tab.type(css(".moments input[type=search]"), "quilt")
  expect tab.texts(css(".row-link")) == ["Hurry", "Maureen", "Folding"]
  tab.click(css(".row-link", text: "Maureen"))
  expect tab.texts(css(".details h2")) == ["Maureen"] and tab.is_visible("Unpin")
  tab.click("Saturday at home")
  expect tab.value(css(".moments input[type=search]")) == ""
}

test "the download has the whole day, whatever is shown, and adds up to the 184 orders" {
  tab = open_small_day()
  tab.type("Product to show", "Quilt")
  tab.click("Download CSV")
  expect tab.downloads()[0].text().lines()[1..] == [
    "09:00,Kettle,Price reveal,Teaser,31,1.00,1.00,31.00,13.92",
    "09:20,Kettle,Demonstration,Boiling,40,4.00,4.00,10.00,3.95",
    "09:24,Quilt,Testimonial,Maureen,30,6.00,6.00,5.00,2.31",
    "09:40,Quilt,Countdown,Hurry,60,2.00,2.00,30.00,9.70",
    "09:42,Kettle,Demonstration,Pouring,20,1.00,1.00,20.00,11.18",
    "09:50,Quilt,Demonstration,Folding,0,10.00,0.00,,",
    ",,Background,,3,,,,",
  ]
}
