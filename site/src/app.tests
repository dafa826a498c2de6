import test_tabs { css, open_tab, wait }
import ./helpers { calling_brendan, couple_on_foot, heading }

with test_tabs

test "the couple are asked one personal question before the first call" {
  tab = couple_on_foot()
  expect heading(tab) == "Can everyone manage a flight of stairs?"
  tab.click("Yes, stairs are fine")
  expect heading(tab) == "St. Brendan's Hall"
  expect tab.texts(css(".phone")) == ["555-0114"]
  expect tab.texts(css(".facts dd")) == ["20 min on foot", "9:20 pm", "9:45 pm"]
  expect tab.has_text(css("blockquote"), "I have 2 adults and 1 pet here")
  expect tab.count(css(".needs-check")) == 0
}

test "a declined question keeps the place, and marks it as needing a check" {
  tab = couple_on_foot()
  tab.click("They'd rather not say")
  expect heading(tab) == "St. Brendan's Hall"
  expect tab.texts(css(".needs-check strong")) == ["Needs a check: Up a flight of stairs."]
}

test "a family is asked nothing personal, and is timed at a slow walk" {
  tab = open_tab("/")
  tab.click("Fewer pets")
  tab.click("Fewer adults")
  expect tab.is_disabled("Fewer adults")
  tab.click("More children")
  tab.click("More children")
  tab.click("Find 3 beds")
  tab.click("On foot")
  expect heading(tab) == "Juniper Family Rooms"
  expect tab.texts(css(".facts dd")) == ["30 min on foot", "9:55 pm", "10:30 pm"]
}

test "the clock runs from nine, and a reload loses nothing" {
  tab = calling_brendan()
  expect tab.texts(css("header time")) == ["9:00 pm"]
  wait(7m + 5s)
  tab.reload()
  expect tab.texts(css("header time")) == ["9:07 pm"] and heading(tab) == "St. Brendan's Hall"
}
