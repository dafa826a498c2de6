import test_tabs { css, open_tab, wait }
import ../helpers {
  calling_brendan, checks, couple_on_foot, heading, next_adult_calling, press, skip,
}

with test_tabs

test "one bed isn't held for two people" {
  tab = calling_brendan()
  tab.click("1 bed free")
  expect tab.is_visible("That's 1 bed short.") and not tab.is_visible("They'll hold 2 beds")
  tab.click("Keep them together, and call on")
  expect heading(tab) == "The Boathouse"
  expect not tab.is_visible("That's 1 bed short.") and tab.is_visible("Only 1 bed left")
}

test "every kind of no leads to the next call" {
  answer = each("They're full", "No answer", "Not this party", "Skip this place")
  tab = calling_brendan()
  tab.click(answer)
  expect heading(tab) == "The Boathouse"
}

test "a double click answers for one place only" {
  tab = calling_brendan()
  tab.double_click("They're full")
  expect heading(tab) == "The Boathouse"
}

test "a place that goes out of reach during the call can't be held" {
  tab = calling_brendan()
  tab.click("4 beds free")
  wait(20m + 30s)
  expect tab.is_visible("They'll hold 2 beds")
  wait(35s)
  expect heading(tab) == "St. Brendan's Hall" and tab.is_visible("Too late")
  expect not tab.is_visible("They'll hold 2 beds") and tab.value("Another number") == "4"
  tab.click("Go to the next call")
  expect heading(tab) == "The Boathouse"
}

test "any question that's declined needs a check on the call, the list, the slip and its copy" {
  (place, rule) = each(
    ("St. Brendan's Hall", "Up a flight of stairs"),
    ("Marigold House", "Women only"),
    ("Hawthorn Court", "55 and over only"),
    ("Second Wind", "Sober house"),
    ("Tannery Row Cabins", "Photo ID required"),
  )

  tab = couple_on_foot()
  if place != "St. Brendan's Hall" { tab.click("Call: {place}") }
  tab.click("They'd rather not say")
  expect heading(tab) == place and tab.count(css(".in-play li")) == 8
  expect tab.texts(css(".needs-check strong")) == ["Needs a check: {rule}."]
  expect tab.texts(css(".current .check")) == ["Needs a check: {rule}"]
  press(tab, ["2 beds free", "They'll hold 2 beds", "Copy as a message"])
  expect checks(tab) == ["Needs a check: {rule}."]
  (first_half, _) = (tab.copied() else "").cut_text("If that falls through")
  expect first_half.contains("Needs a check: {rule}.")
}

test "the next arrival starts with the place that had beds left" {
  tab = next_adult_calling()
  expect heading(tab) == "St. Brendan's Hall"
  expect tab.has_text(css("blockquote"), "besides the 2 you're holding for us?")
}

test "a door isn't said to be closing just because the quickest bus there is about to stop" {
  // At a slow walk, the last bus 12 has to be left for by 11:18, but the last bus 7 only by 1:05.
  tab = open_tab("/")
  skip(tab, 135)
  press(tab, ["Fewer pets", "More children", "Find 3 beds", "Bus or on foot", "Yes, they have ID"])
  expect heading(tab) == "County Night Shelter"
  expect tab.texts(css(".why")) == ["Odds of a bed: likely. They have 1 h 50 min to set out."]
  expect tab.texts(css(".facts dd")) == ["38 min by bus", "1:05 am", "2:00 am"]
  expect tab.count(css(".soon")) == 0
}
