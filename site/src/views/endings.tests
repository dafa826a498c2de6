// The cards that end a search, with a bed or without one.
import test_tabs { css, wait }
import ../helpers {
  calling_brendan, clock, couple_holding, couple_on_foot, heading, hear_all_full, press,
}

with test_tabs

test "the directions go once it's too late to set out" {
  tab = couple_holding()
  wait(21m + 5s)
  expect heading(tab) == "Have they left for St. Brendan's Hall?" and tab.count(css(".paper")) == 0
  tab.click("They're still here. Release the beds")
  expect heading(tab) == "The Boathouse"
}

test "beds can be held in the last minute to set out, and the slip goes a minute later" {
  tab = calling_brendan()
  wait(20m + 5s)
  expect heading(tab) == "St. Brendan's Hall"
  expect tab.has_text(css(".why"), "They'd have to leave this minute.")
  press(tab, ["2 beds free", "They'll hold 2 beds"])
  expect tab.texts(css(".times dd")) == ["9:20 pm", "9:40 pm", "9:45 pm"]
  wait(1m)
  expect clock(tab) == "9:21 pm" and heading(tab) == "Have they left for St. Brendan's Hall?"
}

test "a party that had already left keeps its beds" {
  tab = couple_holding()
  wait(21m + 5s)
  tab.click("They left in time")
  expect heading(tab) == "Who's at the door?" and tab.is_visible("3 beds left as of 9:00 pm")
}

test "when every place is full, they're directed to the warming room" {
  tab = couple_on_foot()
  hear_all_full(tab)
  expect tab.texts(css(".paper h2")) == ["Library Warming Room"]
  expect tab.texts(css(".times dd")) == ["5:39 am", "9:16 pm", "6:00 am"]
  tab.click("They're on their way")
  expect heading(tab) == "Who's at the door?"
}
