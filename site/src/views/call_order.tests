import test_tabs { css, open_tab, wait }
import ../helpers {
  calling_brendan, couple_on_foot, couple_on_their_way, heading, next_adult_calling, press,
  reason_for, set_aside, skip,
}

with test_tabs

test "the couple's calls are listed in order, with the reason that each other place is out" {
  // By hand, the scores are 734, 500, 218, 192, 168, 150, 114 and 84 thousand.
  tab = calling_brendan()
  expect tab.texts(css(".in-play strong")) == [
    "St. Brendan's Hall", "The Boathouse", "Second Wind", "Hawthorn Court", "Tannery Row Cabins",
    "Northgate Motel Rooms", "Marigold House", "The Loft",
  ]
  expect tab.texts(css(".in-play small"))[..4] == [
    "Likely · 20 min on foot",
    "Likely · 32 min on foot",
    "Possible · 20 min on foot",
    "Not asked yet: Sober house",
  ]
  expect tab.texts(css(".in-play time"))[..3] == ["9:45 pm", "10:30 pm", "11:00 pm"]
  expect set_aside(tab).map(row => row.1) == List.filled(5, "No pets")
}

test "a bar is as long as the time left, and its bright part as the trip" {
  tab = calling_brendan()
  whole = tab.bounding_box(css(".current .bar")).width
  expect (tab.bounding_box(css(".current .open")).width / whole * 200.0).round() == 45.0
  expect (tab.bounding_box(css(".current .trip")).width / whole * 200.0).round() == 20.0
}

test "the next arrival sees exactly the beds that are left" {
  tab = couple_on_their_way()
  expect tab.is_visible("3 beds left as of 9:00 pm")
  for _ in 0..3 { tab.click("More adults") }
  tab.click("Find 4 beds")
  tab.click("Their own car")
  expect reason_for(tab, "St. Brendan's Hall") == "Only 3 beds left"
}

test "a place that didn't answer can be tried again, and comes back by itself" {
  tab = calling_brendan()
  tab.click("No answer")
  expect reason_for(tab, "St. Brendan's Hall") == "No answer at 9:00 pm"
  wait(10m + 5s)
  expect reason_for(tab, "St. Brendan's Hall") is none and heading(tab) == "The Boathouse"
  tab.click("They're full")
  tab.click("Try again: The Boathouse")
  expect heading(tab) == "The Boathouse" and tab.texts(css(".current strong")) == ["The Boathouse"]
}

test "choosing a place out of turn asks what that place needs to know" {
  tab = calling_brendan()
  tab.click("Call: Tannery Row Cabins")
  expect heading(tab) == "Does every adult have photo ID with them?"
  tab.click("Yes, they have ID")
  expect heading(tab) == "Tannery Row Cabins"
}

test "doors close as the night goes on" {
  tab = open_tab("/")
  expect tab.count(css(".in-play li")) == 13 and tab.is_visible("Closes in 40 min")
  wait(45m + 5s)
  expect tab.count(css(".in-play li")) == 11
  expect reason_for(tab, "St. Brendan's Hall") == "Intake has closed"
}

test "a declined question marks each place that has a rule about it" {
  tab = couple_on_foot()
  tab.click("They'd rather not say")
  expect tab.count(css(".in-play li")) == 8
  expect tab.texts(css(".in-play .check")) == [
    "Needs a check: Up a flight of stairs",
    "Needs a check: Under 25 only; Up a flight of stairs",
  ]
}

test "an unanswered call doesn't hide an earlier count, and is forgotten once they pick up" {
  tab = next_adult_calling()
  tab.click("No answer")
  tab.click("Try again: St. Brendan's Hall")
  expect tab.has_text(css(".why"), "3 beds left as of 9:00 pm, but no answer at 9:00 pm.")
  tab.click("Not this party")
  tab.click("They've left")
  expect tab.is_visible("3 beds left as of 9:00 pm")
}

test "a place that said no isn't suggested again after a try by hand goes unanswered" {
  tab = calling_brendan()
  press(tab, ["Not this party", "Try again: St. Brendan's Hall", "No answer"])
  skip(tab, 15)
  tab.click("They're full")
  if each(false, true) { tab.reload() }
  expect tab.texts(css(".current strong")) == ["Second Wind"]
  expect reason_for(tab, "St. Brendan's Hall") == "Not for this party"
}

test "nor after it's left for another call, whether it said no, was skipped or was given back" {
  marking: List<Text> = each(
    ["Not this party"],
    ["Skip this place"],
    ["4 beds free", "They'll hold 2 beds", "They won't go. Release the beds"],
  )

  tab = calling_brendan()
  press(tab, marking + ["Try again: St. Brendan's Hall", "Call: The Boathouse", "They're full"])
  expect tab.texts(css(".current strong")) == ["Second Wind"]
  expect reason_for(tab, "St. Brendan's Hall") == "Not for this party"
}

test "a place that's tried by hand stays on the card for that call, and can hold their beds" {
  tab = calling_brendan()
  press(tab, ["Not this party", "Try again: St. Brendan's Hall"])
  press(tab, ["Change: On foot", "Taxi voucher", "4 beds free", "They'll hold 2 beds"])
  expect tab.texts(css(".paper h2")) == ["St. Brendan's Hall"]
}
