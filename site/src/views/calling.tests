import test_tabs { css, open_tab, wait }
import ../helpers {
  calling_brendan, checks, clock, couple_holding, couple_on_foot, heading, hear_all_full,
  next_adult_calling, press, promise, skip,
}

with test_tabs

test "beds that are held come off the count that the place gave" {
  tab = calling_brendan()
  tab.click("2 beds free")
  expect tab.is_visible("That leaves 0 beds there for the next arrival.")
  tab.type("Another number", "12")
  expect tab.is_visible("That leaves 10 beds there for the next arrival.")
  tab.type("Another number", "-3")
  expect not tab.is_visible("They'll hold 2 beds")
}

test "one bed isn't held for two people" {
  tab = calling_brendan()
  tab.click("1 bed free")
  expect tab.is_visible("That's 1 bed short.") and not tab.is_visible("They'll hold 2 beds")
  tab.click("Keep them together, and call on")
  expect heading(tab) == "The Boathouse"
  expect not tab.is_visible("That's 1 bed short.") and tab.is_visible("Only 1 bed left")
}

test "every kind of no leads to the next call" {
  answer = each("They're full", "No answer", "Not this party", "Skip this place")
  tab = calling_brendan()
  tab.click(answer)
  expect heading(tab) == "The Boathouse"
}

test "a double click answers for one place only" {
  tab = calling_brendan()
  tab.double_click("They're full")
  expect heading(tab) == "The Boathouse"
}

test "a place that goes out of reach during the call can't be held" {
  tab = calling_brendan()
  tab.click("4 beds free")
  wait(20m + 30s)
  expect tab.is_visible("They'll hold 2 beds")
  wait(35s)
  expect heading(tab) == "St. Brendan's Hall" and tab.is_visible("Too late")
  expect not tab.is_visible("They'll hold 2 beds") and tab.value("Another number") == "4"
  tab.click("Go to the next call")
  expect heading(tab) == "The Boathouse"
}

test "the slip has the way there, and a fallback that's timed from that door" {
  tab = couple_holding()
  expect tab.texts(css(".paper h2")) == ["St. Brendan's Hall"]
  expect promise(tab) == "2 beds held for 2 adults and 1 pet"
  expect tab.texts(css(".times dd")) == ["9:20 pm", "9:20 pm", "9:45 pm"]
  wait(3m + 5s)
  expect tab.texts(css(".times dd")) == ["9:20 pm", "9:23 pm", "9:45 pm"]
  expect tab.texts(css(".paper > ol li")) == [
    "Go 2 blocks west on Elm St to 3rd Ave.",
    "Go 3 blocks north on 3rd Ave to Birch St.",
    "Use the red door beside the church, and go up one flight.",
  ]
  expect tab.texts(css(".fallback h3")) == ["If that falls through: Second Wind"]
  expect tab.has_text(
    css(".fallback"),
    "It's 8 min on foot from the first door. Set out by 10:47 pm",
  )
  expect tab.texts(css(".fallback .check")) == ["Needs a check: Sober house."]
  tab.click("Copy as a message")
  expect (tab.copied() else "").starts_with("St. Brendan's Hall, Birch St & 3rd Ave · 555-0114\n")
}

test "any question that's declined needs a check on the call, the list, the slip and its copy" {
  (place, rule) = each(
    ("St. Brendan's Hall", "Up a flight of stairs"),
    ("Marigold House", "Women only"),
    ("Hawthorn Court", "55 and over only"),
    ("Second Wind", "Sober house"),
    ("Tannery Row Cabins", "Photo ID required"),
  )

  tab = couple_on_foot()
  if place != "St. Brendan's Hall" { tab.click("Call: {place}") }
  tab.click("They'd rather not say")
  expect heading(tab) == place and tab.count(css(".in-play li")) == 8
  expect tab.texts(css(".needs-check strong")) == ["Needs a check: {rule}."]
  expect tab.texts(css(".current .check")) == ["Needs a check: {rule}"]
  press(tab, ["2 beds free", "They'll hold 2 beds", "Copy as a message"])
  expect checks(tab) == ["Needs a check: {rule}."]
  (first_half, _) = (tab.copied() else "").cut_text("If that falls through")
  expect first_half.contains("Needs a check: {rule}.")
}

test "the directions go once it's too late to set out" {
  tab = couple_holding()
  wait(21m + 5s)
  expect heading(tab) == "Have they left for St. Brendan's Hall?" and tab.count(css(".paper")) == 0
  tab.click("They're still here. Release the beds")
  expect heading(tab) == "The Boathouse"
}

test "a party that had already left keeps its beds" {
  tab = couple_holding()
  wait(21m + 5s)
  tab.click("They left in time")
  expect heading(tab) == "Who's at the door?" and tab.is_visible("3 beds left as of 9:00 pm")
}

test "the next arrival starts with the place that had beds left" {
  tab = next_adult_calling()
  expect heading(tab) == "St. Brendan's Hall"
  expect tab.has_text(css("blockquote"), "besides the 2 you're holding for us?")
}

test "when every place is full, they're directed to the warming room" {
  tab = couple_on_foot()
  hear_all_full(tab)
  expect tab.texts(css(".paper h2")) == ["Library Warming Room"]
  expect tab.texts(css(".times dd")) == ["5:39 am", "9:16 pm", "6:00 am"]
  tab.click("They're on their way")
  expect heading(tab) == "Who's at the door?"
}

test "each half of the slip has its own address, times and directions" {
  tab = open_tab("/")
  press(tab, ["Fewer pets", "Find 2 beds", "Their own car", "Call: County Night Shelter"])
  press(tab, ["Yes, they have ID", "2 beds free", "They'll hold 2 beds"])

  // County is 10 blocks away and Open Door is 6 from there, with 4 minutes to park at each.
  expect tab.texts(css(".paper h2, .paper h3"))
    == ["County Night Shelter", "If that falls through: Open Door Annex"]
  expect tab.texts(css(".times dd")) == ["1:41 am", "9:14 pm", "2:00 am"]
  expect tab.texts(css(".paper .address"))
    == ["Dock St & 12th Ave · 555-0100", "Elm St & 9th Ave · 555-0177"]
  expect tab.has_text(css(".paper .fallback"), "Set out by 4:45 am, as it closes at 5:00 am.")
  expect tab.texts(css(".fallback li")) == [
    "Drive 2 blocks south on 12th Ave to Foundry St.",
    "Drive 3 blocks west on Foundry St, over the bridge, to 9th Ave.",
    "Drive 1 block north on 9th Ave to Elm St.",
    "Ring at the loading dock, on the river side.",
  ]
}

test "a hold is judged by the time of the press, even if the page's clock hasn't ticked yet" {
  // The reload puts the ticks on odd seconds, so there's none between 9:20:59 and 9:21:01.
  tab = calling_brendan()
  wait(1s)
  tab.reload()
  tab.click("2 beds free")
  wait(20m + 59s + 200ms)
  expect clock(tab) == "9:20 pm"
  tab.click("They'll hold 2 beds")
  expect tab.is_visible("They can't get there before intake closes.") and tab.is_visible("Too late")
}

test "the count that was entered is the one that's kept, whichever way the call ends" {
  (count, ending, left) = each(
    ("12", "They'll hold 4 beds", 8),
    ("12", "Not this party", 12),
    ("12", "Skip this place", 12),
    ("3", "Keep them together, and call on", 3),
    ("3", "Ask if some of them want the 3 beds…", 2),
  )

  tab = open_tab("/")
  press(tab, ["More adults", "More adults", "Find 4 beds", "On foot", "Yes, stairs are fine"])
  tab.type("Another number", count)
  tab.click(ending)
  if ending.starts_with("Ask") {
    press(tab, ["They choose to split", "They're on their way. Help the others"])
  }

  tab.click(if ending == "They'll hold 4 beds" { "They're on their way" } else { "They've left" })
  expect tab.is_visible("{left} beds left as of 9:00 pm")
}

test "a count that was entered is remembered if the party leaves during the call" {
  tab = calling_brendan()
  press(tab, ["4 beds free", "They've left"])
  expect tab.is_visible("4 beds left as of 9:00 pm")
}

test "whatever is done next, a count that was entered is still on the card or has been logged" {
  presses: List<Text> = each(
    ["Call: The Boathouse"],
    ["Split up…", "They choose to split"],
    ["Split up…", "Stay together"],
    ["Change: 2 adults and 1 pet", "More children", "Find 3 beds"],
    ["Change: On foot", "Taxi voucher"],
    ["Change: On foot", "Leave it as it was"],
    ["Change: On foot", "Call: The Boathouse"],
    ["Change: Stairs are fine", "No, it has to be step-free"],
    ["Change: Stairs are fine", "They'd rather not say"],
    ["Directory", "The door"],
    ["Skip ahead 15 minutes", "Skip ahead 15 minutes", "They've left"],
  )

  tab = calling_brendan()
  tab.type("Another number", "12")
  press(tab, presses)
  is_on_card = tab.is_visible("Another number") and tab.value("Another number") == "12"
  expect not is_on_card or heading(tab) == "St. Brendan's Hall"
  tab.click("Tonight")
  logged = tab.texts(css(".log li")).filter(line => line.contains("12 beds"))
  expect logged.size == if is_on_card { 0 } else { 1 }
  expect logged.all(line => line.starts_with("St. Brendan's Hall had 12 beds free."))
}

test "a count isn't carried over to another call by Undo or by another tab" {
  tab = calling_brendan()
  press(tab, ["Call: The Boathouse", "4 beds free"])
  if each(true, false) { tab.click("Undo") } else { open_tab("/").click("No answer") }
  expect heading(tab) == "St. Brendan's Hall" and tab.value("Another number") == ""
  tab.click("They've left")
  expect not tab.screen().contains("4 beds")
}

test "a door isn't said to be closing just because the quickest bus there is about to stop" {
  // At a slow walk, the last bus 12 has to be left for by 11:18, but the last bus 7 only by 1:05.
  tab = open_tab("/")
  skip(tab, 135)
  press(tab, ["Fewer pets", "More children", "Find 3 beds", "Bus or on foot", "Yes, they have ID"])
  expect heading(tab) == "County Night Shelter"
  expect tab.texts(css(".why")) == ["Odds of a bed: likely. They have 1 h 50 min to set out."]
  expect tab.texts(css(".facts dd")) == ["38 min by bus", "1:05 am", "2:00 am"]
  expect tab.count(css(".soon")) == 0
}
