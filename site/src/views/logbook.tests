import test_tabs { css, open_tab, wait }
import ../helpers { calling_brendan, couple_holding, figures, heading, press }

with test_tabs

test "a night with no calls says so" {
  tab = open_tab("/tonight")
  expect tab.texts(css(".stats dd")) == ["0", "0", "0", "0", "0"]
  expect tab.is_visible("No beds are held just now.")
    and tab.is_visible("Each call will be noted here.")
}

test "the log has each call, newest first, and the totals count people" {
  tab = calling_brendan()
  tab.click("1 bed free")
  tab.click("Not this party")
  wait(4m + 5s)
  press(tab, ["6 beds free", "They'll hold 2 beds", "They're on their way"])
  press(tab, ["More children", "More children", "Find 3 beds", "They've left"])
  tab.click("Tonight")
  expect tab.texts(css(".stats dd")) == ["2", "2", "0", "0", "3"]
  expect tab.texts(css(".holds small")) == ["Arrival 1 · 2 adults and 1 pet · due from 9:36 pm"]
  expect tab.texts(css(".log li")) == [
    "No bed was held for 1 adult and 2 children. 9:04 pm · Arrival 2",
    "The Boathouse held 2 beds for 2 adults and 1 pet. 9:04 pm · Arrival 1",
    "The Boathouse had 6 beds free. 9:04 pm · Arrival 1",
    "St. Brendan's Hall wouldn't take this party. 9:00 pm · Arrival 1",
    "St. Brendan's Hall had 1 bed free. 9:00 pm · Arrival 1",
  ]
}

test "releasing beds asks first, and gives back just those" {
  tab = couple_holding()
  press(tab, ["They're on their way", "Tonight", "Release 2 beds at St. Brendan's Hall"])
  tab.press("escape")
  expect tab.count(css(".holds li")) == 1
  tab.click("Release 2 beds at St. Brendan's Hall")
  tab.click(css("dialog button", text: "Release"))
  expect tab.count(css(".holds li")) == 0
  tab.click("The door")
  expect tab.is_visible("5 beds left as of 9:00 pm")
}

test "releasing the beds of a party that's still here takes their directions away" {
  tab = couple_holding()
  tab.click("Tonight")
  tab.click("Release 2 beds at St. Brendan's Hall")
  tab.click(css("dialog button", text: "Release"))
  expect figures(tab) == ["1 Arrivals"]
  expect heading(tab) == "The Boathouse"
}

test "each row releases its own beds" {
  tab = couple_holding()
  press(tab, ["They're on their way", "Find 1 bed", "On foot", "Call: The Boathouse"])
  press(tab, ["4 beds free", "They'll hold 1 bed", "They're on their way"])
  press(tab, ["More adults", "More adults", "Find 3 beds", "On foot", "Call: Open Door Annex"])
  press(tab, ["6 beds free", "They'll hold 3 beds", "Tonight"])
  tab.click("Release 1 bed at The Boathouse")
  tab.click(css("dialog button", text: "Release"))
  expect tab.texts(css(".holds strong"))
    == ["3 beds at Open Door Annex", "2 beds at St. Brendan's Hall"]
  expect tab.texts(css(".stats dd")) == ["3", "5", "0", "1", "0"]

  // The third party is still at the door, and it's their own hold that the slip gives back.
  press(tab, ["The door", "They won't go. Release the beds", "Tonight"])
  expect tab.texts(css(".holds strong")) == ["2 beds at St. Brendan's Hall"]
}

test "a release that's confirmed late doesn't take a hold that another tab has made since" {
  desk = couple_holding()
  office = open_tab("/tonight")
  office.click("Release 2 beds at St. Brendan's Hall")

  // Undo frees the hold's number, so the Boathouse's hold gets the same one.
  press(desk, ["Undo", "They're full", "4 beds free", "They'll hold 2 beds"])
  office.click(css("dialog button", text: "Release"))
  expect office.texts(css(".holds strong")) == ["2 beds at The Boathouse"]
  expect desk.texts(css(".paper h2")) == ["The Boathouse"]
}
