// Changing a party's numbers once its beds are held.
import test_tabs { BrowserTab, css, open_tab }
import ../helpers {
  calling_brendan, couple_placed, figures, heading, older_night, press, rows, skip, turn_away,
}

with test_tabs

const couple_chip = "Change: 2 adults and 1 pet"

fn promise(tab: BrowserTab) -> Text { tab.texts(css(".promise")).join(" / ") }
fn checks(tab: BrowserTab) -> List<Text> { tab.texts(css(".paper > .check")) }
fn chips(tab: BrowserTab) -> List<Text> { tab.texts(css(".chip")) }
fn arrives(tab: BrowserTab) -> Text { tab.texts(css(".times dd"))[1] }

fn fallback(tab: BrowserTab) -> Text {
  tab.texts(css(".fallback h3")).join(" / ").replace("If that falls through: ", "")
}

// What's known of the beds at the place that's on the slip.
fn beds_left(tab: BrowserTab) -> Text { tab.texts(css(".current small"))[0].cut_text(" · ").0 }

// Reads Tonight, and ends at the door screen.
fn on_tonight(tab: BrowserTab, selector: Str) -> List<Text> {
  tab.click("Tonight")
  lines = tab.texts(css(selector))
  tab.click("The door")
  lines
}

fn log(tab: BrowserTab) -> List<Text> { on_tonight(tab, ".log li") }
fn holds(tab: BrowserTab) -> List<Text> { on_tonight(tab, ".holds div") }

test "a friend joins the couple, and is counted from the slip to the check-in" {
  tab = couple_placed()
  skip(tab, 15)
  press(tab, [couple_chip, "More adults"])
  expect heading(tab) == "Who's at the door?"
  expect tab.is_visible("Call St. Brendan's Hall on 555-0114 to tell them")
  tab.click("Change to 3 beds")
  if each(false, true) { tab.reload() }
  expect promise(tab) == "3 beds held for 3 adults and 1 pet"
  expect checks(tab) == ["Needs a check: Up a flight of stairs."]
  expect beds_left(tab) == "2 beds left as of 9:00 pm"
  expect figures(tab) == ["1 Arrivals", "3 Beds held"]
  expect log(tab) == [
    "St. Brendan's Hall now holds 3 beds for 3 adults and 1 pet. 9:15 pm · Arrival 1",
    "St. Brendan's Hall held 2 beds for 2 adults and 1 pet. 9:00 pm · Arrival 1",
    "St. Brendan's Hall had 5 beds free. 9:00 pm · Arrival 1",
  ]

  expect holds(tab)
    == ["3 beds at St. Brendan's Hall Arrival 1 · 3 adults and 1 pet · due from 9:35 pm"]
  tab.click("They're on their way")
  expect rows(tab)
    == ["Arrival 1 · 3 adults and 1 pet St. Brendan's Hall · 555-0114 | Due at 9:35 pm"]
  tab.click("They got in")
  expect figures(tab) == ["1 Arrivals", "3 Checked in"]
}

fn one_stays_behind() -> BrowserTab {
  tab = couple_placed()
  expect fallback(tab) == "Second Wind"
  press(tab, [couple_chip, "Fewer adults", "Change to 1 bed"])
  tab
}

test "one of them stays behind, and Undo brings back the couple and their answer" {
  tab = one_stays_behind()
  expect promise(tab) == "1 bed held for 1 adult and 1 pet"
  expect beds_left(tab) == "4 beds left as of 9:00 pm" and fallback(tab) == "Northgate Motel Rooms"
  tab.click("Undo")
  expect promise(tab) == "2 beds held for 2 adults and 1 pet" and checks(tab).is_empty()
  expect beds_left(tab) == "3 beds left as of 9:00 pm" and chips(tab).has("Stairs are fine")
  expect figures(tab) == ["1 Arrivals", "2 Beds held"] and log(tab).size == 2
}

test "if the other never comes, just that one bed is given back" {
  tab = one_stays_behind()
  press(tab, ["They're on their way", "They never came"])
  expect tab.is_visible("5 beds left as of 9:00 pm")
  expect figures(tab) == ["1 Arrivals", "1 Never arrived"]
}

test "leaving the dog keeps their answer, and the same numbers again change nothing" {
  tab = couple_placed()
  press(tab, [couple_chip, "Fewer pets", "Change to 2 beds"])
  expect promise(tab) == "2 beds held for 2 adults" and checks(tab).is_empty()
  expect chips(tab) == ["2 adults", "On foot", "Stairs are fine"]
  expect beds_left(tab) == "3 beds left as of 9:00 pm" and fallback(tab) == "County Night Shelter"
  expect log(tab)[0].starts_with("St. Brendan's Hall now holds 2 beds for 2 adults. ")

  saved = tab.stored(:local, "tonight")
  press(tab, ["Change: 2 adults", each("Change to 2 beds", "Leave it as it was")])
  expect promise(tab) == "2 beds held for 2 adults"
  expect log(tab).size == 3 and tab.stored(:local, "tonight") == saved
  tab.click("Undo")
  expect promise(tab) == "2 beds held for 2 adults and 1 pet"
}

// A lone adult, who would rather not say about gender, holds one of Marigold's four beds.
fn adult_at_marigold() -> BrowserTab {
  tab = open_tab("/")
  press(tab, ["Fewer adults", "Fewer pets", "Find 1 bed", "On foot", "Call: Marigold House"])
  press(tab, ["They'd rather not say", "4 beds free", "They'll hold 1 bed"])
  tab
}

test "a child who joins slows the walk, and a declined question stays declined" {
  tab = adult_at_marigold()
  expect arrives(tab) == "9:12 pm"
  press(tab, ["Change: 1 adult", "More children", "Change to 2 beds"])
  expect beds_left(tab) == "2 beds left as of 9:00 pm"
  expect chips(tab) == ["1 adult and 1 child", "On foot, slow walk", "Gender: not said"]
  expect arrives(tab) == "9:18 pm" and checks(tab) == ["Needs a check: Women only."]
  expect holds(tab)
    == ["2 beds at Marigold House Arrival 1 · 1 adult and 1 child · due from 9:18 pm"]
}

test "another party's hold at the same place is left as it was" {
  tab = calling_brendan()
  press(tab, ["6 beds free", "They'll hold 2 beds", "They're on their way"])
  (row, hold) = (rows(tab), holds(tab))
  press(tab, ["Find 1 bed", "On foot", "Yes, stairs are fine", "4 beds free", "They'll hold 1 bed"])
  press(tab, ["Change: 1 adult", "More adults", "Change to 2 beds"])
  expect beds_left(tab) == "2 beds left as of 9:00 pm"
  expect figures(tab) == ["2 Arrivals", "4 Beds held"]
  expect rows(tab) == row and holds(tab)[1..] == hold
}

test "by phone, they're still at the door that turned them away" {
  tab = couple_placed()
  tab.click("They're on their way")
  skip(tab, 30)
  turn_away(tab, "Not this party")
  press(tab, ["Help them now", "On foot", "They'd rather not say", "4 beds free"])
  press(tab, ["They'll hold 2 beds", couple_chip, "More adults"])
  expect heading(tab) == "Who's on the phone?"
  expect tab.is_visible("Call Second Wind on 555-0108 to tell them")
  tab.click("Change to 3 beds")
  expect beds_left(tab) == "1 bed left as of 9:30 pm"
  expect tab.is_visible("Start from Birch St & 3rd Ave.") and arrives(tab) == "9:38 pm"
  expect tab.texts(css(".set-aside .about")).has("St. Brendan's Hall Turned them away")
  skip(tab, 90)
  expect tab.is_visible("They're still there. Release the beds")
}

test "a place that said no can be called for the new party, but still isn't its fallback" {
  tab = calling_brendan()
  press(tab, ["Call: Northgate Motel Rooms", "6 beds free", "Not this party"])
  press(tab, ["5 beds free", "They'll hold 2 beds", couple_chip, "Fewer adults", "Change to 1 bed"])
  expect tab.texts(css(".in-play strong")).has("Northgate Motel Rooms")
  expect fallback(tab) == "Second Wind"
}

test "each group of a split keeps its numbers" {
  tab = calling_brendan()
  press(tab, ["Split up…", "They choose to split", "5 beds free", "They'll hold 1 bed"])
  expect tab.is_disabled("Change: 1 adult")
  press(tab, ["They're on their way. Help the others", "On foot"])
  press(tab, ["4 beds free", "They'll hold 1 bed"])
  expect tab.is_disabled("Change: 1 adult and 1 pet")
}

test "once it's too late to set out, the form gives way to the warning, and the chip is locked" {
  tab = couple_placed()
  press(tab, [couple_chip, "More adults"])
  skip(tab, 15)
  expect tab.is_visible("Change to 3 beds")
  skip(tab, 15)
  expect heading(tab) == "Have they left for St. Brendan's Hall?" and tab.is_disabled(couple_chip)
}

test "another tab shows the change, and drops a form that was about the old numbers or hold" {
  first = couple_placed()
  second = open_tab("/")
  press(first, [couple_chip, "Fewer adults"])
  press(second, [couple_chip, "More adults", "Change to 3 beds"])
  expect promise(first) == "3 beds held for 3 adults and 1 pet" and first.is_disabled("Undo")
  press(first, ["Change: 3 adults and 1 pet", "More adults"])
  second.click("They're on their way")
  expect first.is_visible("Find 1 bed") and figures(first) == ["1 Arrivals", "3 Beds held"]
}

test "a hold that an older page saved can be changed" {
  tab = older_night()
  press(tab, ["Change: 1 adult", "More adults", "Change to 2 beds"])
  expect promise(tab) == "2 beds held for 2 adults"
    and beds_left(tab) == "2 beds left as of 9:15 pm"
}
