// Changing a party's numbers once its beds are held.
import test_tabs { BrowserTab, css, open_tab, wait }
import ../helpers {
  arrives, beds_left, calling_brendan, checks, chips, couple_chip, couple_holding,
  couple_on_their_way, fallback, figures, heading, holds, log, next_adult_calling, older_night,
  press, promise, reason_for, rows, skip, turn_away,
}

with test_tabs

test "a friend joins the couple, and is counted from the slip to the check-in" {
  tab = couple_holding()
  skip(tab, 15)
  press(tab, [couple_chip, "More adults"])
  expect heading(tab) == "Who's at the door?"
  expect tab.is_visible("Call St. Brendan's Hall on 555-0114 to tell them")
  tab.click("Change to 3 beds")
  if each(false, true) { tab.reload() }
  expect promise(tab) == "3 beds held for 3 adults and 1 pet"
  expect checks(tab) == ["Needs a check: Up a flight of stairs."]
  expect beds_left(tab) == "2 beds left as of 9:00 pm"
  expect figures(tab) == ["1 Arrivals", "3 Beds held"]
  expect log(tab) == [
    "St. Brendan's Hall now holds 3 beds for 3 adults and 1 pet. 9:15 pm · Arrival 1",
    "St. Brendan's Hall held 2 beds for 2 adults and 1 pet. 9:00 pm · Arrival 1",
    "St. Brendan's Hall had 5 beds free. 9:00 pm · Arrival 1",
  ]

  expect holds(tab)
    == ["3 beds at St. Brendan's Hall Arrival 1 · 3 adults and 1 pet · due from 9:35 pm"]
  tab.click("They're on their way")
  expect rows(tab)
    == ["Arrival 1 · 3 adults and 1 pet St. Brendan's Hall · 555-0114 | Due at 9:35 pm"]
  tab.click("They got in")
  expect figures(tab) == ["1 Arrivals", "3 Checked in"]
}

fn one_stays_behind() -> BrowserTab {
  tab = couple_holding()
  expect fallback(tab) == "Second Wind"
  press(tab, [couple_chip, "Fewer adults", "Change to 1 bed"])
  tab
}

test "one of them stays behind, and Undo brings back the couple and their answer" {
  tab = one_stays_behind()
  expect promise(tab) == "1 bed held for 1 adult and 1 pet"
  expect beds_left(tab) == "4 beds left as of 9:00 pm" and fallback(tab) == "Northgate Motel Rooms"
  tab.click("Undo")
  expect promise(tab) == "2 beds held for 2 adults and 1 pet" and checks(tab).is_empty()
  expect beds_left(tab) == "3 beds left as of 9:00 pm" and chips(tab).has("Stairs are fine")
  expect figures(tab) == ["1 Arrivals", "2 Beds held"] and log(tab).size == 2
}

test "if the other never comes, just that one bed is given back" {
  tab = one_stays_behind()
  press(tab, ["They're on their way", "They never came"])
  expect tab.is_visible("5 beds left as of 9:00 pm")
  expect figures(tab) == ["1 Arrivals", "1 Never arrived"]
}

test "leaving the dog keeps their answer, and the same numbers again change nothing" {
  tab = couple_holding()
  press(tab, [couple_chip, "Fewer pets", "Change to 2 beds"])
  expect promise(tab) == "2 beds held for 2 adults" and checks(tab).is_empty()
  expect chips(tab) == ["2 adults", "On foot", "Stairs are fine"]
  expect beds_left(tab) == "3 beds left as of 9:00 pm" and fallback(tab) == "County Night Shelter"
  expect log(tab)[0].starts_with("St. Brendan's Hall now holds 2 beds for 2 adults. ")

  saved = tab.stored(:local, "tonight")
  press(tab, ["Change: 2 adults", each("Change to 2 beds", "Leave it as it was")])
  expect promise(tab) == "2 beds held for 2 adults"
  expect log(tab).size == 3 and tab.stored(:local, "tonight") == saved
  tab.click("Undo")
  expect promise(tab) == "2 beds held for 2 adults and 1 pet"
}

// A lone adult, who would rather not say about gender, holds one of Marigold's four beds.
fn adult_at_marigold() -> BrowserTab {
  tab = open_tab("/")
  press(tab, ["Fewer adults", "Fewer pets", "Find 1 bed", "On foot", "Call: Marigold House"])
  press(tab, ["They'd rather not say", "4 beds free", "They'll hold 1 bed"])
  tab
}

test "a child who joins slows the walk, and a declined question stays declined" {
  tab = adult_at_marigold()
  expect arrives(tab) == "9:12 pm"
  press(tab, ["Change: 1 adult", "More children", "Change to 2 beds"])
  expect beds_left(tab) == "2 beds left as of 9:00 pm"
  expect chips(tab) == ["1 adult and 1 child", "On foot, slow walk", "Gender: not said"]
  expect arrives(tab) == "9:18 pm" and checks(tab) == ["Needs a check: Women only."]
  expect holds(tab)
    == ["2 beds at Marigold House Arrival 1 · 1 adult and 1 child · due from 9:18 pm"]
}

test "another party's hold at the same place is left as it was" {
  tab = calling_brendan()
  press(tab, ["6 beds free", "They'll hold 2 beds", "They're on their way"])
  (row, hold) = (rows(tab), holds(tab))
  press(tab, ["Find 1 bed", "On foot", "Yes, stairs are fine", "4 beds free", "They'll hold 1 bed"])
  press(tab, ["Change: 1 adult", "More adults", "Change to 2 beds"])
  expect beds_left(tab) == "2 beds left as of 9:00 pm"
  expect figures(tab) == ["2 Arrivals", "4 Beds held"]
  expect rows(tab) == row and holds(tab)[1..] == hold
}

test "by phone, they're still at the door that turned them away" {
  tab = couple_on_their_way()
  skip(tab, 30)
  turn_away(tab, "Not this party")
  press(tab, ["Help them now", "On foot", "They'd rather not say", "4 beds free"])
  press(tab, ["They'll hold 2 beds", couple_chip, "More adults"])
  expect heading(tab) == "Who's on the phone?"
  expect tab.is_visible("Call Second Wind on 555-0108 to tell them")
  tab.click("Change to 3 beds")
  expect beds_left(tab) == "1 bed left as of 9:30 pm"
  expect tab.is_visible("Start from Birch St & 3rd Ave.") and arrives(tab) == "9:38 pm"
  expect reason_for(tab, "St. Brendan's Hall") == "Turned them away"
  skip(tab, 90)
  expect tab.is_visible("They're still there. Release the beds")
}

test "a place that said no can be called for the new party, but still isn't its fallback" {
  tab = calling_brendan()
  press(tab, ["Call: Northgate Motel Rooms", "6 beds free", "Not this party"])
  press(tab, ["5 beds free", "They'll hold 2 beds", couple_chip, "Fewer adults", "Change to 1 bed"])
  expect tab.texts(css(".in-play strong")).has("Northgate Motel Rooms")
  expect fallback(tab) == "Second Wind"
}

test "each group of a split keeps its numbers" {
  tab = calling_brendan()
  press(tab, ["Split up…", "They choose to split", "5 beds free", "They'll hold 1 bed"])
  expect tab.is_disabled("Change: 1 adult")
  press(tab, ["They're on their way. Help the others", "On foot"])
  press(tab, ["4 beds free", "They'll hold 1 bed"])
  expect tab.is_disabled("Change: 1 adult and 1 pet")
}

test "once it's too late to set out, the form gives way to the warning, and the chip is locked" {
  tab = couple_holding()
  press(tab, [couple_chip, "More adults"])
  skip(tab, 15)
  expect tab.is_visible("Change to 3 beds")
  skip(tab, 15)
  expect heading(tab) == "Have they left for St. Brendan's Hall?" and tab.is_disabled(couple_chip)
}

test "another tab shows the change, and drops a form that was about the old numbers or hold" {
  first = couple_holding()
  second = open_tab("/")
  press(first, [couple_chip, "Fewer adults"])
  press(second, [couple_chip, "More adults", "Change to 3 beds"])
  expect promise(first) == "3 beds held for 3 adults and 1 pet" and first.is_disabled("Undo")
  press(first, ["Change: 3 adults and 1 pet", "More adults"])
  second.click("They're on their way")
  expect first.is_visible("Find 1 bed") and figures(first) == ["1 Arrivals", "3 Beds held"]
}

test "a hold that an older page saved can be changed" {
  tab = older_night()
  press(tab, ["Change: 1 adult", "More adults", "Change to 2 beds"])
  expect promise(tab) == "2 beds held for 2 adults"
    and beds_left(tab) == "2 beds left as of 9:15 pm"
}

// The form gives this reason and takes no press, and leaving it finds the hold as it was.
fn expect_refusal(tab: BrowserTab, button: Str, reason: Str, party: Str) {
  expect tab.has_text(css(".alert"), "{reason} The hold is still for {party}.")
  expect tab.is_disabled(button)
  tab.click("Leave it as it was")
  expect promise(tab).ends_with("held for {party}")
  expect not log(tab).any(line => line.contains("now holds"))
}

test "they can have the last bed, but not one more" {
  tab = couple_holding()
  press(tab, [couple_chip, "More adults", "More adults", "More adults", "More adults"])
  reason = "There aren't enough beds for that many people."
  expect_refusal(tab, "Change to 6 beds", reason, "2 adults and 1 pet")
  press(tab, [couple_chip, "More adults", "More adults", "More adults", "Change to 5 beds"])
  expect beds_left(tab) == "Full as of 9:00 pm"
  press(tab, ["Change: 5 adults and 1 pet", "Fewer adults", "Change to 4 beds"])
  expect beds_left(tab) == "1 bed left as of 9:00 pm"
}

test "a place's rules on children and pets apply to the new party" {
  (before, place, party, change, button) = each(
    ("More pets", "The Boathouse", "1 adult and 1 pet", "More children", "Change to 2 beds"),
    ("More adults", "Open Door Annex", "2 adults", "More pets", "Change to 2 beds"),
    (
      "More children",
      "Juniper Family Rooms",
      "1 adult and 1 child",
      "Fewer children",
      "Change to 1 bed",
    ),
  )

  tab = open_tab("/")
  press(tab, ["Fewer adults", "Fewer pets", before])
  tab.click(css(".step .primary"))
  tab.click("On foot")
  if heading(tab) != place { tab.click("Call: {place}") }
  tab.click("6 beds free")
  tab.click(css(".outcome .primary"))
  press(tab, ["Change: {party}", change])
  expect_refusal(tab, button, "That place's rules don't take this party.", party)
}

test "a child can't join once the slow walk would miss intake" {
  // Marigold has to be left for by 10:43, or by 10:37 with a child.
  tab = adult_at_marigold()
  press(tab, ["Change: 1 adult", "More children"])
  wait(97m + 5s)
  expect tab.is_enabled("Change to 2 beds")
  wait(1m)
  expect_refusal(tab, "Change to 2 beds", "They can't get there before intake closes.", "1 adult")
}

test "the form follows the beds that another party gives back" {
  tab = next_adult_calling(free: 3)
  press(tab, ["1 bed free", "They'll hold 1 bed"])
  press(tab, ["Change: 1 adult", "More adults"])
  expect tab.is_disabled("Change to 2 beds")
  press(tab, ["They never came", "Change to 2 beds"])
  expect beds_left(tab) == "1 bed left as of 9:00 pm"
}
