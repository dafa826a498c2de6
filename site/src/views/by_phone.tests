// Helping a party by phone, from the door that turned it away.
import test_tabs { BrowserTab, css, open_tab }
import ../helpers {
  checks, chips, couple_on_their_way, figures, heading, hear_all_full, older_night, press, rows,
  set_aside_as, skip, slow_walk, turn_away,
}

with test_tabs

// St. Brendan's has turned the couple away at 9:30, and they're being asked how they can travel.
fn couple_calling() -> BrowserTab {
  tab = couple_on_their_way(free: 3)
  skip(tab, 30)
  turn_away(tab, "Not this party")
  tab.click("Help them now")
  tab
}

// Each place that's worth a call, with the trip there.
fn trips(tab: BrowserTab) -> List<Text> {
  notes = tab.texts(css(".in-play strong + small"))
  var lines = List<Text>()
  for i, name in tab.texts(css(".in-play strong")) {
    lines.push("{name}: {notes[i].cut_text(" · ").1 else ""}")
  }

  lines
}

test "the couple are timed from the door that turned them away, and keep their number" {
  tab = couple_calling()
  expect rows(tab).is_empty() and not tab.is_checked(slow_walk)
  tab.click("On foot")
  tab.reload()
  expect chips(tab) == ["2 adults and 1 pet", "On foot"]
  expect set_aside_as(tab, "Turned them away") == ["St. Brendan's Hall"]
  expect set_aside_as(tab, "Too far to walk").has("The Boathouse")
  expect trips(tab) == [
    "Second Wind: 8 min on foot", "Hawthorn Court: 16 min on foot",
    "Northgate Motel Rooms: 44 min on foot", "Marigold House: 24 min on foot",
    "The Loft: 24 min on foot",
  ]

  press(tab, ["They'd rather not say", "2 beds free", "They'll hold 2 beds"])
  expect tab.texts(css(".paper li"))[0] == "Go 1 block east on Birch St to 4th Ave."
  expect tab.texts(css(".times dd")) == ["10:47 pm", "9:38 pm", "11:00 pm"]
  expect checks(tab) == ["Needs a check: Sober house."]
  expect tab.texts(css(".fallback h3")) == ["If that falls through: Northgate Motel Rooms"]
  tab.click("They're on their way")
  expect rows(tab) == ["Arrival 1 · 2 adults and 1 pet Second Wind · 555-0108 | Due at 9:38 pm"]
  expect figures(tab) == ["1 Arrivals", "2 Beds held"]
}

test "they keep their number in the log too, after others have come" {
  tab = older_night()
  turn_away(tab, "No beds after all")
  press(tab, ["They're on their way", "Help them now", "Their own car", "No answer"])
  press(tab, ["They've left", "Tonight"])
  expect tab.texts(css(".log small"))[..2] == List.filled(2, "9:15 pm · Arrival 1")
  expect figures(tab) == ["2 Arrivals", "1 Beds held", "2 Left without a bed"]
}

test "a place that turned them away stays set aside if they split, rejoin or are recounted" {
  presses: List<Text> = each(
    ["Split up…", "They choose to split"],
    ["Split up…", "They choose to split", "They've left"],
    ["Split up…", "They choose to split", "They've left", "Their own car"],
    ["Split up…", "They choose to split", "Bring them back together"],
    ["Split up…", "They choose to split", "Bring them back together", "Their own car"],
    ["Change: On foot", "Their own car", "Change: 2 adults and 1 pet", "Fewer pets", "Find 2 beds"],
  )

  tab = couple_calling()
  press(tab, ["On foot", "They'd rather not say"] + presses)
  expect set_aside_as(tab, "Turned them away") == ["St. Brendan's Hall"]
  expect not tab.is_visible("Try again: St. Brendan's Hall")
}

test "each group of a split is followed by itself, and may be turned away again" {
  tab = couple_calling()
  press(tab, ["On foot", "They'd rather not say", "Split up…", "They choose to split"])
  press(tab, ["2 beds free", "They'll hold 1 bed", "They're on their way. Help the others"])
  tab.click("On foot")
  expect trips(tab)[0] == "Second Wind: 8 min on foot"
  press(tab, ["1 bed free", "They'll hold 1 bed", "They're on their way"])
  first = "Arrival 1 · 1 adult Second Wind · 555-0108 | Due at 9:38 pm"
  expect rows(tab)
    == [first, "Arrival 1 · 1 adult and 1 pet Second Wind · 555-0108 | Due at 9:38 pm"]

  skip(tab, 15)
  turn_away(tab, "Not this party")
  press(tab, ["Help them now", "On foot"])
  expect set_aside_as(tab, "Turned them away") == ["St. Brendan's Hall", "Second Wind"]
  expect trips(tab).has("The Loft: 16 min on foot")
  expect rows(tab) == [first] and figures(tab) == ["1 Arrivals", "1 Beds held"]
}

test "the slow walk and the places that said no are kept, but no personal answer" {
  tab = open_tab("/")
  tab.click("Find 2 beds")
  tab.click(slow_walk)
  press(tab, ["On foot", "Yes, stairs are fine"])
  press(tab, ["Not this party", "Call: Marigold House", "A place for women", "2 beds free"])
  expect (tab.stored(:local, "tonight") else "").contains("women")
  press(tab, ["They'll hold 2 beds", "They're on their way"])
  expect rows(tab) == ["Arrival 1 · 2 adults and 1 pet Marigold House · 555-0170 | Due at 9:18 pm"]
  expect tab.stored(:local, "tonight") is some(saved)
    and ["replies", "women", "can_climb"].all(word => not saved.contains(word))

  skip(tab, 15)
  turn_away(tab, "Not this party")
  tab.click("Help them now")
  expect tab.is_checked(slow_walk)
  tab.click("Their own car")
  expect set_aside_as(tab, "Not for this party") == ["St. Brendan's Hall"]
  expect set_aside_as(tab, "Turned them away") == ["Marigold House"]
  expect tab.is_visible("Try again: St. Brendan's Hall")
  expect not tab.is_visible("Try again: Marigold House")
}

test "a place that said no to a party in an older save is still marked, and isn't its fallback" {
  // Second Wind has five beds, so it would be the likeliest. Tannery is next, at 30%.
  tab = older_night()
  turn_away(tab, "Not this party")
  press(tab, ["They're on their way", "Help them now", "Their own car"])
  expect set_aside_as(tab, "Not for this party") == ["Second Wind"]
  press(tab, ["Try again: Second Wind", "They'd rather not say", "Call: Hawthorn Court"])
  press(tab, ["All 55 or over", "2 beds free", "They'll hold 2 beds"])
  expect tab.texts(css(".fallback h3")) == ["If that falls through: Tannery Row Cabins"]
}

test "Undo puts them back on the list, and another tab can't help them a second time" {
  tab = couple_calling()
  other = open_tab("/")
  expect heading(other) == "How can you get there?" and not other.is_visible("Help them now")
  tab.click("Undo")
  expect rows(other)[0].ends_with("Waiting at St. Brendan's Hall")
  expect other.is_enabled("Help them now")
}

test "the screen, the map and the slip say where they are" {
  tab = couple_calling()
  expect tab.is_visible("Arrival 1 is on the phone from St. Brendan's Hall, Birch St & 3rd Ave.")
  expect tab.texts(css(".pin.theirs .name")) == ["They are here"]
  expect tab.attribute(css(".pin.theirs"), "transform") == "translate(206 82)"
  press(tab, ["On foot", "They'd rather not say", "2 beds free", "They'll hold 2 beds"])
  expect tab.attribute(css(".first polyline"), "points") == "206,82 206,82 263,82 263,38"
  expect tab.is_visible("Start from Birch St & 3rd Ave.")
  tab.click("Copy as a message")
  expect (tab.copied() else "").lines().has("Start from Birch St & 3rd Ave.")
}

test "a taxi is told that we're paying, and the next arrival is at our own door again" {
  tab = couple_calling()
  tab.click("Taxi voucher")
  expect heading(tab) == "The Boathouse" and tab.texts(css(".facts dd"))[0] == "25 min by taxi"
  expect tab.has_text(css("blockquote"), "I have 2 adults and 1 pet on the other line.")
  press(tab, ["2 beds free", "They'll hold 2 beds"])
  expect tab.texts(css(".times dd")) == ["10:00 pm", "9:55 pm", "10:30 pm"]
  expect tab.is_visible("Say that Lantern House is paying, and ask for Garnet St & 11th Ave.")
  expect not tab.has_text(css(".step"), "voucher")
  expect tab.texts(css(".fallback h3")) == ["If that falls through: Tannery Row Cabins"]
  expect tab.has_text(css(".fallback"), "It's 12 min on foot")

  press(tab, ["They're on their way", "Find 1 bed", "On foot", "Call: Open Door Annex"])
  expect tab.texts(css(".facts dd"))[0] == "16 min on foot"
  expect tab.has_text(css("blockquote"), "I have 1 adult here.")
  expect tab.count(css(".caller, .pin.theirs")) == 0 and set_aside_as(tab, "Turned them away") == []
}

test "the way to the warming room starts there too, and they count as left without a bed" {
  tab = couple_calling()
  tab.click("On foot")
  hear_all_full(tab)
  expect tab.texts(css(".paper li"))[0] == "Go 3 blocks east on Birch St to 6th Ave."
  expect tab.texts(css(".times dd")) == ["5:43 am", "9:42 pm", "6:00 am"]
  tab.click("They're on their way")
  expect rows(tab).is_empty() and figures(tab) == ["1 Arrivals", "2 Left without a bed"]
}

// Juniper has turned away an adult and two children at 9:45, and they're being asked how they
// travel.
fn family_calling() -> BrowserTab {
  tab = open_tab("/")
  press(tab, ["Fewer pets", "Fewer adults", "More children", "More children", "Find 3 beds"])
  press(tab, ["On foot", "3 beds free", "They'll hold 3 beds", "They're on their way"])
  skip(tab, 45)
  turn_away(tab, "No beds after all")
  tab.click("Help them now")
  tab
}

test "a family that can reach nowhere is sent the outreach van" {
  tab = family_calling()
  expect tab.is_checked(slow_walk)
  tab.click("On foot")
  expect trips(tab).is_empty() and tab.count(css(".paper")) == 0
  expect tab.has_text(
    css(".alert"),
    "Send the night outreach van, 555-0199, to Garnet St & 2nd Ave.",
  )
  expect tab.texts(css(".tries span")) == ["A taxi would reach 4 more places."]
  tab.click("They're waiting for the van")
  expect rows(tab).is_empty() and figures(tab) == ["1 Arrivals", "3 Left without a bed"]
}

test "the hint about a taxi offers to pay for it, since there are no vouchers" {
  tab = family_calling()
  tab.click("On foot")
  expect tab.texts(css(".tries li")) == ["A taxi would reach 4 more places. Pay for a taxi"]
  tab.click("Pay for a taxi")
  expect tab.count(css(".in-play li")) == 4
}

test "a recount asks who's on the phone, and at our own door who's at the door" {
  tab = couple_calling()
  tab.click("Change: 2 adults and 1 pet")
  expect heading(tab) == "Who's on the phone?"
  press(tab, ["Leave it as it was", "They've left"])
  expect heading(tab) == "Who's at the door?"
  press(tab, ["Find 1 bed", "Change: 1 adult"])
  expect heading(tab) == "Who's at the door?"
}

test "a party that hasn't set out in time is still there, and one at our door is still here" {
  tab = couple_calling()
  press(tab, ["On foot", "They'd rather not say", "4 beds free", "They'll hold 2 beds"])
  skip(tab, 90)
  expect tab.has_text(css(".alert"), "If they're still there, don't send them.")
  press(tab, ["They're still there. Release the beds", "They've left"])
  expect figures(tab) == ["1 Arrivals", "2 Left without a bed"]

  press(tab, ["Find 1 bed", "On foot", "Call: Open Door Annex", "1 bed free", "They'll hold 1 bed"])
  skip(tab, 345)
  expect tab.has_text(css(".alert"), "If they're still here, don't send them.")
  expect tab.is_visible("They're still here. Release the beds")
}
