// Helping a party by phone, from the door that turned it away.
import test_tabs { BrowserTab, css, open_tab }
import ../helpers {
  couple_on_their_way, figures, heading, older_night, press, rows, skip, turn_away,
}

with test_tabs

// St. Brendan's has turned the couple away at 9:30, and they're being asked how they can travel.
fn couple_calling() -> BrowserTab {
  tab = couple_on_their_way()
  skip(tab, 30)
  turn_away(tab, "Not this party")
  tab.click("Help them now")
  tab
}

fn set_aside_as(tab: BrowserTab, reason: Str) -> List<Text> {
  tab.texts(css(".set-aside .about")).filter_map(line => line.strip_suffix(" {reason}"))
}

// Each place that's worth a call, with the trip there.
fn trips(tab: BrowserTab) -> List<Text> {
  notes = tab.texts(css(".in-play strong + small"))
  var lines = List<Text>()
  for i, name in tab.texts(css(".in-play strong")) {
    lines.push("{name}: {notes[i].cut_text(" · ").1 else ""}")
  }

  lines
}

fn starts_slow(tab: BrowserTab) -> Bool { tab.is_checked(css("input[type=checkbox]")) }
fn toggle_slow_walk(tab: BrowserTab) { tab.click(css("input[type=checkbox]")) }

test "the couple are timed from the door that turned them away, and keep their number" {
  tab = couple_calling()
  expect rows(tab).is_empty() and not starts_slow(tab)
  tab.click("On foot")
  tab.reload()
  expect tab.texts(css(".chip")) == ["2 adults and 1 pet", "On foot"]
  expect set_aside_as(tab, "Turned them away") == ["St. Brendan's Hall"]
  expect set_aside_as(tab, "Too far to walk").has("The Boathouse")
  expect trips(tab) == [
    "Second Wind: 8 min on foot", "Hawthorn Court: 16 min on foot",
    "Northgate Motel Rooms: 44 min on foot", "Marigold House: 24 min on foot",
    "The Loft: 24 min on foot",
  ]

  press(tab, ["They'd rather not say", "2 beds free", "They'll hold 2 beds"])
  expect tab.texts(css(".paper li"))[0] == "Go 1 block east on Birch St to 4th Ave."
  expect tab.texts(css(".times dd")) == ["10:47 pm", "9:38 pm", "11:00 pm"]
  expect tab.texts(css(".paper > .check")) == ["Needs a check: Sober house."]
  expect tab.texts(css(".fallback h3")) == ["If that falls through: Northgate Motel Rooms"]
  tab.click("They're on their way")
  expect rows(tab) == ["Arrival 1 · 2 adults and 1 pet Second Wind · 555-0108 | Due at 9:38 pm"]
  expect figures(tab) == ["1 Arrivals", "2 Beds held"]
}

test "they keep their number in the log too, after others have come" {
  tab = older_night()
  turn_away(tab, "No beds after all")
  press(tab, ["They're on their way", "Help them now", "Their own car", "No answer"])
  press(tab, ["They've left", "Tonight"])
  expect tab.texts(css(".log small"))[..2] == List.filled(2, "9:15 pm · Arrival 1")
  expect figures(tab) == ["2 Arrivals", "1 Beds held", "2 Left without a bed"]
}

test "a place that turned them away stays set aside if they split, rejoin or are recounted" {
  presses: List<Text> = each(
    ["Split up…", "They choose to split"],
    ["Split up…", "They choose to split", "They've left"],
    ["Split up…", "They choose to split", "They've left", "Their own car"],
    ["Split up…", "They choose to split", "Bring them back together"],
    ["Split up…", "They choose to split", "Bring them back together", "Their own car"],
    ["Change: On foot", "Their own car", "Change: 2 adults and 1 pet", "Fewer pets", "Find 2 beds"],
  )

  tab = couple_calling()
  press(tab, ["On foot", "They'd rather not say"] + presses)
  expect set_aside_as(tab, "Turned them away") == ["St. Brendan's Hall"]
  expect not tab.is_visible("Try again: St. Brendan's Hall")
}

test "each group of a split is followed by itself, and may be turned away again" {
  tab = couple_calling()
  press(tab, ["On foot", "They'd rather not say", "Split up…", "They choose to split"])
  press(tab, ["2 beds free", "They'll hold 1 bed", "They're on their way. Help the others"])
  tab.click("On foot")
  expect trips(tab)[0] == "Second Wind: 8 min on foot"
  press(tab, ["1 bed free", "They'll hold 1 bed", "They're on their way"])
  first = "Arrival 1 · 1 adult Second Wind · 555-0108 | Due at 9:38 pm"
  expect rows(tab)
    == [first, "Arrival 1 · 1 adult and 1 pet Second Wind · 555-0108 | Due at 9:38 pm"]

  skip(tab, 15)
  turn_away(tab, "Not this party")
  press(tab, ["Help them now", "On foot"])
  expect set_aside_as(tab, "Turned them away") == ["St. Brendan's Hall", "Second Wind"]
  expect trips(tab).has("The Loft: 16 min on foot")
  expect rows(tab) == [first] and figures(tab) == ["1 Arrivals", "1 Beds held"]
}

test "the slow walk and the places that said no are kept, but no personal answer" {
  tab = open_tab("/")
  tab.click("Find 2 beds")
  toggle_slow_walk(tab)
  press(tab, ["On foot", "Yes, stairs are fine"])
  press(tab, ["Not this party", "Call: Marigold House", "A place for women", "2 beds free"])
  expect (tab.stored(:local, "tonight") else "").contains("women")
  press(tab, ["They'll hold 2 beds", "They're on their way"])
  expect rows(tab) == ["Arrival 1 · 2 adults and 1 pet Marigold House · 555-0170 | Due at 9:18 pm"]
  expect tab.stored(:local, "tonight") is some(saved)
    and ["replies", "women", "can_climb"].all(word => not saved.contains(word))

  skip(tab, 15)
  turn_away(tab, "Not this party")
  tab.click("Help them now")
  expect starts_slow(tab)
  tab.click("Their own car")
  expect set_aside_as(tab, "Not for this party") == ["St. Brendan's Hall"]
  expect set_aside_as(tab, "Turned them away") == ["Marigold House"]
  expect tab.is_visible("Try again: St. Brendan's Hall")
  expect not tab.is_visible("Try again: Marigold House")
}

test "a family that left without the slow walk starts without it" {
  tab = open_tab("/")
  press(tab, ["Fewer pets", "More children", "Find 3 beds"])
  toggle_slow_walk(tab)
  press(tab, ["On foot", "3 beds free", "They'll hold 3 beds", "They're on their way"])
  turn_away(tab, "No beds after all")
  tab.click("Help them now")
  expect not starts_slow(tab)
  press(tab, ["Change: 2 adults and 1 child", "More children", "Find 4 beds"])
  expect starts_slow(tab)
}

test "a place that said no to a party in an older save is still marked, and isn't its fallback" {
  // Second Wind has five beds, so it would be the likeliest. Tannery is next, at 30%.
  tab = older_night()
  turn_away(tab, "Not this party")
  press(tab, ["They're on their way", "Help them now", "Their own car"])
  expect set_aside_as(tab, "Not for this party") == ["Second Wind"]
  press(tab, ["Try again: Second Wind", "They'd rather not say", "Call: Hawthorn Court"])
  press(tab, ["All 55 or over", "2 beds free", "They'll hold 2 beds"])
  expect tab.texts(css(".fallback h3")) == ["If that falls through: Tannery Row Cabins"]
}

test "Undo puts them back on the list, and another tab can't help them a second time" {
  tab = couple_calling()
  other = open_tab("/")
  expect heading(other) == "How can you get there?" and not other.is_visible("Help them now")
  tab.click("Undo")
  expect rows(other)[0].ends_with("Waiting at St. Brendan's Hall")
  expect other.is_enabled("Help them now")
}
