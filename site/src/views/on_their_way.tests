import test_tabs { css, in_row, open_tab, wait }
import ../helpers {
  calling_brendan, clock, couple_at_brendan, couple_holding, couple_on_foot, couple_on_their_way,
  figures, heading, hear_all_full, older_night, press, rows, skip, turn_away,
}

with test_tabs

test "a party is listed once it leaves, and is late 15 minutes after it's due" {
  tab = couple_holding(free: 3)
  expect not tab.is_visible("On their way")
  tab.click("They're on their way")
  expect tab.is_visible("On their way") and rows(tab) == ["{couple_at_brendan} | Due at 9:20 pm"]
  wait(34m + 5s)
  expect rows(tab) == ["{couple_at_brendan} | Due at 9:20 pm"]
  wait(1m)
  expect rows(tab) == ["{couple_at_brendan} | Due at 9:20 pm Late: call to check"]
}

test "the clock never takes a party off the list, or frees its beds" {
  tab = couple_on_their_way(free: 3)
  skip(tab, 120)
  tab.reload()
  expect clock(tab) == "11:00 pm"
  expect rows(tab) == ["{couple_at_brendan} | Due at 9:20 pm Late: call to check"]
  tab.click("Tonight")
  expect tab.texts(css(".holds strong")) == ["2 beds at St. Brendan's Hall"]
}

test "a party that leaves later is due later, and is late once intake closes" {
  tab = couple_holding(free: 3)
  skip(tab, 15)
  tab.click("They're on their way")
  wait(29m + 5s)
  expect rows(tab) == ["{couple_at_brendan} | Due at 9:35 pm"]
  wait(1m)
  expect rows(tab) == ["{couple_at_brendan} | Due at 9:35 pm Late: call to check"]
}

test "a party that left in time is due five minutes before intake closes" {
  tab = couple_holding(free: 3)
  skip(tab, 30)
  tab.click("They left in time")
  expect rows(tab) == ["{couple_at_brendan} | Due at 9:40 pm"]
}

test "a party that's sent to the warming room isn't listed" {
  tab = couple_on_foot()
  hear_all_full(tab)
  tab.click("They're on their way")
  expect rows(tab).is_empty()
}

test "the earliest due is first, and then the first to leave" {
  tab = couple_on_their_way(free: 3)
  for place in ["The Boathouse", "Friends Meeting House", "Open Door Annex"] {
    press(tab, ["Find 1 bed", "On foot", "Call: {place}", "1 bed free", "They'll hold 1 bed"])
    tab.click("They're on their way")
  }

  expect rows(tab) == [
    "Arrival 4 · 1 adult Open Door Annex · 555-0177 | Due at 9:16 pm",
    "{couple_at_brendan} | Due at 9:20 pm",
    "Arrival 3 · 1 adult Friends Meeting House · 555-0127 | Due at 9:20 pm",
    "Arrival 2 · 1 adult The Boathouse · 555-0163 | Due at 9:32 pm",
  ]
}

test "another tab sees the row, and Undo brings the party back to the door" {
  tab = couple_on_their_way(free: 3)
  other = open_tab("/")
  expect rows(other) == ["{couple_at_brendan} | Due at 9:20 pm"]
  tab.click("Undo")
  expect rows(other).is_empty() and other.is_visible("They're on their way")
}

test "an older save lists those who had left, due at the time that Tonight shows" {
  tab = older_night()
  expect rows(tab) == ["{couple_at_brendan} | Due at 9:20 pm"]
  expect tab.texts(css(".paper h2")) == ["The Boathouse"]
  tab.click("Tonight")
  expect tab.texts(css(".holds small"))[1] == "Arrival 1 · 2 adults and 1 pet · due from 9:20 pm"
}

test "beds that a party got in to are checked in, and no longer held for us" {
  tab = couple_on_their_way(free: 3)
  tab.click("They got in")
  expect rows(tab).is_empty() and tab.is_visible("1 bed left as of 9:00 pm")
  expect figures(tab) == ["1 Arrivals", "2 Checked in"]
  tab.click("Tonight")
  expect tab.is_visible("No beds are held just now.")
  expect tab.texts(css(".log li"))[0]
    == "2 adults and 1 pet got in at St. Brendan's Hall. 9:00 pm · Arrival 1"
  press(tab, ["The door", "Find 1 bed", "On foot", "Yes, stairs are fine"])
  expect heading(tab) == "St. Brendan's Hall"
  expect tab.has_text(css("blockquote"), "How many beds do you have free?")
}

test "a party that never came gives its beds back, and so does a release, until it's undone" {
  tab = couple_on_their_way(free: 3)
  if each(true, false) {
    press(tab, ["They never came", "Tonight"])
  } else {
    press(tab, ["Tonight", "Release 2 beds at St. Brendan's Hall"])
    expect tab.has_text(css("dialog"), "The party will count as never arrived.")
    tab.click(css("dialog button", text: "Release"))
  }

  expect tab.texts(css(".log li"))[0]
    == "2 adults and 1 pet never came to St. Brendan's Hall. We gave 2 beds back. 9:00 pm · Arrival 1"
  expect figures(tab) == ["1 Arrivals", "2 Never arrived"]
  expect rows(tab).is_empty() and tab.is_visible("3 beds left as of 9:00 pm")
  tab.click("Undo")
  expect rows(tab) == ["{couple_at_brendan} | Due at 9:20 pm"]
  expect figures(tab) == ["1 Arrivals", "2 Beds held"]
    and tab.is_visible("1 bed left as of 9:00 pm")
}

test "each row answers for its own party, and a double click for one only" {
  tab = older_night()
  tab.click("They're on their way")
  tab.double_click(in_row("Arrival 1 · 2 adults and 1 pet", "They got in"))
  expect rows(tab) == ["Arrival 2 · 1 adult The Boathouse · 555-0163 | Due at 9:47 pm"]
  expect figures(tab) == ["2 Arrivals", "1 Beds held", "2 Checked in"]
}

test "a release that's confirmed after another tab has checked them in gives nothing back" {
  desk = couple_on_their_way(free: 3)
  office = open_tab("/tonight")
  office.click("Release 2 beds at St. Brendan's Hall")
  desk.click("They got in")
  office.click(css("dialog button", text: "Release"))
  expect figures(office) == ["1 Arrivals", "2 Checked in"]
  expect desk.is_visible("1 bed left as of 9:00 pm")
}

test "a party that the place wouldn't take gives its beds back, and waits there" {
  tab = couple_on_their_way(free: 3)
  skip(tab, 30)
  turn_away(tab, "Not this party")
  tab.reload()
  expect rows(tab) == ["{couple_at_brendan} | Waiting at St. Brendan's Hall"]
  expect tab.is_visible("3 beds left as of 9:00 pm") and figures(tab) == ["1 Arrivals"]
  expect not tab.is_visible("They got in")
  tab.click("Tonight")
  expect tab.texts(css(".log li"))[0]
    == "St. Brendan's Hall turned away 2 adults and 1 pet, and wouldn't take this party. "
      + "We gave 2 beds back. 9:30 pm · Arrival 1"
}

test "no beds after all makes the place full, but leaves another party's hold and slip" {
  tab = calling_brendan()
  press(tab, ["4 beds free", "They'll hold 2 beds", "They're on their way"])
  skip(tab, 15)
  press(tab, ["Find 1 bed", "On foot", "Yes, stairs are fine", "2 beds free", "They'll hold 1 bed"])
  turn_away(tab, "No beds after all")
  expect tab.texts(css(".current small"))[0].starts_with("Full as of 9:15 pm")
  expect tab.texts(css(".times dd"))[0] == "9:20 pm"
  expect figures(tab) == ["2 Arrivals", "1 Beds held"]
  expect tab.is_disabled("Help them now")
  tab.click("They're on their way")
  expect tab.is_enabled("Help them now")
  tab.click("They never came")
  expect tab.is_visible("1 bed left as of 9:15 pm")
  tab.click("Tonight")
  expect tab.texts(css(".log li"))[1]
    == "St. Brendan's Hall turned away 2 adults and 1 pet, and had no beds after all. "
      + "9:15 pm · Arrival 1"
}

test "each party that's turned away moves to the top" {
  tab = older_night()
  tab.click("They're on their way")
  waiting = "Arrival 2 · 1 adult The Boathouse · 555-0163 | Waiting at The Boathouse"
  turn_away(tab, "No beds after all")
  expect rows(tab) == [waiting, "{couple_at_brendan} | Due at 9:20 pm"]
  turn_away(tab, "No beds after all")
  expect rows(tab) == ["{couple_at_brendan} | Waiting at St. Brendan's Hall", waiting]
  tab.click("Undo")
  expect rows(tab) == [waiting, "{couple_at_brendan} | Due at 9:20 pm"]
}

test "nothing is recorded until there's a reason, or if another tab has answered first" {
  tab = couple_on_their_way(free: 3)
  press(tab, ["They were turned away", "Cancel"])
  expect rows(tab) == ["{couple_at_brendan} | Due at 9:20 pm"]
  tab.click("They were turned away")
  expect tab.is_visible("No beds after all")
  open_tab("/").click("They got in")
  expect not tab.is_visible("No beds after all") and figures(tab) == ["1 Arrivals", "2 Checked in"]
}

test "the list and its dialog fit a phone, and aren't printed with a slip" {
  tab = older_night()
  tab.resize(360, 740)
  for label in ["They were turned away", "No beds after all"] {
    expect not tab.overflows_horizontally(css("html"))
    tab.click(label)
  }

  expect not tab.overflows_horizontally(css("html")) and tab.is_visible("On their way")
  tab.set_printing(true)
  expect not tab.is_visible("On their way")
}
