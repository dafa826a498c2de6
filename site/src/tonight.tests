// The saved night: how it ends, what happens if it can't be read, Undo and other tabs.
import test_tabs { css, open_tab, wait }
import ./helpers {
  after_a_lost_night, calling_brendan, clock, couple_holding, couple_on_their_way,
  has_lost_night_warning, heading, press, promise, rows, skip,
}

with test_tabs

test "last night's answers are gone when the page is opened the next day" {
  couple_holding().close()
  wait(22h)
  tab = open_tab("/tonight")
  expect clock(tab) == "9:00 pm"
  expect tab.texts(css(".stats dd")) == ["0", "0", "0", "0", "0"]
}

test "a page that stays open until six begins a new night, and says so" {
  tab = couple_on_their_way()
  skip(tab, 525)
  wait(14m + 55s)
  expect clock(tab) == "5:59 am" and rows(tab).size == 1
  wait(8s)
  expect tab.is_visible("That night is over, so a new one has begun at nine.")
  expect clock(tab) == "9:00 pm" and rows(tab).is_empty()
  tab.click("Tonight")
  expect tab.texts(css(".stats dd")) == ["0", "0", "0", "0", "0"]
}

test "starting a new night asks first" {
  tab = couple_holding()
  press(tab, ["Skip ahead 15 minutes", "Tonight", "Start a new night"])
  tab.press("escape")
  expect tab.texts(css(".stats dd")) == ["1", "2", "0", "0", "0"]
  tab.click("Start a new night")
  tab.click("Forget tonight")
  expect heading(tab) == "Who's at the door?" and clock(tab) == "9:00 pm"
  expect tab.count(css(".in-play li")) == 13 and tab.is_visible("Closes in 45 min")
}

test "a damaged save gives a fresh night" {
  tab = couple_holding()
  tab.store(:local, "tonight", "not a desk")
  tab.reload()
  expect heading(tab) == "Who's at the door?"
}

test "a night that can't be read isn't dropped without a word" {
  tab = couple_holding()
  tab.store(:local, "tonight", (tab.stored(:local, "tonight") else "").replace("brendan", "gone"))
  tab.reload()
  expect has_lost_night_warning(tab)
  tab.click("Find 2 beds")
  expect tab.count(css(".alert")) == 0
}

test "a night that can't be read keeps its warning and isn't saved over, while the clock runs" {
  tab = after_a_lost_night()
  expect clock(tab) == "9:00 pm" and has_lost_night_warning(tab)
  wait(40m + 5s)
  tab.reload()
  expect clock(tab) == "9:40 pm" and has_lost_night_warning(tab)
  expect tab.stored(:local, "tonight") == "not a desk"
}

test "the personal answers in a night that can't be read go when the next night begins" {
  tab = calling_brendan()
  tab.store(:local, "tonight", (tab.stored(:local, "tonight") else "").replace("brendan", "gone"))
  tab.reload()
  if each(false, true) { tab.click("Find 2 beds") }
  press(tab, ["Tonight", "Start a new night", "Forget tonight"])
  expect not (tab.stored(:local, "tonight.unread") else "").contains("can_climb")
}

test "so do those in a night that another version of the page wrote, and this one saved over" {
  tab = calling_brendan()
  saved = tab.stored(:local, "tonight") else ""
  tab.store(:local, "tonight", saved.replace(`"guests":`, `"from_a_later_page":1,"guests":`))
  tab.reload()
  if each(false, true) {
    tab.click("They've left")
    expect (tab.stored(:local, "tonight.replaced") else "").contains("can_climb")
  }

  if each(false, true) {
    press(tab, ["Tonight", "Start a new night", "Forget tonight"])
  } else {
    tab.close()
    wait(22h)
  }

  expect open_tab("/").stored(:local, "tonight.replaced") is none
}

test "a party that leaves takes its answers with it" {
  tab = calling_brendan()
  expect (tab.stored(:local, "tonight") else "").contains("can_climb")
  tab.click("They've left")
  expect heading(tab) == "Who's at the door?"
  expect not (tab.stored(:local, "tonight") else "can_climb").contains("can_climb")
}

test "undo goes back a step at a time, and takes the count with it" {
  tab = couple_holding()
  tab.click("They're on their way")
  tab.click("Undo")
  expect promise(tab) == "2 beds held for 2 adults and 1 pet"
  tab.click("Undo")
  expect heading(tab) == "St. Brendan's Hall"
  expect tab.texts(css(".current small")) == ["Likely · 20 min on foot"]
}

test "two tabs share one desk, and neither can hold the beds again or undo the other" {
  first = calling_brendan()
  second = open_tab("/")
  first.click("3 beds free")
  second.click("5 beds free")
  second.click("They'll hold 2 beds")
  expect not first.is_visible("They'll hold 2 beds") and first.is_disabled("Undo")
  first.click("They're on their way")
  expect second.is_visible("3 beds left as of 9:00 pm")
}
