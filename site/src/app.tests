import test_tabs { css, open_tab, wait }
import ./helpers {
  calling_brendan, clock, couple_holding, couple_on_foot, heading, older_night, press, skip,
  turn_away,
}

with test_tabs

test "the couple are asked one personal question before the first call" {
  tab = couple_on_foot()
  expect heading(tab) == "Can everyone manage a flight of stairs?"
  tab.click("Yes, stairs are fine")
  expect heading(tab) == "St. Brendan's Hall"
  expect tab.texts(css(".phone")) == ["555-0114"]
  expect tab.texts(css(".why")) == ["Odds of a bed: likely. They have only 20 min to set out."]
  expect tab.texts(css(".facts dd")) == ["20 min on foot", "9:20 pm", "9:45 pm"]
  expect tab.has_text(css("blockquote"), "I have 2 adults and 1 pet here")
  expect tab.count(css(".needs-check")) == 0
}

test "a declined question keeps the place, and marks it as needing a check" {
  tab = couple_on_foot()
  tab.click("They'd rather not say")
  expect heading(tab) == "St. Brendan's Hall"
  expect tab.texts(css(".needs-check strong")) == ["Needs a check: Up a flight of stairs."]
}

test "a family is asked nothing personal, and is timed at a slow walk" {
  tab = open_tab("/")
  tab.click("Fewer pets")
  tab.click("Fewer adults")
  expect tab.is_disabled("Fewer adults")
  tab.click("More children")
  tab.click("More children")
  tab.click("Find 3 beds")
  tab.click("On foot")
  expect heading(tab) == "Juniper Family Rooms"
  expect tab.texts(css(".facts dd")) == ["30 min on foot", "9:55 pm", "10:30 pm"]
}

test "the clock runs from nine, and a reload loses nothing" {
  tab = calling_brendan()
  expect clock(tab) == "9:00 pm"
  wait(7m + 5s)
  tab.reload()
  expect clock(tab) == "9:07 pm" and heading(tab) == "St. Brendan's Hall"
}

test "skipping ahead closes doors, and can be undone" {
  tab = calling_brendan()
  tab.click("Skip ahead 15 minutes")
  tab.click("Skip ahead 15 minutes")
  expect clock(tab) == "9:30 pm" and tab.is_visible("Too late")
  tab.click("Undo")
  expect clock(tab) == "9:15 pm" and tab.is_visible("Call now")
}

test "just before morning, a party that can reach nowhere isn't sent anywhere" {
  tab = open_tab("/")
  skip(tab, 525)
  expect clock(tab) == "5:45 am" and tab.is_disabled("Skip ahead 15 minutes")
  tab.click("Find 2 beds")
  tab.click("On foot")
  expect tab.count(css(".paper")) == 0 and tab.is_visible("They're waiting inside")
}

test "last night's answers are gone when the page is opened the next day" {
  couple_holding().close()
  wait(22h)
  tab = open_tab("/tonight")
  expect clock(tab) == "9:00 pm"
  expect tab.texts(css(".stats dd")) == ["0", "0", "0", "0", "0"]
}

test "starting a new night asks first" {
  tab = couple_holding()
  press(tab, ["Skip ahead 15 minutes", "Tonight", "Start a new night"])
  tab.press("escape")
  expect tab.texts(css(".stats dd")) == ["1", "2", "0", "0", "0"]
  tab.click("Start a new night")
  tab.click("Forget tonight")
  expect heading(tab) == "Who's at the door?" and clock(tab) == "9:00 pm"
  expect tab.count(css(".in-play li")) == 13 and tab.is_visible("Closes in 45 min")
}

test "a damaged save gives a fresh night" {
  tab = couple_holding()
  tab.store(:local, "tonight", "not a desk")
  tab.reload()
  expect heading(tab) == "Who's at the door?"
}

test "the page survives random use" {
  set_time_limit(5m)
  simulate(only: [], () => calling_brendan().run_random_steps(40))
}

test "so it does with one party on its way and another being helped by phone" {
  set_time_limit(5m)
  tab = older_night()
  turn_away(tab, "Not this party")
  press(tab, ["They're on their way", "Help them now"])
  tab.run_random_steps(60)
}

test "so it does from the form that changes a hold" {
  set_time_limit(5m)
  tab = couple_holding()
  tab.click("Change: 2 adults and 1 pet")
  tab.run_random_steps(40)
}

test "every screen fits a phone" {
  tab = calling_brendan()
  tab.resize(360, 740)
  for label in ["1 bed free", "2 beds free", "They'll hold 2 beds", "Tonight", "Directory"] {
    tab.click(label)
    expect not tab.overflows_horizontally(css("html"))
  }
}

test "a printout has the slip and nothing else" {
  tab = couple_holding()
  expect tab.is_visible("Order of calls") and tab.is_visible("Print")
  tab.set_printing(true)
  expect tab.is_visible("2 beds held for 2 adults and 1 pet")
  expect not tab.is_visible("Order of calls") and not tab.is_visible("Print")
}

test "a night that can't be read isn't dropped without a word" {
  tab = couple_holding()
  tab.store(:local, "tonight", (tab.stored(:local, "tonight") else "").replace("brendan", "gone"))
  tab.reload()
  expect tab.texts(css(".alert")).any(text => text.contains("couldn't be read"))
  tab.click("Find 2 beds")
  expect tab.count(css(".alert")) == 0
}

test "the personal answers in a night that can't be read go when the next night begins" {
  tab = calling_brendan()
  tab.store(:local, "tonight", (tab.stored(:local, "tonight") else "").replace("brendan", "gone"))
  tab.reload()
  if each(false, true) { tab.click("Find 2 beds") }
  press(tab, ["Tonight", "Start a new night", "Forget tonight"])
  expect not (tab.stored(:local, "tonight.unread") else "").contains("can_climb")
}

test "so do those in a night that another version of the page wrote, and this one saved over" {
  tab = calling_brendan()
  saved = tab.stored(:local, "tonight") else ""
  tab.store(:local, "tonight", saved.replace(`"guests":`, `"from_a_later_page":1,"guests":`))
  tab.reload()
  if each(false, true) {
    tab.click("They've left")
    expect (tab.stored(:local, "tonight.replaced") else "").contains("can_climb")
  }

  if each(false, true) {
    press(tab, ["Tonight", "Start a new night", "Forget tonight"])
  } else {
    tab.close()
    wait(22h)
  }

  expect open_tab("/").stored(:local, "tonight.replaced") is none
}
