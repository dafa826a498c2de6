import test_tabs { css, open_tab, wait }
import ./helpers {
  calling_brendan, couple_holding, couple_on_foot, heading, older_night, press, turn_away,
}

with test_tabs

test "the example in the README gives the slip that it shows" {
  tab = open_tab("/")
  wait(1m * each(0..=15))
  press(tab, ["Find 2 beds", "On foot", "Yes, stairs are fine", "5 beds free"])
  press(tab, ["They'll hold 2 beds", "Copy as a message"])
  expect (tab.copied() else "").lines() == [
    "St. Brendan's Hall, Birch St & 3rd Ave · 555-0114",
    "2 beds held for 2 adults and 1 pet.",
    "Leave by 9:20 pm. Intake closes at 9:45 pm.",
    "1. Go 2 blocks west on Elm St to 3rd Ave.",
    "2. Go 3 blocks north on 3rd Ave to Birch St.",
    "3. Use the red door beside the church, and go up one flight.",
    "If you're turned away, call Lantern House on 555-0104.",
    "",
    "If that falls through: Second Wind, Alder St & 4th Ave · 555-0108",
    "No bed is held, so call first. It's 8 min on foot from the first door. Set out by 10:47 pm, as it closes at 11:00 pm.",
    "1. Go 1 block east on Birch St to 4th Ave.",
    "2. Go 1 block north on 4th Ave to Alder St.",
    "3. Go in through the old bakery's front door.",
    "Needs a check: Sober house.",
    "",
    "If you're stuck, call the night outreach van on 555-0199.",
  ]
}

test "the couple are asked one personal question before the first call" {
  tab = couple_on_foot()
  expect heading(tab) == "Can everyone manage a flight of stairs?"
  tab.click("Yes, stairs are fine")
  expect heading(tab) == "St. Brendan's Hall"
  expect tab.texts(css(".phone")) == ["555-0114"]
  expect tab.texts(css(".why")) == ["Odds of a bed: likely. They have only 20 min to set out."]
  expect tab.texts(css(".facts dd")) == ["20 min on foot", "9:20 pm", "9:45 pm"]
  expect tab.has_text(css("blockquote"), "I have 2 adults and 1 pet here")
  expect tab.count(css(".needs-check")) == 0
}

test "a declined question keeps the place, and marks it as needing a check" {
  tab = couple_on_foot()
  tab.click("They'd rather not say")
  expect heading(tab) == "St. Brendan's Hall"
  expect tab.texts(css(".needs-check strong")) == ["Needs a check: Up a flight of stairs."]
}

test "an address that the page doesn't have leads back to the door" {
  tab = open_tab("/nowhere")
  tab.click("Go back to the door")
  expect heading(tab) == "Who's at the door?"
}

test "the page survives random use" {
  set_time_limit(5m)
  simulate(only: [], () => calling_brendan().run_random_steps(40))
}

test "so it does with one party on its way and another being helped by phone" {
  set_time_limit(5m)
  tab = older_night()
  turn_away(tab, "Not this party")
  press(tab, ["They're on their way", "Help them now"])
  tab.run_random_steps(60)
}

test "so it does from the form that changes a hold" {
  set_time_limit(5m)
  tab = couple_holding()
  tab.click("Change: 2 adults and 1 pet")
  tab.run_random_steps(40)
}

test "every screen fits a phone" {
  tab = calling_brendan()
  tab.resize(360, 740)
  for label in ["1 bed free", "2 beds free", "They'll hold 2 beds", "Tonight", "Directory"] {
    tab.click(label)
    expect not tab.overflows_horizontally(css("html"))
  }
}
