import test_tabs { css }
import ../helpers {
  calling_brendan, chips, couple_holding, couple_on_foot, heading, press, slow_walk,
}

with test_tabs

test "taking back an answer brings back the place that it ruled out" {
  tab = couple_on_foot()
  tab.click("No, it has to be step-free")
  expect chips(tab) == ["2 adults and 1 pet", "On foot, slow walk", "Step-free"]
  expect not tab.texts(css(".in-play strong")).has("St. Brendan's Hall")
  tab.click("Change: Step-free")
  tab.click("They'd rather not say")
  expect heading(tab) == "St. Brendan's Hall" and tab.is_visible("Change: Stairs: not said")
  expect tab.is_visible("Change: On foot, slow walk")
}

test "any answer can be taken back, which leaves every place in play" {
  (place, answer, chip, topic) = each(
    ("Marigold House", "A place for men", "Men", "Gender"),
    ("Hawthorn Court", "In between, or a mix", "Other ages", "Age"),
    ("Second Wind", "No, not tonight", "No sober house", "Sobriety"),
    ("Tannery Row Cabins", "No, someone doesn't", "No ID", "Photo ID"),
  )

  tab = calling_brendan()
  press(tab, ["Call: {place}", answer])
  expect not tab.texts(css(".in-play strong")).has(place)
  press(tab, ["Change: {chip}", "They'd rather not say"])
  expect tab.count(css(".in-play li")) == 8 and tab.is_visible("Change: {topic}: not said")
}

test "changing how they travel times the trip again" {
  tab = calling_brendan()
  tab.click("Change: On foot")
  tab.click("Taxi voucher")
  expect tab.texts(css(".facts dd")) == ["17 min by taxi", "9:23 pm", "9:45 pm"]
  tab.click("Change: Taxi voucher")
  tab.click(slow_walk)
  tab.click("On foot")
  expect tab.texts(css(".facts dd")) == ["30 min on foot", "9:10 pm", "9:45 pm"]
}

test "a recount changes the calls, and one that's abandoned doesn't" {
  tab = calling_brendan()
  tab.click("Change: 2 adults and 1 pet")
  tab.click("More children")
  tab.click("Leave it as it was")
  expect heading(tab) == "St. Brendan's Hall"
  tab.click("Change: 2 adults and 1 pet")
  tab.click("More children")
  tab.click("Find 3 beds")
  expect chips(tab) == ["2 adults, 1 child and 1 pet", "On foot, slow walk"]
  expect not tab.texts(css(".in-play strong")).has("St. Brendan's Hall")
}

test "a place that said no comes back after a recount only if the party has changed" {
  tab = calling_brendan()
  press(tab, ["Not this party", "Change: 2 adults and 1 pet", "Find 2 beds"])
  expect heading(tab) == "The Boathouse" and tab.is_visible("Try again: St. Brendan's Hall")
  press(tab, ["Change: 2 adults and 1 pet", "Fewer pets", "Find 2 beds"])
  expect tab.texts(css(".in-play strong")).has("St. Brendan's Hall")
}

test "only the numbers can be changed under beds that are held" {
  tab = couple_holding()
  expect tab.is_enabled("Change: 2 adults and 1 pet") and tab.is_disabled("Change: On foot")
  expect tab.is_disabled("Change: Stairs are fine")
}

test "choosing a place in the middle of a correction goes to that call" {
  tab = calling_brendan()
  tab.click("Change: On foot")
  tab.click("Call: The Boathouse")
  expect heading(tab) == "The Boathouse"
}

test "settling a check in the middle of a call stays with the place that's on the phone" {
  tab = calling_brendan()
  press(tab, ["Call: Second Wind", "They'd rather not say", "Change: Sobriety: not said"])
  tab.click("Yes, that's fine")
  expect heading(tab) == "Second Wind" and tab.count(css(".needs-check")) == 0
}

test "a change of travel, a recount or a split stays with the place that's on the phone" {
  (opening, ending) = each(
    ("Change: On foot", "Taxi voucher"),
    ("Change: 2 adults and 1 pet", "Find 2 beds"),
    ("Split up…", "They choose to split"),
  )

  tab = calling_brendan()
  press(tab, ["Call: The Boathouse", opening, ending])
  expect heading(tab) == "The Boathouse"
}
