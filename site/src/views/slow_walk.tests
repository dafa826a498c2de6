// When the slow walk's box starts ticked.
import test_tabs { css, open_tab }
import ../helpers { calling_brendan, chips, couple_on_foot, heading, press, slow_walk, turn_away }

with test_tabs

test "a family is asked nothing personal, and is timed at a slow walk" {
  tab = open_tab("/")
  tab.click("Fewer pets")
  tab.click("Fewer adults")
  expect tab.is_disabled("Fewer adults")
  tab.click("More children")
  tab.click("More children")
  tab.click("Find 3 beds")
  tab.click("On foot")
  expect heading(tab) == "Juniper Family Rooms"
  expect tab.texts(css(".facts dd")) == ["30 min on foot", "9:55 pm", "10:30 pm"]
}

test "a party that needs a step-free place is still timed at a slow walk after a split" {
  tab = couple_on_foot()
  press(tab, ["No, it has to be step-free", "Split up…", "They choose to split"])
  tab.click(each("Bring them back together", "They've left"))
  tab.click("On foot")
  expect tab.is_visible("Change: On foot, slow walk")
}

test "so is a group that says it needs one before saying how it travels" {
  tab = calling_brendan()
  press(tab, ["Split up…", "They choose to split", "They've left", "Change: Stairs are fine"])
  press(tab, ["No, it has to be step-free", "On foot"])
  expect tab.is_visible("Change: On foot, slow walk")
}

test "a group that says it needs a step-free place is still timed slowly once it rejoins" {
  tab = couple_on_foot()
  press(tab, ["Split up…", "They choose to split", "No, it has to be step-free"])
  press(tab, ["Bring them back together", "On foot"])
  expect chips(tab) == ["2 adults and 1 pet", "On foot, slow walk"]
}

test "undoing back to a need for a step-free place ticks the slow walk again" {
  tab = calling_brendan()
  press(tab, ["Split up…", "They choose to split", "They've left", "Change: Stairs are fine"])
  press(tab, ["No, it has to be step-free", "Change: Step-free", "Yes, stairs are fine", "Undo"])
  tab.click("On foot")
  expect chips(tab) == ["1 adult and 1 pet", "On foot, slow walk", "Step-free"]
}

test "a box that was unticked for the whole party isn't carried over to a part of it" {
  tab = open_tab("/")
  press(tab, ["More children", "Find 3 beds"])
  tab.click(slow_walk)
  expect not tab.is_checked(slow_walk)
  press(tab, ["Split up…", "More children", "They choose to split"])
  expect tab.is_checked(slow_walk)
}

test "a slow walk that's unticked in the form isn't assumed again after a split" {
  tab = open_tab("/")
  press(tab, ["More adults", "Find 3 beds", slow_walk, "On foot", "Change: 3 adults and 1 pet"])
  press(tab, ["Fewer adults", slow_walk, "Find 2 beds", "Split up…", "They choose to split"])
  tab.click("They've left")
  expect heading(tab) == "How can you get there?" and not tab.is_checked(slow_walk)
}

test "a family that left without the slow walk starts without it" {
  tab = open_tab("/")
  press(tab, ["Fewer pets", "More children", "Find 3 beds"])
  tab.click(slow_walk)
  press(tab, ["On foot", "3 beds free", "They'll hold 3 beds", "They're on their way"])
  turn_away(tab, "No beds after all")
  tab.click("Help them now")
  expect not tab.is_checked(slow_walk)
  press(tab, ["Change: 2 adults and 1 child", "More children", "Find 4 beds"])
  expect tab.is_checked(slow_walk)
}

test "a pet who joins that family doesn't tick it, but an adult does" {
  tab = open_tab("/")
  press(tab, ["Fewer pets", "More children", "Find 3 beds", slow_walk, "On foot"])
  expect heading(tab) == "Juniper Family Rooms"
  press(tab, ["3 beds free", "They'll hold 3 beds", "They're on their way"])
  turn_away(tab, "Not this party")
  tab.click("Help them now")
  expect not tab.is_checked(slow_walk)
  press(tab, ["Change: 2 adults and 1 child", "More pets", "Find 3 beds"])
  expect not tab.is_checked(slow_walk)
  press(tab, ["Change: 2 adults, 1 child and 1 pet", "More adults", "Find 4 beds"])
  expect tab.is_checked(slow_walk)
}

test "a slow walk that was given for a child stays when the child is taken off" {
  tab = open_tab("/")
  press(tab, ["Fewer pets", "More children", "Find 3 beds", "On foot"])
  expect heading(tab) == "Juniper Family Rooms"
  press(tab, ["Change: 2 adults and 1 child", "Fewer children"])
  expect tab.is_checked(slow_walk)
  tab.click("Find 2 beds")
  expect chips(tab) == ["2 adults", "On foot, slow walk"]
}
