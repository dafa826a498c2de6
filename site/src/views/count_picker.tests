// The count on the call's card, as beds come back to that place.
import test_tabs { BrowserTab, open_tab }
import ../helpers {
  beds_left, couple_on_their_way, couple_placed, heading, log, press, record, rows,
}

with test_tabs

fn count(tab: BrowserTab) -> Text { tab.value("Another number") }

// The couple are on their way to St. Brendan's, which has just told us of 3 beds for a lone adult.
fn three_entered() -> BrowserTab {
  tab = couple_placed()
  press(tab, [
    "They're on their way",
    "Find 1 bed",
    "On foot",
    "Yes, stairs are fine",
    "3 beds free",
  ])
  tab
}

test "beds that come back make up a count that was short, until that's undone" {
  tab = couple_on_their_way()
  press(tab, ["More adults", "Find 2 beds", "On foot", "Try again: St. Brendan's Hall"])
  press(tab, ["Yes, stairs are fine", "1 bed free", "They never came"])
  expect count(tab) == "3"
  if each(true, false) {
    tab.click("They'll hold 2 beds")
    expect beds_left(tab) == "1 bed left as of 9:00 pm"
    expect log(tab).count(line => line.contains("had 1 bed free")) == 1
  } else {
    tab.click("Undo")
    expect rows(tab).size == 1 and count(tab) == "1" and tab.is_visible("That's 1 bed short.")
  }
}

test "a hold keeps the beds that came back, by any outcome and from any tab" {
  (outcome, left) =
    each(("They never came", 4), ("Release", 4), ("Not this party", 4), ("They got in", 2))
  tab = three_entered()
  record(if each(false, true) { open_tab("/") } else { tab }, outcome)
  tab.click("They'll hold 1 bed")
  expect beds_left(tab) == "{left} beds left as of 9:00 pm"
}

test "no beds after all clears the count, but not the call, and Undo puts it back" {
  tab = three_entered()
  recorder = if each(false, true) { open_tab("/") } else { tab }
  record(recorder, "No beds after all")
  expect heading(tab) == "St. Brendan's Hall" and count(tab) == ""
  expect not tab.is_visible("They'll hold 1 bed")
  recorder.click("Undo")
  expect count(tab) == "3" and tab.is_visible("They'll hold 1 bed")
}

test "the largest count that can be entered goes up too" {
  tab = three_entered()
  tab.type("Another number", "999")
  tab.click("They never came")
  expect count(tab) == "1001"
  tab.click("They'll hold 1 bed")
  tab.reload()
  expect beds_left(tab) == "1000 beds left as of 9:00 pm"
}
