// The form that changes a party's numbers, and how the party travels afterward.
import test_tabs { BrowserTab, css, open_tab }
import ../helpers {
  arrives, beds_left, chips, couple_chip, couple_holding, fallback, heading, holds, log, press,
  promise, rows, skip, slow_walk,
}
import ../rules/travel { Mode }

with test_tabs

fn picked(tab: BrowserTab) -> List<Text> { tab.texts(css(".modes [aria-pressed=true]")) }
fn leave_by(tab: BrowserTab) -> Text { tab.texts(css(".times dd"))[0] }

fn driving_to_northgate() -> BrowserTab {
  tab = open_tab("/")
  press(tab, ["Find 2 beds", "Their own car", "Call: Northgate Motel Rooms", "4 beds free"])
  tab
}

// The driver goes elsewhere, and the other will walk.
fn lose_the_driver(tab: BrowserTab, button: Str) {
  press(tab, [couple_chip, "Fewer adults"])
  expect picked(tab).is_empty() and tab.is_disabled(button)
  press(tab, ["On foot", button])
}

test "a party whose driver drops out says how it will travel, and one Undo brings back the car" {
  tab = driving_to_northgate()
  tab.click("They'll hold 2 beds")
  lose_the_driver(tab, "Change to 1 bed")
  expect leave_by(tab) == "12:15 am" and arrives(tab) == "9:40 pm"
  expect not tab.has_text(css(".paper"), "Drive") and beds_left(tab) == "3 beds left as of 9:00 pm"
  tab.click("Undo")
  expect chips(tab) == ["2 adults and 1 pet", "Their own car"]
  expect leave_by(tab) == "12:41 am" and tab.has_text(css(".paper"), "Drive")
}

test "so it does during the call, which stays on the card" {
  tab = driving_to_northgate()
  lose_the_driver(tab, "Find 1 bed")
  expect heading(tab) == "Northgate Motel Rooms"
  expect tab.texts(css(".facts dd"))[0] == "40 min on foot"
  tab.click("Undo")
  expect chips(tab) == ["2 adults and 1 pet", "Their own car"]
}

test "someone who joins with a cane can't walk there in time, but a taxi will do" {
  tab = couple_holding()
  skip(tab, 15)
  press(tab, [couple_chip, "More adults", slow_walk])
  expect picked(tab) == ["On foot"] and tab.is_disabled("Change to 3 beds")
  expect tab.has_text(css(".alert"), "They can't get there before intake closes.")
  press(tab, ["Taxi voucher", "Change to 3 beds"])
  expect chips(tab) == ["3 adults and 1 pet", "Taxi voucher, slow walk"]
  expect leave_by(tab) == "9:23 pm" and arrives(tab) == "9:32 pm"
  expect fallback(tab) == "The Boathouse" and tab.is_visible("Give them 2 taxi vouchers")
  tab.click("They're on their way")
  expect rows(tab)
    == ["Arrival 1 · 3 adults and 1 pet St. Brendan's Hall · 555-0114 | Due at 9:32 pm"]
}

test "travel alone can be changed under a hold, which logs nothing, and can be undone" {
  tab = couple_holding()
  before = log(tab)
  press(tab, [couple_chip, slow_walk, "Change to 2 beds"])
  expect leave_by(tab) == "9:10 pm" and arrives(tab) == "9:30 pm"
  expect chips(tab) == ["2 adults and 1 pet", "On foot, slow walk", "Stairs are fine"]
  expect beds_left(tab) == "3 beds left as of 9:00 pm" and log(tab) == before
  expect holds(tab)[0].ends_with("due from 9:30 pm")
  tab.click("Undo")
  expect arrives(tab) == "9:20 pm" and promise(tab) == "2 beds held for 2 adults and 1 pet"
}

table Nudge      | label: Str {
  more_adults    | "More adults"
  fewer_adults   | "Fewer adults"
  more_children  | "More children"
  fewer_children | "Fewer children"
  more_pets      | "More pets"
}

type Edit = nudge(Nudge) | pick(Mode) | toggle_slow_walk
type Edits = List<Edit> where it.size <= 12

// Marigold House takes children and pets, and is in reach however they go.
fn check_form(mode: Mode, is_slow: Bool, is_held: Bool, edits: [Edit]) {
  tab = open_tab("/")
  press(tab, ["More adults", "Find 3 beds"])
  if is_slow { tab.click(slow_walk) }
  press(tab, [mode.label, "Call: Marigold House", "They'd rather not say"])
  tab.type("Another number", "99")
  if is_held { tab.click("They'll hold 3 beds") }
  tab.click("Change: 3 adults and 1 pet")
  expect picked(tab) == [mode.label] and tab.is_checked(slow_walk) == is_slow

  var said = mode, adults_lost = 0, children = 0
  for step in edits {
    match step {
      :nudge(nudge) => if tab.is_enabled(nudge.label) {
        tab.click(nudge.label)
        if nudge == :fewer_adults { adults_lost += 1 }
        if nudge == :more_adults { adults_lost -= 1 }
        if nudge == :fewer_children { children -= 1 }
        if nudge == :more_children { children += 1 }
        if nudge == :more_children and children == 1 { expect tab.is_checked(slow_walk) }
      }
      :pick(way) => {
        tab.click(way.label)
        said = way
        adults_lost = 0
      }
      :toggle_slow_walk => {
        was_ticked = tab.is_checked(slow_walk)
        tab.click(slow_walk)
        expect tab.is_checked(slow_walk) != was_ticked
      }
    }
  }

  if said == :car and adults_lost > 0 {
    expect picked(tab).is_empty() and tab.is_disabled(css(".step .primary"))
    return
  }

  expect picked(tab) == [said.label]
  shown = said.label + if tab.is_checked(slow_walk) { ", slow walk" } else { "" }
  tab.click(css(".step .primary"))
  expect chips(tab)[1] == shown
}

test "whatever is pressed, they travel as the form shows, and no car outlasts an adult unasked" (
  mode: Mode,
  is_slow: Bool,
  is_held: Bool,
  edits: Edits,
) {
  check_form(mode, is_slow, is_held, edits)
}

test "so they do when a child's slow walk is unticked, or a car is picked between two losses" {
  edits: List<Edit> = each(
    [:nudge(:more_children), :toggle_slow_walk, :nudge(:more_children)],
    [:nudge(:more_children), :toggle_slow_walk, :nudge(:fewer_children), :nudge(:more_children)],
    [:nudge(:fewer_adults), :pick(:car)],
    [:nudge(:fewer_adults), :pick(:car), :nudge(:fewer_adults)],
    [:nudge(:fewer_adults), :nudge(:more_children)],
    [:nudge(:fewer_adults), :nudge(:more_adults)],
  )

  check_form(:car, false, each(false, true), edits)
}

test "the form has no travel until that's been given, and follows another tab's change to it" {
  tab = open_tab("/")
  press(tab, ["Find 2 beds", couple_chip, "More children"])
  expect tab.count(slow_walk) == 0 and not tab.is_visible("On foot")
  press(tab, ["Find 3 beds", "On foot"])
  press(tab, ["They'd rather not say", "Change: 2 adults, 1 child and 1 pet"])
  expect picked(tab) == ["On foot"] and tab.is_checked(slow_walk)
  press(open_tab("/"), ["Change: On foot, slow walk", slow_walk, "Taxi voucher"])
  expect picked(tab) == ["Taxi voucher"] and not tab.is_checked(slow_walk)
}

test "the form fits a phone" {
  tab = driving_to_northgate()
  tab.resize(360, 740)
  press(tab, [couple_chip, "Fewer adults"])
  expect not tab.overflows_horizontally(css("html"))
}
