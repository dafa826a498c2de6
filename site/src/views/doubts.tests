// The warning on a hold whose place has since said that it has no beds.
import test_tabs { BrowserTab, css, in_row }
import ../helpers {
  beds_left, heading, next_adult_calling, night_after, older_night, placing, press, promise, skip,
  turn_away,
}

with test_tabs

const warning = "St. Brendan's Hall has since said it has no beds. Call 555-0114 to check."

fn on_card(tab: BrowserTab) -> List<Text> { tab.texts(css(".step .doubt")) }
fn on_rows(tab: BrowserTab) -> List<Text> { tab.texts(css(".away .doubt")) }

test "a hold at a place that had no beds after all has a warning, on its card and then its row" {
  tab = next_adult_calling()
  press(tab, ["3 beds free", "They'll hold 1 bed"])
  turn_away(tab, "No beds after all")
  expect on_card(tab) == [warning] and on_rows(tab).is_empty()
  tab.reload()
  expect on_card(tab) == [warning] and promise(tab) == "1 bed held for 1 adult"
  tab.click("Copy as a message")
  expect tab.copied() is some(message) and not message.contains("no beds")
  tab.click("They're on their way")
  expect on_card(tab).is_empty() and on_rows(tab) == [warning]
}

test "there's none if the place just wouldn't take the other party, or that outcome is undone" {
  tab = next_adult_calling()
  press(tab, ["3 beds free", "They'll hold 1 bed"])
  reason = each("Not this party", "No beds after all")
  turn_away(tab, reason)
  if reason == "No beds after all" { tab.click("Undo") }
  expect on_card(tab).is_empty()
  tab.click("They're on their way")
  expect on_rows(tab).is_empty()
}

test "nor on a hold that's made afterward, though an earlier one was made and undone" {
  tab = next_adult_calling()
  press(tab, ["3 beds free", "They'll hold 1 bed", "Undo"])
  turn_away(tab, "No beds after all")
  press(tab, ["2 beds free", "They'll hold 1 bed"])
  expect promise(tab) == "1 bed held for 1 adult" and on_card(tab).is_empty()
  expect beds_left(tab) == "1 bed left as of 9:00 pm"
}

test "it outlasts a change to the hold and the time to set out, but isn't printed" {
  tab = next_adult_calling()
  press(tab, ["3 beds free", "They'll hold 1 bed"])
  turn_away(tab, "No beds after all")
  press(tab, ["Change: 1 adult", "More pets", "Change to 1 bed"])
  if each(false, true) {
    skip(tab, 30)
    expect heading(tab) == "Have they left for St. Brendan's Hall?"
  }

  expect tab.is_visible(warning)
  tab.set_printing(true)
  expect not tab.is_visible(warning)
}

test "a hold that an older page saved gets it too" {
  tab = older_night()
  press(tab, ["They're on their way", "Find 1 bed", "On foot", "Call: The Boathouse"])
  press(tab, ["3 beds free", "They'll hold 1 bed"])
  turn_away(tab, "No beds after all")
  expect on_card(tab) == ["The Boathouse has since said it has no beds. Call 555-0163 to check."]
  expect on_rows(tab).is_empty()
}

table Shelter | name: Str               | phone: Str {
  motel       | "Northgate Motel Rooms" | "555-0122"
  annex       | "Open Door Annex"       | "555-0177"
}

// `row` counts round and round those who are on their way.
type Turn = hold(Shelter) | no_beds(row: u8) | never_came(row: u8)
type Turns = List<Turn> where it.size <= 5

// The last of these is on the card.
data Promised { guest: Int, shelter: Shelter, is_in_doubt: Bool = false }

fn Promised.warnings(self) -> List<Text> {
  if not @is_in_doubt { return [] }
  ["{@shelter.name} has since said it has no beds. Call {@shelter.phone} to check."]
}

fn hold_one_bed(tab: BrowserTab, shelter: Shelter) {
  press(tab, ["Find 1 bed", "Their own car"])
  for label in ["Call: {shelter.name}", "Try again: {shelter.name}"] {
    if tab.is_visible(label) { tab.click(label) }
  }

  press(tab, ["2 beds free", "They'll hold 1 bed"])
}

test "just the holds that were there when a place had no beds have the warning" (turns: Turns) {
  at_motel = placing(1, :motel) + [:finish]
  tab = night_after(at_motel + at_motel + placing(1, :annex))
  var guests = 3
  var promised: List<Promised> = [
    Promised { guest: 1, shelter: :motel },
    Promised { guest: 2, shelter: :motel },
    Promised { guest: 3, shelter: :annex },
  ]

  for turn in turns {
    match turn {
      :hold(shelter) => {
        tab.click("They're on their way")
        hold_one_bed(tab, shelter)
        guests += 1
        promised.push(Promised { guest: guests, shelter })
      }
      :no_beds(row) | :never_came(row) => if promised.size > 1 {
        ended = promised.remove(Int(row) % (promised.size - 1))
        who = "Arrival {ended.guest} · 1 adult"
        if turn is :no_beds(_) {
          press(tab, [in_row(who, "They were turned away"), "No beds after all"])
          for edit other in promised {
            if other.shelter == ended.shelter { other.is_in_doubt = true }
          }
        } else {
          tab.click(in_row(who, "They never came"))
        }
      }
    }

    for party in promised {
      row = css(".party[aria-label^='Arrival {party.guest} '] .doubt")
      expect (if party.guest == guests { on_card(tab) } else { tab.texts(row) }) == party.warnings()
    }
  }
}
