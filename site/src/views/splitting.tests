import test_tabs { BrowserTab, css, open_tab }
import ../helpers {
  calling_brendan, chips, couple_on_foot, heading, hear_all_full, night_saved_as, press, promise,
  reason_for, set_aside, slow_walk,
}

with test_tabs

fn offered_one_bed() -> BrowserTab {
  tab = calling_brendan()
  tab.click("1 bed free")
  tab.click("Ask if some of them want the 1 bed…")
  tab
}

test "looking at a split and backing out changes nothing" {
  tab = offered_one_bed()
  expect tab.texts(css(".groups dd")) == ["1 adult and 1 pet", "1 adult"]
  expect tab.is_focused("Stay together")
  if each(true, false) { tab.press("escape") } else { tab.click("Stay together") }
  expect heading(tab) == "St. Brendan's Hall" and tab.is_visible("Change: 2 adults and 1 pet")
  expect tab.count(css(".waiting")) == 0
}

test "a couple who choose to split take the one bed, and then the other is helped" {
  tab = offered_one_bed()
  tab.click("Fewer pets")
  tab.click("They choose to split")
  expect promise(tab) == "1 bed held for 1 adult"
  expect tab.texts(css(".waiting span")) == ["Still to help: 1 adult and 1 pet"]
  tab.click("They're on their way. Help the others")
  tab.click("On foot")
  expect heading(tab) == "The Boathouse"
  expect tab.has_text(css("blockquote"), "I have 1 adult and 1 pet here")
  expect set_aside(tab)[0] == ("St. Brendan's Hall", "Full")
}

test "a first group has to fit the beds and the place's rules" {
  tab = open_tab("/")
  press(tab, ["Fewer pets", "More children", "More children", "Find 4 beds", "On foot"])
  tab.click("2 beds free")
  tab.click("Ask if some of them want the 2 beds…")
  expect tab.is_enabled("They choose to split") and tab.is_disabled("More adults")
  tab.click("More children")
  expect tab.is_visible("There aren't enough beds for that many people.")
  expect tab.is_disabled("They choose to split")
  tab.click("Fewer children")
  tab.click("Fewer children")
  expect tab.is_visible("That place's rules don't take this party.")
}

test "a lone parent isn't offered a split" {
  tab = open_tab("/")
  press(tab, ["Fewer pets", "Fewer adults", "More children", "Find 2 beds", "On foot"])
  tab.click("1 bed free")
  expect tab.is_visible("That's 1 bed short.")
  expect not tab.is_visible("Ask if some of them want the 1 bed…")
    and not tab.is_visible("Split up…")
}

test "a party that has split can come back together" {
  tab = calling_brendan()
  tab.click("Split up…")
  tab.click("They choose to split")
  expect tab.texts(css(".waiting span")) == ["Still to help: 1 adult and 1 pet"]
  tab.click("Bring them back together")
  expect tab.is_visible("Change: 2 adults and 1 pet") and heading(tab) == "How can you get there?"
}

test "a place that has just said no isn't the fallback once they split" {
  tab = calling_brendan()
  press(tab, ["Call: Northgate Motel Rooms", "6 beds free", "Not this party", "1 bed free"])
  press(tab, ["Ask if some of them want the 1 bed…", "They choose to split"])
  expect tab.texts(css(".paper h2, .paper h3"))
    == ["St. Brendan's Hall", "If that falls through: Second Wind"]
}

fn couple_by_car() -> BrowserTab {
  tab = open_tab("/")
  press(tab, ["Find 2 beds", "Their own car"])
  tab
}

test "a couple with a car say how the first of them travels, and the slip goes by that" {
  (way, verb, leave_by, arrives) = each(
    ("On foot", "Go ", "12:15 am", "9:40 pm"),
    ("Their own car", "Drive ", "12:41 am", "9:14 pm"),
  )

  tab = couple_by_car()
  press(tab, ["Call: Northgate Motel Rooms", "1 bed free", "Ask if some of them want the 1 bed…"])
  expect tab.is_disabled("They choose to split")
  press(tab, [way, "They choose to split"])
  expect promise(tab) == "1 bed held for 1 adult and 1 pet"
  expect tab.texts(css(".times dd")) == [leave_by, arrives, "1:00 am"]
  expect tab.texts(css(".paper li"))[0].starts_with(verb)
  tab.click("They're on their way. Help the others")
  expect heading(tab) == "How can you get there?" and tab.is_visible("Change: 1 adult")
  expect set_aside(tab) == [("Northgate Motel Rooms", "Full")]
}

test "a split can't be confirmed if the first group's way wouldn't get it to the beds in time" {
  tab = open_tab("/")
  press(tab, ["Skip ahead 15 minutes", "Skip ahead 15 minutes", "Find 2 beds", "Their own car"])
  press(tab, ["Call: St. Brendan's Hall", "Yes, stairs are fine", "1 bed free"])
  tab.click("Ask if some of them want the 1 bed…")
  for way in ["Taxi voucher", "Their own car", "On foot"] {
    tab.click(way)
    is_in_time = way == "Their own car"
    expect tab.is_enabled("They choose to split") == is_in_time
    expect tab.is_visible("They can't get there before intake closes.") == not is_in_time
  }

  tab.click("Stay together")
  expect chips(tab) == ["2 adults and 1 pet", "Their own car", "Stairs are fine"]
  expect heading(tab) == "St. Brendan's Hall"
  tab.click("Tonight")
  expect tab.is_visible("No beds are held just now.")
}

test "nor if the beds are too far for its walk, however long the door is open" {
  tab = couple_by_car()
  press(tab, ["No, it has to be step-free", "Call: Northgate Motel Rooms", "1 bed free"])
  press(tab, ["Ask if some of them want the 1 bed…", "On foot"])
  expect tab.texts(css("dialog .alert")) == ["They can't get there, since it's too far to walk."]
  expect tab.is_disabled("They choose to split")
}

test "wherever the dialog is opened, it offers the four ways with none chosen" {
  opening = each("Split up…", "Ask if some of them want the 1 bed…", "Ask them…")
  tab = couple_by_car()
  tab.click("Yes, stairs are fine")
  if opening == "Ask them…" { hear_all_full(tab) } else { tab.click("1 bed free") }
  press(tab, [opening, "Their own car", "Stay together", opening])
  expect tab.texts(css("dialog [aria-pressed=false]"))
    == ["On foot", "Bus or on foot", "Taxi voucher", "Their own car"]
  expect tab.is_disabled("They choose to split") and tab.count(css("dialog .alert")) == 0
  press(tab, ["Taxi voucher", "They choose to split"])
  expect chips(tab)[1] == "Taxi voucher"
}

test "a party with no car isn't asked, and the first group keeps its way" {
  way = each("On foot", "Bus or on foot", "Taxi voucher")
  tab = open_tab("/")
  press(tab, ["Find 2 beds", way, "Yes, stairs are fine", "Split up…"])
  expect not tab.is_visible("How will the first group travel?")
  tab.click("They choose to split")
  expect chips(tab) == ["1 adult", way, "Stairs are fine"]
}

test "a group that gives up the car keeps the slow walk, and the call if it's still in reach" {
  // At a slow walk, Second Wind is 30 minutes away, and Northgate is too far.
  (place, stays) = each(("Second Wind", true), ("Northgate Motel Rooms", false))
  tab = couple_by_car()
  press(tab, ["No, it has to be step-free", "Call: {place}"])
  if stays { tab.click("Yes, that's fine") }
  press(tab, ["Split up…", "On foot", "They choose to split"])
  expect chips(tab)[1] == "On foot, slow walk" and (heading(tab) == place) == stays
}

test "the dialog follows a change of travel that's made in another tab" {
  tab = couple_by_car()
  press(tab, ["Split up…", "Their own car"])
  other = open_tab("/")
  press(other, ["Change: Their own car", "On foot"])
  expect not tab.is_visible("How will the first group travel?")
  tab.click("They choose to split")
  expect chips(tab) == ["1 adult", "On foot"]
}

// Stairs are fine, St. Brendan's has said no to the couple, and they've split.
fn split_after_a_refusal() -> BrowserTab {
  tab = calling_brendan()
  press(tab, ["Not this party", "Split up…", "They choose to split"])
  tab
}

test "a couple who rejoin get back their answers and refusals, even after a reload" {
  tab = split_after_a_refusal()
  tab.reload()
  press(tab, ["Bring them back together", "On foot"])
  expect chips(tab) == ["2 adults and 1 pet", "On foot", "Stairs are fine"]
  expect reason_for(tab, "St. Brendan's Hall") == "Not for this party"
    and heading(tab) == "The Boathouse"
  tab.click("Try again: St. Brendan's Hall")
  expect heading(tab) == "St. Brendan's Hall"
}

test "an answer that's taken back while they're split stays declined when they rejoin" {
  tab = split_after_a_refusal()
  press(tab, ["Change: Stairs are fine", "They'd rather not say", "Bring them back together"])
  tab.click("On foot")
  expect chips(tab) == ["2 adults and 1 pet", "On foot", "Stairs: not said"]
  expect reason_for(tab, "St. Brendan's Hall") == "Not for this party"
    and heading(tab) == "The Boathouse"
}

test "one that's changed is forgotten, apart from the slow walk" {
  tab = split_after_a_refusal()
  press(tab, ["Change: Stairs are fine", "No, it has to be step-free", "Bring them back together"])
  expect tab.is_checked(slow_walk)
  tab.click("On foot")
  expect chips(tab) == ["2 adults and 1 pet", "On foot, slow walk"]
  expect reason_for(tab, "St. Brendan's Hall") == "Not for this party"
}

test "a rejoin after a group has left makes a new party" {
  tab = open_tab("/")
  press(tab, ["More adults", "Find 3 beds", "On foot", "Yes, stairs are fine", "Not this party"])
  press(tab, ["Split up…", "More adults", "They choose to split", "Split up…"])
  press(tab, ["They choose to split", "They've left", "Bring them back together", "On foot"])
  expect chips(tab) == ["2 adults and 1 pet", "On foot"]
  expect tab.texts(css(".in-play strong"))[0] == "St. Brendan's Hall"
  expect heading(tab) == "Can everyone manage a flight of stairs?"
}

test "what's kept for a rejoin is erased from the save as soon as one of them leaves" {
  tab = couple_on_foot()
  press(tab, ["No, it has to be step-free", "Split up…", "They choose to split"])
  expect (tab.stored(:local, "tonight") else "").contains("step_free")
  tab.click("They've left")
  expect tab.stored(:local, "tonight") is some(saved) and not saved.contains("step_free")
}

test "a night that was saved before splits were remembered opens, and rejoins as a new party" {
  stairs = `"replies":{"given":[["stairs",{"told":"can_climb"}]]}`
  desk = `{"ledger":{"reports":[],"unanswered":[],"holds":[],"next_hold":1},`
    + `"arrival":{"everyone":{"adults":2,"children":0,"pets":1},`
    + `"party":{"adults":1,"children":0,"pets":0},"notes":{`
    + stairs
    + `,"travel":{"mode":"foot","is_slow":false},"refused_by":[],"stage":{"calling":"boathouse"}},`
    + `"waiting":[{"party":{"adults":1,"children":0,"pets":1},`
    + stairs
    + `}],"gone":[],"was_slow":false,"ever_refused_by":["brendan"]},"guests":1,"log":[]}`

  tab = night_saved_as(desk)
  expect heading(tab) == "The Boathouse"
  press(tab, ["Bring them back together", "On foot"])
  expect chips(tab) == ["2 adults and 1 pet", "On foot"]
}
