// The count on the call's card: how it's read, when it's saved, and how it follows the beds that
// come back to that place.
import json { Json }
import test_tabs { BrowserTab, css, in_row, open_tab }
import ./helpers {
  beds_left, calling_brendan, couple_on_their_way, heading, log, next_adult_calling, night_after,
  placing, press, record, rows, skip,
}
import ./rules/desk { Desk }
import ./rules/party { Party }
import ./rules/travel { Travel }

with test_tabs

fn count(tab: BrowserTab) -> Text { tab.value("Another number") }

test "beds that are held come off the count that the place gave" {
  tab = calling_brendan()
  tab.click("2 beds free")
  expect tab.is_visible("That leaves 0 beds there for the next arrival.")
  tab.type("Another number", "12")
  expect tab.is_visible("That leaves 10 beds there for the next arrival.")
  tab.type("Another number", "-3")
  expect not tab.is_visible("They'll hold 2 beds")
}

const message = "Enter a whole number from 0 to 999."

test "a count that can't be read says so, until the box is emptied or put right" {
  tab = calling_brendan()
  for typed in ["abc", "2.5", "-1", "1000"] {
    tab.type("Another number", typed)
    expect tab.is_visible(message) and not tab.is_visible("They'll hold 2 beds")
    tab.type("Another number", "")
    expect not tab.is_visible(message)
  }

  tab.type("Another number", "abc")
  if each(true, false) { tab.type("Another number", "4") } else { tab.click("4 beds free") }
  expect not tab.is_visible(message) and tab.is_visible("They'll hold 2 beds")
}

test "whatever is typed gets a response, which is the message unless it's a count" {
  tab = calling_brendan()
  last = each("", "1", "99999999999999999999")
  keys: List<Text> = ["", " ", "0", "7", "99", "-", ".", "x"]
  for first in keys {
    for second in keys {
      typed = first + second + last
      tab.type("Another number", typed)
      digits = typed.trim()
      is_a_count = digits == "-0" or (digits.parse_digits(10) is some(number) and number <= 999)
      expect tab.count(css(".outcome .primary")) == if is_a_count { 1 } else { 0 }
      expect tab.is_visible(message) == not (is_a_count or digits.is_empty())
    }
  }
}

test "the count that was entered is the one that's kept, whichever way the call ends" {
  (count, ending, left) = each(
    ("12", "They'll hold 4 beds", 8),
    ("12", "Not this party", 12),
    ("12", "Skip this place", 12),
    ("3", "Keep them together, and call on", 3),
    ("3", "Ask if some of them want the 3 beds…", 2),
  )

  tab = open_tab("/")
  press(tab, ["More adults", "More adults", "Find 4 beds", "On foot", "Yes, stairs are fine"])
  tab.type("Another number", count)
  tab.click(ending)
  if ending.starts_with("Ask") {
    press(tab, ["They choose to split", "They're on their way. Help the others"])
  }

  tab.click(if ending == "They'll hold 4 beds" { "They're on their way" } else { "They've left" })
  expect tab.is_visible("{left} beds left as of 9:00 pm")
}

test "a count that was entered is remembered if the party leaves during the call" {
  tab = calling_brendan()
  press(tab, ["4 beds free", "They've left"])
  expect tab.is_visible("4 beds left as of 9:00 pm")
}

test "whatever is done next, a count that was entered is still on the card or has been logged" {
  presses: List<Text> = each(
    ["Call: The Boathouse"],
    ["Split up…", "They choose to split"],
    ["Split up…", "Stay together"],
    ["Change: 2 adults and 1 pet", "More children", "Find 3 beds"],
    ["Change: On foot", "Taxi voucher"],
    ["Change: On foot", "Leave it as it was"],
    ["Change: On foot", "Call: The Boathouse"],
    ["Change: Stairs are fine", "No, it has to be step-free"],
    ["Change: Stairs are fine", "They'd rather not say"],
    ["Directory", "The door"],
    ["Skip ahead 15 minutes", "Skip ahead 15 minutes", "They've left"],
  )

  tab = calling_brendan()
  tab.type("Another number", "12")
  press(tab, presses)
  is_on_card = tab.is_visible("Another number") and tab.value("Another number") == "12"
  expect not is_on_card or heading(tab) == "St. Brendan's Hall"
  tab.click("Tonight")
  logged = tab.texts(css(".log li")).filter(line => line.contains("12 beds"))
  expect logged.size == if is_on_card { 0 } else { 1 }
  expect logged.all(line => line.starts_with("St. Brendan's Hall had 12 beds free."))
}

test "a count isn't carried over to another call by Undo or by another tab" {
  tab = calling_brendan()
  press(tab, ["Call: The Boathouse", "4 beds free"])
  if each(true, false) { tab.click("Undo") } else { open_tab("/").click("No answer") }
  expect heading(tab) == "St. Brendan's Hall" and tab.value("Another number") == ""
  tab.click("They've left")
  expect not tab.screen().contains("4 beds")
}

test "beds that come back make up a count that was short, until that's undone" {
  tab = couple_on_their_way(free: 3)
  press(tab, ["More adults", "Find 2 beds", "On foot", "Try again: St. Brendan's Hall"])
  press(tab, ["Yes, stairs are fine", "1 bed free", "They never came"])
  expect count(tab) == "3"
  if each(true, false) {
    tab.click("They'll hold 2 beds")
    expect beds_left(tab) == "1 bed left as of 9:00 pm"
    expect log(tab).count(line => line.contains("had 1 bed free")) == 1
  } else {
    tab.click("Undo")
    expect rows(tab).size == 1 and count(tab) == "1" and tab.is_visible("That's 1 bed short.")
  }
}

test "so they do for a count of none, at a place that was full" {
  tab = couple_on_their_way(free: 2)
  press(tab, ["Find 1 bed", "On foot", "Try again: St. Brendan's Hall", "Yes, stairs are fine"])
  tab.type("Another number", "0")
  expect tab.is_visible("That's 1 bed short.") and tab.is_visible("Call on")
  tab.click("They never came")
  expect count(tab) == "2"
  tab.click("They'll hold 1 bed")
  expect beds_left(tab) == "1 bed left as of 9:00 pm"
}

test "a count that can't be read stays as typed when beds come back, and is never saved" {
  tab = next_adult_calling()
  tab.type("Another number", "abc")
  tab.click("They never came")
  expect count(tab) == "abc" and tab.is_visible(message)
  expect beds_left(tab) == "5 beds left as of 9:00 pm"
  tab.click("Skip this place")
  expect log(tab).size == 3 and log(tab).all(line => line.ends_with("Arrival 1"))
}

test "a hold keeps the beds that came back, by any outcome and from any tab" {
  (outcome, left) =
    each(("They never came", 4), ("Release", 4), ("Not this party", 4), ("They got in", 2))
  tab = next_adult_calling()
  tab.click("3 beds free")
  record(if each(false, true) { open_tab("/") } else { tab }, outcome)
  expect heading(tab) == "St. Brendan's Hall" and count(tab) == "{left + 1}"
  tab.click("They'll hold 1 bed")
  expect beds_left(tab) == "{left} beds left as of 9:00 pm"
}

test "no beds after all clears the count, but not the call, and Undo puts it back" {
  tab = next_adult_calling()
  tab.click("3 beds free")
  recorder = if each(false, true) { open_tab("/") } else { tab }
  record(recorder, "No beds after all")
  expect heading(tab) == "St. Brendan's Hall" and count(tab) == ""
  expect not tab.is_visible("They'll hold 1 bed")
  recorder.click("Undo")
  expect count(tab) == "3" and tab.is_visible("They'll hold 1 bed")
}

test "the largest count that can be entered goes up too" {
  tab = next_adult_calling()
  tab.click("3 beds free")
  tab.type("Another number", "999")
  tab.click("They never came")
  expect count(tab) == "1001"
  tab.click("They'll hold 1 bed")
  tab.reload()
  expect beds_left(tab) == "1,000 beds left as of 9:00 pm"
}

test "no outcome disturbs a call to another place, or the count that's been entered for it" {
  place = "The Boathouse"
  tab = next_adult_calling(free: 3)
  press(tab, ["Call: {place}", "4 beds free"])
  record(
    tab,
    each("They got in", "They never came", "Release", "Not this party", "No beds after all"),
  )
  expect heading(tab) == place and tab.value("Another number") == "4"
  tab.click("They'll hold 1 bed")
  expect tab.texts(css(".paper h2")) == [place] and tab.has_text(css(".current"), "3 beds left")
}

test "a count that was entered before an outcome is saved once, and not over it" {
  (outcome, news) = each(
    ("They got in", "4 beds left as of 9:00 pm"),
    ("They never came", "6 beds left as of 9:00 pm"),
    ("Release", "6 beds left as of 9:00 pm"),
    ("No beds after all", "Full"),
  )

  tab = next_adult_calling(free: 3)
  tab.click("4 beds free")
  record(tab, outcome)
  tab.click("They've left")
  expect tab.texts(css(".order .about")).has("St. Brendan's Hall {news}")
  tab.click("Tonight")
  expect tab.texts(css(".log li")).count(line => line.contains("had 4 beds free")) == 1
}

test "that count isn't lost if the outcome is undone, or saved again if something later is" {
  is_outcome_undone = each(true, false)
  tab = next_adult_calling(free: 3)
  tab.click("4 beds free")
  tab.click("They never came")
  if not is_outcome_undone { skip(tab, 15) }
  press(tab, ["Undo", "They've left"])
  expect tab.is_visible("{if is_outcome_undone { 4 } else { 6 }} beds left as of 9:00 pm")
}

table Button | presses: List<Text> {
  got_in     | ["They got in"]
  never_came | ["They never came"]
  refused    | ["They were turned away", "Not this party"]
  no_beds    | ["They were turned away", "No beds after all"]
}

table Ending | label: Str {
  hold       | "They'll hold 1 bed"
  refused    | "Not this party"
  no_answer  | "No answer"
  skipped    | "Skip this place"
  left       | "They've left"
  another    | "Call: The Boathouse"
}

data Night { desk: Desk }
Night is Json

// Arrivals 1 and 2 have that many beds at Northgate, and arrival 3 is going elsewhere.
type Guest = Int where 1 <= it <= 3
type Typed = Int where 1 <= it <= 9
type Turn = enter(Typed) | record(Guest, Button, is_in_other_tab: Bool) | undo
type Turns = List<Turn> where it.size <= 6

fn free_at_northgate(tab: BrowserTab) -> Int? {
  saved = try tab.stored(:local, "tonight")
  (try json.try_decode<Night>(saved)).desk.ledger.free(:motel)
}

// Northgate's beds, on the card and on record.
data Pencil { entered: Int?, kept: Int, listed: List<Guest> }

fn Pencil.record(edit self, guest: Guest, outcome: Button, is_in_other_tab: Bool) {
  @listed.retain(other => other != guest)
  if guest == 3 or outcome == :got_in { return }
  if not is_in_other_tab { @kept = @entered else @kept }
  @kept = if outcome == :no_beds { 0 } else { @kept + guest }
  @entered = if outcome == :no_beds { none } else { @entered.map(beds => beds + guest) }
}

fn check_call(turns: [Turn], ending: Ending) {
  tab = night_after(
    placing(1, :motel)
      + [:finish]
      + placing(2, :motel)
      + [:finish]
      + placing(3, :annex)
      + [:finish, :welcome(Party { adults: 1 }), :travel(Travel { mode: :car }), :choose(:motel)]
  )
  other_tab = open_tab("/")
  var pencil = Pencil { entered: none, kept: 3, listed: [1, 2, 3] }

  // Only the tab that made the latest change can undo, and a count that's entered isn't undone.
  var earlier = List<Pencil>(), recorder = tab
  for turn in turns {
    match turn {
      :enter(beds) => {
        tab.type("Another number", "")
        tab.type("Another number", "{beds}")
        pencil.entered = beds
        for edit before in earlier { before.entered = beds }
      }
      :record(guest, outcome, is_in_other_tab) => if pencil.listed.has(guest) {
        if (recorder == other_tab) != is_in_other_tab { earlier.clear() }
        recorder = if is_in_other_tab { other_tab } else { tab }
        who = "Arrival {guest} · {Party { adults: guest }.text()}"
        recorder.click(in_row(who, outcome.presses[0]))
        for reason in outcome.presses[1..] { recorder.click(css("dialog button", text: reason)) }
        earlier.push(pencil)
        pencil.record(guest, outcome, is_in_other_tab)
      }
      :undo => if earlier.pop() is some(before) {
        recorder.click("Undo")
        pencil = before
      }
    }

    expect count(tab).to_int() == pencil.entered
  }

  if ending == :hold and pencil.entered is none { return }
  tab.click(ending.label)
  left = if ending == :no_answer { pencil.kept } else { pencil.entered else pencil.kept }
  expect free_at_northgate(tab) == if ending == :hold { left - 1 } else { left }
}

test "whatever comes back during a call, and however that ends, the count is true" (
  turns: Turns,
  ending: Ending,
) {
  check_call([Turn.enter(4)] + turns, ending)
}

test "so it is when a count is entered between outcomes, or before one is undone" {
  first = Turn.record(1, :never_came, each(false, true))
  second = Turn.record(2, :never_came, false)
  turns: List<Turn> = each(
    [:enter(1), first, second],
    [:enter(1), first, :enter(1), second],
    [:enter(1), first, :enter(5), :undo, second],
    [:enter(1), :record(2, :no_beds, false), first],
  )

  check_call(turns, :skipped)
}
