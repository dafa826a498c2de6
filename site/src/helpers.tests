import json
import test_tabs { BrowserTab, css, open_blank_tab, open_tab, role, wait }
import ./rules/commands { Command }
import ./rules/desk { Desk }
import ./rules/directory { PlaceId }
import ./rules/night { evening }
import ./rules/party { Headcount, Party }
import ./rules/travel { Travel }

// The couple with a dog, on foot, at the first question.
pub fn couple_on_foot() -> BrowserTab {
  tab = open_tab("/")
  tab.click("Find 2 beds")
  tab.click("On foot")
  tab
}

// The same, at the first call, which is to St. Brendan's.
pub fn calling_brendan() -> BrowserTab {
  tab = couple_on_foot()
  tab.click("Yes, stairs are fine")
  tab
}

// The couple hold two of St. Brendan's free beds, and haven't left yet.
pub fn couple_holding(free: Int = 5) -> BrowserTab {
  tab = calling_brendan()
  press(tab, ["{free} beds free", "They'll hold 2 beds"])
  tab
}

// The same, once they've left at nine.
pub fn couple_on_their_way(free: Int = 5) -> BrowserTab {
  tab = couple_holding(free: free)
  tab.click("They're on their way")
  tab
}

// The same, during the call to St. Brendan's for a lone adult on foot, for whom stairs are fine.
pub fn next_adult_calling(free: Int = 5) -> BrowserTab {
  tab = couple_on_their_way(free: free)
  press(tab, ["Find 1 bed", "On foot", "Yes, stairs are fine"])
  tab
}

// Opens the page at nine, on a desk that was saved as this JSON.
pub fn night_saved_as(desk: Str) -> BrowserTab {
  tab = open_blank_tab()
  tab.store(:local, "tonight", `{"clock":{"began":"` + "{Clock.now()}" + `"},"desk":` + desk + "}")
  tab.visit("/")
  tab
}

// A night in which these were done at nine, for a test that's run too often to press its way there.
pub fn night_after(given: [Command]) -> BrowserTab {
  night_saved_as(json.encode(Desk().after(given, evening)))
}

// A party comes by car, and has beds held at a place that has five free.
pub fn placing(adults: Headcount, place: PlaceId) -> List<Command> {
  [:welcome(Party { adults }), :travel(Travel { mode: :car }), :hold(place, 5)]
}

pub fn hear_all_full(tab: BrowserTab) { end_every_call(tab, "They're full") }

// Declines every question, and ends every call in the same way, until there's nobody left to call.
pub fn end_every_call(tab: BrowserTab, ending: Str) {
  for _ in 0..20 {
    if tab.is_visible(role(:button, ending)) { tab.click(ending) }
    if tab.is_visible("They'd rather not say") { tab.click("They'd rather not say") }
  }
}

pub fn press(tab: BrowserTab, labels: [Text]) {
  for label in labels { tab.click(label) }
}

pub fn skip(tab: BrowserTab, minutes: Int) {
  for _ in 0..minutes / 15 { tab.click("Skip ahead 15 minutes") }
}

// Records it for the last row.
pub fn turn_away(tab: BrowserTab, reason: Str) {
  tab.click(css(".away li:last-of-type button", text: "They were turned away"))
  tab.click(css("dialog button", text: reason))
}

// Records the outcome for the couple, who are the only party on its way.
pub fn record(tab: BrowserTab, outcome: Str) {
  match outcome {
    "Not this party" | "No beds after all" => turn_away(tab, outcome)
    "Release" => {
      press(tab, ["Tonight", "Release 2 beds at St. Brendan's Hall"])
      tab.click(css("dialog button", text: "Release"))
      tab.click("The door")
    }
    else => tab.click(outcome)
  }
}

// The rows under "On their way", without their buttons.
pub fn rows(tab: BrowserTab) -> List<Text> {
  states = tab.texts(css(".away .state"))
  var lines = List<Text>()
  for i, about in tab.texts(css(".away .about")) { lines.push("{about} | {states[i]}") }
  lines
}

// Tonight's figures that aren't zero. It ends at the door screen.
pub fn figures(tab: BrowserTab) -> List<Text> {
  tab.click("Tonight")
  (names, counts) = (tab.texts(css(".stats dt")), tab.texts(css(".stats dd")))
  tab.click("The door")
  var lines = List<Text>()
  for i, count in counts {
    if count != "0" { lines.push("{count} {names[i]}") }
  }

  lines
}

pub const couple_chip = "Change: 2 adults and 1 pet"
pub const slow_walk = css("input[type=checkbox]")

pub fn heading(tab: BrowserTab) -> Text { tab.texts(css("h1")).join(" / ") }
pub fn clock(tab: BrowserTab) -> Text { tab.texts(css("header time")).join(" / ") }
pub fn promise(tab: BrowserTab) -> Text { tab.texts(css(".promise")).join(" / ") }
pub fn checks(tab: BrowserTab) -> List<Text> { tab.texts(css(".paper > .check")) }
pub fn chips(tab: BrowserTab) -> List<Text> { tab.texts(css(".chip")) }
pub fn arrives(tab: BrowserTab) -> Text { tab.texts(css(".times dd"))[1] }

pub fn fallback(tab: BrowserTab) -> Text {
  tab.texts(css(".fallback h3")).join(" / ").replace("If that falls through: ", "")
}

// What's known of the beds at the place that's on the slip.
pub fn beds_left(tab: BrowserTab) -> Text { tab.texts(css(".current small"))[0].cut_text(" · ").0 }

// Each place that's set aside, with the reason.
pub fn set_aside(tab: BrowserTab) -> List<(Text, Text)> {
  (names, reasons) = (tab.texts(css(".set-aside span")), tab.texts(css(".set-aside small")))
  List.filled_by(names.size, i => (names[i], reasons[i]))
}

pub fn set_aside_as(tab: BrowserTab, reason: Str) -> List<Text> {
  set_aside(tab).filter(row => row.1 == reason).map(row => row.0)
}

pub fn reason_for(tab: BrowserTab, name: Str) -> Text? {
  set_aside(tab).first_where(row => row.0 == name)?.1
}

// Reads Tonight, and ends at the door screen.
fn on_tonight(tab: BrowserTab, selector: Str) -> List<Text> {
  tab.click("Tonight")
  lines = tab.texts(css(selector))
  tab.click("The door")
  lines
}

pub fn log(tab: BrowserTab) -> List<Text> { on_tonight(tab, ".log li") }
pub fn holds(tab: BrowserTab) -> List<Text> { on_tonight(tab, ".holds div") }

pub fn has_lost_night_warning(tab: BrowserTab) -> Bool {
  tab.texts(css(".alert")).any(text => text.contains("couldn't be read"))
}

// The page is opened on a save that it can't read, ten minutes into that night.
pub fn after_a_lost_night() -> BrowserTab {
  tab = couple_holding()
  wait(10m)
  tab.store(:local, "tonight", "not a desk", is_heard: false)
  tab.reload()
  tab
}

pub const couple_at_brendan = "Arrival 1 · 2 adults and 1 pet St. Brendan's Hall · 555-0114"

// A night that was saved before parties were followed, at 9:15 pm. Second Wind has said no to the
// couple, who have just left for beds that St. Brendan's held at nine. A lone adult has a bed at
// the Boathouse, and is still at the door.
pub fn older_night() -> BrowserTab {
  couple = `{"adults":2,"children":0,"pets":1}`
  adult = `{"adults":1,"children":0,"pets":0}`
  desk = concat([
    `{"ledger":{"reports":[["second_wind",{"offered":5,"at":1260}],`,
    `["brendan",{"offered":3,"at":1260}],["boathouse",{"offered":4,"at":1275}]],"unanswered":[],`,
    `"holds":[[1,{"place":"brendan","party":COUPLE,"guest":1,"due":1280}],`,
    `[2,{"place":"boathouse","party":ADULT,"guest":2,"due":1307}]],"next_hold":3},`,
    `"arrival":{"everyone":ADULT,"party":ADULT,"notes":{"replies":{"given":[]},`,
    `"travel":{"mode":"foot","is_slow":false},"refused_by":[],"stage":{"held":2}},"waiting":[],`,
    `"gone":[],"was_slow":false,"ever_refused_by":[],"memories":[]},"guests":2,"log":[`,
    `{"at":1260,"guest":1,"event":{"heard":["second_wind",{"beds":5}]}},`,
    `{"at":1260,"guest":1,"event":{"heard":["second_wind","refused"]}},`,
    `{"at":1260,"guest":1,"event":{"heard":["brendan",{"beds":3}]}},`,
    `{"at":1260,"guest":1,"event":{"held":["brendan",COUPLE]}},`,
    `{"at":1275,"guest":2,"event":{"heard":["boathouse",{"beds":4}]}},`,
    `{"at":1275,"guest":2,"event":{"held":["boathouse",ADULT]}}]}`,
  ])
    .utf8_lossy()
    .replace("COUPLE", couple)
    .replace("ADULT", adult)

  tab = open_tab("/")
  clock = `{"began":"` + "{Clock.now()}" + `","minutes_skipped":15}`
  tab.store(:local, "tonight", `{"clock":` + clock + `,"desk":` + desk + "}")
  tab.reload()
  tab
}
