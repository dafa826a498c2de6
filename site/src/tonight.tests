// The clock, before anything has been entered.
import test_tabs { BrowserTab, css, open_tab, wait }
import ./helpers { couple_placed, heading, press }

with test_tabs

fn clock(tab: BrowserTab) -> Text { tab.texts(css("header time")).join(" / ") }

fn has_warning(tab: BrowserTab) -> Bool {
  tab.texts(css(".alert")).any(text => text.contains("couldn't be read"))
}

// The page is opened on a save that it can't read, an hour into that night.
fn after_a_lost_night() -> BrowserTab {
  tab = couple_placed()
  wait(1h)
  tab.store(:local, "tonight", "not a desk", is_heard: false)
  tab.reload()
  tab
}

test "the clock carries on through a reload, though nothing has been entered" {
  tab = open_tab("/")
  wait(40m + 5s)
  tab.reload()
  expect clock(tab) == "9:40 pm" and clock(open_tab("/")) == "9:40 pm" and not has_warning(tab)
  press(tab, ["Find 2 beds", "On foot"])
  expect heading(tab) == "The Boathouse" and clock(tab) == "9:40 pm"
}

test "so it does after a night that can't be read, which keeps its warning and isn't saved over" {
  tab = after_a_lost_night()
  expect clock(tab) == "9:00 pm" and has_warning(tab)
  wait(40m + 5s)
  tab.reload()
  expect clock(tab) == "9:40 pm" and has_warning(tab)
  expect tab.stored(:local, "tonight") == "not a desk"
}

test "a night in which nothing was entered is over by the next day" {
  open_tab("/").close()
  wait(22h)
  expect clock(open_tab("/")) == "9:00 pm"
}
