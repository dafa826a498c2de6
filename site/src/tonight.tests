// The clock, before anything has been entered.
import test_tabs { BrowserTab, css, open_blank_tab, open_tab, wait }
import ./helpers { clock, couple_holding, heading, press }

with test_tabs

fn has_warning(tab: BrowserTab) -> Bool {
  tab.texts(css(".alert")).any(text => text.contains("couldn't be read"))
}

// The page is opened on a save that it can't read, ten minutes into that night.
fn after_a_lost_night() -> BrowserTab {
  tab = couple_holding()
  wait(10m)
  tab.store(:local, "tonight", "not a desk", is_heard: false)
  tab.reload()
  tab
}

test "the clock carries on through a reload, though nothing has been entered" {
  tab = open_tab("/")
  wait(40m + 5s)
  tab.reload()
  expect clock(tab) == "9:40 pm" and clock(open_tab("/")) == "9:40 pm" and not has_warning(tab)
  press(tab, ["Find 2 beds", "On foot"])
  expect heading(tab) == "The Boathouse" and clock(tab) == "9:40 pm"
}

test "so it does after a night that can't be read, which keeps its warning and isn't saved over" {
  tab = after_a_lost_night()
  expect clock(tab) == "9:00 pm" and has_warning(tab)
  wait(40m + 5s)
  tab.reload()
  expect clock(tab) == "9:40 pm" and has_warning(tab)
  expect tab.stored(:local, "tonight") == "not a desk"
}

test "a night in which nothing was entered is over by the next day" {
  open_tab("/").close()
  wait(22h)
  expect clock(open_tab("/")) == "9:00 pm"
}

type Turn = pause(minutes: u8) | reload | new_tab | reopen | enter
type Turns = List<Turn> where it.size <= 6

test "whatever is opened, closed or entered, the clock goes by when the night began" (
  is_after_a_loss: Bool,
  turns: Turns,
) {
  var tab = if is_after_a_loss { after_a_lost_night() } else { open_tab("/") }
  var minutes = 0, has_entered = false
  wait(5s)
  for turn in turns {
    match turn {
      :pause(length) => {
        wait(1m * (Int(length) % 10))
        minutes += length % 10
      }
      :reload => tab.reload()
      :new_tab => tab = open_tab("/")
      :reopen => {
        tab.close()
        tab = open_tab("/")
      }
      :enter => if not has_entered {
        tab.click("Find 2 beds")
        has_entered = true
      }
    }

    expect clock(tab) == "9:{minutes.zero_pad(2)} pm"
    expect has_warning(tab) == (is_after_a_loss and not has_entered)
  }
}

test "the clock runs, and a party can be helped, in a browser that saves nothing" {
  tab = open_blank_tab()
  tab.set_storage_full(true)
  tab.visit("/")
  wait(40m + 5s)
  press(tab, ["Find 2 beds", "On foot"])
  expect clock(tab) == "9:40 pm" and heading(tab) == "The Boathouse"
}
