// The night's clock, from when the page is first opened until morning.
import test_tabs { css, open_blank_tab, open_tab, wait }
import ./helpers {
  after_a_lost_night, calling_brendan, clock, has_lost_night_warning, heading, press, skip,
}

with test_tabs

test "the clock runs from nine, and a reload loses nothing" {
  tab = calling_brendan()
  expect clock(tab) == "9:00 pm"
  wait(7m + 5s)
  tab.reload()
  expect clock(tab) == "9:07 pm" and heading(tab) == "St. Brendan's Hall"
}

test "skipping ahead closes doors, and can be undone" {
  tab = calling_brendan()
  tab.click("Skip ahead 15 minutes")
  tab.click("Skip ahead 15 minutes")
  expect clock(tab) == "9:30 pm" and tab.is_visible("Too late")
  tab.click("Undo")
  expect clock(tab) == "9:15 pm" and tab.is_visible("Call now")
}

test "a hold is judged by the time of the press, even if the page's clock hasn't ticked yet" {
  // The reload puts the ticks on odd seconds, so there's none between 9:20:59 and 9:21:01.
  tab = calling_brendan()
  wait(1s)
  tab.reload()
  tab.click("2 beds free")
  wait(20m + 59s + 200ms)
  expect clock(tab) == "9:20 pm"
  tab.click("They'll hold 2 beds")
  expect tab.is_visible("They can't get there before intake closes.") and tab.is_visible("Too late")
}

test "just before morning, a party that can reach nowhere isn't sent anywhere" {
  tab = open_tab("/")
  skip(tab, 525)
  expect clock(tab) == "5:45 am" and tab.is_disabled("Skip ahead 15 minutes")
  tab.click("Find 2 beds")
  tab.click("On foot")
  expect tab.count(css(".paper")) == 0 and tab.is_visible("They're waiting inside")
}

test "the clock carries on through a reload, though nothing has been entered" {
  tab = open_tab("/")
  wait(40m + 5s)
  tab.reload()
  expect clock(tab) == "9:40 pm"
    and clock(open_tab("/")) == "9:40 pm"
    and not has_lost_night_warning(tab)
  press(tab, ["Find 2 beds", "On foot"])
  expect heading(tab) == "The Boathouse" and clock(tab) == "9:40 pm"
}

test "a night in which nothing was entered is over by the next day" {
  open_tab("/").close()
  wait(22h)
  expect clock(open_tab("/")) == "9:00 pm"
}

type Turn = pause(minutes: u8) | reload | new_tab | reopen | enter
type Turns = List<Turn> where it.size <= 6

test "whatever is opened, closed or entered, the clock goes by when the night began" (
  is_after_a_loss: Bool,
  turns: Turns,
) {
  var tab = if is_after_a_loss { after_a_lost_night() } else { open_tab("/") }
  var minutes = 0, has_entered = false
  wait(5s)
  for turn in turns {
    match turn {
      :pause(length) => {
        wait(1m * (Int(length) % 10))
        minutes += length % 10
      }
      :reload => tab.reload()
      :new_tab => tab = open_tab("/")
      :reopen => {
        tab.close()
        tab = open_tab("/")
      }
      :enter => if not has_entered {
        tab.click("Find 2 beds")
        has_entered = true
      }
    }

    expect clock(tab) == "9:{minutes.zero_pad(2)} pm"
    expect has_lost_night_warning(tab) == (is_after_a_loss and not has_entered)
  }
}

test "the clock runs, and a party can be helped, in a browser that saves nothing" {
  tab = open_blank_tab()
  tab.set_storage_full(true)
  tab.visit("/")
  wait(40m + 5s)
  press(tab, ["Find 2 beds", "On foot"])
  expect clock(tab) == "9:40 pm" and heading(tab) == "The Boathouse"
}
