import test_tabs { BrowserTab, css, open_tab, wait }
import ../helpers { couple_holding, couple_on_foot, hear_all_full, press, promise }

with test_tabs

fn voucher_steps(tab: BrowserTab) -> List<Text> {
  tab.texts(css(".paper li")).filter(step => step.contains("voucher"))
}

test "the slip has the way there, and a fallback that's timed from that door" {
  tab = couple_holding()
  expect tab.texts(css(".paper h2")) == ["St. Brendan's Hall"]
  expect promise(tab) == "2 beds held for 2 adults and 1 pet"
  expect tab.texts(css(".times dd")) == ["9:20 pm", "9:20 pm", "9:45 pm"]
  wait(3m + 5s)
  expect tab.texts(css(".times dd")) == ["9:20 pm", "9:23 pm", "9:45 pm"]
  expect tab.texts(css(".paper > ol li")) == [
    "Go 2 blocks west on Elm St to 3rd Ave.",
    "Go 3 blocks north on 3rd Ave to Birch St.",
    "Use the red door beside the church, and go up one flight.",
  ]
  expect tab.texts(css(".fallback h3")) == ["If that falls through: Second Wind"]
  expect tab.has_text(
    css(".fallback"),
    "It's 8 min on foot from the first door. Set out by 10:47 pm",
  )
  expect tab.texts(css(".fallback .check")) == ["Needs a check: Sober house."]
  tab.click("Copy as a message")
  expect (tab.copied() else "").starts_with("St. Brendan's Hall, Birch St & 3rd Ave · 555-0114\n")
}

test "each half of the slip has its own address, times and directions" {
  tab = open_tab("/")
  press(tab, ["Fewer pets", "Find 2 beds", "Their own car", "Call: County Night Shelter"])
  press(tab, ["Yes, they have ID", "2 beds free", "They'll hold 2 beds"])

  // County is 10 blocks away and Open Door is 6 from there, with 4 minutes to park at each.
  expect tab.texts(css(".paper h2, .paper h3"))
    == ["County Night Shelter", "If that falls through: Open Door Annex"]
  expect tab.texts(css(".times dd")) == ["1:41 am", "9:14 pm", "2:00 am"]
  expect tab.texts(css(".paper .address"))
    == ["Dock St & 12th Ave · 555-0100", "Elm St & 9th Ave · 555-0177"]
  expect tab.has_text(css(".paper .fallback"), "Set out by 4:45 am, as it closes at 5:00 am.")
  expect tab.texts(css(".fallback li")) == [
    "Drive 2 blocks south on 12th Ave to Foundry St.",
    "Drive 3 blocks west on Foundry St, over the bridge, to 9th Ave.",
    "Drive 1 block north on 9th Ave to Elm St.",
    "Ring at the loading dock, on the river side.",
  ]
}

test "a printout has the slip and nothing else" {
  tab = couple_holding()
  expect tab.is_visible("Order of calls") and tab.is_visible("Print")
  tab.set_printing(true)
  expect tab.is_visible("2 beds held for 2 adults and 1 pet")
  expect not tab.is_visible("Order of calls") and not tab.is_visible("Print")
}

test "a slip with two taxi rides comes with two vouchers" {
  tab = open_tab("/")
  press(tab, ["Find 2 beds", "Taxi voucher", "Yes, stairs are fine", "2 beds free"])
  tab.click("They'll hold 2 beds")
  second = "Show the second voucher, and ask for Garnet St & 11th Ave."
  expect voucher_steps(tab) == ["Show the voucher, and ask for Birch St & 3rd Ave.", second]
  expect tab.is_visible("Give them 2 taxi vouchers")
  expect tab.is_visible("If that falls through: The Boathouse")
  expect tab.has_text(css(".fallback"), "It's 25 min by taxi")
  tab.click("Copy as a message")
  expect (tab.copied() else "").contains(second)
  tab.set_printing(true)
  expect tab.is_visible(second) and not tab.is_visible("Give them 2 taxi vouchers")
}

test "a slip with one taxi ride comes with one voucher, whichever half it's in" {
  (place, is_in_fallback) = each(("The Boathouse", false), ("Marigold House", true))
  tab = open_tab("/")
  press(tab, ["Find 2 beds", "Taxi voucher", "Call: {place}"])
  if place == "Marigold House" { tab.click("A place for women") }
  press(tab, ["2 beds free", "They'll hold 2 beds"])
  expect tab.texts(css(".vouchers")) == ["Give them 1 taxi voucher"]
  expect voucher_steps(tab) is [step] and step.starts_with("Show the voucher, ")
  expect tab.has_text(css(".fallback"), "Show the voucher") == is_in_fallback
  expect is_in_fallback or tab.is_visible("If that falls through: Tannery Row Cabins")
}

test "a party on foot gets no line about vouchers" {
  expect not couple_holding().screen().contains("voucher")
}

test "the warming room's slip has a voucher only if they ride there" {
  // It's 16 minutes by taxi, and so it is on foot unless the walk is slow.
  is_slow = each(true, false)
  tab = open_tab("/")
  press(tab, ["Find 2 beds", "Taxi voucher"])
  if is_slow { tab.click("No, it has to be step-free") }
  hear_all_full(tab)
  expect tab.texts(css(".paper h2")) == ["Library Warming Room"]
  expect tab.texts(css(".vouchers")) == if is_slow { ["Give them 1 taxi voucher"] } else { [] }
  expect voucher_steps(tab).size == tab.count(css(".vouchers"))
}

test "a slip with held beds has our number, on the screen, in print and copied" {
  advice = "If you're turned away, call Lantern House on 555-0104."
  tab = couple_holding()
  expect tab.is_visible(advice)
  tab.click("Copy as a message")
  expect (tab.copied() else "").lines().has(advice)
  tab.set_printing(true)
  expect tab.is_visible(advice)
}

test "the warming room's slip doesn't, since it turns nobody away" {
  tab = couple_on_foot()
  hear_all_full(tab)
  tab.click("Copy as a message")
  for text in [tab.screen(), tab.copied() else ""] {
    expect text.contains("555-0199") and not text.contains("555-0104")
  }
}
