import test_tabs { BrowserTab, css, open_tab }
import ../helpers { couple_holding, couple_on_foot, hear_all_full, press }

with test_tabs

fn voucher_steps(tab: BrowserTab) -> List<Text> {
  tab.texts(css(".paper li")).filter(step => step.contains("voucher"))
}

test "a slip with two taxi rides comes with two vouchers" {
  tab = open_tab("/")
  press(tab, ["Find 2 beds", "Taxi voucher", "Yes, stairs are fine", "2 beds free"])
  tab.click("They'll hold 2 beds")
  second = "Show the second voucher, and ask for Garnet St & 11th Ave."
  expect voucher_steps(tab) == ["Show the voucher, and ask for Birch St & 3rd Ave.", second]
  expect tab.is_visible("Give them 2 taxi vouchers")
  expect tab.is_visible("If that falls through: The Boathouse")
  expect tab.has_text(css(".fallback"), "It's 25 min by taxi")
  tab.click("Copy as a message")
  expect (tab.copied() else "").contains(second)
  tab.set_printing(true)
  expect tab.is_visible(second) and not tab.is_visible("Give them 2 taxi vouchers")
}

test "a slip with one taxi ride comes with one voucher, whichever half it's in" {
  (place, is_in_fallback) = each(("The Boathouse", false), ("Marigold House", true))
  tab = open_tab("/")
  press(tab, ["Find 2 beds", "Taxi voucher", "Call: {place}"])
  if place == "Marigold House" { tab.click("A place for women") }
  press(tab, ["2 beds free", "They'll hold 2 beds"])
  expect tab.texts(css(".vouchers")) == ["Give them 1 taxi voucher"]
  expect voucher_steps(tab) is [step] and step.starts_with("Show the voucher, ")
  expect tab.has_text(css(".fallback"), "Show the voucher") == is_in_fallback
  expect is_in_fallback or tab.is_visible("If that falls through: Tannery Row Cabins")
}

test "a party on foot gets no line about vouchers" {
  expect not couple_holding().screen().contains("voucher")
}

test "the warming room's slip has a voucher only if they ride there" {
  // It's 16 minutes by taxi, and so it is on foot unless the walk is slow.
  is_slow = each(true, false)
  tab = open_tab("/")
  press(tab, ["Find 2 beds", "Taxi voucher"])
  if is_slow { tab.click("No, it has to be step-free") }
  hear_all_full(tab)
  expect tab.texts(css(".paper h2")) == ["Library Warming Room"]
  expect tab.texts(css(".vouchers")) == if is_slow { ["Give them 1 taxi voucher"] } else { [] }
  expect voucher_steps(tab).size == tab.count(css(".vouchers"))
}

test "a slip with held beds has our number, on the screen, in print and copied" {
  advice = "If you're turned away, call Lantern House on 555-0104."
  tab = couple_holding()
  expect tab.is_visible(advice)
  tab.click("Copy as a message")
  expect (tab.copied() else "").lines().has(advice)
  tab.set_printing(true)
  expect tab.is_visible(advice)
}

test "the warming room's slip doesn't, since it turns nobody away" {
  tab = couple_on_foot()
  hear_all_full(tab)
  tab.click("Copy as a message")
  for text in [tab.screen(), tab.copied() else ""] {
    expect text.contains("555-0199") and not text.contains("555-0104")
  }
}
