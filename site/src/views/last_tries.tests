import test_tabs { css, open_tab, wait }
import ../helpers {
  calling_brendan, couple_on_foot, end_every_call, heading, hear_all_full, press, promise,
}

with test_tabs

test "with no bed for the couple, a split is suggested but not made" {
  tab = couple_on_foot()
  hear_all_full(tab)

  // Friends, Harbor Light, County and Open Door were ruled out only by the dog.
  expect tab.texts(css(".tries span")) == ["4 more places might take one adult alone."]
  expect promise(tab) == "A warm seat for 2 adults and 1 pet, but no bed"
  tab.click("Ask them…")
  tab.click("They choose to split")
  expect heading(tab) == "Friends Meeting House"
}

test "a taxi is offered for the places that are too far for a slow walk" {
  tab = couple_on_foot()
  tab.click("No, it has to be step-free")
  hear_all_full(tab)
  expect tab.texts(css(".tries span"))[0] == "A taxi would reach 3 more places."
  tab.click("Use a voucher")
  expect heading(tab) == "The Boathouse"
}

test "a place that didn't answer is offered again, without taking the slip away" {
  tab = calling_brendan()
  tab.click("No answer")
  hear_all_full(tab)
  expect not tab.is_visible("Call again")
  wait(10m + 5s)
  expect tab.texts(css(".paper h2")) == ["Library Warming Room"]
  tab.click("Call again")
  expect heading(tab) == "St. Brendan's Hall"
}

test "a taxi is offered for a place that had beds, but went out of reach on foot" {
  // The Boathouse has to be left for by 9:53 on foot, or by 10:05 in a taxi.
  was_held = each(false, true)
  tab = calling_brendan()
  press(tab, ["Call: The Boathouse", "4 beds free"])
  if was_held { tab.click("They'll hold 2 beds") }
  wait(54m + 5s)
  tab.click(if was_held { "They're still here. Release the beds" } else { "Go to the next call" })
  hear_all_full(tab)
  expect tab.texts(css(".tries span"))[0] == "A taxi would reach 1 more place."
  tab.click("Use a voucher")
  expect heading(tab) == "The Boathouse"
}

test "a split is suggested when a place with beds wouldn't take them together" {
  tab = open_tab("/")
  press(tab, ["Fewer pets", "Find 2 beds", "On foot", "Call: The Boathouse", "6 beds free"])
  tab.click("Not this party")
  hear_all_full(tab)
  expect tab.texts(css(".tries span")) == ["1 more place might take one adult alone."]
}

test "a hint counts just the places that there are to call once it's taken" {
  ending = each("They're full", "Not this party", "Skip this place", "No answer")
  (hint, opening, choice) = each(
    ("A taxi", "Change: On foot, slow walk", "Taxi voucher"),
    ("alone", "Split up…", "They choose to split"),
  )

  tab = couple_on_foot()
  tab.click("No, it has to be step-free")
  end_every_call(tab, ending)
  words = (tab.texts(css(".tries span")).first_where(line => line.contains(hint)) else "").words()
  promised = words.list().filter_map(word => word.to_int())
  press(tab, [opening, choice])
  expect promised == [tab.count(css(".in-play li"))]
}
