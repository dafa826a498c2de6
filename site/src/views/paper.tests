import test_tabs { BrowserTab, css, open_tab }

with test_tabs

fn after_pressing(labels: [Text]) -> BrowserTab {
  tab = open_tab("/")
  for label in labels { tab.click(label) }
  tab
}

fn voucher_steps(tab: BrowserTab) -> List<Text> {
  tab.texts(css(".paper li")).filter(step => step.contains("voucher"))
}

test "a slip with two taxi rides comes with two vouchers" {
  tab = after_pressing([
    "Find 2 beds",
    "Taxi voucher",
    "Yes, stairs are fine",
    "2 beds free",
    "They'll hold 2 beds",
  ])

  second = "Show the second voucher, and ask for Garnet St & 11th Ave."
  expect voucher_steps(tab) == ["Show the voucher, and ask for Birch St & 3rd Ave.", second]
  expect tab.is_visible("Give them 2 taxi vouchers")
  expect tab.is_visible("If that falls through: The Boathouse")
  expect tab.has_text(css(".fallback"), "It's 25 min by taxi")
}
