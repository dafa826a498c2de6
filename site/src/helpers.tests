import test_tabs { BrowserTab, css, open_tab, role }

pub fn heading(tab: BrowserTab) -> Text { tab.texts(css("h1")).join(" / ") }

// The couple with a dog, on foot, at the first question.
pub fn couple_on_foot() -> BrowserTab {
  tab = open_tab("/")
  tab.click("Find 2 beds")
  tab.click("On foot")
  tab
}

// The same, at the first call, which is to St. Brendan's.
pub fn calling_brendan() -> BrowserTab {
  tab = couple_on_foot()
  tab.click("Yes, stairs are fine")
  tab
}

// The couple hold two of St. Brendan's five beds.
pub fn couple_placed() -> BrowserTab {
  tab = calling_brendan()
  tab.click("5 beds free")
  tab.click("They'll hold 2 beds")
  tab
}

pub fn hear_all_full(tab: BrowserTab) { end_every_call(tab, "They're full") }

// Declines every question, and ends every call in the same way, until there's nobody left to call.
pub fn end_every_call(tab: BrowserTab, ending: Str) {
  for _ in 0..20 {
    if tab.is_visible(role(:button, ending)) { tab.click(ending) }
    if tab.is_visible("They'd rather not say") { tab.click("They'd rather not say") }
  }
}
