import test_tabs { css, open_tab }
import ../helpers { couple_holding, skip }

with test_tabs

test "the directory shows each place's rules, and its beds less those that are held" {
  tab = couple_holding()
  tab.click("Directory")
  expect tab.count(css(".place")) == 13
  expect tab.texts(css(".place strong"))[..2] == ["Friends Meeting House", "St. Brendan's Hall"]
  tab.type(css("input[type=search]"), "555-0114")
  expect tab.texts(css("tbody td")) == [
    "St. Brendan's Hall Birch St & 3rd Ave · 555-0114",
    "9:45 pm",
    "Yes",
    "No",
    "Up a flight of stairs",
    "3 beds left as of 9:00 pm",
    "2",
  ]
}

test "it says which doors have closed, and when a place's beds aren't known" {
  tab = open_tab("/directory")
  skip(tab, 45)
  rows = tab.texts(css("tbody td")).chunks(7).map(cells => cells.join(" | "))
  expect rows[0].starts_with("Friends Meeting House") and rows[0].contains("| Closed at 9:40 pm |")
  expect rows[1].starts_with("St. Brendan's Hall") and rows[1].contains("| Closed at 9:45 pm |")
  expect rows[4].starts_with("Juniper Family Rooms")
  expect rows[4].ends_with("| 10:30 pm | No | Families only | None | Not known | 0")
}
