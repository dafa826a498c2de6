import test_tabs { css }
import ../helpers { couple_holding }

with test_tabs

test "the directory shows each place's rules, and its beds less those that are held" {
  tab = couple_holding()
  tab.click("Directory")
  expect tab.count(css(".place")) == 13
  expect tab.texts(css(".place strong"))[..2] == ["Friends Meeting House", "St. Brendan's Hall"]
  tab.type(css("input[type=search]"), "555-0114")
  expect tab.texts(css("tbody td")) == [
    "St. Brendan's Hall Birch St & 3rd Ave · 555-0114",
    "9:45 pm",
    "Yes",
    "No",
    "Up a flight of stairs",
    "3 beds left as of 9:00 pm",
    "2",
  ]
}
