import test_tabs { css }
import ../helpers { calling_brendan, couple_holding, press }

with test_tabs

test "the map numbers the calls, and puts out the lights of places that are set aside" {
  tab = calling_brendan()
  expect tab.texts(css(".pin.current text")) == ["1", "St. Brendan's"]
  expect tab.count(css(".pin.lit")) == 7
  expect tab.texts(css(".pin.unlit .name"))
    == ["Friends", "Harbor Light", "Juniper", "County", "Open Door"]
}

test "the route runs from our door to theirs, and the fallback's runs on from there" {
  tab = couple_holding()
  expect tab.attribute(css(".pin.ours"), "transform") == "translate(320 214)"
  expect tab.attribute(css(".pin.current"), "transform") == "translate(206 82)"
  expect tab.attribute(css(".first polyline"), "points") == "320,214 320,214 206,214 206,82"
  expect tab.attribute(css(".route.fallback polyline"), "points") == "206,82 206,82 263,82 263,38"
}

test "a ride is drawn between its own two stops" {
  tab = calling_brendan()
  press(tab, ["Change: On foot", "Bus or on foot", "They're full"])
  expect tab.attribute(css(".first polyline:not(.walked)"), "points")
    == "320,258 434,258 548,258 688,258"
}
