expect time_text(pm(9, 5)) == "9:05 pm"
expect time_text(pm(11, 59)) == "11:59 pm"
expect time_text(am(12)) == "12:00 am"
expect time_text(am(1, 30)) == "1:30 am"
expect pm(11, 59) + 1 == am(12)
expect [0, 59, 60, 135].map(span_text) == ["0 min", "59 min", "1 h", "2 h 15 min"]

test "the clock starts at nine, and counts whole minutes and skipped ones" {
  began = Clock.now()
  clock = NightClock { began, minutes_skipped: 15 }
  expect NightClock { began }.time_at(began + 59s) == pm(9)
  expect clock.time_at(began + 4h + 61s) == am(1, 16)
  expect clock.time_at(began - 3h) == pm(9, 15)
}
