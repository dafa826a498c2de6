import ./helpers { couple_with_dog }
import ./night { am, pm }
import ./party { Party }
import ./travel { Mode }

fn slip_to(place: PlaceId, mode: Mode, now: Minute) -> Slip {
  search = couple_with_dog(now, mode)
  sent = ranking.call_to(search, Ledger(), place) else panic("it's in reach")
  for_bed(search, Ledger(), sent)
}

test "a slip has the bus to catch, the last that will do, and a fallback from the first door" {
  expect slip_to(:boathouse, :bus, pm(9)).text().lines() == [
    "The Boathouse, Garnet St & 11th Ave · 555-0163",
    "2 beds held for 2 adults and 1 pet.",
    "Leave by 10:00 pm. Intake closes at 10:30 pm.",
    "1. Go 1 block south on 5th Ave to Foundry St.",
    "2. At Foundry St & 5th Ave, take the 9:06 pm bus 12 toward Foundry St & 13th Ave. The last one that gets you there in time is at 10:06 pm.",
    "3. Ride 3 stops, and get off at Foundry St & 11th Ave.",
    "4. Go 1 block south on 11th Ave to Garnet St.",
    "5. Follow the lit path to the big sliding door.",
    "If you're turned away, call Lantern House on 555-0104.",
    "",
    "If that falls through: Tannery Row Cabins, Harbor St & 13th Ave · 555-0185",
    "No bed is held, so call first. It's 12 min on foot from the first door. Set out by 11:13 pm, as it closes at 11:30 pm.",
    "1. Go 2 blocks east on Garnet St to 13th Ave.",
    "2. Go 1 block south on 13th Ave to Harbor St.",
    "3. Check in at the first cabin, which has a lamp outside.",
    "Needs a check: Photo ID required.",
    "",
    "If you're stuck, call the night outreach van on 555-0199.",
  ]
}

test "a driver gets the turns, and a taxi's passenger gets the address" {
  expect slip_to(:motel, :car, pm(9)).first.steps()[..3] == [
    "Drive 2 blocks north on 5th Ave to Cedar St.",
    "Drive 6 blocks east on Cedar St, over the bridge, to 11th Ave.",
    "Drive 2 blocks north on 11th Ave to Alder St.",
  ]
  expect slip_to(:motel, :taxi, pm(9)).first.steps()[1]
    == "Show the voucher, and ask for Alder St & 11th Ave."
}

test "the last bus that gets there is said to be the last" {
  steps = slip_to(:boathouse, :bus, pm(10)).first.steps()
  expect steps[1].contains("the 10:06 pm bus")
    and steps[1].ends_with("No later one gets you there in time.")
}

test "when no other shelter is in reach, the fallback is the warming room" {
  expect slip_to(:motel, :car, am(12)).fallback?.name == "Library Warming Room"
}

test "nobody is sent to the warming room either, if it will have closed" {
  expect for_no_bed(couple_with_dog(am(5, 39)))?.first.trip.arrives == am(5, 55)
  expect for_no_bed(couple_with_dog(am(5, 40))) is none
}

test "the closing time on a slip is the directory's, after midnight too" {
  // County is 10 blocks away by the north bridge, so a car takes 14 minutes with the parking.
  search = Search { ..couple_with_dog(pm(9), :car), party: Party { adults: 2 } }
  sent = ranking.call_to(search, Ledger(), :county) else panic("it's in reach")
  expect for_bed(search, Ledger(), sent).text().lines()[..3] == [
    "County Night Shelter, Dock St & 12th Ave · 555-0100",
    "2 beds held for 2 adults.",
    "Leave by 1:41 am. Intake closes at 2:00 am.",
  ]
}

test "the fallback still works for a party that waits until the time to leave by" {
  // Leaving at 9:20, they're turned away at 9:50. The Boathouse had to be set out for by 9:36.
  written = slip_to(:brendan, :bus, pm(9))
  expect (written.first.trip.leave_by, written.first.trip.latest_arrival) == (pm(9, 20), pm(9, 40))
  second = written.fallback else panic("there's a fallback")
  expect second.name == "Tannery Row Cabins"
  expect (second.trip.leaves, second.trip.leave_by) == (pm(9, 50), pm(10, 25))
  expect second.steps()[1]
    == "At Foundry St & 3rd Ave, take the next bus 12 toward Foundry St & 13th Ave. "
      + "The last one that gets you there in time is at 10:43 pm."
}
