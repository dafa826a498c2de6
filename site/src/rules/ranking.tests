import ./helpers { couple_with_dog }
import ./night { am, pm }

fn order(search: Search, ledger: Ledger = Ledger()) -> List<PlaceId> {
  calls(search, ledger).map(call => call.place)
}

test "the first calls go to likely places that close soon" {
  // St. Brendan's is 60% likely to have two beds and 85% to suit. It's 20 minutes away, and they
  // have 20 to spare. The Boathouse is 50% likely and 32 minutes away, and they have 53 to spare.
  ranked = calls(couple_with_dog(), Ledger())
  expect ranked[..2].map(call => (call.place, call.score))
    == [(:brendan, 51 * 180 * 80), (:boathouse, 50 * 147 * 68)]
  expect order(couple_with_dog()).all(id => id.details().takes_pets)
}

test "a place drops off the list in the minute that it goes out of reach" {
  expect order(couple_with_dog(pm(9, 20))).has(:brendan)
  expect not order(couple_with_dog(pm(9, 21))).has(:brendan)
  expect order(couple_with_dog(pm(9, 21), :car)).first() == :brendan
  expect order(couple_with_dog(am(1), :car)).is_empty()
}

test "a place that will be out of reach before the call ends isn't rushed to the top" {
  expect order(couple_with_dog(pm(9, 18))).first() == :brendan
  expect order(couple_with_dog(pm(9, 19))).first() == :boathouse
}

test "what places said earlier changes the order" {
  var ledger = Ledger()
  ledger.hear(:brendan, 1, pm(9))
  ledger.hear(:motel, 2, pm(9))
  expect order(couple_with_dog(), ledger)[..2] == [:motel, :boathouse]
  expect not order(couple_with_dog(), ledger).has(:brendan)
  expect chance(couple_with_dog(pm(9, 44)), ledger, PlaceId.motel.details()) == 95
  expect chance(couple_with_dog(pm(9, 45)), ledger, PlaceId.motel.details()) == 75
}

test "a place that didn't pick up comes back after ten minutes, at half the chance" {
  var ledger = Ledger()
  ledger.hear_nothing(:boathouse, pm(9))
  expect not order(couple_with_dog(pm(9, 9)), ledger).has(:boathouse)
  expect order(couple_with_dog(pm(9, 10)), ledger).has(:boathouse)
  expect chance(couple_with_dog(pm(9, 10)), ledger, PlaceId.boathouse.details()) == 25
}

test "declining every question leaves the list just as it was" {
  var search = couple_with_dog()
  for question in questions.Question.all { search.replies.set(question, :declined) }
  expect calls(search, Ledger()) == calls(couple_with_dog(), Ledger())
}

test "the fallback is timed from the first door, and not from ours" {
  // They may reach the Boathouse as late as 10:25 and leave it at 10:35, too late for Second Wind.
  search = couple_with_dog(pm(9, 30))
  sent = call_to(search, Ledger(), :boathouse) else panic("it's in reach")
  expect order(search).has(:second_wind)
  expect not order(turned_away(search, sent)).has(:second_wind)
  second = fallback(turned_away(search, sent), Ledger()) else panic("there's a fallback")
  expect (second.place, second.trip.leaves, second.trip.arrives)
    == (:tannery, pm(10, 35), pm(10, 47))
}
