fn hold_for(people: Party, place: PlaceId = :motel) -> Hold {
  Hold { place, party: people, guest: 1, due: 0 }
}

test "a party's beds are subtracted, its pets aren't, and a release gives them back once" {
  var ledger = Ledger()
  ledger.hear(:motel, 5, 0)
  family = ledger.hold(hold_for(Party { adults: 1, children: 2, pets: 2 }))
  expect ledger.free(:motel) == 2 and ledger.free(:annex) is none
  expect ledger.hold(hold_for(Party { adults: 3 })) fails :too_few_beds
  _ = ledger.release(family)
  expect ledger.free(:motel) == 5
  expect ledger.release(family) fails :no_such_hold
}

test "a new count replaces the old, and earlier holds aren't subtracted from it" {
  var ledger = Ledger()
  ledger.hear(:motel, 5, 0)
  _ = ledger.hold(hold_for(Party { adults: 2 }))
  ledger.hear(:motel, 1, 10)
  expect ledger.free(:motel) == 1 and ledger.held(:motel) == 2
}

test "nothing is held at a place that hasn't been heard from" {
  var ledger = Ledger()
  ledger.hear_nothing(:motel, 5)
  expect ledger.hold(hold_for(Party { adults: 1 })) fails :too_few_beds
  expect ledger.unanswered_at(:motel) == 5
  ledger.hear(:motel, 0, 9)
  expect ledger.unanswered_at(:motel) is none
}

test "a saved ledger that promises more beds than were offered isn't loaded" {
  var ledger = Ledger()
  ledger.hear(:motel, 2, 0)
  _ = ledger.hold(hold_for(Party { adults: 2 }))
  saved = json.encode(ledger)
  expect json.try_decode<Ledger>(saved) == ledger
  expect json.try_decode<Ledger>(saved.replace(`"offered":2`, `"offered":1`)) is none
}

test "beds that are checked in to are neither held nor free, and can't be released" {
  var ledger = Ledger()
  ledger.hear(:motel, 5, 0)
  couple = ledger.hold(hold_for(Party { adults: 2 }))
  _ = ledger.hold(hold_for(Party { adults: 1 }))
  ledger.check_in(couple)
  expect ledger.free(:motel) == 2 and ledger.held(:motel) == 1
  expect ledger.release(couple) fails :no_such_hold
  expect ledger.check_in(couple) fails :no_such_hold
}

test "a changed hold takes or gives back the difference, up to the last bed" {
  var ledger = Ledger()
  ledger.hear(:motel, 5, 7)
  couple = ledger.hold(hold_for(Party { adults: 2 }))
  other = ledger.hold(hold_for(Party { adults: 1 }))
  expect ledger.change(couple, Party { adults: 5 }, 0) fails :too_few_beds
  ledger.change(couple, Party { adults: 2, children: 2 }, 0)
  expect ledger.free(:motel) == 0
  ledger.change(couple, Party { adults: 1, pets: 3 }, 0)
  expect ledger.free(:motel) == 3 and ledger.heard_at(:motel) == 7
  expect ledger.holds.get(other) == hold_for(Party { adults: 1 })
  _ = ledger.release(couple)
  expect ledger.free(:motel) == 4
  expect ledger.change(couple, Party { adults: 1 }, 0) fails :no_such_hold
}
