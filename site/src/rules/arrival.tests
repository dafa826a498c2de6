const family = Party { adults: 2, children: 2, pets: 1 }

test "each part of a split is helped in turn, and the second is asked how it travels" {
  var arrival = Arrival(family)
  arrival.notes.travel = Travel { mode: :car }
  expect arrival.split(Party { adults: 1, children: 2 }, :bus)
  expect arrival.notes.travel == Travel { mode: :bus }
  expect arrival.move_on()
  expect arrival.party == Party { adults: 1, pets: 1 } and arrival.notes.travel is none
  expect not arrival.move_on()
}

test "a split can't leave children or a pet without an adult" {
  var arrival = Arrival(family)
  expect not arrival.split(Party { adults: 2, children: 1, pets: 1 }, none)
  expect not arrival.split(Party { adults: 2, children: 2 }, none)
  expect arrival.is_together()
}

test "a party that rejoins is whole, and isn't held to what one part said" {
  var arrival = Arrival(family)
  expect arrival.split(Party { adults: 1 }, none)
  arrival.reply(:gender, :told(:women))
  expect arrival.rejoin()
  expect arrival.party == family and arrival.is_together()
  expect arrival.notes.replies.to(:gender) == :unasked
}

test "a recount keeps the replies only if the people are the same" {
  var arrival = Arrival(family)
  arrival.notes.replies.set(:id, :told(:has_id))
  expect arrival.recounted(Party { ..family, pets: 0 }, none).notes.replies.to(:id)
    == :told(:has_id)
  expect arrival.recounted(Party { ..family, adults: 3 }, none).notes.replies.to(:id) == :unasked
}
