const couple = Party { adults: 2 }

test "a car goes with any adult, and comes back with them or when it's picked again" {
  var form = PartyForm(couple, travel: Travel { mode: :car })
  form.recount(Party { adults: 1 })
  expect form.needs_a_mode() and form.travel() is none
  if each(true, false) { form.recount(couple) } else { form.pick(:car) }
  expect not form.needs_a_mode() and form.travel() == Travel { mode: :car }
}

test "taking back a first child takes back its tick, but not one that was there before" {
  was_slow = each(true, false)
  var form = PartyForm(couple, travel: Travel { mode: :foot, is_slow: was_slow })
  form.recount(Party { ..couple, children: 1 })
  expect form.is_slow()
  form.recount(couple)
  expect form.is_slow() == was_slow
}

test "a second child doesn't tick a box that was unticked" {
  var form = PartyForm(Party { ..couple, children: 1 }, travel: Travel { mode: :foot })
  form.recount(Party { ..couple, children: 2 })
  expect not form.is_slow()
}
