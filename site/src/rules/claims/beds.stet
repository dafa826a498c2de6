// The counts of free beds, and the holds on them.
part of desk

// The place has a bed for each of them and would let them in, and they can get there in time.
spec fn Desk.may_hold(self, place: PlaceId, free: Beds, now: Minute) -> Bool {
  @is_looking()
    and @could_go_to(place, now)
    and @arrival is some(arrival)
    and free >= arrival.party.adults + arrival.party.children
}

pub fn Desk.keeps_the_count_that_it_hears(edit self, command: Command, now: Minute) {
  // A count is kept just as it was heard.
  claim if command is :hear(..) { succeeds == old @is_looking() }
  claim if command is :note_count(..) { succeeds }
  claim if succeeds and command is :hear(place, :beds(free)) | :note_count(place, free) {
    @ledger.free(place) == free
  }

  // A call to one place never changes another's count, or takes away anyone's beds.
  claim if command is :hold(place, _) | :hear(place, _) | :note_count(place, _) {
    (every other: PlaceId {
      other == place or @ledger.free(other) == old @ledger.free(other)
    }) and every id, hold in old @ledger.holds { @ledger.holds.get(id) == hold }
  }

  // Nothing but a call, a change to a hold, a release or an outcome changes a count.
  claim if command is not (:hold(..) | :hear(_, :beds(_)) | :note_count(..))
      and command is not (:change_hold(..) | :release(_) | :follow_up(..)) {
    every place: PlaceId { @ledger.free(place) == old @ledger.free(place) }
  }

  @apply(command, now)
}

pub fn Desk.holds_exactly_their_beds(edit self, command: Command, now: Minute) {
  // Beds are held only when asked for, and exactly when that's allowed.
  claim if command is not (:hold(..) | :change_hold(..) | :release(_) | :follow_up(..)) {
    @ledger.holds == old @ledger.holds
  }

  claim if command is :hold(place, free) { succeeds == old @may_hold(place, free, now) }

  // That leaves the place with what it said it had, less a bed for each of the party.
  claim if succeeds and command is :hold(place, free) {
    (old @arrival) is some(arrival) and @ledger.free(place) == free - arrival.party.beds()
  }

  // It makes one new hold, which is the one that their slip is written from.
  claim if succeeds and command is :hold(place, _) {
    @arrival?.notes.stage is some(:held(id))
      and not (old @ledger.holds).has(id)
      and @ledger.holds.size == old @ledger.holds.size + 1
      and @ledger.holds.get(id) is some(hold)
      and (hold.place == place and hold.guest == @guest())
      and (hold.party == old @arrival?.party and hold.party == @arrival?.party)
  }

  @apply(command, now)
}

pub fn Desk.gives_beds_back_once(edit self, command: Command, now: Minute) {
  // A release ends the hold that was named and no other, and gives back just that hold's beds.
  claim if command is :release(id) { succeeds == (old @ledger.holds).has(id) }
  claim if command is :release(id) and (old @ledger.holds).get(id) is some(hold) {
    @ledger.free(hold.place) == (old @ledger.free(hold.place) else 0) + hold.party.beds()
      and (every other: PlaceId {
        other == hold.place or @ledger.free(other) == old @ledger.free(other)
      })
      and every other: Int {
        @ledger.holds.get(other) == if other == id { none } else { (old @ledger.holds).get(other) }
      }
  }

  // An outcome changes no count but its own place's, which gets the beds back if nobody took them,
  // or is full as of now if it had none after all.
  claim if command is :follow_up(id, outcome) and (old @expected(id)) is some(row) {
    place = row.hold.place
    (every other: PlaceId {
      other == place or @ledger.free(other) == old @ledger.free(other)
    })
      and match outcome {
        :got_in => @ledger.free(place) == old @ledger.free(place)
        :turned_away(:no_beds) => @ledger.free(place) == 0 and @ledger.heard_at(place) == now
        :never_came | :turned_away(:not_this_party) =>
          @ledger.free(place) == (old @ledger.free(place) else 0) + row.hold.party.beds()
      }
  }

  // A hold that has ended stays ended. So it takes no second outcome, and its beds can't come back
  // twice, or after check-in.
  claim every id: Int {
    if old @ledger.has_ended(id) {
      @ledger.has_ended(id)
        and not (succeeds and command is :release(ended) | :follow_up(ended, _) and ended == id)
    }
  }

  @apply(command, now)
}
