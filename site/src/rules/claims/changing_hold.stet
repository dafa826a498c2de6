// Changing the numbers or the travel of a party whose beds are held.
part of desk

// The hold's slip is on the card and they haven't split. The place has the extra beds and would let
// the new party in, and that party can get there in time by `way`.
spec fn Desk.may_change_hold(self, id: Int, party: Party, way: Travel, now: Minute) -> Bool {
  @arrival is some(arrival)
    and (arrival.notes.stage == :held(id) and @is_together())
    and @ledger.holds.get(id) is some(hold)
    and @could_go_to(hold.place, now)
    and party.beds() - hold.party.beds() <= (@ledger.free(hold.place) else 0)
    and search_for(arrival.recounted(party, way), now) is some(search)
    and fit.bar(hold.place.details(), party, search.replies) is none
    and search.trip_to(hold.place.details().corner, hold.place.details().closes) is not none
}

pub fn Desk.changes_only_their_hold(edit self, id: Int, party: Party, way: Travel, now: Minute) {
  // A hold is changed exactly when the new party could have been given it. The same numbers and
  // travel change nothing.
  claim succeeds == old @may_change_hold(id, party, way, now)
  claim if old @arrival?.party == party and old @arrival?.notes.travel == way {
    identical(self, old self)
  }

  // It's then the new party's, at the same place and for the same arrival. The place's count moves
  // by the difference.
  claim if succeeds and (old @ledger.holds).get(id) is some(was) {
    @ledger.holds.get(id) is some(hold)
      and (hold.party == party and hold.place == was.place and hold.guest == was.guest)
      and (@arrival?.party == party and @arrival?.notes.stage == :held(id))
      and (@guests == old @guests and @guest() == old @guest())
      and (@ledger.free(hold.place) else 0)
        == (old @ledger.free(hold.place) else 0) + was.party.beds() - party.beds()
  }

  // No other party's hold or row changes, nor any other place's count, and no count looks newer.
  claim every other: Int {
    other == id or @ledger.holds.get(other) == (old @ledger.holds).get(other)
  }

  claim every other: Int { @expected(other) == old @expected(other) }
  claim every place: PlaceId {
    (old @ledger.holds).get(id)?.place == place or @ledger.free(place) == old @ledger.free(place)
  }

  claim every place: PlaceId { @ledger.heard_at(place) == old @ledger.heard_at(place) }

  // New numbers are logged, and travel alone isn't.
  claim if succeeds and (old @ledger.holds).get(id) is some(was) {
    event = Event.hold_changed(was.place, party)
    if party == was.party {
      @log == old @log
    } else {
      @log == old @log + [Entry { at: now, guest: old @guest(), event }]
    }
  }

  // It never costs them their slip, and no question comes first.
  claim if succeeds and @arrival is some(after) {
    if step.next_step(after, @ledger, now) returns next { next is :send(_) }
  }

  // Answers are kept only for the same people.
  claim if succeeds and (old @arrival?.party) is some(was) {
    has_same_people = party.adults == was.adults and party.children == was.children
    every question: Question {
      reply = old @reply_to(question)
      @reply_to(question) == if has_same_people or reply == :declined { reply } else { :unasked }
    }
  }

  @apply(:change_hold(id, party, way), now)
}
