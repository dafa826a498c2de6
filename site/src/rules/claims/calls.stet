// Which call is on the card, and which places are "Not for this party".
part of desk

// The place whose call is on the card, so that someone may be speaking to it.
spec fn Desk.on_the_phone(self, now: Minute) -> PlaceId? {
  opaque  // Otherwise a proof reads the whole search here, and runs out of room for `apply`.

  claim if result is some(place) { @arrival?.notes.stage == :calling(place) }

  match step.next_step(try @arrival, @ledger, now) {
    :call(call) => call.place
    :missed(place) => place
    else => none
  }
}

// The stage is the call with the best score, and the search isn't given up while there's any.
spec fn is_best(stage: Stage, search: Search, ledger: Ledger) -> Bool {
  ranked = ranking.calls(search, ledger)
  match stage {
    :calling(place) => any best in ranked {
      best.place == place and every other in ranked { other.score <= best.score }
    }
    :looking => every place in PlaceId.all { search.obstacle(ledger, place.details()) is not none }
    :held(_) => false
  }
}

spec fn Desk.is_not_for_party(self, place: PlaceId) -> Bool {
  @arrival is some(arrival) and arrival.notes.not_for_party.has(place)
}

spec fn Desk.was_ever_not_for_party(self, place: PlaceId) -> Bool {
  @arrival is some(arrival) and arrival.ever_not_for_party.has(place)
}

pub fn Desk.stays_with_the_call(edit self, command: Command, now: Minute) {
  // While they could still go to the place that's on the phone, only ending that call moves it on.
  // Otherwise what that place says would be put down to another.
  claim if command is not (:hear(..) | :hold(..) | :pass_over(_) | :choose(_) | :finish)
      and old @on_the_phone(now) is some(place)
      and @could_go_to(place, now) {
    @arrival?.notes.stage == :calling(place)
  }

  @apply(command, now)
}

pub fn Desk.suggests_the_best_call(edit self, command: Command, now: Minute) {
  // When a call ends with no beds, or an answer changes and there's no call to stay with, the call
  // that's suggested is the best that there is.
  claim if succeeds and @arrival is some(arrival) and search_for(arrival, now) is some(search) {
    may_stay = old @on_the_phone(now) is some(place) and @could_go_to(place, now)
    needs_a_call = match command {
      :hear(..) | :pass_over(_) => true
      :release(id) => old @arrival?.notes.stage == :held(id)
      :travel(_) | :recount(..) | :split(..) => not may_stay
      :reply(question, _) => old @reply_to(question) != :unasked and not may_stay
      else => false
    }

    if needs_a_call { is_best(arrival.notes.stage, search, @ledger) }
  }

  // It's remembered when a place didn't answer.
  claim if succeeds and command is :hear(place, :no_answer) { @ledger.unanswered_at(place) == now }

  @apply(command, now)
}

pub fn Desk.remembers_each_no(edit self, command: Command, now: Minute) {
  // A place is marked if it says no, or is skipped while it's in reach.
  claim if succeeds and command is :hear(place, :refused) { @is_not_for_party(place) }
  claim if succeeds and command is :pass_over(place) and old @could_go_to(place, now) {
    @is_not_for_party(place)
  }

  // It's marked only if it said no, or was skipped or released while they could have gone there.
  // Running out of time doesn't count, since a faster way of traveling may yet get them there.
  claim every place: PlaceId {
    if @is_not_for_party(place) and not old @is_not_for_party(place) {
      command == :hear(place, :refused)
        or (command == :rejoin and (old @memory()).not_for_party.has(place))
        or ((old @called_back(command)) is some(row) and row.past.not_for_party.has(place))
        or (old @could_go_to(place, now)
          and (command == :pass_over(place)
            or (command is :release(id) and (old @ledger.holds).get(id)?.place == place)))
    }
  }

  // It stays marked for as long as that same party is being helped.
  claim every place: PlaceId {
    if old @is_not_for_party(place)
        and command != :finish
        and @arrival?.party == old @arrival?.party {
      @is_not_for_party(place)
    }
  }

  // Such a place is on the card only by hand, and only until that one call ends.
  claim if succeeds
      and @arrival?.notes.stage is some(:calling(place))
      and @is_not_for_party(place) {
    command == :choose(place)
      or (old @arrival?.notes.stage == :calling(place)
        and command is not (:hear(..) | :pass_over(_) | :rejoin | :finish))
  }

  // A mark is on record until the last of them has left, so that the place can't be their fallback.
  claim if succeeds and command is :hear(place, :refused) { @was_ever_not_for_party(place) }
  claim every place: PlaceId {
    if old @was_ever_not_for_party(place) and @arrival is not none {
      @was_ever_not_for_party(place)
    }
  }

  @apply(command, now)
}
