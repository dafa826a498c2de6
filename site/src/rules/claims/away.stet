// Following a party that has left for held beds, until it has a bed or is helped again.
part of desk

// The outcome that the command would record, and the hold of the party that it's about.
spec fn Desk.outcome_of(self, command: Command) -> (Int, Outcome)? {
  match command {
    :follow_up(id, outcome) => (id, outcome)
    :release(id) if @expected(id) is not none => (id, Outcome.never_came)
    else => none
  }
}

pub fn Desk.lists_everyone_who_leaves(edit self, command: Command, now: Minute) {
  // A group that leaves for held beds is listed. It's due when its slip says, or if it's too late
  // for a slip, five minutes before intake closes.
  claim if command is :finish
      and (old @arrival) is some(before)
      and before.notes.stage is :held(id) {
    @expected(id) is some(row)
      and row.hold.party == before.party
      and row.due == match step.next_step(before, old @ledger, now) {
        :send(call) => call.trip.arrives
        else => row.hold.place.details().closes - 5
      }
  }

  // Nobody else is listed.
  claim every id: Int {
    if @expected(id) is not none and old @expected(id) is none {
      command == :finish and old @arrival?.notes.stage == :held(id)
    }
  }

  @apply(command, now)
}

pub fn Desk.keeps_a_party_listed(edit self, command: Command, now: Minute) {
  // It stays listed, just as it was, until an outcome is recorded for it.
  claim every id: Int {
    if (old @expected(id)) is some(row) and (old @outcome_of(command))?.0 != id {
      @expected(id) == row
    }
  }

  @apply(command, now)
}

pub fn Desk.takes_any_outcome(edit self, command: Command, now: Minute) {
  // A listed party takes any outcome at any time. That's logged, and ends its hold and no other.
  // Nothing changes for whoever is being helped.
  claim if (old @outcome_of(command)) is some((id, outcome)) {
    succeeds == (old @expected(id) is not none)
      and if (old @expected(id)) is some(row) {
        event = Event.followed_up(row.hold.place, row.hold.party, outcome)
        @log == old @log + [Entry { at: now, guest: row.hold.guest, event }]
          and @arrival == old @arrival
          and @ledger.has_ended(id)
          and every other: Int {
            other == id or @ledger.holds.get(other) == (old @ledger.holds).get(other)
          }
      }
  }

  @apply(command, now)
}

pub fn Desk.keeps_what_is_noted_as_they_leave(edit self, command: Command, now: Minute) {
  // Their pace and the places to avoid are noted as they leave.
  claim if command is :finish
      and (old @arrival) is some(before)
      and before.notes.stage is :held(id) {
    @departures.get(id)?.past is some(past)
      and past.is_slow == (before.notes.travel?.is_slow == true)
      and past.not_for_party == before.notes.not_for_party
      and past.ever_not_for_party == before.ever_not_for_party
      and past.turned_away_by == before.turned_away_by()
  }

  // That stays as it is while they're listed, and is what's there if they're turned away.
  claim every id: Int {
    if old @expected(id) is not none and (old @outcome_of(command))?.0 != id {
      @departures.get(id) == (old @departures).get(id)
    }
  }

  claim if command is :follow_up(id, :turned_away(_))
      and old @expected(id) is not none
      and (old @departures).get(id) is some(noted) {
    @stranded.first()?.past == noted.past
  }

  @apply(command, now)
}

pub fn Desk.helps_those_who_are_turned_away(edit self, command: Command, now: Minute) {
  // A party that's turned away goes to the top of those who are waiting, at the door that it was
  // sent to. Nobody else joins them, and nobody leaves them but to be helped.
  claim if command is :follow_up(id, :turned_away(_)) and (old @expected(id)) is some(row) {
    @stranded.first() is some(top)
      and @stranded == [top] + old @stranded
      and (top.id == id and top.at == row.hold.place)
      and (top.party == row.hold.party and top.guest == row.hold.guest)
  } else if succeeds and command is :help(id) {
    before = old @stranded
    before.find_where(row => row.id == id) is some(at)
      and @stranded == before[..at] + before[at + 1..]
  } else {
    @stranded == old @stranded
  }

  // They can be helped whenever nobody else is. They're taken to be where they were waiting, keep
  // their number and what was noted as they left, and are asked everything else afresh.
  claim if command is :help(_) {
    succeeds == (old @arrival is none and old @called_back(command) is not none)
  }

  claim if succeeds and (old @called_back(command)) is some(row) {
    @arrival is some(arrival)
      and arrival.party == row.party
      and arrival.caller?.at == row.at
      and (@guest() == row.guest and @guests == old @guests)
      and arrival.turned_away_by() == row.past.turned_away_by + [row.at]
      and arrival.notes.not_for_party == row.past.not_for_party
      and arrival.ever_not_for_party == row.past.ever_not_for_party
      and (arrival.notes.travel is none and arrival.starts_slow() == row.past.is_slow)
      and every question: Question { @reply_to(question) == :unasked }
  }

  // Where they are, and who has turned them away, stay the same until the last of them has left.
  // Anyone new is at our own door.
  claim if command is not :help(_) and @arrival is some(arrival) {
    arrival.caller == old @arrival?.caller
  }

  @apply(command, now)
}
