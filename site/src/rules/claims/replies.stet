// The replies to personal questions.
part of desk

spec fn Desk.is_worth_a_call(self, place: PlaceId, now: Minute) -> Bool {
  @arrival is some(arrival)
    and search_for(arrival, now) is some(search)
    and search.obstacle(@ledger, place.details()) is none
}

// The fact is on record for the party that's being helped, or for a group that's waiting.
spec fn Desk.was_told(self, question: Question, fact: Fact) -> Bool {
  @arrival is some(arrival)
    and (arrival.notes.replies.to(question) == :told(fact)
      or arrival.waiting.any(group => group.replies.to(question) == :told(fact)))
}

pub fn Desk.keeps_replies_as_given(edit self, command: Command, now: Minute) {
  // A reply is kept just as it was given, and changes no other.
  claim if command is :reply(question, reply) {
    succeeds == old @is_looking() and every other: Question {
      @reply_to(other) == if succeeds and other == question { reply } else { old @reply_to(other) }
    }
  }

  // Nobody is put down as having said something that they didn't say.
  claim every question: Question {
    every fact: Fact {
      if @was_told(question, fact) {
        old @was_told(question, fact)
          or command == :reply(question, :told(fact))
          or (command == :rejoin and (old @memory()).replies.to(question) == :told(fact))
      }
    }
  }

  @apply(command, now)
}

pub fn Desk.lets_them_decline(edit self, command: Command, now: Minute) {
  // A declined question stays declined until they reply again or leave.
  claim every question: Question {
    if old @reply_to(question) == :declined and command is not (:reply(..) | :finish) {
      @reply_to(question) == :declined
    }
  }

  // Declining loses them no place, and the place that the question was asked for is still called.
  claim if command is :reply(_, :declined) {
    every place: PlaceId {
      if old @is_worth_a_call(place, now) { @is_worth_a_call(place, now) }
    }
  }

  claim if command is :reply(question, :declined)
      and (old @arrival) is some(arrival)
      and step.next_step(arrival, old @ledger, now) is :ask(need, place)
      and need.question == question {
    @arrival?.notes.stage == :calling(place)
  }

  @apply(command, now)
}
