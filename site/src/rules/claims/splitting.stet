// Who is in which group, as a party comes, splits, rejoins and leaves.
part of desk

spec fn Desk.splits(self) -> Int {
  if @arrival is some(arrival) { arrival.waiting.size + arrival.gone.size } else { 0 }
}

pub fn Desk.splits_only_by_choice(edit self, command: Command, now: Minute) {
  // A party is split only by the command that says they chose to.
  claim if old @is_together() and command is not :split(..) { @is_together() }
  claim if command is not :split(..) { @splits() <= old @splits() }

  // Only these commands change who's in which group.
  claim if command is not (:welcome(_) | :help(_) | :recount(..) | :change_hold(..))
      and command is not (:split(..) | :rejoin | :finish) {
    @arrival?.party == old @arrival?.party and @arrival?.waiting == old @arrival?.waiting
  }

  // A new arrival can't push out the last, and a recount can't lose a group that's waiting.
  claim if command is :welcome(_) { succeeds == (old @arrival is none) }
  claim if command is :recount(..) { succeeds == (old @is_looking() and old @is_together()) }
  claim if succeeds and command is :welcome(party) | :recount(party, _) { @arrival?.party == party }

  // A split is the one that they chose, and those who wait aren't asked what they've declined.
  claim if command is :split(first, mode) and (old @arrival) is some(before) {
    has_a_way = mode is not none or not old @is_timed_by_car()
    succeeds == (old @is_looking() and before.party.without(first) is not none and has_a_way)
      and if succeeds {
        @arrival is some(after)
          and after.party == first
          and after.waiting.last() is some(rest)
          and after.waiting == before.waiting + [rest]
          and rest.party == before.party.without(first)
          and every question: Question {
            (rest.replies.to(question) == :declined) == (old @reply_to(question) == :declined)
          }
      }
  }

  // When a group leaves, the next is helped. The arrival, with its replies, goes with the last one.
  claim if command is :finish and (old @arrival) is some(before) {
    @arrival?.party == before.waiting.last()?.party
      and @arrival?.notes.replies == before.waiting.last()?.replies
  }

  @apply(command, now)
}

pub fn Desk.rejoins_as_it_was(edit self, command: Command, now: Minute) {
  // A split remembers what the party had on record, until it's taken back or any of them leaves.
  claim if succeeds {
    before = old @memories()
    match command {
      :split(..) => (old @arrival?.notes) is some(notes)
        and @memories()
          == before + [Memory { replies: notes.replies, not_for_party: notes.not_for_party }]
      :rejoin => @memories() == before[..max(0, before.size - 1)]
      :finish => @memories().is_empty()
      :reply(..) => @memories().size == before.size
      else => @memories() == before
    }
  }

  // A reply takes its question, and nothing else, out of all that's remembered. So no rejoin can
  // bring back an answer that was changed or taken back.
  claim if succeeds and command is :reply(question, _) {
    every i, before in old @memories() {
      @memories().get(i) is some(after)
        and after.not_for_party == before.not_for_party
        and every other: Question {
          after.replies.to(other)
            == if other == question { :unasked } else { before.replies.to(other) }
        }
    }
  }

  // A rejoin gives back what's remembered, keeps what stands declined, and asks how they travel.
  claim if command == :rejoin {
    succeeds == (old @is_looking() and old @arrival?.waiting.is_empty() == false)
  }

  claim if succeeds and command == :rejoin {
    memory = old @memory()
    @arrival?.notes.not_for_party == memory.not_for_party
      and @arrival?.notes.travel is none
      and every question: Question {
        @reply_to(question)
          == if old @reply_to(question) == :declined {
            :declined
          } else {
            memory.replies.to(question)
          }
      }
  }

  @apply(command, now)
}
