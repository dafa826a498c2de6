// The people who came to the door together. They're one party unless they choose to split, and then
// each part is helped in turn.
import json { Json }
import ./away { Past, Stranded }
import ./directory { PlaceId }
import ./party { Party }
import ./questions { Question, Replies, Reply }
import ./town { Corner }
import ./travel { Mode, Travel }

part slow_walk

// The place being called is kept, and not worked out afresh as the clock moves. Otherwise it could
// change in the middle of a call, and the answer would be put down to the wrong place.
pub type Stage = looking | calling(PlaceId) | held(id: Int)

pub data Notes {
  replies: Replies = Replies {},
  travel: Travel? = none,
  not_for_party: List<PlaceId> = [],
  stage: Stage = :looking,
  // With `Arrival.was_slow`, this is how a `Pace` is saved.
  left_briskly: Bool = false,
}

pub Notes is Json { not_for_party as "refused_by" }

pub data Group { party: Party, replies: Replies }

// What a party had on record just before it split, less any question that's had a reply since.
pub data Memory { replies: Replies = Replies {}, not_for_party: List<PlaceId> = [] }
pub Memory is Json { not_for_party as "refused_by" }

// People who are being helped by phone, at the door that last turned them away. `guest` is the
// number that they had at ours.
pub data Caller { guest: Int, at: PlaceId, turned_away_by: List<PlaceId> }

// `party` is being helped now, and `notes` are about them.
pub type Arrival {
  pub readonly everyone: Party,
  pub readonly party: Party,
  pub notes: Notes = Notes {},
  pub readonly waiting: List<Group> = [],
  pub readonly gone: List<Party> = [],
  // With `Notes.left_briskly`, this is how a `Pace` is saved.
  was_slow: Bool = false,
  // Each place that has been in `not_for_party` for any of them. It may be called again when things
  // change, but it's never their fallback, since nobody asks a fallback first.
  pub readonly ever_not_for_party: List<PlaceId> = [],
  // One for each split that nobody has left since. As in `waiting`, the latest split's is last.
  pub readonly memories: List<Memory> = [],
  // It's none if they're at our door.
  pub readonly caller: Caller? = none,
}
  claim @memories.size <= @waiting.size
  // Nobody is lost or counted twice, however they split and rejoin.
  claim @everyone.adults
    == @party.adults + @waiting.sum(it => it.party.adults) + @gone.sum(it => it.adults)
  claim @everyone.children
    == @party.children + @waiting.sum(it => it.party.children) + @gone.sum(it => it.children)
  claim @everyone.pets == @party.pets + @waiting.sum(it => it.party.pets) + @gone.sum(it => it.pets)

pub Arrival is Json { ever_not_for_party as "ever_refused_by" }

pub fn Arrival.new(everyone: Party) -> Arrival {
  claim result.everyone == everyone and result.party == everyone and result.is_together()

  Arrival { everyone, party: everyone }
}

pub fn Arrival.by_phone(stranded: Stranded) -> Arrival {
  past = stranded.past
  var calling = Arrival {
    everyone: stranded.party,
    party: stranded.party,
    notes: Notes { not_for_party: past.not_for_party },
    ever_not_for_party: past.ever_not_for_party,
    caller: Caller {
      guest: stranded.guest,
      at: stranded.at,
      turned_away_by: past.turned_away_by + [stranded.at],
    },
  }

  calling.carry_over(pace_on_leaving(past))
  calling
}

// What's kept about the party that's being helped, if it leaves for beds now.
pub fn Arrival.past(self) -> Past {
  Past {
    is_slow: @notes.travel?.is_slow == true,
    not_for_party: @notes.not_for_party,
    ever_not_for_party: @ever_not_for_party,
    turned_away_by: @turned_away_by(),
  }
}

pub fn Arrival.turned_away_by(self) -> [PlaceId] {
  if @caller is some(caller) { caller.turned_away_by } else { [] }
}

// Where they are, and so where each of their trips starts.
pub fn Arrival.corner(self) -> Corner {
  if @caller is some(caller) { caller.at.details().corner } else { directory.home }
}

pub fn Arrival.is_together(self) -> Bool { @waiting.is_empty() and @gone.is_empty() }

pub fn Arrival.has_car(self) -> Bool { @notes.travel?.mode == :car }

// The place said no to the party that's being helped, or they skipped it or released its beds.
pub fn Arrival.mark_not_for_party(edit self, place: PlaceId) {
  @notes.not_for_party.push(place)
  @ever_not_for_party.push(place)
}

// Takes down a reply. Whatever was said to that question before a split can no longer be relied on.
pub fn Arrival.reply(edit self, question: Question, reply: Reply) {
  @notes.replies.set(question, reply)
  forget(edit @memories, question)
  @slow_down_for(reply)
}

fn forget(edit memories: List<Memory>, question: Question) {
  claim memories.size == old memories.size
  claim every i, before in old memories {
    memories[i].not_for_party == before.not_for_party and every other: Question {
      memories[i].replies.to(other)
        == if other == question { :unasked } else { before.replies.to(other) }
    }
  }

  for edit memory in memories { memory.replies.set(question, :unasked) }
}

// `first` is helped now, and the rest wait. There may be only one car, so if they have one, `first`
// travels by `mode`. The rest are asked in their turn. Returns false, and does nothing, unless both
// parts have an adult.
pub fn Arrival.split(edit self, first: Party, mode: Mode?) -> Bool {
  require mode is not none or not @has_car()
  claim result == ((old @party).without(first) is not none)
  claim if result { @party == first and @everyone == old @everyone }
  claim if not result { identical(self, old self) }
  claim if old @has_slow_walker() { @has_slow_walker() }

  rest = @party.without(first) else return false
  pace = @pace_of_new_group()
  replies = @notes.replies.for_some()
  @waiting.push(Group { party: rest, replies })
  @memories.push(Memory { replies: @notes.replies, not_for_party: @notes.not_for_party })
  @party = first
  @notes = Notes { replies, travel: @notes.travel }
  @carry_over(pace)
  if @has_car() and mode is some(own) and edit @notes.travel is some(way) { way.mode = own }
  true
}

// Takes back the latest split. Returns false if nobody's waiting.
pub fn Arrival.rejoin(edit self) -> Bool {
  claim @waiting.size <= old @waiting.size and @gone == old @gone and @everyone == old @everyone
  claim if old @has_slow_walker() { @has_slow_walker() }

  pace = @pace_of_new_group()
  other = @waiting.pop() else return false
  @party = Party {
    adults: @party.adults + other.party.adults,
    children: @party.children + other.party.children,
    pets: @party.pets + other.party.pets,
  }

  memory = @memories.pop() else Memory {}
  replies = @notes.replies.for_more().filled_from(memory.replies)
  @notes = Notes { replies, not_for_party: memory.not_for_party }
  @carry_over(pace)
  true
}

// Turns to the next part of the party. Returns false if nobody's waiting.
pub fn Arrival.move_on(edit self) -> Bool {
  claim result == not (old @waiting).is_empty() and @everyone == old @everyone

  next = @waiting.pop() else return false
  @gone.push(@party)
  @party = next.party
  @notes = Notes { replies: next.replies }

  // Those who've left were part of every party that's remembered, so none can form again.
  @memories.clear()
  true
}

// The same arrival, with new numbers, and traveling by `way`. What was said about other people
// can't be relied on, but a pet more or less changes nothing.
pub fn Arrival.recounted(self, everyone: Party, way: Travel?) -> Arrival {
  claim result.party == everyone and result.is_together()

  claim if everyone == @party { result.notes.not_for_party == @notes.not_for_party }

  // Answers are kept only for the same people.
  claim every question: Question {
    reply = @notes.replies.to(question)
    result.notes.replies.to(question)
      == if (everyone.adults, everyone.children) == (@party.adults, @party.children)
          or reply == :declined {
            reply
          } else {
            :unasked
          }
  }

  claim result.notes.travel == way and result.caller == @caller
  claim if @has_slow_walker() and way?.is_slow != false { result.has_slow_walker() }

  has_same_people = everyone.adults == @party.adults and everyone.children == @party.children
  replies = if has_same_people { @notes.replies } else { @notes.replies.for_more() }
  not_for_party: List<PlaceId> = if everyone == @party { @notes.not_for_party } else { [] }
  var next = Arrival {
    everyone,
    party: everyone,
    notes: Notes { replies, travel: way, not_for_party },
    ever_not_for_party: @ever_not_for_party,
    caller: @caller,
  }

  next.carry_over(@pace_on_recount(has_same_people, way))
  next
}
