// Whether a place's rules let a party in.
import ./directory { Place }
import ./party { Party }
import ./questions { Fact, Question, Replies }

pub type Bar = pets | children | families_only | rule(Fact)

// Why the place won't take them, if it won't. Only something that they've said can count.
pub fn bar(place: Place, party: Party, replies: Replies) -> Bar? {
  claim (result is not none)
    == ((party.pets > 0 and not place.takes_pets)
      or (party.children > 0 and place.children == :not_taken)
      or (party.children == 0 and place.children == :required)
      or place.needs.any(need => replies.to(need.question) is :told(fact) and fact != need))

  if party.pets > 0 and not place.takes_pets { return :pets }
  if party.children > 0 and place.children == :not_taken { return :children }
  if party.children == 0 and place.children == :required { return :families_only }
  :rule(try place.needs.first_where(need => is_contradicted(need, replies)))
}

fn is_contradicted(need: Fact, replies: Replies) -> Bool {
  replies.to(need.question) is :told(fact) and fact != need
}

// The place's rules that need a check, because the party hasn't said whether they meet them.
pub fn checks(place: Place, replies: Replies) -> List<Fact> {
  claim every need: Fact {
    result.has(need) == (place.needs.has(need) and replies.to(need.question) is not :told(_))
  }

  place.needs.filter(need => replies.to(need.question) is not :told(_))
}

// The first of the place's rules that they haven't been asked about.
pub fn first_unasked(place: Place, replies: Replies) -> Fact? {
  claim if result is some(need) {
    place.needs.has(need) and replies.to(need.question) == :unasked
  }

  claim if result is none {
    place.needs.all(need => replies.to(need.question) != :unasked)
  }

  place.needs.first_where(need => replies.to(need.question) == :unasked)
}

// Someone who declines a question loses no place that any answer would have left open to them, and
// every place with a rule about it needs a check.
pub proof fn declining_closes_no_door(
  place: Place,
  party: Party,
  answered: Replies,
  declined: Replies,
  question: Question,
) {
  require declined.to(question) == :declined
  require every other: Question {
    other == question or declined.to(other) == answered.to(other)
  }

  claim if bar(place, party, answered) is none { bar(place, party, declined) is none }
  claim every need in place.needs {
    if need.question == question { checks(place, declined).has(need) }
  }
}

pub fn Bar.text(self) -> Str {
  match self {
    :pets => "No pets"
    :children => "No children"
    :families_only => "Families with children only"
    :rule(need) => need.rule() else need.summary
  }
}
