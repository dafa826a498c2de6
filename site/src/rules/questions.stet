// The personal questions that a place's rules can depend on, and a party's replies to them.
import json { Json }

pub table Question | topic: Str | wording: Str {
  stairs           | "Stairs"   | "Can everyone manage a flight of stairs?"
  gender           | "Gender"   | "Would a place for women, or one for men, suit every adult?"
  age              | "Age"      | "How old are the adults?"
  sober            | "Sobriety" | "Could everyone stay somewhere that turns away anyone who's been drinking or using?"
  id               | "Photo ID" | "Does every adult have photo ID with them?"
}

// What a party can say. `percent` is a made-up guess at how many of those who are asked say it.
pub table Fact | question: Question | percent: Int | label: Str                   | summary: Str {
  can_climb    | :stairs            | 85           | "Yes, stairs are fine"       | "Stairs are fine"
  step_free    | :stairs            | 15           | "No, it has to be step-free" | "Step-free"
  women        | :gender            | 25           | "A place for women"          | "Women"
  men          | :gender            | 45           | "A place for men"            | "Men"
  any_gender   | :gender            | 30           | "Neither suits everyone"     | "No single-gender place"
  young        | :age               | 20           | "All under 25"               | "Under 25"
  older        | :age               | 25           | "All 55 or over"             | "55 or over"
  other_ages   | :age               | 55           | "In between, or a mix"       | "Other ages"
  sober        | :sober             | 65           | "Yes, that's fine"           | "A sober house is fine"
  not_sober    | :sober             | 35           | "No, not tonight"            | "No sober house"
  has_id       | :id                | 60           | "Yes, they have ID"          | "Has ID"
  no_id        | :id                | 40           | "No, someone doesn't"        | "No ID"
}

// The facts that a place can insist on, in the words of its rule.
pub table Fact.rule(self) -> Str? {
  :can_climb => "Up a flight of stairs"
  :women     => "Women only"
  :men       => "Men only"
  :young     => "Under 25 only"
  :older     => "55 and over only"
  :sober     => "Sober house"
  :has_id    => "Photo ID required"
  else       => none
}

pub fn Question.choices(self) -> List<Fact> { Fact.all.filter(fact => fact.question == self) }

pub type Reply = unasked | declined | told(Fact)

pub data Replies { given: Map<Question, Reply> = Map() }
pub Replies is Json

pub fn Replies.to(self, question: Question) -> Reply { @given.get(question) else :unasked }

pub fn Replies.set(edit self, question: Question, reply: Reply) {
  claim every other: Question {
    @to(other) == if other == question { reply } else { old @to(other) }
  }

  @given[question] = reply
}

// What's still known about just some of the party. "Everyone has ID" holds for any of them, but
// "someone doesn't" may not, so that's asked again if it matters. Nobody who has declined is asked
// a second time.
pub fn Replies.for_some(take self) -> Replies {
  claim every question: Question {
    result.to(question) == match @to(question) {
      :told(:step_free | :any_gender | :other_ages | :not_sober | :no_id) => :unasked
      else => @to(question)
    }
  }

  var kept = self
  kept.given.retain((_, reply) => not (reply is :told(fact) and fact.rule() is none))
  kept
}

// What's still known once someone has joined the party.
pub fn Replies.for_more(take self) -> Replies {
  claim every question: Question {
    result.to(question) == if @to(question) == :declined { :declined } else { :unasked }
  }

  var kept = self
  kept.given.retain((_, reply) => reply == :declined)
  kept
}

// These replies, with those of `earlier` for the questions that stand unasked.
pub fn Replies.filled_from(take self, earlier: Replies) -> Replies {
  claim every question: Question {
    result.to(question)
      == if @to(question) == :unasked { earlier.to(question) } else { @to(question) }
  }

  var filled = self
  for question in Question.all {
    if filled.to(question) == :unasked { filled.set(question, earlier.to(question)) }
  }

  filled
}

expect Question.all.all(question => question.choices().sum(fact => fact.percent) == 100)

test "part of a party keeps the replies that were about everyone, and those that were declined" {
  var replies = Replies {}
  replies.set(:id, :told(:has_id))
  replies.set(:gender, :told(:any_gender))
  replies.set(:age, :declined)
  kept = replies.for_some()
  expect [Question.id, :gender, :age].map(asked => kept.to(asked))
    == [:told(:has_id), :unasked, :declined]
}
