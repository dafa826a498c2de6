// What the coordinator can tell the desk, and the record that's kept of it.
import json { Json }
import ./directory { PlaceId }
import ./ledger { Beds }
import ./night { Minute }
import ./party { Party, beds_text }
import ./questions { Question, Reply }
import ./travel { Mode, Travel }

pub type Command =
  | welcome(Party)
  // The travel is what the form showed. If it showed none, they're asked next.
  | recount(Party, Travel?)
  | travel(Travel)
  | reply(Question, Reply)
  | choose(PlaceId)
  | pass_over(PlaceId)
  | hear(PlaceId, Answer)
  // Takes down a count without ending the call.
  | note_count(PlaceId, Beds)
  | hold(PlaceId, free: Beds)
  // Changes the numbers or the travel of the party that has this hold's slip, and keeps the hold.
  | change_hold(hold: Int, party: Party, travel: Travel)
  | release(hold: Int)
  // `mode` is how the first group will travel, which only a party with a car is asked.
  | split(first: Party, mode: Mode?)
  | rejoin
  | finish
  // Says what became of a party that's on its way.
  | follow_up(hold: Int, outcome: Outcome)
  // Starts to help, by phone, the party that was turned away from that hold's beds.
  | help(hold: Int)

pub type Outcome = got_in | never_came | turned_away(Reason)
pub type Reason = not_this_party | no_beds

// How a call ended, if it didn't end with beds being held.
pub type Answer = no_answer | refused | beds(Beds)

pub type Refusal =
  | not_now
  | out_of_reach
  | too_far
  | not_allowed_in
  | too_few_beds
  | needs_an_adult
  | needs_a_mode

pub table Refusal.text(self) -> Str {
  :not_now        => "Things have moved on, so that wasn't done."
  :out_of_reach   => "They can't get there before intake closes."
  :too_far        => "They can't get there, since it's too far to walk."
  :not_allowed_in => "That place's rules don't take this party."
  :too_few_beds   => "There aren't enough beds for that many people."
  :needs_an_adult => "Each group needs an adult."
  :needs_a_mode   => "Ask how the first group will travel."
}

// No event holds a reply to a personal question.
pub type Event =
  | heard(PlaceId, Answer)
  | held(PlaceId, Party)
  | released(PlaceId, Party)
  | split(Party)
  | no_bed(Party)
  | followed_up(PlaceId, Party, Outcome)
  | hold_changed(PlaceId, Party)

pub data Entry { at: Minute, guest: Int, event: Event }
pub Entry is Json

pub fn Event.text(self) -> Text {
  match self {
    :heard(place, :no_answer) => "{place.details().name} didn't answer."
    :heard(place, :refused) => "{place.details().name} wouldn't take this party."
    :heard(place, :beds(0)) => "{place.details().name} was full."
    :heard(place, :beds(free)) => "{place.details().name} had {beds_text(free)} free."
    :held(place, party) =>
      "{place.details().name} held {beds_text(party.beds())} for {party.text()}."
    :hold_changed(place, party) =>
      "{place.details().name} now holds {beds_text(party.beds())} for {party.text()}."
    :released(place, party) => "We gave {beds_text(party.beds())} back to {place.details().name}."
    :split(party) => "A party of {party.text()} chose to split."
    :no_bed(party) => "No bed was held for {party.text()}."
    :followed_up(place, party, :got_in) => "{party.text()} got in at {place.details().name}."
    :followed_up(place, party, :never_came) => "{party.text()} never came to "
      + "{place.details().name}. We gave {beds_text(party.beds())} back."
    :followed_up(place, party, :turned_away(:not_this_party)) => "{place.details().name} turned "
      + "away {party.text()}, and wouldn't take this party. We gave {beds_text(party.beds())} back."
    :followed_up(place, party, :turned_away(:no_beds)) =>
      "{place.details().name} turned away {party.text()}, and had no beds after all."
  }
}

pub fn Event.people_without_beds(self) -> Int {
  if self is :no_bed(party) { party.beds() } else { 0 }
}

pub fn Event.people_who(self, outcome: Outcome) -> Int {
  if self is :followed_up(_, party, actual) and actual == outcome { party.beds() } else { 0 }
}
