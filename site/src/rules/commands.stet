// What the coordinator can tell the desk, and the record that's kept of it.
import json { Json }
import ./directory { PlaceId }
import ./ledger { Beds }
import ./night { Minute }
import ./party { Party }
import ./questions { Question, Reply }
import ./travel { Travel }

pub type Command =
  | welcome(Party)
  | recount(Party)
  | travel(Travel)
  | reply(Question, Reply)
  | choose(PlaceId)
  | pass_over(PlaceId)
  | hear(PlaceId, Answer)
  | hold(PlaceId, free: Beds)
  | release(hold: Int)
  | split(first: Party)
  | rejoin
  | finish

// How a call ended, if it didn't end with beds being held.
pub type Answer = no_answer | refused | beds(Beds)

pub type Refusal = not_now | out_of_reach | not_allowed_in | too_few_beds | needs_an_adult

pub table Refusal.text(self) -> Str {
  :not_now        => "Things have moved on, so that wasn't done."
  :out_of_reach   => "They can't get there before intake closes."
  :not_allowed_in => "That place's rules don't take this party."
  :too_few_beds   => "There aren't enough beds for that many people."
  :needs_an_adult => "Each group needs an adult."
}

// No event holds a reply to a personal question.
pub type Event =
  | heard(PlaceId, Answer)
  | held(PlaceId, Party)
  | released(PlaceId, Party)
  | split(Party)
  | no_bed(Party)

pub data Entry { at: Minute, guest: Int, event: Event }
pub Entry is Json
