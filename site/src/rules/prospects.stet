// Which places are worth a call, for one party at one time.
import ./directory { Place, PlaceId }
import ./fit { Bar }
import ./ledger { Ledger }
import ./night { Minute }
import ./party { Party }
import ./questions { Question, Replies }
import ./timing { can_arrive }
import ./town { Corner }
import ./travel { Travel, Trip, is_in_time }

// A trip has to end this long before intake closes, to allow for a wrong turn or a queue.
pub const door_margin = 5
pub const minutes_before_retry = 10

// A party that's at `from` at the time `now`. `not_for_party` has the places that are marked "Not
// for this party", since they said no, were skipped or had their beds released.
// `ever_not_for_party` also has those from before a split, a rejoin or a recount. `turned_away_by`
// has the places that they went to and weren't let in to, which can't be tried again.
pub data Search {
  party: Party,
  replies: Replies,
  travel: Travel,
  not_for_party: List<PlaceId>,
  ever_not_for_party: List<PlaceId> = [],
  turned_away_by: List<PlaceId> = [],
  from: Corner,
  now: Minute,
}

// Anyone who has been turned away is at that door, and not at ours.
pub fn Search.is_by_phone(self) -> Bool { not @turned_away_by.is_empty() }

// The trip is by one of their routes to this very door, starts now, and beats its closing.
pub spec fn gets_there(search: Search, trip: Trip, door: Corner, closes: Int) -> Bool {
  travel.routes(search.from, door, search.travel).has(trip.route)
    and trip.travel == search.travel
    and trip.leaves == search.now
    and is_in_time(trip, closes - 5)
}

pub fn Search.trip_to(self, door: Corner, closes: Minute) -> Trip? {
  claim if result is some(trip) {
    gets_there(self, trip, door, closes) and trip.arrives < closes
  }

  claim (result is not none) == travel.routes(@from, door, @travel)
    .any(route => can_arrive(route.timing(@travel), @now, closes - 5))

  travel.plan(@from, door, @travel, @now, closes - door_margin)
}

pub type Obstacle =
  | turned_away
  | barred(Bar)
  | closed
  | too_far
  | too_late
  | not_for_party
  | too_few_beds(free: Int)
  | unanswered(at: Minute)

// Why the place isn't worth a call just now, if it isn't.
pub fn Search.obstacle(self, ledger: Ledger, place: Place) -> Obstacle? {
  claim (result is none)
    == (fit.bar(place, @party, @replies) is none
      and @trip_to(place.corner, place.closes) is not none
      and not @not_for_party.has(place.id)
      and not @turned_away_by.has(place.id)
      and not (ledger.free(place.id) is some(free) and free < @party.beds())
      and not (ledger.unanswered_at(place.id) is some(at) and @now < at + minutes_before_retry))
  claim (result == :turned_away) == @turned_away_by.has(place.id)

  if @turned_away_by.has(place.id) { return :turned_away }
  if fit.bar(place, @party, @replies) is some(bar) { return :barred(bar) }
  if @trip_to(place.corner, place.closes) is none { return @why_out_of_reach(place) }
  if @not_for_party.has(place.id) { return :not_for_party }
  if ledger.free(place.id) is some(free) and free < @party.beds() { return :too_few_beds(free) }
  if ledger.unanswered_at(place.id) is some(at) and @now < at + minutes_before_retry {
    return :unanswered(at)
  }

  none
}

fn Search.why_out_of_reach(self, place: Place) -> Obstacle {
  if @now >= place.closes { return :closed }
  if travel.routes(@from, place.corner, @travel).is_empty() { :too_far } else { :too_late }
}

// What a place said on the phone can change, so the coordinator may still choose to call it.
pub fn Obstacle.allows_call(self) -> Bool {
  self is :not_for_party | :too_few_beds(_) | :unanswered(_)
}

// Declining a question never takes a place off the list that an answer would have left on it.
pub proof fn declining_loses_no_call(
  answered: Search,
  replies: Replies,
  question: Question,
  ledger: Ledger,
  place: Place,
) {
  require replies.to(question) == :declined
  require every other: Question {
    other == question or replies.to(other) == answered.replies.to(other)
  }

  claim if answered.obstacle(ledger, place) is none {
    Search { ..answered, replies }.obstacle(ledger, place) is none
  }
}
