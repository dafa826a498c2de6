// The order of the calls, and the fallback.
import ./directory { Percent, Place, PlaceId }
import ./fit
import ./ledger { Ledger }
import ./night { Minute }
import ./prospects { Search, door_margin, gets_there }
import ./questions { Question, Replies }
import ./timing { can_arrive }
import ./travel { Trip }

// A count of free beds is trusted less once it's this old.
const minutes_fresh = 45
const minutes_for_a_call = 2
const minutes_to_be_turned_away = 10

// `trip` is the quickest way just now, and another may still work after its `leave_by`.
pub data Call { place: PlaceId, trip: Trip, in_reach_until: Minute, chance: Percent, score: Int }

pub fn Call.minutes_to_spare(self) -> Int { @in_reach_until - @trip.leaves }

// A guess at how likely the place is to take them. A rule that needs a check counts the same
// whether its question was declined or was never asked, so declining moves nothing down.
pub fn chance(search: Search, ledger: Ledger, place: Place) -> Percent {
  var percent = chance_of_beds(search, ledger, place)
  if ledger.unanswered_at(place.id) is not none { percent /= 2 }
  for need in fit.checks(place, search.replies) { percent = percent * need.percent / 100 }
  percent
}

fn chance_of_beds(search: Search, ledger: Ledger, place: Place) -> Int {
  beds = search.party.beds()
  free = ledger.free(place.id) else return max(10, place.usual_chance - 5 * (beds - 1))
  if free < beds { return 5 }
  is_fresh = ledger.heard_at(place.id) is some(at) and search.now - at < minutes_fresh
  if is_fresh { 95 } else { 75 }
}

// A door that's about to go out of reach counts for up to twice as much, since the others can
// still be called afterward. One that will be gone before a call could end gets no such favor.
fn score(percent: Percent, trip_minutes: Int, spare: Int) -> Int {
  urgency = if spare < minutes_for_a_call { 100 } else { 200 - min(spare, 100) }
  nearness = 100 - trip_minutes.clamp(0, 70)
  percent * urgency * nearness
}

// Other things being equal, a likelier place comes first, and so does a nearer one, and so does
// one that has to be left for sooner.
pub proof fn favors_likely_near_and_closing(percent: Percent, minutes: Int, spare: Int) {
  spec usual = score(percent, minutes, spare)
  claim every more: Percent { more <= percent or score(more, minutes, spare) > usual }
  claim if percent > 0 and 0 < minutes <= 70 { score(percent, minutes - 1, spare) > usual }
  claim if percent > 0 and 2 < spare <= 100 { score(percent, minutes, spare - 1) > usual }
}

// They could get there in time, nothing that they've said keeps them out, and it has never turned
// them away.
pub spec fn is_sound(search: Search, call: Call) -> Bool {
  place = call.place.details()
  gets_there(search, call.trip, place.corner, place.closes)
    and call.trip.arrives < place.closes
    and fit.bar(place, search.party, search.replies) is none
    and not search.turned_away_by.has(call.place)
}

// A call to this place, whatever it said on the phone earlier tonight.
pub fn call_to(search: Search, ledger: Ledger, id: PlaceId) -> Call? {
  claim if result is some(call) { call.place == id and is_sound(search, call) }
  claim if result is some(call) {
    spare = call.in_reach_until - search.now
    call.chance == chance(search, ledger, id.details())
      and call.score == score(call.chance, call.trip.arrives - search.now, spare)
  }

  // The time to spare runs out exactly when no route would get them there any more.
  claim if result is some(call) {
    ways = travel.routes(search.from, id.details().corner, search.travel)
    every start: Int {
      (start <= call.in_reach_until)
        == ways.any(way => can_arrive(way.timing(search.travel), start, id.details().closes - 5))
    }
  }

  claim (result is not none)
    == (fit.bar(id.details(), search.party, search.replies) is none
      and search.trip_to(id.details().corner, id.details().closes) is not none
      and not search.turned_away_by.has(id))

  place = id.details()
  if search.turned_away_by.has(id) { return none }
  if fit.bar(place, search.party, search.replies) is not none { return none }
  trip = try search.trip_to(place.corner, place.closes)
  deadline = place.closes - door_margin
  in_reach_until = try travel.last_start(search.from, place.corner, search.travel, deadline)
  percent = chance(search, ledger, place)
  points = score(percent, trip.minutes(), in_reach_until - search.now)
  Call { place: id, trip, in_reach_until, chance: percent, score: points }
}

// Every place that's worth a call, with the best first.
pub fn calls(search: Search, ledger: Ledger) -> List<Call> {
  claim every call in result { is_sound(search, call) }
  claim every call in result { call == call_to(search, ledger, call.place) }
  claim every id in PlaceId.all {
    result.any(call => call.place == id) == (search.obstacle(ledger, id.details()) is none)
  }

  claim every i in 1..result.size { result[i - 1].score >= result[i].score }

  PlaceId.all
    .filter(id => search.obstacle(ledger, id.details()) is none)
    .filter_map(id => call_to(search, ledger, id))
    .sorted_by(call => -call.score)
}

// Declining a question that hadn't been asked changes neither a place's score nor whether it's
// worth a call.
pub proof fn declining_moves_no_call(
  search: Search,
  replies: Replies,
  ledger: Ledger,
  id: PlaceId,
) {
  require every question: Question {
    replies.to(question) == search.replies.to(question)
      or (search.replies.to(question) == :unasked and replies.to(question) == :declined)
  }

  spec declined = Search { ..search, replies }
  claim call_to(declined, ledger, id) == call_to(search, ledger, id)
  claim declined.obstacle(ledger, id.details()) == search.obstacle(ledger, id.details())

  prove fit.checks(id.details(), replies) == fit.checks(id.details(), search.replies)
}

// Where they'd be, and when, if the place that they're sent to turned them away at its door. The
// slip lets them put off leaving, so this is for the latest that they could get there.
pub fn turned_away(search: Search, sent: Call) -> Search {
  claim result.from == sent.place.details().corner
  claim result.now == sent.trip.latest_arrival + 10
  claim result.not_for_party == search.not_for_party + search.ever_not_for_party + [sent.place]
  claim every place in search.ever_not_for_party { result.not_for_party.has(place) }
  claim result.party == search.party and result.travel == search.travel
  claim result.replies == search.replies and result.turned_away_by == search.turned_away_by

  Search {
    ..search,
    from: sent.place.details().corner,
    now: sent.trip.latest_arrival + minutes_to_be_turned_away,
    not_for_party: search.not_for_party + search.ever_not_for_party + [sent.place],
  }
}

// They get only one more try, so it goes to the likeliest place and not to the most urgent.
pub fn fallback(second_try: Search, ledger: Ledger) -> Call? {
  claim (result is none) == calls(second_try, ledger).is_empty()
  claim if result is some(call) {
    is_sound(second_try, call)
      and not second_try.not_for_party.has(call.place)
      and second_try.obstacle(ledger, call.place.details()) is none
      and every other in calls(second_try, ledger) { other.chance <= call.chance }
  }

  calls(second_try, ledger).min_by(call => (-call.chance, call.trip.arrives))
}

pub fn trip_to_warming_room(search: Search) -> Trip? {
  claim if result is some(trip) {
    gets_there(search, trip, directory.warming_room, directory.warming_room_closes)
  }

  claim (result is none)
    == (search.trip_to(directory.warming_room, directory.warming_room_closes) is none)

  search.trip_to(directory.warming_room, directory.warming_room_closes)
}
