// The slip of paper that a party takes with them.
import ./arrival { Arrival }
import ./buses { Ride }
import ./directory { PlaceId }
import ./fit
import ./ledger { Ledger }
import ./night { Minute, time_text }
import ./party { beds_text }
import ./prospects { Search, gets_there }
import ./ranking { Call }
import ./step { next_step, search_for }
import ./timing { can_arrive }
import ./town { Corner, Path }
import ./travel { Trip }
import ./wording

pub data Destination {
  name: Text,
  corner: Corner,
  // It's none for the warming room, which needs no call.
  phone: Text?,
  closes: Minute,
  trip: Trip,
  entrance: Text,
  checks: Text?,
  is_fallback: Bool = false,
  // They got to the first door by taxi, and that driver has kept a voucher.
  follows_a_taxi: Bool = false,
  // No voucher can be handed over, so we pay any taxi ourselves.
  is_by_phone: Bool,
}

fn Destination.is_by_taxi(self) -> Bool { @trip.route is :taxi(_) }

// What's printed about the shelter is the directory's, it would let them in, and the trip gets to
// the directory's door before the directory's closing time.
spec fn Destination.leads_to(self, id: PlaceId, search: Search) -> Bool {
  place = id.details()
  (@name == place.name and @phone == place.phone and @entrance == place.entrance)
    and (@corner == place.corner and @closes == place.closes)
    and @checks == wording.checks_text(place, search.replies)
    and fit.bar(place, search.party, search.replies) is none
    and gets_there(search, @trip, place.corner, place.closes)
}

spec fn Destination.leads_to_warming_room(self, search: Search) -> Bool {
  (@name == directory.warming_room_name and @phone is none)
    and (@corner == directory.warming_room and @closes == directory.warming_room_closes)
    and gets_there(search, @trip, directory.warming_room, directory.warming_room_closes)
}

// The fallback for the search from the first door. It's a shelter if any is worth a call, and
// otherwise the warming room, and there's none only if that's out of reach too.
spec fn is_best_fallback(second: Destination?, second_try: Search, ledger: Ledger) -> Bool {
  if ranking.fallback(second_try, ledger) is some(call) {
    return second is some(other) and other.leads_to(call.place, second_try)
  }

  if second is some(room) { return room.leads_to_warming_room(second_try) }
  ranking.trip_to_warming_room(second_try) is none
}

pub data Slip { promise: Text, first: Destination, fallback: Destination? }

spec fn Slip.avoids(self, places: [PlaceId]) -> Bool {
  every place in places {
    @first.corner != place.details().corner and @fallback?.corner != place.details().corner
  }
}

// A voucher is good for one ride.
pub fn Slip.vouchers(self) -> Int {
  if @first.is_by_phone { return 0 }
  [@first.is_by_taxi(), @fallback?.is_by_taxi() == true].count(is_a_ride => is_a_ride)
}

// Directions that are given by phone say where they start, since that isn't our door.
pub fn Slip.start(self) -> Text? {
  if @first.is_by_phone { "Start from {@first.trip.route.start().text()}." } else { none }
}

// Only a shelter can turn them away, so the warming room's slip doesn't have this.
pub fn Slip.if_turned_away(self) -> Text? {
  if @first.phone is none { return none }
  "If you're turned away, call {directory.home_name} on {directory.home_phone}."
}

pub const last_resort =
  "If you're stuck, call the night outreach van on {directory.outreach_phone}."

// The slip for the party that's being helped, if their step is one that hands out a slip.
pub fn for_arrival(arrival: Arrival, ledger: Ledger, now: Minute) -> Slip? {
  spec step = next_step(arrival, ledger, now)
  claim if step is not (:send(_) | :no_bed) { result is none }
  claim if step is :send(sent) {
    search_for(arrival, now) is some(search)
      and result is some(written)
      and written.first.trip == sent.trip
      and written.first.leads_to(sent.place, search)
      and is_best_fallback(written.fallback, ranking.turned_away(search, sent), ledger)
  }

  // It promises a bed to each of the party that's being helped, which is whom their hold is for.
  claim if step is :send(_) {
    result?.promise == "{beds_text(arrival.party.beds())} held for {arrival.party.text()}"
  }

  // The fallback never leads to a door that has said no to any of them.
  claim if result is some(written) and written.fallback is some(second) {
    every place in arrival.ever_not_for_party { second.corner != place.details().corner }
  }

  // Neither half leads to a door that has turned them away.
  claim if result is some(written) { written.avoids(arrival.turned_away_by()) }

  // Whenever they set out, up to "Leave by", they're in time for the first door, and can spend ten
  // minutes there and still set out for the fallback by the time that the slip gives.
  claim if result is some(written) {
    trip = written.first.trip
    every start in now..=trip.leave_by {
      can_arrive(trip.route.timing(trip.travel), start, written.first.closes - 5)
        and if written.fallback is some(second) {
          can_arrive(trip.route.timing(trip.travel), start, second.trip.leave_by - 10)
        }
    }
  }

  claim if step == :no_bed and search_for(arrival, now) is some(search) {
    if result is some(written) {
      written.first.leads_to_warming_room(search) and written.fallback is none
    } else {
      ranking.trip_to_warming_room(search) is none
    }
  }

  search = try search_for(arrival, now)
  match next_step(arrival, ledger, now) {
    :send(call) => for_bed(search, ledger, call)
    :no_bed => for_no_bed(search)
    else => none
  }
}

fn for_bed(search: Search, ledger: Ledger, sent: Call) -> Slip {
  claim if not search.turned_away_by.has(sent.place) { result.avoids(search.turned_away_by) }

  proof directory.doors_are_apart()
  second_try = ranking.turned_away(search, sent)
  first = shelter(search, sent)
  follows_a_taxi = first.is_by_taxi()
  other = ranking.fallback(second_try, ledger).map(call => shelter(search, call))
  second = if other is none { warming_room(second_try) } else { other }
  Slip {
    promise: "{beds_text(search.party.beds())} held for {search.party.text()}",
    first,
    fallback: second.map(to => Destination { ..to, is_fallback: true, follows_a_taxi }),
  }
}

// It's none if they can't reach even the warming room before it closes.
fn for_no_bed(search: Search) -> Slip? {
  claim if result is some(written) { written.avoids(search.turned_away_by) }

  Slip {
    promise: "A warm seat for {search.party.text()}, but no bed",
    first: try warming_room(search),
    fallback: none,
  }
}

fn shelter(search: Search, call: Call) -> Destination {
  place = call.place.details()
  Destination {
    name: place.name,
    corner: place.corner,
    phone: place.phone,
    closes: place.closes,
    trip: call.trip,
    entrance: place.entrance,
    checks: wording.checks_text(place, search.replies),
    is_by_phone: search.is_by_phone(),
  }
}

fn warming_room(search: Search) -> Destination? {
  Destination {
    name: directory.warming_room_name,
    corner: directory.warming_room,
    phone: none,
    closes: directory.warming_room_closes,
    trip: try ranking.trip_to_warming_room(search),
    entrance: "Use the step-free side door. Everyone is let in, and so are pets.",
    checks: none,
    is_by_phone: search.is_by_phone(),
  }
}

pub fn Destination.address(self) -> Text {
  if @phone is some(number) { "{@corner.text()} · {number}" } else { @corner.text() }
}

pub fn Destination.steps(self) -> List<Text> {
  voucher = if @follows_a_taxi { "the second voucher" } else { "the voucher" }
  payment = if @is_by_phone { "Say that {directory.home_name} is paying" } else { "Show {voucher}" }
  way = match @trip.route {
    :walk(path) => turns("Go", path)
    :drive(path) => turns("Drive", path)
    :taxi(_) => [
      "Call Alder Cabs on {directory.taxi_phone}. They take about {travel.taxi_wait} minutes to come.",
      "{payment}, and ask for {@corner.text()}.",
    ]
    :bus(to_stop, ride, from_stop) =>
      turns("Go", to_stop) + @bus_steps(ride) + turns("Go", from_stop)
  }

  way + [@entrance]
}

fn turns(verb: Str, path: Path) -> List<Text> {
  path.stretches().map(stretch => "{verb} {stretch.text()}.")
}

fn Destination.bus_steps(self, ride: Ride) -> List<Text> {
  timing = @trip.route.timing(@trip.travel)
  first = timing.boarding(@trip.leaves) else panic("a trip by bus has a bus to catch")
  last = timing.boarding(@trip.leave_by) else panic("a trip still works at its leave_by")

  // Nobody knows when they'll set out for a fallback, so it names no bus but the last.
  which = if @is_fallback { "next" } else { time_text(first) }
  warning = if last == first and not @is_fallback {
    "No later one gets you there in time."
  } else {
    "The last one that gets you there in time is at {time_text(last)}."
  }

  [
    "At {ride.start().text()}, take the {which} bus {ride.line.number} toward "
      + "{ride.terminus().text()}. {warning}",
    "Ride {ride.stop_count().with_noun("stop", "stops")}, and get off at {ride.end().text()}.",
  ]
}

// How to use a fallback, which starts from the first door.
pub fn Destination.fallback_advice(self) -> Text {
  caution = if @phone is none {
    "It has seats, not beds."
  } else {
    "No bed is held, so call first."
  }

  "{caution} It's {wording.trip_text(@trip)} from the first door. "
    + "Set out by {time_text(@trip.leave_by)}, as it closes at {time_text(@closes)}."
}

// The slip as a message, to send to their phone.
pub fn Slip.text(self) -> Text {
  var lines: List<Text> = [
    "{@first.name}, {@first.address()}",
    "{@promise}.",
    "Leave by {time_text(@first.trip.leave_by)}. Intake closes at {time_text(@first.closes)}.",
  ]
  if @start() is some(start) { lines.push(start) }
  lines.append(@first.lines())
  if @if_turned_away() is some(advice) { lines.push(advice) }
  if @fallback is some(second) {
    lines.extend(["", "If that falls through: {second.name}, {second.address()}"])
    lines.push(second.fallback_advice())
    lines.append(second.lines())
  }

  (lines + ["", last_resort]).join("\n")
}

fn Destination.lines(self) -> List<Text> {
  var lines = List<Text>()
  for i, step in @steps() { lines.push("{i + 1}. {step}") }
  if @checks is some(rules) { lines.push("Needs a check: {rules}.") }
  lines
}
