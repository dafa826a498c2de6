// The ways to get from one corner to another, and the choice of one that arrives in time.
import json { Json }
import ./buses { Line, Ride }
import ./night { Minute }
import ./timing { Timing, can_arrive }
import ./town { Corner, Path }

pub const longest_walk = 45
pub const taxi_wait = 12
const minutes_to_park = 4
const minutes_early_at_stop = 2

pub table Mode | label: Str       | phrase: Str {
  foot         | "On foot"        | "on foot"
  bus          | "Bus or on foot" | "by bus"
  taxi         | "Taxi voucher"   | "by taxi"
  car          | "Their own car"  | "by car"
}

pub data Travel { mode: Mode, is_slow: Bool = false }
pub Travel is Json

pub fn Travel.minutes_to_walk(self, path: Path) -> Int {
  path.blocks() * if @is_slow { 6 } else { 4 }
}

pub type Route =
  | walk(Path)
  | bus(to_stop: Path, ride: Ride, from_stop: Path)
  | taxi(Path)
  | drive(Path)

// The route runs from the one corner to the other with no gap, by a means that they have, and has
// at most 45 minutes of walking.
spec fn Route.suits(self, from: Corner, to: Corner, travel: Travel) -> Bool {
  pace = if travel.is_slow { 6 } else { 4 }
  match self {
    :walk(path) => path.from == from and path.to == to and path.blocks() * pace <= 45
    :taxi(path) => travel.mode == :taxi and path.from == from and path.to == to
    :drive(path) => travel.mode == :car and path.from == from and path.to == to
    :bus(to_stop, ride, from_stop) => travel.mode == :bus
      and (to_stop.from == from and to_stop.to == ride.start())
      and (from_stop.from == ride.end() and from_stop.to == to)
      and (to_stop.blocks() + from_stop.blocks()) * pace <= 45
  }
}

// Every route that's open to them, at any time of night.
pub fn routes(from: Corner, to: Corner, travel: Travel) -> List<Route> {
  claim every route in result { route.suits(from, to, travel) }

  path = town.shortest_path(from, to)
  var found: List<Route> = [:walk(path)]
  match travel.mode {
    :foot => {}
    :bus => found.append(Line.all.flat_map(line => bus_routes(line, from, to)))
    :taxi => found.push(:taxi(path))
    :car => return [:drive(path)]
  }

  found.filter(route => route.minutes_on_foot(travel) <= longest_walk)
}

fn bus_routes(line: Line, from: Corner, to: Corner) -> List<Route> {
  line.rides(from, to).map(ride => {
    Route.bus(town.shortest_path(from, ride.start()), ride, town.shortest_path(ride.end(), to))
  })
}

fn Route.minutes_on_foot(self, travel: Travel) -> Int {
  match self {
    :walk(path) => travel.minutes_to_walk(path)
    :bus(to_stop, _, from_stop) =>
      travel.minutes_to_walk(to_stop) + travel.minutes_to_walk(from_stop)
    :taxi(_) | :drive(_) => 0
  }
}

// A car covers a block in a minute.
pub fn Route.timing(self, travel: Travel) -> Timing {
  match self {
    :walk(path) => :steady(travel.minutes_to_walk(path))
    :bus(to_stop, ride, from_stop) => :scheduled(
      travel.minutes_to_walk(to_stop) + minutes_early_at_stop,
      ride.departures(),
      ride.minutes() + travel.minutes_to_walk(from_stop),
    )
    :taxi(path) => :steady(taxi_wait + path.blocks())
    :drive(path) => :steady(path.blocks() + minutes_to_park)
  }
}

pub fn Route.start(self) -> Corner {
  match self {
    :walk(path) | :bus(path, _, _) | :taxi(path) | :drive(path) => path.from
  }
}

pub fn Route.mode(self) -> Mode {
  match self {
    :walk(_) => :foot
    :bus(..) => :bus
    :taxi(_) => :taxi
    :drive(_) => :car
  }
}

// A route that's taken at a certain time. `leave_by` is the last minute at which it still works,
// and `latest_arrival` is when it ends if they wait until then.
pub data Trip {
  route: Route,
  travel: Travel,
  leaves: Minute,
  arrives: Minute,
  leave_by: Minute,
  latest_arrival: Minute,
}

pub fn Trip.minutes(self) -> Int { @arrives - @leaves }

// The trip gets there when it says, and makes the deadline even if it's put off until `leave_by`.
pub spec fn is_in_time(trip: Trip, deadline: Int) -> Bool {
  timed = trip.route.timing(trip.travel)
  trip.leaves <= trip.leave_by
    and trip.arrives <= trip.latest_arrival <= deadline
    and can_arrive(timed, trip.leaves, trip.arrives)
    and can_arrive(timed, trip.leave_by, trip.latest_arrival)
}

fn Route.trip(self, travel: Travel, leaves: Minute, deadline: Minute) -> Trip? {
  claim (result is not none) == can_arrive(@timing(travel), leaves, deadline)
  claim if result is some(trip) {
    trip.route == self
      and trip.travel == travel
      and trip.leaves == leaves
      and is_in_time(trip, deadline)
  }

  timed = @timing(travel)
  arrives = try timed.arrival(leaves)
  if arrives > deadline { return none }
  leave_by = try timed.last_start(deadline)
  latest_arrival = try timed.arrival(leave_by)
  Trip { route: self, travel, leaves, arrives, leave_by, latest_arrival }
}

// The latest that they can set out by any route, which may not be the one that's quickest now.
pub fn last_start(from: Corner, to: Corner, travel: Travel, deadline: Minute) -> Minute? {
  claim every start: Int {
    (result is some(time) and start <= time)
      == routes(from, to, travel).any(way => can_arrive(way.timing(travel), start, deadline))
  }

  routes(from, to, travel).filter_map(route => route.timing(travel).last_start(deadline)).max()
}

// The trip that arrives soonest, if any arrives by the deadline.
pub fn plan(from: Corner, to: Corner, travel: Travel, leaves: Minute, deadline: Minute) -> Trip? {
  spec ways = routes(from, to, travel)
  claim (result is not none) == ways.any(way => can_arrive(way.timing(travel), leaves, deadline))
  claim if result is some(trip) {
    ways.has(trip.route)
      and trip.travel == travel
      and trip.leaves == leaves
      and is_in_time(trip, deadline)
  }

  routes(from, to, travel)
    .filter_map(route => route.trip(travel, leaves, deadline))
    .min_by(trip => trip.arrives)
}
