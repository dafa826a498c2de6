import ./directory
import ./night { am, pm }
import ./town { corner }

// From Elm & 5th to Garnet & 11th, which is eight blocks by the south bridge.
fn over_the_river(travel: Travel, leaves: Minute, deadline: Minute) -> (Mode, Minute, Minute)? {
  trip = try plan(corner(4, 4), corner(10, 6), travel, leaves, deadline)
  (trip.route.mode(), trip.arrives, trip.leave_by)
}

test "each way of traveling has its own arrival and its own time to leave by" {
  expect over_the_river(Travel { mode: :foot }, pm(9), pm(10)) == (:foot, pm(9, 32), pm(9, 28))
  expect over_the_river(Travel { mode: :taxi }, pm(9), pm(10)) == (:taxi, pm(9, 20), pm(9, 40))
  expect over_the_river(Travel { mode: :car }, pm(9), pm(10)) == (:car, pm(9, 12), pm(9, 48))

  // They walk for 4 minutes, are 2 early for the 9:06, ride for 9 and walk for 4. The 9:46 would
  // do.
  expect over_the_river(Travel { mode: :bus }, pm(9), pm(10)) == (:bus, pm(9, 19), pm(9, 40))
}

test "arriving at the deadline is in time, and a minute after it isn't" {
  expect over_the_river(Travel { mode: :foot }, pm(9, 28), pm(10)) is not none
  expect over_the_river(Travel { mode: :foot }, pm(9, 29), pm(10)) is none
}

test "people walk when that beats the next bus, or when the last has gone" {
  expect over_the_river(Travel { mode: :bus }, pm(9, 1), am(2)) is some((:foot, ..))
  expect over_the_river(Travel { mode: :bus }, pm(11, 20), am(2)) == (:bus, pm(11, 39), pm(11, 20))
  expect over_the_river(Travel { mode: :bus }, am(1), am(2)) == (:foot, am(1, 32), am(1, 28))
}

test "a slow walker isn't sent on a 48 minute walk, but can take the bus" {
  expect over_the_river(Travel { mode: :foot, is_slow: true }, pm(9), am(2)) is none
  slow_rider = Travel { mode: :bus, is_slow: true }
  expect over_the_river(slow_rider, pm(9), am(2)) == (:bus, pm(9, 41), pm(11, 18))
}

test "a route joins its two corners, by a means they have" (from: Corner, to: Corner, way: Travel) {
  for route in routes(from, to, way) {
    expect route.mode() == way.mode or route.mode() == :foot
    match route {
      :walk(path) | :taxi(path) | :drive(path) => expect path.from == from and path.to == to
      :bus(to_stop, ride, from_stop) => {
        expect to_stop.from == from and to_stop.to == ride.start()
        expect from_stop.from == ride.end() and from_stop.to == to
      }
    }
  }
}

test "of two stops that are equally near a door, they get off at the first" {
  // Garnet & 2nd is two blocks from the stops at 3rd and at 1st. The 10:12 is at 3rd by 10:15.
  trip = plan(corner(4, 4), corner(1, 6), Travel { mode: :bus }, pm(10, 6), pm(10, 25))
  expect trip?.arrives == pm(10, 23)
}

// The latest start by any two stops of one line, where `routes` tries only the nearest two.
fn last_start_by_any_stops(to: Corner, way: Travel, deadline: Minute) -> Minute? {
  var starts = List<Minute>()
  for line in Line.all {
    for board, first in line.stops() {
      for alight, last in line.stops() {
        (there, onward) = (town.shortest_path(directory.home, first), town.shortest_path(last, to))
        if board == alight or way.minutes_to_walk(there) + way.minutes_to_walk(onward) > 45 {
          continue
        }

        route = Route.bus(there, Ride { line, board, alight }, onward)
        if route.timing(way).last_start(deadline) is some(start) { starts.push(start) }
      }
    }
  }

  starts.max()
}

test "no other pair of stops would keep a shelter in reach from our door for longer" {
  way = Travel { mode: :bus, is_slow: each(false, true) }
  for place in directory.places {
    found = last_start(directory.home, place.corner, way, place.closes - 5) else 0
    expect found >= (last_start_by_any_stops(place.corner, way, place.closes - 5) else 0)
  }
}
