// The two bus lines that run at night.
import ./night { Minute, am, pm }
import ./town { Corner, corner }

const minutes_between_stops = 3

// Buses leave both ends of a line at the same times.
pub table Line | number: Int | first_bus: Minute | last_bus: Minute | gap: Int {
  crosstown    | 12          | pm(8, 0)          | pm(11, 20)       | 20
  owl          | 7           | pm(8, 10)         | am(1, 10)        | 30
}

const crosstown_stops: List<Corner> = [0, 2, 4, 6, 8, 10, 12].map(avenue => corner(avenue, 5))

const owl_stops: List<Corner> = [
  corner(3, 7), corner(3, 4), corner(3, 2), corner(5, 2),
  corner(7, 2), corner(9, 2), corner(11, 2), corner(11, 0),
]

// Each stop is in a straight line from the one before.
pub fn Line.stops(self) -> List<Corner> {
  match self {
    :crosstown => crosstown_stops
    :owl => owl_stops
  }
}

// `board` and `alight` are positions in the line's stops.
pub data Ride { line: Line, board: Size, alight: Size }

// The rides between the line's nearest stops to two corners. Where two stops are equally near,
// either may be the better, so both are tried.
pub fn Line.rides(self, from: Corner, to: Corner) -> List<Ride> {
  claim every ride in result {
    ride.line == self and ride.board < @stops().size and ride.alight < @stops().size
  }

  ends = @nearest_stops(to)
  @nearest_stops(from)
    .flat_map(board => ends.map(alight => Ride { line: self, board, alight }))
    .filter(ride => ride.board != ride.alight)
}

fn Line.nearest_stops(self, place: Corner) -> List<Size> {
  claim every at in result { at < @stops().size }

  distances = @stops().map(stop => town.shortest_path(place, stop).blocks())
  least = distances.min()
  var nearest = List<Size>()
  for at, distance in distances {
    if distance == least { nearest.push(at) }
  }

  nearest
}

pub fn Ride.start(self) -> Corner { @line.stops()[@board] }
pub fn Ride.end(self) -> Corner { @line.stops()[@alight] }
pub fn Ride.stop_count(self) -> Int { (Int(@alight) - @board).abs() }
pub fn Ride.minutes(self) -> Int { @stop_count() * minutes_between_stops }

fn Ride.is_outbound(self) -> Bool { @board < @alight }

// The end of the line that the bus is heading for.
pub fn Ride.terminus(self) -> Corner {
  stops = @line.stops()
  stops[if @is_outbound() { stops.size - 1 } else { 0 }]
}

// The stops that the ride passes, in order, including both ends.
pub fn Ride.corners(self) -> List<Corner> {
  stops = @line.stops()
  if @is_outbound() { stops[@board..=@alight] } else { stops[@alight..=@board].reversed() }
}

// Every time tonight that a bus going this way leaves the stop.
pub fn Ride.departures(self) -> List<Minute> {
  stops_before = if @is_outbound() { @board } else { @line.stops().size - 1 - @board }
  first = @line.first_bus + stops_before * minutes_between_stops
  List.filled_by((@line.last_bus - @line.first_bus) / @line.gap + 1, i => first + i * @line.gap)
}

test "a bus reaches a stop later the further that is from where the bus began" {
  east = Ride { line: :crosstown, board: 2, alight: 5 }
  west = Ride { line: :crosstown, board: 2, alight: 0 }
  expect east.departures()[..2] == [pm(8, 6), pm(8, 26)] and east.departures().last() == pm(11, 26)
  expect west.departures()[..2] == [pm(8, 12), pm(8, 32)] and west.departures().last() == pm(11, 32)
  expect east.minutes() == 9 and east.terminus() == corner(12, 5)
  expect west.corners() == [corner(4, 5), corner(2, 5), corner(0, 5)]
}
