// How long a journey takes, which for a bus depends on when it begins. Nothing here knows the town.
import ./night { Minute }

// A steady journey takes the same time whenever it begins. A scheduled one takes `to_stop` minutes
// to be ready at a stop, waits for one of the departures, and then takes `onward` minutes more.
pub type Timing =
  | steady(minutes: Int)
  | scheduled(to_stop: Int, departures: List<Minute>, onward: Int)

// Whether someone who sets out at `start` has any way to be there by `deadline`. The claims below
// are judged by this, and no code uses it.
pub spec fn can_arrive(timing: Timing, start: Int, deadline: Int) -> Bool {
  match timing {
    :steady(minutes) => start + minutes <= deadline
    :scheduled(to_stop, departures, onward) =>
      departures.any(bus => start + to_stop <= bus and bus + onward <= deadline)
  }
}

// The first departure that someone who sets out at `start` can catch.
pub fn Timing.boarding(self, start: Minute) -> Minute? {
  :scheduled(to_stop, departures, _) = self else return none
  departures.filter(bus => start + to_stop <= bus).min()
}

// The earliest that they can arrive. It's none once the last bus has gone.
pub fn Timing.arrival(self, start: Minute) -> Minute? {
  claim every deadline: Int {
    can_arrive(self, start, deadline) == (result is some(time) and time <= deadline)
  }

  match self {
    :steady(minutes) => start + minutes
    :scheduled(_, _, onward) => (try @boarding(start)) + onward
  }
}

// The latest that they can set out. It's none if even the first bus is too late.
pub fn Timing.last_start(self, deadline: Minute) -> Minute? {
  claim every start: Int {
    can_arrive(self, start, deadline) == (result is some(time) and start <= time)
  }

  match self {
    :steady(minutes) => deadline - minutes
    :scheduled(to_stop, departures, onward) =>
      (try departures.filter(bus => bus + onward <= deadline).max()) - to_stop
  }
}

test "a bus that's missed by a minute means waiting for the next, until there's none" {
  timing = Timing.scheduled(5, [100, 120], 10)
  expect [95, 96, 115, 116].map(start => timing.arrival(start)) == [110, 130, 130, none]
  expect [109, 110, 129, 130].map(time => timing.last_start(time)) == [none, 95, 95, 115]
}
