// The way of traveling and the pace that a party's trips are timed by.
part of desk

spec fn Desk.is_timed_by_car(self) -> Bool { @arrival?.notes.travel?.mode == :car }

// How the command says that they travel, and at what pace.
spec fn way_given(command: Command) -> Travel? {
  match command {
    :travel(way) | :change_hold(_, _, way) => way
    :recount(_, way) => way
    else => none
  }
}

// The command says that whoever is being helped once it's done has a car.
spec fn gives_a_car(command: Command) -> Bool {
  way_given(command)?.mode == :car or command is :split(_, some(:car))
}

pub fn Desk.times_them_as_they_travel(edit self, command: Command, now: Minute) {
  // Trips are timed by the way of traveling that they gave. A change of numbers carries over no car
  // and no pace but the one that it gives.
  claim if succeeds and command is :travel(_) | :recount(..) | :change_hold(..) {
    @arrival?.notes.travel == way_given(command)
  }

  // The first group of a party with a car goes the way that it said, and any other as the party
  // did. Its pace is the party's.
  claim if succeeds and command is :split(_, mode) {
    @arrival?.notes.travel?.is_slow == old @arrival?.notes.travel?.is_slow
      and @arrival?.notes.travel?.mode
        == if old @is_timed_by_car() { mode } else { old @arrival?.notes.travel?.mode }
  }

  // No group is timed by car unless that very group was said to have one.
  claim if succeeds and @is_timed_by_car() and not gives_a_car(command) {
    old @is_timed_by_car()
      and @arrival?.party == old @arrival?.party
      and command is not (:split(..) | :rejoin | :finish)
  }

  @apply(command, now)
}

pub fn Desk.keeps_a_slow_walk(edit self, command: Command, now: Minute) {
  // Someone who can't take the stairs isn't timed at a brisk walk.
  claim if succeeds and command is :reply(_, :told(:step_free)) {
    @arrival?.notes.travel?.is_slow != false
  }

  // A slow walker isn't forgotten until they leave, or say something else about how they get about.
  claim if command is not (:reply(:stairs, _) | :finish)
      and way_given(command)?.is_slow != false
      and old @arrival?.has_slow_walker() == true {
    @arrival?.has_slow_walker() == true
  }

  @apply(command, now)
}
