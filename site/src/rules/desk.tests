import ./night { pm }
import ./slip
import ./step { Step, next_step }
import ./travel { Travel }

const couple = Party { adults: 2, pets: 1 }
const walking = Travel { mode: :foot }

fn desk_after(given: [Command]) -> Desk {
  var desk = Desk()
  for command in [Command.welcome(couple), :travel(Travel { mode: :foot })] + given {
    desk.apply(command, pm(9))
  }

  desk
}

fn Desk.step(self, now: Minute = pm(9)) -> Step {
  next_step(@arrival else panic("someone is at the door"), @ledger, now)
}

test "a question is asked for the first place, and the answer decides which is called" {
  expect desk_after([]).step() == :ask(:can_climb, :brendan)
  expect desk_after([:reply(:stairs, :told(:can_climb))]).step()
    is :call(ranking.Call { place: :brendan, .. })
  expect desk_after([:reply(:stairs, :declined)]).step()
    is :call(ranking.Call { place: :brendan, .. })
  expect desk_after([:reply(:stairs, :told(:step_free))]).step() is :ask(:sober, :second_wind)
}

test "the call stays put as time passes, and no bed is held once it's out of reach" {
  var desk = desk_after([:reply(:stairs, :declined)])
  expect desk.step(pm(9, 20)) is :call(ranking.Call { place: :brendan, .. })
  expect desk.step(pm(9, 21)) == :missed(:brendan)
  expect desk.apply(:hold(:brendan, 4), pm(9, 21)) fails :out_of_reach
  desk.apply(:hold(:brendan, 4), pm(9, 20))
  expect desk.step(pm(9, 20)) is :send(_) and desk.step(pm(9, 21)) == :overdue(:brendan)
}

test "one free bed doesn't split a couple, unless they choose it" {
  var desk = desk_after([])
  expect desk.apply(:hold(:boathouse, 1), pm(9)) fails :too_few_beds
  desk.apply(:split(Party { adults: 1 }, none), pm(9))
  desk.apply(:hold(:boathouse, 1), pm(9))
  desk.apply(:finish, pm(9))
  expect desk.ledger.free(:boathouse) == 0 and desk.arrival?.party == Party { adults: 1, pets: 1 }
}

test "holding twice takes the beds once" {
  var desk = desk_after([:hold(:boathouse, 5)])
  expect desk.apply(:hold(:boathouse, 3), pm(9)) fails :not_now
  expect desk.ledger.free(:boathouse) == 3
}

test "what's saved after a party leaves has none of their replies" {
  asked = [Command.reply(:sober, :told(:not_sober)), :hold(:boathouse, 5)]
  expect json.encode(desk_after(asked)).contains("not_sober")
  expect not json.encode(desk_after(asked + [:finish])).contains("sober")
}

// The model keeps one number for each place, and changes it as someone with a pencil would.
test "any night keeps a true count, and can be saved" (given: List<(Command, u8)>) {
  var desk = desk_after([]), pencil = Map<PlaceId, Int>(), now = pm(9)
  for (command, pause) in given {
    now += pause % 8
    before = copy desk
    desk.apply(command, now) catch _ {
      expect desk == before
      continue
    }

    people = (before.arrival?.party.adults else 0) + (before.arrival?.party.children else 0)
    match command {
      :hear(place, :beds(free)) | :note_count(place, free) => pencil[place] = free
      :hold(place, free) => pencil[place] = free - people
      :change_hold(id, party, _) => if before.ledger.holds.get(id) is some(hold) {
        pencil.get_or_insert(hold.place, 0) += people - party.adults - party.children
      }
      :follow_up(id, :turned_away(:no_beds)) => if before.ledger.holds.get(id) is some(hold) {
        pencil[hold.place] = 0
      }
      :release(id) | :follow_up(id, :never_came | :turned_away(_)) => if before.ledger.holds.get(id)
          is some(hold) {
        pencil.get_or_insert(hold.place, 0) += hold.party.adults + hold.party.children
      }
      else => {}
    }

    expect PlaceId.all.all(place => desk.ledger.free(place) == pencil.get(place))
  }

  expect json.try_decode<Desk>(json.encode(desk)) == desk
}

test "a release gives back the hold that was named, among several" {
  released = each(1, 2, 3)
  var desk = Desk()
  for adults in 1..=3 {
    desk = desk.after(
      [:welcome(Party { adults }), :travel(Travel { mode: :car }), :hold(:annex, 10), :finish],
      pm(9),
    )
  }

  // Each hold's number is also its count of beds, and the last one left 7.
  desk.apply(:release(released), pm(9))
  expect desk.ledger.free(:annex) == 7 + released
  expect desk.ledger.holds.keys().sorted() == [1, 2, 3].filter(id => id != released)
  expect desk.apply(:release(released), pm(9)) fails :not_now
}

test "a hold isn't changed for a party that couldn't have been given it" {
  var desk = desk_after([:hold(:brendan, 3)])
  expect desk.apply(:change_hold(1, Party { adults: 4 }, walking), pm(9)) fails :too_few_beds
  expect desk.apply(
    :change_hold(1, Party { adults: 1, children: 1 }, walking),
    pm(9),
  ) fails :not_allowed_in

  // Marigold is three blocks off, so it has to be left for by 10:43, or by 10:37 with a child.
  slowly = Travel { ..walking, is_slow: true }
  with_child = Command.change_hold(1, Party { adults: 2, children: 1 }, slowly)
  desk = desk_after([:hold(:marigold, 3)])
  expect desk.apply(with_child, pm(10, 38)) fails :out_of_reach
  desk.apply(with_child, pm(10, 37))
  expect desk.ledger.holds.get(1)?.due == pm(10, 55)

  // Northgate is ten blocks off, which is an hour at a slow walk.
  desk = desk_after([:hold(:motel, 3)])
  expect desk.apply(with_child, pm(9)) fails :too_far
}

test "only the hold on the slip can be changed, and not after a split" {
  (hold, on_foot) = (Command.hold(:brendan, 5), Command.travel(Travel { mode: :foot }))
  split = Command.split(Party { adults: 1 }, none)
  (given, now) = each<(List<Command>, Minute)>(
    ([hold], pm(9, 21)),
    ([hold, :release(1)], pm(9)),
    ([hold, :finish], pm(9)),
    ([hold, :finish, :welcome(couple), on_foot, hold], pm(9)),
    ([split, hold], pm(9)),
    ([split, :finish, on_foot, hold], pm(9)),
  )

  expect desk_after(given)
    .after([:change_hold(1, Party { adults: 2 }, walking)], now) fails :not_now
}

test "the same numbers and travel change nothing, even later on" {
  desk = desk_after([:reply(:stairs, :told(:step_free)), :hold(:second_wind, 2)])
  expect desk.after([:change_hold(1, couple, Travel { ..walking, is_slow: true })], pm(9, 30))
    == desk
}

// What can happen between a refusal and a hold.
type Turn = split | rejoin | recount(pets: Bool) | next_group | try_again | no_answer

fn Turn.commands(self, refusing: PlaceId) -> List<Command> {
  by_car = Command.travel(Travel { mode: :car })
  match self {
    :split => [:split(Party { adults: 1 }, :car)]
    :rejoin => [:rejoin, by_car]
    :recount(pets) => [
      :recount(Party { adults: 3, pets: if pets { 1 } else { 0 } }, Travel { mode: :car }),
    ]
    :next_group => [:finish, by_car]
    :try_again => [:choose(refusing)]
    :no_answer => [:hear(refusing, :no_answer)]
  }
}

test "a place that said no is nobody's fallback, whatever happens next" (turns: List<Turn>) {
  // It has beds and stays open late, so it would be the likeliest.
  refusing = each(PlaceId.motel, :tannery)
  var desk = desk_after([
    :travel(Travel { mode: :car }),
    :hear(refusing, :beds(9)),
    :hear(refusing, :refused),
  ])

  for turn in turns {
    desk = desk.after(turn.commands(refusing), pm(9)) catch _ { continue }
    held = desk.after([:hold(:brendan, 9)], pm(9))
    written = slip.for_arrival(held.arrival else panic("they're here"), held.ledger, pm(9))
    expect written?.fallback is some(second) and second.name != refusing.details().name
  }
}
