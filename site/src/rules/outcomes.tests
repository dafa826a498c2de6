// Checks any night of departures, outcomes and help by phone against a roll that's kept by hand.
import json
import ./commands { Command, Outcome }
import ./desk { Desk }
import ./directory { PlaceId }
import ./night { pm }
import ./party { Party }
import ./step { search_for }
import ./travel { Travel }
import ./town

// There are few, so that parties often share one. They take any adults, and stay open late.
table Shelter | place: PlaceId {
  motel       | :motel
  county      | :county
  annex       | :annex
}

// Each place says that it has five beds, so the last two don't fit.
type Adults = Int where 1 <= it <= 7

// A row is picked by its position, counting round and round.
type Turn =
  | welcome
  | split
  | rejoin
  | send(Shelter)
  // Their numbers change once the beds are held.
  | send_as(Shelter, Adults)
  | give_up
  | record(row: u8, Outcome)
  | release(row: u8)
  | help(row: u8)

// They're at the last door that turned them away, or else at ours.
data People { guest: Int, adults: Int, turned_away_by: List<PlaceId> = [] }
data Sent { people: People, place: PlaceId, due: Int, is_in_doubt: Bool = false }

// The last of `helping` is on the card. `sent` is in order of leaving.
data Roll {
  guests: Int = 0,
  helping: List<People> = [],
  // Some of those who came with `helping` have gone.
  some_have_left: Bool = false,
  sent: List<Sent> = [],
  waiting: List<People> = [],
  free: Map<PlaceId, Int> = Map(),
  checked_in: Int = 0,
  never_arrived: Int = 0,
  without_beds: Int = 0,
}

const party_size = 3

fn Roll.listed(self) -> List<Sent> { @sent.sorted_by(row => row.due) }

// A car covers a block in a minute, and takes four to park.
fn People.minutes_to(self, place: PlaceId) -> Int {
  from = @turned_away_by.last()?.details().corner else directory.home
  town.shortest_path(from, place.details().corner).blocks() + 4
}

fn Roll.see_off(edit self) -> People? {
  people = try @helping.pop()
  @some_have_left = not @helping.is_empty()
  people
}

// Only a party that hasn't split can change, and only within the five beds.
fn change_numbers(edit desk: Desk, edit roll: Roll, adults: Adults, now: Int) {
  some(:held(id)) = desk.arrival?.notes.stage else panic("beds are held")
  command = Command.change_hold(id, Party { adults }, Travel { mode: :car })
  if roll.helping.size > 1 or roll.some_have_left {
    expect desk.apply(command, now) fails :not_now
  } else if adults > 5 {
    expect desk.apply(command, now) fails :too_few_beds
  } else {
    desk.apply(command, now)
    roll.helping[0].adults = adults
  }
}

fn Roll.record(edit self, row: Sent, outcome: Outcome) {
  _ = @sent.remove(@sent.find(row) else panic("it's listed"))
  beds = row.people.adults
  match outcome {
    :got_in => @checked_in += beds
    :never_came => @never_arrived += beds
    :turned_away(_) => @waiting.insert(0, People {
      ..row.people,
      turned_away_by: row.people.turned_away_by + [row.place],
    })
  }

  if outcome is :never_came | :turned_away(:not_this_party) { @free[row.place] += beds }
  if outcome == :turned_away(:no_beds) {
    @free[row.place] = 0
    for edit other in @sent {
      if other.place == row.place { other.is_in_doubt = true }
    }
  }
}

fn take_turn(edit desk: Desk, edit roll: Roll, turn: Turn, now: Int) {
  match turn {
    :welcome => if roll.helping.is_empty() {
      desk.apply(:welcome(Party { adults: party_size }), now)
      roll.guests += 1
      roll.helping.push(People { guest: roll.guests, adults: party_size })
    }
    :split => if roll.helping.last() is some(whole) and whole.adults > 1 {
      desk.apply(:split(Party { adults: 1 }, :car), now)
      first = People { ..whole, adults: 1 }
      roll.helping[roll.helping.size - 1].adults -= 1
      roll.helping.push(first)
    }
    :rejoin => if roll.helping.size > 1 and roll.helping.pop() is some(part) {
      desk.apply(:rejoin, now)
      roll.helping[roll.helping.size - 1].adults += part.adults
    }
    :send(shelter) | :send_as(shelter, _) => if roll.helping.last() is some(asking) {
      place = shelter.place
      if asking.turned_away_by.has(place) {
        expect desk.apply(:hold(place, 5), now) fails _
        return
      }

      // They leave a minute after the beds are held.
      desk.apply(:hold(place, 5), now)
      if turn is :send_as(_, adults) { change_numbers(edit desk, edit roll, adults, now) }
      desk.apply(:finish, now + 1)
      people = roll.see_off() else panic("someone is being helped")
      roll.free[place] = 5 - people.adults
      roll.sent.push(Sent { people, place, due: now + 1 + people.minutes_to(place) })
    }
    :give_up => if roll.see_off() is some(people) {
      desk.apply(:finish, now)
      roll.without_beds += people.adults
    }
    :record(row, _) | :release(row) => if not roll.sent.is_empty() {
      at = Int(row) % roll.sent.size
      id = desk.on_their_way()[at].id
      outcome = if turn is :record(_, given) { given } else { Outcome.never_came }
      desk.apply(if turn is :release(_) { :release(id) } else { :follow_up(id, outcome) }, now)
      roll.record(roll.listed()[at], outcome)
      expect desk.apply(:release(id), now) fails :not_now
      expect desk.apply(:follow_up(id, outcome), now) fails :not_now
    }
    :help(row) => if not roll.waiting.is_empty() {
      at = Int(row) % roll.waiting.size
      command = Command.help(desk.stranded[at].id)
      if roll.helping.is_empty() {
        desk.apply(command, now)
        roll.helping.push(roll.waiting.remove(at))
      }

      expect desk.apply(command, now) fails :not_now
    }
  }
}

fn check_against(desk: Desk, roll: Roll, now: Int) {
  expect desk.on_their_way()
      .map(row => (row.hold.guest, row.hold.party.beds(), row.hold.place, row.due))
    == roll.listed().map(row => (row.people.guest, row.people.adults, row.place, row.due))
  expect desk.on_their_way().map(row => desk.holds_in_doubt().has(row.id))
    == roll.listed().map(row => row.is_in_doubt)
  expect desk.stranded.map(row => (row.guest, row.party.beds(), some(row.at)))
    == roll.waiting.map(row => (row.guest, row.adults, row.turned_away_by.last()))
  expect PlaceId.all.all(place => desk.ledger.free(place) == roll.free.get(place))
  expect desk.guests == roll.guests
  expect desk.log.sum(entry => entry.event.people_who(:got_in)) == roll.checked_in
  expect desk.log.sum(entry => entry.event.people_who(:never_came)) == roll.never_arrived
  expect desk.log.sum(entry => entry.event.people_without_beds()) == roll.without_beds
  expect desk.arrival?.party.beds() == roll.helping.last()?.adults
  if desk.arrival is some(arrival) and roll.helping.last() is some(people) {
    expect desk.guest() == people.guest
    expect search_for(arrival, now)?.turned_away_by == people.turned_away_by
  }
}

fn check_night(turns: [Turn]) {
  var desk = Desk(), roll = Roll {}
  for i, turn in turns {
    now = pm(9) + min(i, 180)
    take_turn(edit desk, edit roll, turn, now)
    if desk.arrival is not none { desk.apply(:travel(Travel { mode: :car }), now) }

    // The page is reloaded after every turn.
    desk = json.try_decode<Desk>(json.encode(desk)) else panic("a save can be read")
    check_against(desk, roll, now)
  }
}

// Three groups are out, and one of them is being helped by phone.
const busy_start: List<Turn> = [
  :welcome,
  :split,
  :send(:motel),
  :send(:motel),
  :welcome,
  :send(:annex),
  :record(2, :turned_away(:not_this_party)),
  :help(0),
]

test "everyone is followed to the end, and each bed comes back at most once" (turns: List<Turn>) {
  check_night(turns)
  check_night(busy_start + turns)
}

test "so they are when each place in turn sends them away" {
  var turns: List<Turn> = [:welcome]
  for shelter in Shelter.all {
    turns.extend([:send(shelter), :record(0, :turned_away(:no_beds)), :help(0)])
  }

  check_night(turns + [:split, :send(:motel), :rejoin, :send(:county), :give_up])
}

test "so they are when their numbers change, at our door and by phone" {
  (adults, outcome) = (each(1..=7), each(Outcome.got_in, :never_came, :turned_away(:no_beds)))
  check_night([
    :welcome, :send(:motel), :welcome, :send_as(:motel, adults), :record(1, outcome), :help(0),
    :send_as(:annex, 8 - adults), :record(0, outcome), :release(0),
  ])
}
