// Follows a slip as the party would, from its words alone. The speeds, the bridges and the
// timetable are written out again here, so that a mistake in the code's can't hide.
import ./commands { Command }
import ./desk { Desk }
import ./directory { PlaceId }
import ./night { am, pm }
import ./party { Party }
import ./slip
import ./travel { Mode, Travel }

// An avenue counted from the west, and a street counted from the north.
type Spot = (Int, Int)

data Walker {
  spot: Spot,
  time: Int,
  is_slow: Bool,
  has_vouchers: Bool,
  minutes_on_foot: Int = 0,
  vouchers_used: Int = 0,
}

data Timetable { stops: List<Spot>, starts: List<Int> }

const streets: List<Text> = [
  "Alder", "Birch", "Cedar", "Dock", "Elm", "Foundry", "Garnet", "Harbor",
]

const our_door: Spot = (4, 4)
const bridges: List<Int> = [2, 5]

const bus_12 = Timetable {
  stops: [(0, 5), (2, 5), (4, 5), (6, 5), (8, 5), (10, 5), (12, 5)],
  starts: List.filled_by(11, i => pm(8) + 20 * i),
}

const bus_7 = Timetable {
  stops: [(3, 7), (3, 4), (3, 2), (5, 2), (7, 2), (9, 2), (11, 2), (11, 0)],
  starts: List.filled_by(11, i => pm(8, 10) + 30 * i),
}

// What follows `opening`, as far as `closing`.
fn between(text: Str, opening: Str, closing: Str) -> Text {
  (_, some(rest)) = text.cut_text(opening) else panic("no '{opening}' in: {text}")
  rest.cut_text(closing).0
}

fn number(text: Str) -> Int { text.to_int() else panic("not a number: {text}") }

fn read_time(text: Str) -> Int {
  (hour, minute) = (number(text.cut(':').0), number(between(text, ":", " ")))
  (hour % 12 + if text.ends_with("pm") { 12 } else { 24 }) * 60 + minute
}

fn read_street(text: Str) -> Int {
  streets.find(text.cut(' ').0) else panic("no street: {text}")
}

fn read_avenue(text: Str) -> Int { number(text[..text.size - "th Ave".size]) - 1 }
fn read_spot(text: Str) -> Spot { (read_avenue(between(text, " & ", "\n")), read_street(text)) }

fn crosses_river(from: Spot, to: Spot) -> Bool { (from.0 <= 8) != (to.0 <= 8) }

// "Go 2 blocks west on Elm St to 3rd Ave."
fn Walker.turn(edit self, step: Str, pace: Int) {
  [_, count, _, heading, ..] = step.words().list() else panic("not a turn: {step}")
  (blocks, from) = (number(count), @spot)
  along = between(step.replace(", over the bridge,", ""), " on ", " to ")
  until = between(step, " to ", ".")
  if heading is "north" | "south" {
    @spot.1 += if heading == "north" { -blocks } else { blocks }
    expect @spot == (read_avenue(along), read_street(until))
  } else {
    @spot.0 += if heading == "west" { -blocks } else { blocks }
    expect @spot == (read_avenue(until), read_street(along))
    expect not crosses_river(from, @spot) or bridges.has(@spot.1)
  }

  @time += blocks * pace
  if step.starts_with("Go ") { @minutes_on_foot += blocks * pace }
}

// They catch the first bus that they're two minutes early for, and the slip has to allow for it.
fn Walker.ride(edit self, boarding: Str, riding: Str) {
  expect @spot == read_spot(between(boarding, "At ", ","))
  line = if between(boarding, " bus ", " ") == "12" { bus_12 } else { bus_7 }
  terminus = read_spot(between(boarding, " toward ", "."))
  stops = if terminus == line.stops[0] { line.stops.reversed() } else { line.stops }
  expect stops.last() == terminus

  at = stops.find(@spot) else panic("there's no stop here: {boarding}")
  caught = line.starts.map(start => start + 3 * at).first_where(bus => bus >= @time + 2)
    else panic("the last bus has gone: {boarding}")
  named = between(boarding, "take the ", " bus")
  last = if boarding.contains("No later one") { named } else { between(boarding, " is at ", ".") }
  expect caught <= read_time(last) and (named == "next" or read_time(named) <= caught)

  count = number(between(riding, "Ride ", " "))
  @spot = stops[at + count]
  @time = caught + 3 * count
  expect @spot == read_spot(between(riding, "get off at ", "."))
}

// Each driver keeps a voucher, so the slip has to name the next one.
fn Walker.take_taxi(edit self, step: Str) {
  if @has_vouchers {
    expect between(step, "Show ", ",") == ["the voucher", "the second voucher"][@vouchers_used]
    @vouchers_used += 1
  } else {
    expect step.starts_with("Say that Lantern House is paying, ")
  }

  to = read_spot(between(step, "ask for ", "."))
  ways = if crosses_river(@spot, to) { bridges } else { [to.1] }
  down = ways.map(via => (@spot.1 - via).abs() + (via - to.1).abs()).min() else 0
  @time += 12 + down + (@spot.0 - to.0).abs()
  @spot = to
}

// Follows one half of a slip, and has to end at the directory's door with five minutes to spare.
fn followed(half: Str, name: Str, start: Walker) -> Walker {
  var walker = start
  steps = half.lines()
    .filter(line => line[0].is_digit() and line[1] == '.')
    .map(line => between(line, ". ", "\n"))
  for i, step in steps[..steps.size - 1] {
    match step.cut(' ').0 {
      "Go" => walker.turn(step, if start.is_slow { 6 } else { 4 })
      "Drive" => walker.turn(step, 1)
      "At" => walker.ride(step, steps[i + 1])
      "Show" | "Say" => walker.take_taxi(step)
      else => expect step.starts_with("Ride ") or step.starts_with("Call Alder Cabs ")
    }
  }

  if steps[0].starts_with("Drive ") { walker.time += 4 }
  place = directory.places.first_where(listed => listed.name == name)
  expect place is not none or name == "Library Warming Room"
  door = place?.corner else directory.warming_room
  closes = place?.closes else am(6)
  expect walker.spot == (Int(door.avenue), Int(door.street)) and walker.time <= closes - 5
  expect read_time(between(half, " closes at ", ".")) == closes and walker.minutes_on_foot <= 45
  expect half.contains("{name}, {door.text()}") and half.contains(place?.phone else "")
  walker
}

// Tries the slip at once and at its "Leave by", and its fallback from then and at its own limit.
// The vouchers that come with it have to be just used up.
fn follow_slip(desk: Desk, name: Str, now: Int, is_slow: Bool, spot: Spot) -> Bool {
  arrival = desk.arrival else panic("someone is at the door")
  written = slip.for_arrival(arrival, desk.ledger, now) else return false
  (first, second) = written.text().cut_text("\n\nIf that falls through: ")
  leave_by = read_time(between(first, "Leave by ", "."))
  expect now <= leave_by
  has_vouchers = spot == our_door
  expect has_vouchers or read_spot(between(first, "Start from ", ".")) == spot
  for start in [now, leave_by] {
    setting_out = Walker { spot, time: start, is_slow, has_vouchers }
    there = followed(first.cut_text("\n\n").0, name, setting_out)
    if start == now { expect there.time == written.first.trip.arrives }
    if second is none { expect there.vouchers_used == written.vouchers() }
    fallback = (second else continue).cut_text("\n\n").0
    set_out_by = read_time(between(fallback, "Set out by ", ","))
    expect there.time + 10 <= set_out_by and not fallback.starts_with(name)
    for time in [there.time + 10, set_out_by] {
      ended = followed(fallback, fallback.cut(',').0, Walker { ..there, time, minutes_on_foot: 0 })
      expect ended.vouchers_used == written.vouchers()
    }
  }

  true
}

const parties: List<Party> = [Party { adults: 2 }, Party { adults: 1, children: 1, pets: 1 }]

test "whoever follows a slip is at the door in time, and so they are at its fallback" {
  travel = Travel { mode: each(Mode.foot, :bus, :taxi, :car), is_slow: each(false, true) }
  var slips = 0

  for now in pm(9)..am(6) {
    for people in parties {
      asking = Desk().after([Command.welcome(people), :travel(travel)], now)
      for place in PlaceId.all {
        held = asking.after([:hold(place, 2)], now) catch _ { continue }
        expect follow_slip(held, place.details().name, now, travel.is_slow, our_door)
        slips += 1
      }

      all_full = asking.after(PlaceId.all.map(place => Command.hear(place, :beds(0))), now)
      expect follow_slip(all_full, "Library Warming Room", now, travel.is_slow, our_door)
        or now > am(5, 30)
    }
  }

  // The loop did try some. Slow walkers, who reach the fewest places, get 952.
  expect slips > 900
}

// The desk once the place has turned a party away, and the party is being helped by phone.
fn helping_at(door: PlaceId) -> Desk {
  party = Party { adults: 1, children: if door == :juniper { 1 } else { 0 } }
  Desk().after(
    [
      :welcome(party),
      :travel(Travel { mode: :car }),
      :hold(door, 9),
      :finish,
      :follow_up(1, :turned_away(:not_this_party)),
      :help(1),
    ],
    pm(9),
  )
}

test "so is a party that starts from any door that turned it away, and it's never sent back" {
  travel = Travel { mode: each(Mode.foot, :bus, :taxi, :car), is_slow: each(false, true) }
  var slips = 0

  for door in directory.places {
    spot = (Int(door.corner.avenue), Int(door.corner.street))

    // Seven shares no factor with the buses' gaps, so each length of wait comes up.
    for now in pm(9)..am(6) by 7 {
      for people in parties {
        asking = helping_at(door.id).after([:recount(people, travel)], now)
        for place in PlaceId.all {
          held = asking.after([:hold(place, 2)], now) catch _ { continue }
          expect follow_slip(held, place.details().name, now, travel.is_slow, spot)
          written = slip.for_arrival(held.arrival else panic("they're calling"), held.ledger, now)
          expect written is some(it) and not it.text().contains(door.name)
          slips += 1
        }

        all_full = asking.after(PlaceId.all.map(place => Command.hear(place, :beds(0))), now)
        has_slip = follow_slip(all_full, "Library Warming Room", now, travel.is_slow, spot)
        expect has_slip or now > am(5, 25) or travel.mode is :foot | :bus
      }
    }
  }

  expect slips > 900
}
