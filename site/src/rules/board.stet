// Sorts the whole directory into the places that are still in play and those that are set aside.
import ./directory { PlaceId }
import ./ledger { Ledger }
import ./night { Minute }
import ./prospects { Obstacle, Search }
import ./ranking { Call }

// `call` is none until it's known who's traveling and how.
pub data InPlay { key place: PlaceId, call: Call? = none }
pub data SetAside { key place: PlaceId, why: Obstacle }
pub data Board { in_play: List<InPlay>, set_aside: List<SetAside> }

// `current` is the place that the present step is about. It stays first while it can be reached.
// `turned_away_by` is for while there's no search, since that's known before they say how they
// travel.
pub fn Board.new(
  search: Search?,
  current: PlaceId?,
  ledger: Ledger,
  now: Minute,
  turned_away_by: [PlaceId] = [],
) -> Board {
  // Each trip that's listed is in time, and each place that's worth a call is listed.
  claim if search is some(seeking) {
    every row in result.in_play {
      row.call is some(call) and call.place == row.place and ranking.is_sound(seeking, call)
    }
  }

  claim if search is some(seeking) {
    every place in PlaceId.all {
      if seeking.obstacle(ledger, place.details()) is none {
        result.in_play.any(row => row.place == place)
      }
    }
  }

  // A place is set aside only for the reason that's given.
  claim if search is some(seeking) {
    every row in result.set_aside { seeking.obstacle(ledger, row.place.details()) == row.why }
  }

  party = search else return for_anyone(ledger, now, turned_away_by)
  var calls = ranking.calls(party, ledger)
  if current is some(place) and ranking.call_to(party, ledger, place) is some(call) {
    calls.retain(other => other.place != place)
    calls.insert(0, call)
  }

  prove every call in calls { ranking.is_sound(party, call) }

  var set_aside = List<SetAside>()
  for place in PlaceId.all {
    invariant every row in set_aside { party.obstacle(ledger, row.place.details()) == row.why }

    if calls.any(call => call.place == place) { continue }
    if party.obstacle(ledger, place.details()) is some(why) {
      set_aside.push(SetAside { place, why })
    }
  }

  Board {
    in_play: calls.map(call => InPlay { place: call.place, call }),
    set_aside: set_aside.sorted_by(row => not row.why.allows_call()),
  }
}

// With nobody to go by, the doors are in the order that they close.
fn for_anyone(ledger: Ledger, now: Minute, turned_away_by: [PlaceId]) -> Board {
  var board = Board { in_play: [], set_aside: [] }
  for place in PlaceId.all.sorted_by(id => id.details().closes) {
    if turned_away_by.has(place) {
      board.set_aside.push(SetAside { place, why: :turned_away })
    } else if now >= place.details().closes {
      board.set_aside.push(SetAside { place, why: :closed })
    } else if ledger.free(place) == 0 {
      board.set_aside.push(SetAside { place, why: :too_few_beds(0) })
    } else {
      board.in_play.push(InPlay { place })
    }
  }

  board
}

test "every place is on the board once" (search: Search, current: PlaceId?, wait: u8) {
  now = night.evening + wait
  for seeking in [none, some(Search { ..search, now })] {
    board = Board(seeking, current, Ledger(), now)
    listed = board.in_play.map(row => row.place) + board.set_aside.map(row => row.place)
    expect listed.sorted_by(id => Int(id)) == PlaceId.all
  }
}
