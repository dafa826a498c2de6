// What could still turn up a bed, once there's nobody left to call.
import ../rules/arrival { Arrival }
import ../rules/party { Party }
import ../rules/prospects { Search }
import ../rules/ranking
import ../rules/step { search_for }
import ../rules/travel { Travel }
import ../tonight { perform }
import ./splitting { SplitButton }

pub view LastTries(arrival: Arrival, search: Search) {
  live retry = tonight.board.in_play.first()?.place
  live taxi = Travel { ..search.travel, mode: :taxi }
  live by_taxi = gained(Search { ..search, travel: @taxi })
  live alone = gained_alone(arrival)

  if @retry is none and @by_taxi == 0 and @alone == 0 { return }
  <ul class="tries" aria-label="Before you send them">
    if @retry is some(place) {
      <li>
        <span>"{place.details().name} is worth another try."</span>
        <button class="small" on.click={perform([:choose(place)])}>"Call again"</button>
      </li>
    }
    if @by_taxi > 0 {
      <li>
        <span>"A taxi would reach {more_places(@by_taxi)}."</span>
        <button class="small" on.click={perform([:travel(@taxi)])}>
          if search.is_by_phone() { "Pay for a taxi" } else { "Use a voucher" }
        </button>
      </li>
    }
    if @alone > 0 {
      <li>
        <span>"{more_places(@alone)} might take one adult alone."</span>
        <SplitButton arrival={arrival} class="small">"Ask them…"</SplitButton>
      </li>
    }
  </ul>
}

// How many places that are set aside now would be worth a call for this other search.
fn gained(other: Search) -> Int {
  ranking.calls(other, tonight.ledger)
    .count(call => tonight.board.set_aside.any(row => row.place == call.place))
}

// Tries a split on a copy. An adult who goes alone leaves the pets and children with the others,
// and might be the one who keeps the car.
fn gained_alone(arrival: Arrival) -> Int {
  var apart = copy arrival
  if not apart.split(Party { adults: 1 }, arrival.notes.travel?.mode) { return 0 }
  gained(search_for(apart, tonight.now) else panic("a split keeps their way of traveling"))
}

fn more_places(count: Int) -> Text { count.with_noun("more place", "more places") }
