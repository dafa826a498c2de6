// What the coordinator should do next.
import ./arrival { Arrival }
import ./directory { PlaceId }
import ./fit
import ./ledger { Ledger }
import ./night { Minute }
import ./prospects { Search }
import ./questions { Fact }
import ./ranking { Call, is_sound }

pub type Step =
  | ask_travel
  // The next place to call has this rule, and they haven't been asked about it.
  | ask(need: Fact, place: PlaceId)
  | call(Call)
  // The place went out of reach while it was being called.
  | missed(PlaceId)
  | send(Call)
  // The beds are held, but it's now too late to set out for them.
  | overdue(PlaceId)
  | no_bed

pub fn Step.place(self) -> PlaceId? {
  match self {
    :ask(_, place) | :missed(place) | :overdue(place) => place
    :call(call) | :send(call) => call.place
    :ask_travel | :no_bed => none
  }
}

// The place that's on the phone, with the call unless it's now too late for that.
pub fn Step.phone_call(self) -> (PlaceId, Call?)? {
  match self {
    :call(call) => (call.place, some(call))
    :missed(place) => (place, none)
    else => none
  }
}

// It's none until they've said how they can travel.
pub fn search_for(arrival: Arrival, now: Minute) -> Search? {
  claim (result is none) == (arrival.notes.travel is none)
  claim if result is some(search) {
    search.party == arrival.party
      and search.from == (arrival.caller?.at.details().corner else directory.home)
      and search.now == now
      and arrival.notes.travel == search.travel
      and search.replies == arrival.notes.replies
      and search.not_for_party == arrival.notes.not_for_party
      and search.ever_not_for_party == arrival.ever_not_for_party
      and search.turned_away_by == arrival.turned_away_by()
  }

  Search {
    party: arrival.party,
    replies: arrival.notes.replies,
    travel: try arrival.notes.travel,
    not_for_party: arrival.notes.not_for_party,
    ever_not_for_party: arrival.ever_not_for_party,
    turned_away_by: arrival.turned_away_by(),
    from: arrival.corner(),
    now,
  }
}

pub fn next_step(arrival: Arrival, ledger: Ledger, now: Minute) -> Step {
  // A call or directions are shown only for a place that they can reach if they leave now.
  claim if result is :call(call) | :send(call) {
    search_for(arrival, now) is some(search) and is_sound(search, call)
  }

  claim if result is :send(call) {
    arrival.notes.stage is :held(id) and ledger.holds.get(id)?.place == call.place
  }

  // The step stays with the place that's being called or is holding beds, and is "too late" only if
  // they can't be sent there. "No bed" is only for a search that has run out.
  claim if search_for(arrival, now) is some(search) {
    match arrival.notes.stage {
      :looking => result == :no_bed
      :calling(place) => if ranking.call_to(search, ledger, place) is some(call) {
        result == :call(call) or (result is :ask(_, asked_for) and asked_for == place)
      } else {
        result == :missed(place)
      }
      :held(id) => if ledger.holds.get(id) is some(hold) {
        call = ranking.call_to(search, ledger, hold.place)
        result == if call is some(sent) { :send(sent) } else { :overdue(hold.place) }
      }
    }
  }

  // A personal question is asked only for a rule of the place that's about to be called, and never
  // if it has been answered or declined.
  claim if result is :ask(need, place) {
    arrival.notes.stage == :calling(place)
      and place.details().needs.has(need)
      and arrival.notes.replies.to(need.question) == :unasked
  }

  search = search_for(arrival, now) else return :ask_travel
  match arrival.notes.stage {
    :looking => :no_bed
    :calling(place) => {
      call = ranking.call_to(search, ledger, place) else return :missed(place)
      need = fit.first_unasked(place.details(), search.replies) else return :call(call)
      :ask(need, place)
    }
    :held(id) => {
      hold = ledger.holds.get(id) else return :no_bed
      :send(ranking.call_to(search, ledger, hold.place) else return :overdue(hold.place))
    }
  }
}
