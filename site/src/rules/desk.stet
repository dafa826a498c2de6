// All that the front desk knows tonight. It changes only by `apply`, so the claims there cover
// whatever the page does.
import json { Json }
import ./arrival { Arrival, Caller, Memory, Stage }
import ./away { Departure, Expected, Past, Stranded }
import ./commands { Answer, Command, Entry, Event, Outcome, Refusal }
import ./directory { PlaceId }
import ./fit
import ./ledger { Beds, Hold, Ledger }
import ./night { Minute }
import ./party { Party }
import ./prospects { Search, door_margin }
import ./questions { Fact, Question, Reply }
import ./ranking
import ./step { search_for }
import ./travel { Mode, Travel }

pub type Desk {
  pub readonly ledger: Ledger = Ledger(),
  pub readonly arrival: Arrival? = none,
  // How many arrivals there have been, which is also the number of the latest.
  pub readonly guests: Int = 0,
  pub readonly log: List<Entry> = [],
  // By hold. A party that was seen off by an older page has none.
  departures: Map<Int, Departure> = Map(),
  // The last to be turned away is first.
  pub readonly stranded: List<Stranded> = [],
}
  // Everyone who has a bed held was due at its door before intake closed.
  claim every _, hold in @ledger.holds { hold.due < hold.place.details().closes }
  // A party that's told it has beds does have a hold, and it's for all of them.
  claim if @arrival is some(arrival) and arrival.notes.stage is :held(id) {
    @ledger.holds.get(id)?.party == arrival.party
  }

pub Desk is Json

pub fn Desk.new() -> Desk { Desk {} }

// The number of the arrival that's being helped, or else of the latest.
pub fn Desk.guest(self) -> Int { @arrival?.caller?.guest else @guests }

// The party that has left for this hold's beds, if it has.
pub fn Desk.expected(self, id: Int) -> Expected? {
  claim (result is not none) == (@ledger.holds.has(id) and @arrival?.notes.stage != :held(id))
  claim if result is some(row) { row.id == id and @ledger.holds.get(id) == row.hold }
  claim if result is some(row) { row.due == (@departures.get(id)?.due else row.hold.due) }

  if @arrival?.notes.stage == :held(id) { return none }
  hold = try @ledger.holds.get(id)
  Expected { id, hold, due: @departures.get(id)?.due else hold.due }
}

// Everyone who has left for held beds, earliest due first, and then in order of leaving.
pub fn Desk.on_their_way(self) -> List<Expected> {
  claim every id: Int {
    if @expected(id) is some(row) { result.has(row) }
  }

  claim every row in result { @expected(row.id) == row }
  claim every i in 1..result.size {
    (result[i - 1].due, result[i - 1].id) <= (result[i].due, result[i].id)
  }

  @ledger.holds.keys().filter_map(id => @expected(id)).sorted_by(row => (row.due, row.id))
}

// The holds whose place has turned a party away for want of beds since they were made. Each hold
// is logged as it's made, and they're numbered from 1 in that order.
pub fn Desk.holds_in_doubt(self) -> Set<Int> {
  var latest = 0, last_doubted = Map<PlaceId, Int>()
  for entry in @log {
    match entry.event {
      :held(..) => latest += 1
      :followed_up(place, _, :turned_away(:no_beds)) => last_doubted[place] = latest
      else => {}
    }
  }

  var doubted = Set<Int>()
  for id, hold in @ledger.holds {
    if last_doubted.get(hold.place) is some(last) and id <= last { doubted.add(id) }
  }

  doubted
}

spec fn Desk.is_together(self) -> Bool {
  @arrival is not some(arrival) or (arrival.is_together() and arrival.party == arrival.everyone)
}

spec fn Desk.splits(self) -> Int {
  if @arrival is some(arrival) { arrival.waiting.size + arrival.gone.size } else { 0 }
}

// Someone is being helped, and has no beds yet.
spec fn Desk.is_looking(self) -> Bool {
  @arrival is some(arrival) and arrival.notes.stage is not :held(_)
}

// The place has a bed for each of them and would let them in, and they can get there in time.
spec fn Desk.may_hold(self, place: PlaceId, free: Beds, now: Minute) -> Bool {
  @is_looking()
    and @could_go_to(place, now)
    and @arrival is some(arrival)
    and free >= arrival.party.adults + arrival.party.children
}

// The hold's slip is on the card and they haven't split. The place has the extra beds and would let
// the new party in, and that party can get there in time by `way`.
spec fn Desk.may_change_hold(self, id: Int, party: Party, way: Travel, now: Minute) -> Bool {
  opaque
  @arrival is some(arrival)
    and (arrival.notes.stage == :held(id) and @is_together())
    and @ledger.holds.get(id) is some(hold)
    and @could_go_to(hold.place, now)
    and party.beds() - hold.party.beds() <= (@ledger.free(hold.place) else 0)
    and search_for(arrival.recounted(party, way), now) is some(search)
    and fit.bar(hold.place.details(), party, search.replies) is none
    and search.trip_to(hold.place.details().corner, hold.place.details().closes) is not none
}

spec fn Desk.is_worth_a_call(self, place: PlaceId, now: Minute) -> Bool {
  @arrival is some(arrival)
    and search_for(arrival, now) is some(search)
    and search.obstacle(@ledger, place.details()) is none
}

// The place whose call is on the card, so that someone may be speaking to it.
spec fn Desk.on_the_phone(self, now: Minute) -> PlaceId? {
  opaque

  claim if result is some(place) { @arrival?.notes.stage == :calling(place) }

  match step.next_step(try @arrival, @ledger, now) {
    :call(call) => call.place
    :missed(place) => place
    else => none
  }
}

// The place's rules allow them, it hasn't turned them away, and they can get there in time.
spec fn Desk.could_go_to(self, id: PlaceId, now: Minute) -> Bool {
  opaque
  place = id.details()
  @arrival is some(arrival)
    and search_for(arrival, now) is some(search)
    and fit.bar(place, arrival.party, arrival.notes.replies) is none
    and not arrival.turned_away_by().has(id)
    and search.trip_to(place.corner, place.closes) is not none
}

spec fn Desk.is_timed_by_car(self) -> Bool { @arrival?.notes.travel?.mode == :car }

// How the command says that they travel, and at what pace.
spec fn way_given(command: Command) -> Travel? {
  match command {
    :travel(way) | :change_hold(_, _, way) => way
    :recount(_, way) => way
    else => none
  }
}

// The command says that whoever is being helped once it's done has a car.
spec fn gives_a_car(command: Command) -> Bool {
  way_given(command)?.mode == :car or command is :split(_, some(:car))
}

spec fn Desk.is_turned_down(self, place: PlaceId) -> Bool {
  @arrival is some(arrival) and arrival.notes.refused_by.has(place)
}

spec fn Desk.was_ever_turned_down(self, place: PlaceId) -> Bool {
  @arrival is some(arrival) and arrival.ever_refused_by.has(place)
}

spec fn Desk.reply_to(self, question: Question) -> Reply {
  @arrival?.notes.replies.to(question) else :unasked
}

// The fact is on record for the party that's being helped, or for a group that's waiting.
spec fn Desk.was_told(self, question: Question, fact: Fact) -> Bool {
  @arrival is some(arrival)
    and (arrival.notes.replies.to(question) == :told(fact)
      or arrival.waiting.any(group => group.replies.to(question) == :told(fact)))
}

spec fn Desk.memories(self) -> [Memory] {
  if @arrival is some(arrival) { arrival.memories } else { [] }
}

// What's remembered from before the latest split, which is nothing if anyone has left since.
spec fn Desk.memory(self) -> Memory { @memories().last() else Memory {} }

// The party that the command would start to help by phone.
spec fn Desk.called_back(self, command: Command) -> Stranded? {
  if command is :help(id) { @stranded[try @stranded.find_where(row => row.id == id)] } else { none }
}

// The outcome that the command would record, and the hold of the party that it's about.
spec fn Desk.outcome_of(self, command: Command) -> (Int, Outcome)? {
  match command {
    :follow_up(id, outcome) => (id, outcome)
    :release(id) if @expected(id) is not none => (id, Outcome.never_came)
    else => none
  }
}

pub fn Desk.apply(edit self, command: Command, now: Minute) {
  // A party is split only by the command that says they chose to.
  claim if old @is_together() and command is not :split(..) { @is_together() }
  claim if command is not :split(..) { @splits() <= old @splits() }

  // Only these commands change who's in which group.
  claim if command is not (:welcome(_) | :help(_) | :recount(..) | :change_hold(..))
      and command is not (:split(..) | :rejoin | :finish) {
    @arrival?.party == old @arrival?.party and @arrival?.waiting == old @arrival?.waiting
  }

  // A new arrival can't push out the last, and a recount can't lose a group that's waiting.
  claim if command is :welcome(_) { succeeds == (old @arrival is none) }
  claim if command is :recount(..) { succeeds == (old @is_looking() and old @is_together()) }
  claim if succeeds and command is :welcome(party) | :recount(party, _) { @arrival?.party == party }

  // A split is the one that they chose, and those who wait aren't asked what they've declined.
  claim if command is :split(first, mode) and (old @arrival) is some(before) {
    has_a_way = mode is not none or not old @is_timed_by_car()
    succeeds == (old @is_looking() and before.party.without(first) is not none and has_a_way)
      and if succeeds {
        @arrival is some(after)
          and after.party == first
          and after.waiting.last() is some(rest)
          and after.waiting == before.waiting + [rest]
          and rest.party == before.party.without(first)
          and every question: Question {
            (rest.replies.to(question) == :declined) == (old @reply_to(question) == :declined)
          }
      }
  }

  // When a group leaves, the next is helped. The arrival, with its replies, goes with the last one.
  claim if command is :finish and (old @arrival) is some(before) {
    @arrival?.party == before.waiting.last()?.party
      and @arrival?.notes.replies == before.waiting.last()?.replies
  }

  // A group that leaves for held beds is listed. It's due when its slip says, or if it's too late
  // for a slip, five minutes before intake closes.
  claim if command is :finish
      and (old @arrival) is some(before)
      and before.notes.stage is :held(id) {
    @expected(id) is some(row)
      and row.hold.party == before.party
      and row.due == match step.next_step(before, old @ledger, now) {
        :send(call) => call.trip.arrives
        else => row.hold.place.details().closes - 5
      }
  }

  // Nobody else is listed.
  claim every id: Int {
    if @expected(id) is not none and old @expected(id) is none {
      command == :finish and old @arrival?.notes.stage == :held(id)
    }
  }

  // It stays listed, just as it was, until an outcome is recorded for it.
  claim every id: Int {
    if (old @expected(id)) is some(row) and (old @outcome_of(command))?.0 != id {
      @ledger.holds.get(id) == row.hold
        and @departures.get(id) == (old @departures).get(id)
        and @arrival?.notes.stage != :held(id)
        and @expected(id) == row
    }
  }

  // A listed party takes any outcome at any time. That's logged, and ends its hold and no other.
  // Nothing changes for whoever is being helped.
  claim if (old @outcome_of(command)) is some((id, outcome)) {
    succeeds == (old @expected(id) is not none)
      and if (old @expected(id)) is some(row) {
        event = Event.followed_up(row.hold.place, row.hold.party, outcome)
        @log == old @log + [Entry { at: now, guest: row.hold.guest, event }]
          and @arrival == old @arrival
          and @ledger.has_ended(id)
          and every other: Int {
            other == id or @ledger.holds.get(other) == (old @ledger.holds).get(other)
          }
      }
  }

  // An outcome changes no count but its own place's, which gets the beds back if nobody took them,
  // or is full as of now if it had none after all.
  claim if command is :follow_up(id, outcome) and (old @expected(id)) is some(row) {
    place = row.hold.place
    (every other: PlaceId {
      other == place or @ledger.free(other) == old @ledger.free(other)
    })
      and match outcome {
        :got_in => @ledger.free(place) == old @ledger.free(place)
        :turned_away(:no_beds) => @ledger.free(place) == 0 and @ledger.heard_at(place) == now
        :never_came | :turned_away(:not_this_party) =>
          @ledger.free(place) == (old @ledger.free(place) else 0) + row.hold.party.beds()
      }
  }

  // A party that's turned away goes to the top of those who are waiting, at the door that it was
  // sent to. Nobody else joins them, and nobody leaves them but to be helped.
  claim if command is :follow_up(id, :turned_away(_)) and (old @expected(id)) is some(row) {
    @stranded.first() is some(top)
      and @stranded == [top] + old @stranded
      and (top.id == id and top.at == row.hold.place)
      and (top.party == row.hold.party and top.guest == row.hold.guest)
  } else if succeeds and command is :help(id) {
    before = old @stranded
    before.find_where(row => row.id == id) is some(at)
      and @stranded == before[..at] + before[at + 1..]
  } else {
    @stranded == old @stranded
  }

  // They can be helped whenever nobody else is. They're taken to be where they were waiting, keep
  // their number and what was noted as they left, and are asked everything else afresh.
  claim if command is :help(_) {
    succeeds == (old @arrival is none and old @called_back(command) is not none)
  }

  claim if succeeds and (old @called_back(command)) is some(row) {
    @arrival is some(arrival)
      and arrival.party == row.party
      and arrival.caller?.at == row.at
      and (@guest() == row.guest and @guests == old @guests)
      and arrival.turned_away_by() == row.past.turned_away_by + [row.at]
      and arrival.notes.refused_by == row.past.refused_by
      and arrival.ever_refused_by == row.past.ever_refused_by
      and (arrival.notes.travel is none and arrival.starts_slow() == row.past.is_slow)
      and every question: Question { @reply_to(question) == :unasked }
  }

  // Where they are, and who has turned them away, stay the same until the last of them has left.
  // Anyone new is at our own door.
  claim if command is not :help(_) and @arrival is some(arrival) {
    arrival.caller == old @arrival?.caller
  }

  // What's noted as they leave is what's there if they're turned away.
  claim if command is :finish
      and (old @arrival) is some(before)
      and before.notes.stage is :held(id) {
    @departures.get(id)?.past is some(past)
      and past.is_slow == (before.notes.travel?.is_slow == true)
      and past.refused_by == before.notes.refused_by
      and past.ever_refused_by == before.ever_refused_by
      and past.turned_away_by == before.turned_away_by()
  }

  claim every id: Int {
    if old @expected(id) is not none and (old @departures).get(id) is some(noted) {
      if @expected(id) is not none {
        @departures.get(id) == noted
      } else if command is :follow_up(_, :turned_away(_)) {
        @stranded.first()?.past == noted.past
      }
    }
  }

  // A hold that has ended stays ended. So it takes no second outcome, and its beds can't come back
  // twice, or after check-in.
  claim every id: Int {
    if old @ledger.has_ended(id) {
      @ledger.has_ended(id) and (fails or command.ended_hold() != id)
    }
  }

  // A split remembers what the party had on record, until it's taken back or any of them leaves.
  claim if succeeds {
    before = old @memories()
    match command {
      :split(..) => (old @arrival?.notes) is some(notes)
        and @memories()
          == before + [Memory { replies: notes.replies, refused_by: notes.refused_by }]
      :rejoin => @memories() == before[..max(0, before.size - 1)]
      :finish => @memories().is_empty()
      :reply(..) => @memories().size == before.size
      else => @memories() == before
    }
  }

  // A reply takes its question, and nothing else, out of all that's remembered. So no rejoin can
  // bring back an answer that was changed or taken back.
  claim if succeeds and command is :reply(question, _) {
    every i, before in old @memories() {
      @memories().get(i) is some(after)
        and after.refused_by == before.refused_by
        and every other: Question {
          after.replies.to(other)
            == if other == question { :unasked } else { before.replies.to(other) }
        }
    }
  }

  // A rejoin gives back what's remembered, keeps what stands declined, and asks how they travel.
  claim if command == :rejoin {
    succeeds == (old @is_looking() and old @arrival?.waiting.is_empty() == false)
  }

  claim if succeeds and command == :rejoin {
    memory = old @memory()
    @arrival?.notes.refused_by == memory.refused_by
      and @arrival?.notes.travel is none
      and every question: Question {
        @reply_to(question)
          == if old @reply_to(question) == :declined {
            :declined
          } else {
            memory.replies.to(question)
          }
      }
  }

  // A command that's refused changes nothing.
  claim if fails { identical(self, old self) }

  // A hold is accepted exactly when it's allowed, and so is a count or a release.
  claim if command is :hold(place, free) { succeeds == old @may_hold(place, free, now) }
  claim if command is :hear(..) { succeeds == old @is_looking() }
  claim if command is :note_count(..) { succeeds }
  claim if command is :release(id) { succeeds == (old @ledger.holds).has(id) }

  // The count that was heard is the count that's kept.
  claim if succeeds and command is :hear(place, :beds(free)) | :note_count(place, free) {
    @ledger.free(place) == free
  }

  // Beds are held only when asked for, and for the whole of the party that's being helped. That
  // leaves the place with exactly that many fewer than it said it had.
  claim if command is not (:hold(..) | :change_hold(..) | :release(_) | :follow_up(..)) {
    @ledger.holds == old @ledger.holds
  }

  claim if succeeds and command is :hold(place, free) {
    (old @arrival) is some(arrival) and @ledger.free(place) == free - arrival.party.beds()
  }

  // It makes one new hold, which is the one that their slip is written from.
  claim if succeeds and command is :hold(place, _) {
    @arrival?.notes.stage is some(:held(id))
      and not (old @ledger.holds).has(id)
      and @ledger.holds.size == old @ledger.holds.size + 1
      and @ledger.holds.get(id) is some(hold)
      and (hold.place == place and hold.guest == @guest())
      and (hold.party == old @arrival?.party and hold.party == @arrival?.party)
  }

  // Changing one party's numbers changes no other party's hold, and no other place's count. The
  // rest of what it does is claimed on `change_hold`.
  claim if command is :change_hold(id, _, _) {
    (fails or old @arrival?.notes.stage == :held(id))
      and (every other: Int {
        other == id or @ledger.holds.get(other) == (old @ledger.holds).get(other)
      })
      and every place: PlaceId {
        (old @ledger.holds).get(id)?.place == place
          or @ledger.free(place) == old @ledger.free(place)
      }
  }

  // A release ends the hold that was named and no other, and gives back just that hold's beds.
  claim if command is :release(id) and (old @ledger.holds).get(id) is some(hold) {
    @ledger.free(hold.place) == (old @ledger.free(hold.place) else 0) + hold.party.beds()
      and (every other: PlaceId {
        other == hold.place or @ledger.free(other) == old @ledger.free(other)
      })
      and every other: Int {
        @ledger.holds.get(other) == if other == id { none } else { (old @ledger.holds).get(other) }
      }
  }

  // A call to one place never changes another's count, or takes away anyone's beds.
  claim if command is :hold(place, _) | :hear(place, _) | :note_count(place, _) {
    (every other: PlaceId {
      other == place or @ledger.free(other) == old @ledger.free(other)
    }) and every id, hold in old @ledger.holds { @ledger.holds.get(id) == hold }
  }

  // Nothing but a call, a change to a hold, a release or an outcome changes a count.
  claim if command is not (:hold(..) | :hear(_, :beds(_)) | :note_count(..))
      and command is not (:change_hold(..) | :release(_) | :follow_up(..)) {
    every place: PlaceId { @ledger.free(place) == old @ledger.free(place) }
  }

  // A reply is kept just as it was given, and changes no other.
  claim if command is :reply(question, reply) {
    succeeds == old @is_looking() and every other: Question {
      @reply_to(other) == if succeeds and other == question { reply } else { old @reply_to(other) }
    }
  }

  // Nobody is put down as having said something that they didn't say.
  claim every question: Question {
    every fact: Fact {
      if @was_told(question, fact) {
        old @was_told(question, fact)
          or command == :reply(question, :told(fact))
          or (command == :rejoin and (old @memory()).replies.to(question) == :told(fact))
      }
    }
  }

  // A declined question stays declined until they reply again or leave.
  claim every question: Question {
    if old @reply_to(question) == :declined and command is not (:reply(..) | :finish) {
      @reply_to(question) == :declined
    }
  }

  // Declining loses them no place, and the place that the question was asked for is still called.
  claim if command is :reply(_, :declined) {
    every place: PlaceId {
      if old @is_worth_a_call(place, now) { @is_worth_a_call(place, now) }
    }
  }

  claim if command is :reply(question, :declined)
      and (old @arrival) is some(arrival)
      and step.next_step(arrival, old @ledger, now) is :ask(need, place)
      and need.question == question {
    @arrival?.notes.stage == :calling(place)
  }

  // While they could still go to the place that's on the phone, only ending that call moves it on.
  // Otherwise what that place says would be put down to another.
  claim if command is not (:hear(..) | :hold(..) | :pass_over(_) | :choose(_) | :finish)
      and old @on_the_phone(now) is some(place)
      and @could_go_to(place, now) {
    @arrival?.notes.stage == :calling(place)
  }

  // When a call ends with no beds, or an answer changes and there's no call to stay with, the call
  // that's suggested is the best that there is.
  claim if succeeds and @arrival is some(arrival) and search_for(arrival, now) is some(search) {
    may_stay = old @on_the_phone(now) is some(place) and @could_go_to(place, now)
    needs_a_call = match command {
      :hear(..) | :pass_over(_) => true
      :release(id) => old @arrival?.notes.stage == :held(id)
      :travel(_) | :recount(..) | :split(..) => not may_stay
      :reply(question, _) => old @reply_to(question) != :unasked and not may_stay
      else => false
    }

    if needs_a_call { is_best(arrival.notes.stage, search, @ledger) }
  }

  // The call stays put when someone else's beds are given back.
  claim if command is :release(id) and old @arrival?.notes.stage != :held(id) {
    @arrival == old @arrival
  }

  // It's remembered that a place said no, was skipped while in reach, or didn't answer.
  claim if succeeds and command is :hear(place, :refused) { @is_turned_down(place) }
  claim if succeeds and command is :pass_over(place) and old @could_go_to(place, now) {
    @is_turned_down(place)
  }

  claim if succeeds and command is :hear(place, :no_answer) { @ledger.unanswered_at(place) == now }

  // A place is written off only if it said no, or was turned down while they could have gone there.
  // Running out of time doesn't count, since a faster way of traveling may yet get them there.
  claim every place: PlaceId {
    if @is_turned_down(place) and not old @is_turned_down(place) {
      command == :hear(place, :refused)
        or (command == :rejoin and (old @memory()).refused_by.has(place))
        or ((old @called_back(command)) is some(row) and row.past.refused_by.has(place))
        or (old @could_go_to(place, now)
          and (command == :pass_over(place)
            or (command is :release(id) and (old @ledger.holds).get(id)?.place == place)))
    }
  }

  // It stays written off for as long as that same party is being helped.
  claim every place: PlaceId {
    if old @is_turned_down(place)
        and command != :finish
        and @arrival?.party == old @arrival?.party {
      @is_turned_down(place)
    }
  }

  // Such a place is on the card only by hand, and only until that one call ends.
  claim if succeeds and @arrival?.notes.stage is some(:calling(place)) and @is_turned_down(place) {
    command == :choose(place)
      or (old @arrival?.notes.stage == :calling(place)
        and command is not (:hear(..) | :pass_over(_) | :rejoin | :finish))
  }

  // A no is on record until the last of them has left, so that the place can't be their fallback.
  claim if succeeds and command is :hear(place, :refused) { @was_ever_turned_down(place) }
  claim every place: PlaceId {
    if old @was_ever_turned_down(place) and @arrival is not none { @was_ever_turned_down(place) }
  }

  // Trips are timed by the way of traveling that they gave, and slowly if they can't take stairs.
  // A change of numbers carries over no car and no pace but the one that it gives.
  claim if succeeds and command is :travel(_) | :recount(..) | :change_hold(..) {
    @arrival?.notes.travel == way_given(command)
  }

  claim if succeeds and command is :reply(_, :told(:step_free)) {
    @arrival?.notes.travel?.is_slow != false
  }

  // The first group of a party with a car goes the way that it said, and any other as the party
  // did. Its pace is the party's.
  claim if succeeds and command is :split(_, mode) {
    @arrival?.notes.travel?.is_slow == old @arrival?.notes.travel?.is_slow
      and @arrival?.notes.travel?.mode
        == if old @is_timed_by_car() { mode } else { old @arrival?.notes.travel?.mode }
  }

  // No group is timed by car unless that very group was said to have one.
  claim if succeeds and @is_timed_by_car() and not gives_a_car(command) {
    old @is_timed_by_car()
      and @arrival?.party == old @arrival?.party
      and command is not (:split(..) | :rejoin | :finish)
  }

  // A slow walker isn't forgotten until they leave, or say something else about how they get about.
  claim if command is not (:reply(:stairs, _) | :finish)
      and way_given(command)?.is_slow != false
      and old @arrival?.has_slow_walker() == true {
    @arrival?.has_slow_walker() == true
  }

  match command {
    :welcome(party) => @welcome(party)
    :recount(party, way) => @recount(party, way, now)
    :travel(way) => {
      var arrival = @still_looking()
      arrival.notes.travel = way
      @amend(arrival, now)
    }
    :reply(question, reply) => @reply(question, reply, now)
    :choose(place) => @choose(place, now)
    :pass_over(place) => @pass_over(place, now)
    :hear(place, answer) => @hear(place, answer, now)
    :note_count(place, free) => @note_count(place, free, now)
    :hold(place, free) => @hold(place, free, now)
    :change_hold(id, party, way) => @change_hold(id, party, way, now)
    :release(id) => @release(id, now)
    :split(first, mode) => @split(first, mode, now)
    :rejoin => {
      var arrival = @still_looking()
      if not arrival.rejoin() { fail Refusal.not_now }
      @suggest_for(arrival, now)
    }
    :finish => @finish(now)
    :follow_up(id, outcome) => @follow_up(id, outcome, now)
    :help(id) => @help(id)
  }
}

// The desk as it would be after several commands.
pub fn Desk.after(self, all: [Command], now: Minute) -> Desk {
  claim if succeeds and all.all(command => command is not :split(..)) {
    result.splits() <= @splits()
  }

  var next = self
  for command in all { next.apply(command, now) }
  next
}

// The arrival, so long as the party that's being helped has no beds yet.
fn Desk.still_looking(self) -> Arrival {
  arrival = @arrival else fail Refusal.not_now
  if arrival.notes.stage is :held(_) { fail Refusal.not_now }
  arrival
}

// Stores the arrival, with the best call as its next.
fn Desk.suggest_for(edit self, take arrival: Arrival, now: Minute) {
  var next = arrival
  next.notes.stage = best_call(next, @ledger, now)
  @arrival = next
}

// Stores a change to what's known about them. Someone may be on the phone, so a call that's on the
// card stays there if they could still go to that place.
fn Desk.amend(edit self, take arrival: Arrival, now: Minute) {
  claim if old @on_the_phone(now) is some(place) and @could_go_to(place, now) {
    @arrival?.notes.stage == :calling(place)
  } else {
    @arrival is some(after)
      and if search_for(after, now) is some(search) { is_best(after.notes.stage, search, @ledger) }
  }

  if @arrival is some(before)
      and step.next_step(before, @ledger, now).phone_call() is some((place, _))
      and @can_call(arrival, place, now) {
    var next = arrival
    next.notes.stage = :calling(place)
    @arrival = next
  } else {
    @suggest_for(arrival, now)
  }
}

// The stage is the call with the best score, and the search isn't given up while there's any.
spec fn is_best(stage: Stage, search: Search, ledger: Ledger) -> Bool {
  ranked = ranking.calls(search, ledger)
  match stage {
    :calling(place) => any best in ranked {
      best.place == place and every other in ranked { other.score <= best.score }
    }
    :looking => every place in PlaceId.all { search.obstacle(ledger, place.details()) is not none }
    :held(_) => false
  }
}

fn best_call(arrival: Arrival, ledger: Ledger, now: Minute) -> Stage {
  claim if search_for(arrival, now) is some(search) { is_best(result, search, ledger) }
  claim if result is :calling(place) { not arrival.notes.refused_by.has(place) }

  search = search_for(arrival, now) else return :looking
  best = ranking.calls(search, ledger).first() else return :looking
  :calling(best.place)
}

fn Desk.note(edit self, event: Event, now: Minute) {
  @log.push(Entry { at: now, guest: @guest(), event })
}

fn Desk.welcome(edit self, party: Party) {
  if @arrival is not none { fail Refusal.not_now }
  @arrival = Arrival(party)
  @guests += 1
}

fn Desk.recount(edit self, party: Party, way: Travel?, now: Minute) {
  arrival = @still_looking()
  if not arrival.is_together() { fail Refusal.not_now }
  @amend(arrival.recounted(party, way), now)
}

fn Desk.reply(edit self, question: Question, reply: Reply, now: Minute) {
  var arrival = @still_looking()
  is_correction = arrival.notes.replies.to(question) != :unasked
  arrival.reply(question, reply)

  // Someone who can't take the stairs shouldn't be timed at a brisk walk.
  if reply == :told(:step_free) and edit arrival.notes.travel is some(way) { way.is_slow = true }

  // The question was asked for one place, so stay with that if it's still possible.
  if not is_correction
      and arrival.notes.stage is :calling(place)
      and @can_call(arrival, place, now) {
    @arrival = arrival
  } else {
    @amend(arrival, now)
  }
}

fn Desk.can_call(self, arrival: Arrival, place: PlaceId, now: Minute) -> Bool {
  search_for(arrival, now) is some(search) and ranking.call_to(search, @ledger, place) is not none
}

// Choosing a place is for that one call, so any "Not for this party" stays.
fn Desk.choose(edit self, place: PlaceId, now: Minute) {
  var arrival = @still_looking()
  if not @can_call(arrival, place, now) { fail Refusal.out_of_reach }
  arrival.notes.stage = :calling(place)
  @arrival = arrival
}

// A place that's merely out of reach isn't turned down, so a taxi can bring it back.
fn Desk.pass_over(edit self, place: PlaceId, now: Minute) {
  var arrival = @still_looking()
  if @can_call(arrival, place, now) { arrival.turn_down(place) }
  @suggest_for(arrival, now)
}

fn Desk.hear(edit self, place: PlaceId, answer: Answer, now: Minute) {
  var arrival = @still_looking()
  match answer {
    :no_answer => @ledger.hear_nothing(place, now)
    :refused => {
      @ledger.get_through(place)
      arrival.turn_down(place)
    }
    :beds(free) => @ledger.hear(place, free, now)
  }

  @note(:heard(place, answer), now)
  @suggest_for(arrival, now)
}

fn Desk.note_count(edit self, place: PlaceId, free: Beds, now: Minute) {
  @ledger.hear(place, free, now)
  @note(:heard(place, :beds(free)), now)
}

// When they'd get there if they left now. It fails, with the reason, if they can't be sent there.
fn Desk.earliest_at(self, arrival: Arrival, place: PlaceId, now: Minute) -> Minute {
  search = search_for(arrival, now) else fail Refusal.not_now
  if fit.bar(place.details(), arrival.party, search.replies) is not none {
    fail Refusal.not_allowed_in
  }

  if search.obstacle(@ledger, place.details()) == :too_far { fail Refusal.too_far }
  call = ranking.call_to(search, @ledger, place) else fail Refusal.out_of_reach
  call.trip.arrives
}

fn Desk.hold(edit self, place: PlaceId, free: Beds, now: Minute) {
  var arrival = @still_looking()
  party = arrival.party
  due = @earliest_at(arrival, place, now)
  if free < party.beds() { fail Refusal.too_few_beds }

  @ledger.hear(place, free, now)
  id = @ledger.hold(Hold { place, party, guest: @guest(), due }) catch _ {
    panic("the beds were just counted")
  }

  @note(:heard(place, :beds(free)), now)
  @note(:held(place, party), now)
  arrival.notes.stage = :held(id)
  @arrival = arrival
}

// The new party has to pass every test that a new hold would, or the old hold stands.
fn Desk.change_hold(edit self, id: Int, party: Party, way: Travel, now: Minute) {
  claim succeeds == old @may_change_hold(id, party, way, now)
  claim if fails or (old @arrival?.party == party and old @arrival?.notes.travel == way) {
    identical(self, old self)
  }

  // `apply` claims these too, and is proved more easily if they're settled here.
  claim if succeeds { @is_together() and @splits() == 0 }
  claim if succeeds { @arrival?.notes.travel == way }
  claim every other: Int { @expected(other) == old @expected(other) }

  // It's then the new party's, at the same place and for the same arrival. The place's count moves
  // by the difference.
  claim if succeeds and (old @ledger.holds).get(id) is some(was) {
    @ledger.holds.get(id) is some(hold)
      and (hold.party == party and hold.place == was.place and hold.guest == was.guest)
      and (@arrival?.party == party and @arrival?.notes.stage == :held(id))
      and (@guests == old @guests and @guest() == old @guest())
      and (@ledger.free(hold.place) else 0)
        == (old @ledger.free(hold.place) else 0) + was.party.beds() - party.beds()
  }

  // New numbers are logged, and travel alone isn't.
  claim if succeeds and (old @ledger.holds).get(id) is some(was) {
    event = Event.hold_changed(was.place, party)
    if party == was.party {
      @log == old @log
    } else {
      @log == old @log + [Entry { at: now, guest: old @guest(), event }]
    }
  }

  // It makes no count look newer than it is.
  claim every place: PlaceId { @ledger.heard_at(place) == old @ledger.heard_at(place) }

  // It never costs them their slip, and no question comes first.
  claim if succeeds and @arrival is some(after) {
    if step.next_step(after, @ledger, now) returns next { next is :send(_) }
  }

  // Answers are kept only for the same people.
  claim if succeeds and (old @arrival?.party) is some(was) {
    has_same_people = party.adults == was.adults and party.children == was.children
    every question: Question {
      reply = old @reply_to(question)
      @reply_to(question) == if has_same_people or reply == :declined { reply } else { :unasked }
    }
  }

  before = @arrival else fail Refusal.not_now
  if before.notes.stage != :held(id) or not before.is_together() { fail Refusal.not_now }
  :send(sent) = step.next_step(before, @ledger, now) else fail Refusal.not_now
  prove @ledger.holds.get(id)?.place == sent.place
  if party == before.party and before.notes.travel == way { return }

  var arrival = before.recounted(party, way)
  arrival.notes.stage = :held(id)
  due = @earliest_at(arrival, sent.place, now)
  @ledger.change(id, party, due) catch _ { fail Refusal.too_few_beds }
  @arrival = arrival
  if party != before.party { @note(:hold_changed(sent.place, party), now) }
}

fn Desk.release(edit self, id: Int, now: Minute) {
  if @expected(id) is not none { return @follow_up(id, :never_came, now) }
  hold = @ledger.release(id) catch _ { fail Refusal.not_now }
  @log.push(Entry { at: now, guest: hold.guest, event: :released(hold.place, hold.party) })

  // They haven't set out, so they need somewhere else.
  if edit @arrival is some(arrival) and arrival.notes.stage == :held(id) {
    arrival.notes.stage = :looking
    @pass_over(hold.place, now)
  }
}

fn Desk.split(edit self, first: Party, mode: Mode?, now: Minute) {
  // `apply` claims this too, and is proved more easily if it's settled here.
  claim if old @arrival?.has_slow_walker() == true { @arrival?.has_slow_walker() == true }

  var arrival = @still_looking()
  if arrival.has_car() and mode is none { fail Refusal.needs_a_mode }
  whole = arrival.party
  if not arrival.split(first, mode) { fail Refusal.needs_an_adult }
  @note(:split(whole), now)
  @amend(arrival, now)
}

// The replies go with the party, and only what the places said is kept.
fn Desk.finish(edit self, now: Minute) {
  var arrival = @arrival else fail Refusal.not_now
  if arrival.notes.stage is :held(id) {
    @departures[id] = Departure { due: @due_time(arrival, id, now), past: arrival.past() }
  } else {
    @note(:no_bed(arrival.party), now)
  }

  @arrival = if arrival.move_on() { arrival } else { none }
}

// Nobody saw when a party "left in time", so it gets as long as any slip would have given it.
fn Desk.due_time(self, arrival: Arrival, id: Int, now: Minute) -> Minute {
  if step.next_step(arrival, @ledger, now) is :send(call) { return call.trip.arrives }
  hold = @ledger.holds.get(id) else panic("a party that's told it has beds has a hold")
  hold.place.details().closes - door_margin
}

fn Desk.follow_up(edit self, id: Int, outcome: Outcome, now: Minute) {
  row = copy @expected(id) else fail Refusal.not_now
  Hold { place, party, guest, .. } = row.hold
  if outcome == :got_in {
    @ledger.check_in(id) catch _ { panic("a listed party has a hold") }
  } else {
    _ = @ledger.release(id) catch _ { panic("a listed party has a hold") }
  }

  if outcome is :turned_away(reason) {
    if reason == :no_beds { @ledger.hear(place, 0, now) }
    past = @departures.get(id)?.past else @past_from_log(row.hold)
    @stranded.insert(0, Stranded { id, guest, party, at: place, past })
  }

  _ = @departures.swap_remove(id)
  @log.push(Entry { at: now, guest, event: :followed_up(place, party, outcome) })
}

// An older page noted nothing as a party left, but its log has the places that said no. If they
// split, it doesn't say to which group.
fn Desk.past_from_log(self, hold: Hold) -> Past {
  events = @log.filter(entry => entry.guest == hold.guest).map(entry => entry.event)
  said_no = PlaceId.all.filter(place => events.has(:heard(place, :refused)))
  has_split = events.any(event => event is :split(_))
  Past {
    is_slow: hold.party.children > 0,
    refused_by: if has_split { [] } else { said_no },
    ever_refused_by: said_no,
    turned_away_by: [],
  }
}

fn Desk.help(edit self, id: Int) {
  if @arrival is not none { fail Refusal.not_now }
  at = @stranded.find_where(row => row.id == id) else fail Refusal.not_now
  @arrival = Arrival.by_phone(@stranded.remove(at))
}
