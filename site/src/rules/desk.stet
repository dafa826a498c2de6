// All that the front desk knows tonight. It changes only by `apply`.
//
// The claims about `apply` are in claims/, with a function for each rule. Such a function does
// nothing but call `apply`, so its claims hold for whatever the page does. Nothing calls it. It's
// there so that the rule can be read by itself, and has a proof of its own, which stays small.
import json { Json }
import ./arrival { Arrival, Caller, Memory, Stage, is_assumed_slow }
import ./away { Departure, Expected, Past, Stranded }
import ./commands { Answer, Command, Entry, Event, Outcome, Refusal }
import ./directory { PlaceId }
import ./fit
import ./ledger { Beds, Hold, Ledger }
import ./night { Minute }
import ./party { Party }
import ./prospects { Search, door_margin }
import ./questions { Fact, Question, Reply }
import ./ranking
import ./step { search_for }
import ./travel { Mode, Travel }

part claims/away, claims/beds, claims/calls, claims/changing_hold
part claims/replies, claims/splitting, claims/terms, claims/travel

pub type Desk {
  pub readonly ledger: Ledger = Ledger(),
  pub readonly arrival: Arrival? = none,
  // How many arrivals there have been, which is also the number of the latest.
  pub readonly guests: Int = 0,
  pub readonly log: List<Entry> = [],
  // By hold. A party that was seen off by an older page has none.
  departures: Map<Int, Departure> = Map(),
  // The last to be turned away is first.
  pub readonly stranded: List<Stranded> = [],
}
  // Everyone who has a bed held was due at its door before intake closed.
  claim every _, hold in @ledger.holds { hold.due < hold.place.details().closes }
  // A party that's told it has beds does have a hold, and it's for all of them.
  claim if @arrival is some(arrival) and arrival.notes.stage is :held(id) {
    @ledger.holds.get(id)?.party == arrival.party
  }

pub Desk is Json

pub fn Desk.new() -> Desk { Desk {} }

// The number of the arrival that's being helped, or else of the latest.
pub fn Desk.guest(self) -> Int { @arrival?.caller?.guest else @guests }

// The party that has left for this hold's beds, if it has.
pub fn Desk.expected(self, id: Int) -> Expected? {
  claim (result is not none) == (@ledger.holds.has(id) and @arrival?.notes.stage != :held(id))
  claim if result is some(row) { row.id == id and @ledger.holds.get(id) == row.hold }
  claim if result is some(row) { row.due == (@departures.get(id)?.due else row.hold.due) }

  if @arrival?.notes.stage == :held(id) { return none }
  hold = try @ledger.holds.get(id)
  Expected { id, hold, due: @departures.get(id)?.due else hold.due }
}

// Everyone who has left for held beds, earliest due first, and then in order of leaving.
pub fn Desk.on_their_way(self) -> List<Expected> {
  claim every id: Int {
    if @expected(id) is some(row) { result.has(row) }
  }

  claim every row in result { @expected(row.id) == row }
  claim every i in 1..result.size {
    (result[i - 1].due, result[i - 1].id) <= (result[i].due, result[i].id)
  }

  @ledger.holds.keys().filter_map(id => @expected(id)).sorted_by(row => (row.due, row.id))
}

// The holds whose place has turned a party away for want of beds since they were made. Each hold
// is logged as it's made, and they're numbered from 1 in that order.
pub fn Desk.holds_in_doubt(self) -> Set<Int> {
  var latest = 0, last_doubted = Map<PlaceId, Int>()
  for entry in @log {
    match entry.event {
      :held(..) => latest += 1
      :followed_up(place, _, :turned_away(:no_beds)) => last_doubted[place] = latest
      else => {}
    }
  }

  var doubted = Set<Int>()
  for id, hold in @ledger.holds {
    if last_doubted.get(hold.place) is some(last) and id <= last { doubted.add(id) }
  }

  doubted
}

pub fn Desk.apply(edit self, command: Command, now: Minute) {
  // A command that's refused changes nothing.
  claim if fails { identical(self, old self) }

  match command {
    :welcome(party) => @welcome(party)
    :recount(party, way) => @recount(party, way, now)
    :travel(way) => {
      var arrival = @still_looking()
      arrival.notes.travel = way
      @amend(arrival, now)
    }
    :reply(question, reply) => @reply(question, reply, now)
    :choose(place) => @choose(place, now)
    :pass_over(place) => @pass_over(place, now)
    :hear(place, answer) => @hear(place, answer, now)
    :note_count(place, free) => @note_count(place, free, now)
    :hold(place, free) => @hold(place, free, now)
    :change_hold(id, party, way) => @change_hold(id, party, way, now)
    :release(id) => @release(id, now)
    :split(first, mode) => @split(first, mode, now)
    :rejoin => {
      var arrival = @still_looking()
      if not arrival.rejoin() { fail Refusal.not_now }
      @suggest_for(arrival, now)
    }
    :finish => @finish(now)
    :follow_up(id, outcome) => @follow_up(id, outcome, now)
    :help(id) => @help(id)
  }
}

// The desk as it would be after several commands.
pub fn Desk.after(self, all: [Command], now: Minute) -> Desk {
  claim if succeeds and all.all(command => command is not :split(..)) {
    result.splits() <= @splits()
  }

  var next = self
  for command in all { next.apply(command, now) }
  next
}

// The arrival, so long as the party that's being helped has no beds yet.
fn Desk.still_looking(self) -> Arrival {
  arrival = @arrival else fail Refusal.not_now
  if arrival.notes.stage is :held(_) { fail Refusal.not_now }
  arrival
}

// Stores the arrival, with the best call as its next.
fn Desk.suggest_for(edit self, take arrival: Arrival, now: Minute) {
  var next = arrival
  next.notes.stage = best_call(next, @ledger, now)
  @arrival = next
}

// Stores a change to what's known about them.
fn Desk.amend(edit self, take arrival: Arrival, now: Minute) {
  // The proofs in claims/calls.stet use this, so that they needn't read the search.
  claim if old @on_the_phone(now) is some(place) and @could_go_to(place, now) {
    @arrival?.notes.stage == :calling(place)
  } else {
    @arrival is some(after)
      and if search_for(after, now) is some(search) { is_best(after.notes.stage, search, @ledger) }
  }

  var next = arrival
  next.notes.stage = @call_after_change(next, now)
  @arrival = next
}

// Someone may be on the phone, so a call that's on the card stays if they could still go there.
fn Desk.call_after_change(self, changed: Arrival, now: Minute) -> Stage {
  claim result is not :held(_)

  if @arrival is some(before)
      and step.next_step(before, @ledger, now).phone_call() is some((place, _))
      and @can_call(changed, place, now) {
    return :calling(place)
  }

  best_call(changed, @ledger, now)
}

fn best_call(arrival: Arrival, ledger: Ledger, now: Minute) -> Stage {
  claim if search_for(arrival, now) is some(search) { is_best(result, search, ledger) }
  claim if result is :calling(place) { not arrival.notes.not_for_party.has(place) }

  search = search_for(arrival, now) else return :looking
  best = ranking.calls(search, ledger).first() else return :looking
  :calling(best.place)
}

fn Desk.note(edit self, event: Event, now: Minute) {
  @log.push(Entry { at: now, guest: @guest(), event })
}

fn Desk.welcome(edit self, party: Party) {
  if @arrival is not none { fail Refusal.not_now }
  @arrival = Arrival(party)
  @guests += 1
}

fn Desk.recount(edit self, party: Party, way: Travel?, now: Minute) {
  arrival = @still_looking()
  if not arrival.is_together() { fail Refusal.not_now }
  @amend(arrival.recounted(party, way), now)
}

fn Desk.reply(edit self, question: Question, reply: Reply, now: Minute) {
  var arrival = @still_looking()
  is_correction = arrival.notes.replies.to(question) != :unasked
  arrival.reply(question, reply)

  // The question was asked for one place, so stay with that if it's still possible.
  if not is_correction
      and arrival.notes.stage is :calling(place)
      and @can_call(arrival, place, now) {
    @arrival = arrival
  } else {
    @amend(arrival, now)
  }
}

fn Desk.can_call(self, arrival: Arrival, place: PlaceId, now: Minute) -> Bool {
  search_for(arrival, now) is some(search) and ranking.call_to(search, @ledger, place) is not none
}

// Choosing a place is for that one call, so any "Not for this party" stays.
fn Desk.choose(edit self, place: PlaceId, now: Minute) {
  var arrival = @still_looking()
  if not @can_call(arrival, place, now) { fail Refusal.out_of_reach }
  arrival.notes.stage = :calling(place)
  @arrival = arrival
}

// A place that's merely out of reach isn't marked, so a taxi can bring it back.
fn Desk.pass_over(edit self, place: PlaceId, now: Minute) {
  var arrival = @still_looking()
  if @can_call(arrival, place, now) { arrival.mark_not_for_party(place) }
  @suggest_for(arrival, now)
}

fn Desk.hear(edit self, place: PlaceId, answer: Answer, now: Minute) {
  var arrival = @still_looking()
  match answer {
    :no_answer => @ledger.hear_nothing(place, now)
    :refused => {
      @ledger.get_through(place)
      arrival.mark_not_for_party(place)
    }
    :beds(free) => @ledger.hear(place, free, now)
  }

  @note(:heard(place, answer), now)
  @suggest_for(arrival, now)
}

fn Desk.note_count(edit self, place: PlaceId, free: Beds, now: Minute) {
  @ledger.hear(place, free, now)
  @note(:heard(place, :beds(free)), now)
}

// When they'd get there if they left now. It fails, with the reason, if they can't be sent there.
fn Desk.earliest_at(self, arrival: Arrival, place: PlaceId, now: Minute) -> Minute {
  search = search_for(arrival, now) else fail Refusal.not_now
  if fit.bar(place.details(), arrival.party, search.replies) is not none {
    fail Refusal.not_allowed_in
  }

  if search.obstacle(@ledger, place.details()) == :too_far { fail Refusal.too_far }
  call = ranking.call_to(search, @ledger, place) else fail Refusal.out_of_reach
  call.trip.arrives
}

fn Desk.hold(edit self, place: PlaceId, free: Beds, now: Minute) {
  // The rule's own proof is quicker if this is settled here.
  claim succeeds == old @may_hold(place, free, now)

  var arrival = @still_looking()
  party = arrival.party
  due = @earliest_at(arrival, place, now)
  if free < party.beds() { fail Refusal.too_few_beds }

  @ledger.hear(place, free, now)
  id = @ledger.hold(Hold { place, party, guest: @guest(), due }) catch _ {
    panic("the beds were just counted")
  }

  @note(:heard(place, :beds(free)), now)
  @note(:held(place, party), now)
  arrival.notes.stage = :held(id)
  @arrival = arrival
}

// The new party has to pass every test that a new hold would, or the old hold stands.
fn Desk.change_hold(edit self, id: Int, party: Party, way: Travel, now: Minute) {
  // The rule's own proof gets stuck unless this is settled here.
  claim succeeds == old @may_change_hold(id, party, way, now)

  before = @arrival else fail Refusal.not_now
  if before.notes.stage != :held(id) or not before.is_together() { fail Refusal.not_now }
  :send(sent) = step.next_step(before, @ledger, now) else fail Refusal.not_now
  prove @ledger.holds.get(id)?.place == sent.place
  if party == before.party and before.notes.travel == way { return }

  var arrival = before.recounted(party, way)
  arrival.notes.stage = :held(id)
  due = @earliest_at(arrival, sent.place, now)
  @ledger.change(id, party, due) catch _ { fail Refusal.too_few_beds }
  @arrival = arrival
  if party != before.party { @note(:hold_changed(sent.place, party), now) }
}

fn Desk.release(edit self, id: Int, now: Minute) {
  if @expected(id) is not none { return @follow_up(id, :never_came, now) }
  hold = @ledger.release(id) catch _ { fail Refusal.not_now }
  @log.push(Entry { at: now, guest: hold.guest, event: :released(hold.place, hold.party) })

  // They haven't set out, so they need somewhere else.
  if edit @arrival is some(arrival) and arrival.notes.stage == :held(id) {
    arrival.notes.stage = :looking
    @pass_over(hold.place, now)
  }
}

fn Desk.split(edit self, first: Party, mode: Mode?, now: Minute) {
  var arrival = @still_looking()
  if arrival.has_car() and mode is none { fail Refusal.needs_a_mode }
  whole = arrival.party
  if not arrival.split(first, mode) { fail Refusal.needs_an_adult }
  @note(:split(whole), now)
  @amend(arrival, now)
}

// The replies go with the party, and only what the places said is kept.
fn Desk.finish(edit self, now: Minute) {
  var arrival = @arrival else fail Refusal.not_now
  if arrival.notes.stage is :held(id) {
    @departures[id] = Departure { due: @due_time(arrival, id, now), past: arrival.past() }
  } else {
    @note(:no_bed(arrival.party), now)
  }

  @arrival = if arrival.move_on() { arrival } else { none }
}

// Nobody saw when a party "left in time", so it gets as long as any slip would have given it.
fn Desk.due_time(self, arrival: Arrival, id: Int, now: Minute) -> Minute {
  if step.next_step(arrival, @ledger, now) is :send(call) { return call.trip.arrives }
  hold = @ledger.holds.get(id) else panic("a party that's told it has beds has a hold")
  hold.place.details().closes - door_margin
}

fn Desk.follow_up(edit self, id: Int, outcome: Outcome, now: Minute) {
  row = copy @expected(id) else fail Refusal.not_now
  Hold { place, party, guest, .. } = row.hold
  if outcome == :got_in {
    @ledger.check_in(id) catch _ { panic("a listed party has a hold") }
  } else {
    _ = @ledger.release(id) catch _ { panic("a listed party has a hold") }
  }

  if outcome is :turned_away(reason) {
    if reason == :no_beds { @ledger.hear(place, 0, now) }
    past = @departures.get(id)?.past else @past_from_log(row.hold)
    @stranded.insert(0, Stranded { id, guest, party, at: place, past })
  }

  _ = @departures.swap_remove(id)
  @log.push(Entry { at: now, guest, event: :followed_up(place, party, outcome) })
}

// An older page noted nothing as a party left, but its log has the places that said no. If they
// split, it doesn't say to which group.
fn Desk.past_from_log(self, hold: Hold) -> Past {
  events = @log.filter(entry => entry.guest == hold.guest).map(entry => entry.event)
  said_no = PlaceId.all.filter(place => events.has(:heard(place, :refused)))
  has_split = events.any(event => event is :split(_))
  Past {
    is_slow: is_assumed_slow(hold.party),
    not_for_party: if has_split { [] } else { said_no },
    ever_not_for_party: said_no,
    turned_away_by: [],
  }
}

fn Desk.help(edit self, id: Int) {
  if @arrival is not none { fail Refusal.not_now }
  at = @stranded.find_where(row => row.id == id) else fail Refusal.not_now
  @arrival = Arrival.by_phone(@stranded.remove(at))
}
