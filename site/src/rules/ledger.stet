// What each place has said tonight, and the beds that have been held there.
import json { Json }
import ./directory { PlaceId }
import ./night { Minute }
import ./party { Party }

// Beds that come back can take a count past the most that can be entered.
pub type Beds = Int where 0 <= it <= Size.largest()

// `guest` is the number of the arrival that the party belongs to.
pub data Hold { place: PlaceId, party: Party, guest: Int, due: Minute }

// `offered` is the free beds that a place last reported, plus those that it then held for us,
// less those that our parties have since checked in to.
data Report { offered: Int, at: Minute }

pub type Refusal = too_few_beds | no_such_hold

pub type Ledger {
  reports: Map<PlaceId, Report> = Map(),
  unanswered: Map<PlaceId, Minute> = Map(),
  pub readonly holds: Map<Int, Hold> = Map(),
  next_hold: Int = 1,
}
  // No bed is promised twice, and none is promised that a place didn't offer.
  claim every place in PlaceId.all { beds_held(@holds, place) <= beds_offered(@reports, place) }
  claim every id, _ in @holds { id < @next_hold }

pub Ledger is Json

pub fn Ledger.new() -> Ledger { Ledger {} }

fn beds_held(holds: Map<Int, Hold>, place: PlaceId) -> Int {
  claim result >= 0

  holds.values().sum(hold => if hold.place == place { hold.party.beds() } else { 0 })
}

fn beds_offered(reports: Map<PlaceId, Report>, place: PlaceId) -> Int {
  reports.get(place)?.offered else 0
}

// The hold was made and is over. Its id is never given to another.
pub spec fn Ledger.has_ended(self, id: Int) -> Bool { id < @next_hold and not @holds.has(id) }

pub fn Ledger.held(self, place: PlaceId) -> Int { beds_held(@holds, place) }

// It's none for a place that hasn't given a number tonight.
pub fn Ledger.free(self, place: PlaceId) -> Int? {
  claim if result is some(beds) { beds >= 0 }

  (try @reports.get(place)).offered - @held(place)
}

pub fn Ledger.heard_at(self, place: PlaceId) -> Minute? { @reports.get(place)?.at }

// When the place was last called, if nobody picked up that time.
pub fn Ledger.unanswered_at(self, place: PlaceId) -> Minute? { @unanswered.get(place) }

pub fn Ledger.hear_nothing(edit self, place: PlaceId, now: Minute) {
  claim @holds == old @holds and @unanswered_at(place) == now
  claim every other: PlaceId { @free(other) == old @free(other) }

  @unanswered[place] = now
}

// They picked up, though they gave no count.
pub fn Ledger.get_through(edit self, place: PlaceId) { _ = @unanswered.swap_remove(place) }

// `free` doesn't count the beds that are already held for us, so those aren't subtracted again.
pub fn Ledger.hear(edit self, place: PlaceId, free: Beds, now: Minute) {
  claim @free(place) == free and @holds == old @holds
  claim every other: PlaceId { other == place or @free(other) == old @free(other) }

  @reports[place] = Report { offered: free + @held(place), at: now }
  _ = @unanswered.swap_remove(place)
}

// Holds a bed for everyone in the party or for nobody, and returns the hold's id.
pub fn Ledger.hold(edit self, hold: Hold) -> Int {
  spec was_free = old @free(hold.place) else 0
  claim succeeds == (was_free >= hold.party.beds())
  claim if fails { identical(self, old self) }
  claim if succeeds { @free(hold.place) == was_free - hold.party.beds() }
  claim if succeeds { @holds.get(result) == hold and not (old @holds).has(result) }
  claim if succeeds { @holds.size == old @holds.size + 1 }
  claim every id, other in old @holds { @holds.get(id) == other }
  claim every other: PlaceId { other == hold.place or @free(other) == old @free(other) }

  if (@free(hold.place) else 0) < hold.party.beds() { fail Refusal.too_few_beds }
  @holds[@next_hold] = hold
  @next_hold += 1
  @next_hold - 1
}

// Makes a hold one for `party`. Only the difference in beds is taken or given back.
pub fn Ledger.change(edit self, id: Int, party: Party, due: Minute) {
  claim succeeds
    == ((old @holds).get(id) is some(before)
      and party.beds() <= before.party.beds() + (old @free(before.place) else 0))
  claim if fails { identical(self, old self) }
  claim if succeeds and (old @holds).get(id) is some(before) {
    @holds.get(id) == Hold { ..before, party, due }
      and @free(before.place)
        == (old @free(before.place) else 0) + before.party.beds() - party.beds()
      and every other: PlaceId { other == before.place or @free(other) == old @free(other) }
  }

  claim every other: Int { other == id or @holds.get(other) == (old @holds).get(other) }
  claim every place: PlaceId { @heard_at(place) == old @heard_at(place) }

  hold = copy @holds.get(id) else fail Refusal.no_such_hold
  free = @free(hold.place) else panic("beds are held only where some were offered")
  if free < party.beds() - hold.party.beds() { fail Refusal.too_few_beds }
  @holds[id] = Hold { ..hold, party, due }
}

// Gives a hold's beds back, which can be done only once.
pub fn Ledger.release(edit self, id: Int) -> Hold {
  claim succeeds == (old @holds).has(id) and not @holds.has(id)
  claim if fails { identical(self, old self) } else { (old @holds).get(id) == result }
  claim every other, hold in old @holds { other == id or @holds.get(other) == hold }
  claim if succeeds {
    @free(result.place) == (old @free(result.place) else 0) + result.party.beds()
      and every other: PlaceId { other == result.place or @free(other) == old @free(other) }
  }

  @holds.swap_remove(id) else fail Refusal.no_such_hold
}

// Ends a hold whose beds have been taken, so they don't come back.
pub fn Ledger.check_in(edit self, id: Int) {
  claim succeeds == (old @holds).has(id) and not @holds.has(id)
  claim if fails { identical(self, old self) }
  claim every other, hold in old @holds { other == id or @holds.get(other) == hold }
  claim every place: PlaceId { @free(place) == old @free(place) }

  hold = @release(id)
  edit report = @reports.get(hold.place) else panic("beds are held only where some were offered")
  report.offered -= hold.party.beds()
}
