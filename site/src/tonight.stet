// The saved night, which is the desk and its clock, and the ways that the page can change it.
import json { Json }
import storage
import extra/undo
import widgets/toasts
import ./clock
import ./entered_count
import ./rules/board { Board }
import ./rules/commands { Command, Refusal }
import ./rules/desk { Desk }
import ./rules/night { NightClock, morning }
import ./rules/slip
import ./rules/step { next_step, search_for }

pub const skip_minutes = 15

data Saved { clock: NightClock, desk: Desk }
Saved is Json

fn new_night(began: Moment) -> Saved { Saved { clock: NightClock { began }, desk: Desk() } }

var history = undo.History<Saved>.new(max_steps: 100)

// Undo would wipe out another tab's work, so it can't go back past that.
live store =
  storage.slot("tonight", new_night(clock.unsaved_began), on.outside_change: @history.clear())

pub live now = @store.value.clock.time_at(clock.moment)
pub live is_saved = @store.found is not none
pub live is_night_lost = @store.is_unreadable
pub live can_undo = @history.can_undo()
pub live guests = @store.value.desk.guests
pub live guest_number = @store.value.desk.guest()
pub live can_skip = @now + skip_minutes < morning
pub live log = @store.value.desk.log
pub live ledger = @store.value.desk.ledger
pub live on_their_way = @store.value.desk.on_their_way()
pub live holds_in_doubt = @store.value.desk.holds_in_doubt()
pub live stranded = @store.value.desk.stranded
pub live arrival = @store.value.desk.arrival
pub live search = if @arrival is some(arrival) { search_for(arrival, @now) } else { none }
pub live step = @arrival.map(arrival => next_step(arrival, @ledger, @now))
live turned_away_by = @arrival?.caller?.turned_away_by else []
pub live board = Board(@search, @step?.place(), @ledger, @now, turned_away_by: @turned_away_by)

pub live handout = if @arrival is some(arrival) {
  slip.for_arrival(arrival, @ledger, @now)
} else {
  none
}

// Last night's counts would mislead, so they go in the morning, or when the page is next opened.
task end_the_night {
  run while @now >= morning

  start_new_night()
  toasts.show("That night is over, so a new one has begun at nine.", duration: 10s)
}

pub fn start_new_night() {
  clock.tick()
  @history.clear()
  @store.set(new_night(clock.moment))

  // The slot keeps a copy of a night that it couldn't read, and of one that lost anything when it
  // was saved over, which the line above may have done. Either may have personal answers in it.
  _ = Storage.set(:local, "tonight.unread", none)
  _ = Storage.set(:local, "tonight.replaced", none)
}

pub fn skip_ahead() {
  @history.record(@store.value)
  @store.change(saved => saved.clock.minutes_skipped += skip_minutes)
}

// Carries out any commands but a split.
pub fn perform(all: [Command]) -> ignorable Bool {
  proved require all.all(command => command is not :split(..))

  carry_out(all)
}

// Carries out commands that split a party. app.stet says who may call it.
pub fn split_by_choice(all: [Command]) { _ = carry_out(all) }

// Does all of the commands or none of them, and tells the coordinator if it's none.
fn carry_out(all: [Command]) -> Bool {
  // The clock is read again here, since a device that has slept may not have ticked yet.
  clock.tick()
  at = clock.moment
  given = entered_count.ahead_of(all)
  before = @store.change(saved => {
    desk = saved.desk.after(given, saved.clock.time_at(at))
    replace(edit saved, Saved { ..saved, desk })
  }) catch refusal {
    toasts.show(refusal.text(), kind: :warning)
    return false
  }

  entered_count.clear_after(all)
  @history.record(before)
  true
}

// Why `perform` would refuse these just now, if it would.
pub fn refusal_of(all: [Command]) -> Refusal? {
  _ = @store.value.desk.after(all, @now) catch refusal { return refusal }
  none
}

pub fn take_back() {
  var saved = copy @store.value
  if @history.undo(edit saved) { @store.set(saved) }
}
