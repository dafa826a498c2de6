// The page's state, which is the desk and its clock. They're saved in the browser together.
import json { Json }
import storage
import extra/undo
import widgets/toasts
import ./rules/board { Board }
import ./rules/commands { Command, Refusal }
import ./rules/count { Count, Entered }
import ./rules/desk { Desk }
import ./rules/directory { PlaceId }
import ./rules/night { NightClock, morning }
import ./rules/slip
import ./rules/step { next_step, search_for }

pub const skip_minutes = 15

data Saved { clock: NightClock, desk: Desk }
Saved is Json

fn new_night(began: Moment) -> Saved { Saved { clock: NightClock { began }, desk: Desk() } }

var opened_at = Clock.now()
var moment = Clock.now()
var history = undo.History<Saved>.new(max_steps: 100)

// The count outlives the call's card, so that it can be saved with whatever is done next.
var entered = Entered {}

// A night isn't saved until something is entered, so that just opening the page can't save over one
// that it can't read. Until then, its clock is kept here.
live first_clock = storage.slot<NightClock?>("first_clock", none, shows_notice: false)
live began = @first_clock.value?.began else @opened_at

// Undo would wipe out another tab's work, so it can't go back past that.
live store = storage.slot("tonight", new_night(@began), on.outside_change: @history.clear())

pub live now = @store.value.clock.time_at(@moment)
pub live is_night_lost = @store.is_unreadable
pub live can_undo = @history.can_undo()
pub live guests = @store.value.desk.guests
pub live guest_number = @store.value.desk.guest()
pub live can_skip = @now + skip_minutes < morning
pub live log = @store.value.desk.log
pub live ledger = @store.value.desk.ledger
pub live on_their_way = @store.value.desk.on_their_way()
pub live holds_in_doubt = @store.value.desk.holds_in_doubt()
pub live stranded = @store.value.desk.stranded
pub live arrival = @store.value.desk.arrival
pub live search = if @arrival is some(guest) { search_for(guest, @now) } else { none }
pub live step = @arrival.map(guest => next_step(guest, @ledger, @now))
live on_the_phone = @step?.phone_call()?.0
live turned_away_by = @arrival?.caller?.turned_away_by else []
pub live board = Board(@search, @step?.place(), @ledger, @now, turned_away_by: @turned_away_by)

pub live count = if @on_the_phone is some(place) {
  @entered.count(place, @log, @ledger)
} else {
  Count {}
}

pub live handout = if @arrival is some(guest) {
  slip.for_arrival(guest, @ledger, @now)
} else {
  none
}

task keep_time {
  loop {
    @moment = Clock.now()
    await sleep(2s)
  }
}

task keep_first_clock {
  restart on @store.found is none

  if @store.found is none {
    if @first_clock.value is none { @first_clock.set(NightClock { began: Clock.now() }) }
  } else if @first_clock.value is not none {
    @first_clock.set(none)
  }
}

// Undo or another tab can end the call too, and a count mustn't carry over to the next.
task drop_entered_count {
  restart on @guest_number, @on_the_phone

  @entered = Entered {}
}

// Undo can cut the log back to before the count was entered, and what's logged next is still newer.
task follow_the_log {
  restart on @log.size

  @entered.log_size = min(@entered.log_size, @log.size)
}

// Last night's counts would mislead, so they go in the morning, or when the page is next opened.
task end_the_night {
  run while @now >= morning

  start_new_night()
  toasts.show("That night is over, so a new one has begun at nine.", duration: 10s)
}

pub fn start_new_night() {
  @moment = Clock.now()
  @history.clear()
  @store.set(new_night(@moment))

  // The slot keeps a copy of a night that it couldn't read, and of one that lost anything when it
  // was saved over, which the line above may have done. Either may have personal answers in it.
  _ = Storage.set(:local, "tonight.unread", none)
  _ = Storage.set(:local, "tonight.replaced", none)
}

pub fn skip_ahead() {
  @history.record(@store.value)
  @store.change(saved => saved.clock.minutes_skipped += skip_minutes)
}

pub fn enter_count(text: Str) { @entered = Entered { text, log_size: @log.size } }

// A count is worth remembering even if this party isn't going there.
fn with_entered_count(all: [Command]) -> List<Command> {
  if @on_the_phone is some(place)
      and @count.beds is some(free)
      and not @count.is_saved
      and all.all(command => needs_count_first(command, place)) {
    return [Command.note_count(place, free)] + all
  }

  all
}

// An outcome doesn't end the call. If it changes that very place's beds, the count is saved ahead
// of it, so that the desk and the card then agree.
fn needs_count_first(command: Command, place: PlaceId) -> Bool {
  id = command.ended_hold() else return not command.settles_count()
  @ledger.holds.get(id)?.place == place and command is not :follow_up(_, :got_in)
}

// Carries out any commands but a split.
pub fn perform(all: [Command]) -> ignorable Bool {
  proved require all.all(command => command is not :split(..))

  carry_out(all)
}

// Carries out commands that split a party. app.stet says who may call it.
pub fn split_by_choice(all: [Command]) { _ = carry_out(all) }

// Does all of the commands or none of them, and tells the coordinator if it's none.
fn carry_out(all: [Command]) -> Bool {
  // The clock is read again here, since a device that has slept may not have ticked yet.
  at = Clock.now()
  @moment = at
  given = with_entered_count(all)
  before = @store.change(saved => {
    desk = saved.desk.after(given, saved.clock.time_at(at))
    replace(edit saved, Saved { ..saved, desk })
  }) catch refusal {
    toasts.show(refusal.text(), kind: :warning)
    return false
  }

  if all.any(command => command.ended_hold() is none) { @entered = Entered {} }
  @history.record(before)
  true
}

// Why `perform` would turn these down just now, if it would.
pub fn refusal_of(all: [Command]) -> Refusal? {
  _ = @store.value.desk.after(all, @now) catch refusal { return refusal }
  none
}

pub fn take_back() {
  var saved = copy @store.value
  if @history.undo(edit saved) { @store.set(saved) }
}
