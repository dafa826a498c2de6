// The count of free beds that's entered on a call's card. It isn't saved as it's typed, so this
// says what becomes of it: `is_saved_by` and `is_kept_by` for a command from this tab, and `shown`
// for whatever is logged meanwhile. A count that's saved and not kept leaves the card, and one
// that's neither is dropped.
import ./commands { Command, Entry, Event }
import ./directory { PlaceId }
import ./ledger { Beds, Ledger }

type Typed = Int where 0 <= it <= 999

pub const advice = "Enter a whole number from 0 to 999."

fn parse(text: Str) -> Typed? { Typed.of(try text.trim().to_int()) }

// Whether the count for `place` goes to the desk, just ahead of this command.
fn is_saved_by(command: Command, place: PlaceId, ledger: Ledger) -> Bool {
  match command {
    // These carry a count of their own.
    :hold(..) | :hear(_, :beds(_)) => false
    // If nobody picked up, nobody gave that count.
    :hear(_, :no_answer) => false
    // If another party's outcome changes this place's beds, the desk needs the count first, so that
    // it then agrees with the card.
    :release(id) | :follow_up(id, :never_came | :turned_away(_)) =>
      ledger.holds.get(id)?.place == place
    :follow_up(_, :got_in) => false
    // It's worth remembering even if this party isn't going there.
    else => true
  }
}

// Whether the count stays on the card, which it does only for another party's outcome.
pub fn is_kept_by(command: Command) -> Bool { command is :release(_) | :follow_up(..) }

// What was entered, and the size of the log by then.
pub data Entered { text: Text = "", log_size: Int = 0 }

// `text` is for the box. `is_saved` says that the desk already has this count.
pub data ShownCount { text: Text = "", beds: Beds? = none, is_saved: Bool = false }

// The count goes up with the beds that come back to its place, and "No beds after all" clears it.
// That's read from the log, so it follows Undo and other tabs too.
pub fn Entered.shown(self, place: PlaceId, log: [Entry], ledger: Ledger) -> ShownCount {
  since = log[min(@log_size, log.size)..].map(entry => entry.event)
  if since.any(event => empties(event, place)) { return ShownCount {} }

  typed = parse(@text) else return ShownCount { text: @text }
  given_back = since.sum(event => beds_given_back(event, place))
  beds = typed + given_back
  was_heard = since.any(event => event is :heard(at, :beds(_)) and at == place)
  ShownCount {
    text: if given_back == 0 { @text } else { "{beds}" },
    beds,
    is_saved: was_heard and ledger.free(place) == beds,
  }
}

fn empties(event: Event, place: PlaceId) -> Bool {
  event is :followed_up(at, _, :turned_away(:no_beds)) and at == place
}

fn beds_given_back(event: Event, place: PlaceId) -> Int {
  match event {
    :released(to, party) | :followed_up(to, party, :never_came | :turned_away(:not_this_party))
      if to == place => party.beds()
    else => 0
  }
}

pub fn ShownCount.is_unreadable(self) -> Bool { @beds is none and not @text.is_blank() }

// The commands to give the desk, led by this count if they save it.
pub fn ShownCount.ahead_of(self, all: [Command], place: PlaceId, ledger: Ledger) -> List<Command> {
  free = @beds else return all
  if @is_saved or not all.all(command => is_saved_by(command, place, ledger)) { return all }
  [Command.note_count(place, free)] + all
}
