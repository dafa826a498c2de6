// The count of free beds on the call's card, which follows the beds that come back to that place.
import ./commands { Entry }
import ./directory { PlaceId }
import ./ledger { Beds, Ledger }

type Typed = Int where 0 <= it <= 999

pub const advice = "Enter a whole number from 0 to 999."

fn parse(text: Str) -> Typed? { Typed.of(try text.trim().to_int()) }

// What was entered, and the size of the log by then. All that has become of it since is read from
// the log, so it follows Undo and other tabs too.
pub data Entered { text: Text = "", log_size: Int = 0 }

// `text` is for the box. `is_saved` says that the desk already has this count.
pub data Count { text: Text = "", beds: Beds? = none, is_saved: Bool = false }

pub fn Count.is_unreadable(self) -> Bool { @beds is none and not @text.is_blank() }

pub fn Entered.count(self, place: PlaceId, log: [Entry], ledger: Ledger) -> Count {
  since = log[min(@log_size, log.size)..].map(entry => entry.event)
  if since.any(event => event.empties(place)) { return Count {} }

  typed = parse(@text) else return Count { text: @text }
  given_back = since.sum(event => event.beds_given_back(place))
  beds = typed + given_back
  was_heard = since.any(event => event is :heard(at, :beds(_)) and at == place)
  Count {
    text: if given_back == 0 { @text } else { "{beds}" },
    beds,
    is_saved: was_heard and ledger.free(place) == beds,
  }
}
