// Keeps the count that's been entered for the call on the card. It outlives the card's view, so
// that it can be saved with whatever is done next. rules/count.stet says when it's saved or kept.
import ./rules/commands { Command }
import ./rules/count { Entered, ShownCount }
import ./tonight

var entered = Entered {}

live on_the_phone = tonight.step?.phone_call()?.0

pub live shown = if @on_the_phone is some(place) {
  @entered.shown(place, tonight.log, tonight.ledger)
} else {
  ShownCount {}
}

// Undo or another tab can end the call too, and a count mustn't carry over to the next.
task drop_when_the_call_ends {
  restart on tonight.guest_number, @on_the_phone

  @entered = Entered {}
}

// Undo can cut the log back to before the count was entered, and what's logged next is still newer.
task follow_the_log {
  restart on tonight.log.size

  @entered.log_size = min(@entered.log_size, tonight.log.size)
}

pub fn enter(text: Str) { @entered = Entered { text, log_size: tonight.log.size } }

// The commands, led by the count if they save it.
pub fn ahead_of(all: [Command]) -> List<Command> {
  @shown.ahead_of(all, @on_the_phone else return all, tonight.ledger)
}

pub fn clear_after(done: [Command]) {
  if not done.all(count.is_kept_by) { @entered = Entered {} }
}
