// Phrases that several parts of the page share.
import ./directory { Place }
import ./fit
import ./night { span_text }
import ./party { Party, beds_text }
import ./questions { Replies }
import ./travel { Trip }

pub fn trip_text(trip: Trip) -> Text { "{span_text(trip.minutes())} {trip.route.mode().phrase}" }

pub fn is_urgent(trip: Trip) -> Bool { trip.minutes_to_spare() <= 20 }

// What to say on the phone. It has nothing personal in it.
pub fn script(party: Party, already_held: Int) -> Text {
  besides = if already_held > 0 { ", besides the {already_held} you're holding for us" } else { "" }
  "“This is {directory.home_name}. We're full, and I have {party.text()} here. "
    + "How many beds do you have free{besides}?”"
}

// The place's rules that need a check, or none if there aren't any.
pub fn checks_text(place: Place, replies: Replies) -> Text? {
  rules = fit.checks(place, replies).filter_map(need => need.rule())
  if rules.is_empty() { none } else { rules.join(", ") }
}
