// Phrases that several parts of the page share.
import ./directory { Place, PlaceId }
import ./fit
import ./ledger { Ledger }
import ./night { span_text, time_text }
import ./party { beds_text }
import ./prospects { Obstacle, Search }
import ./questions { Fact, Replies }
import ./ranking { Call }
import ./travel { Trip }

pub fn trip_text(trip: Trip) -> Text { "{span_text(trip.minutes())} {trip.route.mode().phrase}" }

pub fn is_urgent(call: Call) -> Bool { call.minutes_to_spare() <= 20 }

// Why this call is worth making.
pub fn case_for(call: Call, ledger: Ledger) -> Text {
  odds = news(ledger, call.place) else "Odds of a bed: {chance_text(call.chance).lower_ascii()}"
  match call.minutes_to_spare() {
    0 => "{odds}. They'd have to leave this minute."
    spare if is_urgent(call) => "{odds}. They have only {span_text(spare)} to set out."
    spare => "{odds}. They have {span_text(spare)} to set out."
  }
}

// What to say on the phone. It has nothing personal in it.
pub fn script(search: Search, already_held: Int) -> Text {
  whereabouts = if search.is_by_phone() { "on the other line" } else { "here" }
  besides = if already_held > 0 { ", besides the {already_held} you're holding for us" } else { "" }
  "“This is {directory.home_name}. We're full, and I have {search.party.text()} {whereabouts}. "
    + "How many beds do you have free{besides}?”"
}

// The place's rules that need a check, or none if there aren't any.
pub fn checks_text(place: Place, replies: Replies) -> Text? {
  claim (result is none) == place.needs.all(need => replies.to(need.question) is :told(_))

  rules_text(fit.checks(place, replies))
}

pub fn rules_text(needs: [Fact]) -> Text? {
  if needs.is_empty() { none } else { needs.filter_map(need => need.rule()).join("; ") }
}

// The latest that's known of a place's beds, or none if it hasn't been called.
pub fn news(ledger: Ledger, place: PlaceId) -> Text? {
  count = count_text(ledger, place)
  at = ledger.unanswered_at(place) else return count
  if count is some(earlier) { return "{earlier}, but no answer at {time_text(at)}" }
  "No answer at {time_text(at)}"
}

fn count_text(ledger: Ledger, place: PlaceId) -> Text? {
  free = try ledger.free(place)
  count = if free == 0 { "Full" } else { "{beds_text(free)} left" }
  "{count} as of {time_text(try ledger.heard_at(place))}"
}

pub fn obstacle_text(obstacle: Obstacle) -> Text {
  match obstacle {
    :turned_away => "Turned them away"
    :barred(bar) => bar.text()
    :closed => "Intake has closed"
    :too_far => "Too far to walk"
    :too_late => "Can't get there in time"
    :not_for_party => "Not for this party"
    :too_few_beds(0) => "Full"
    :too_few_beds(free) => "Only {beds_text(free)} left"
    :unanswered(at) => "No answer at {time_text(at)}"
  }
}

pub table chance_text(percent: Int) -> Str {
  75..=100 => "Very likely"
  45..=74  => "Likely"
  25..=44  => "Possible"
  else     => "Long shot"
}
