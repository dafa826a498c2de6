// The card for one phone call.
import icons { Icon }
import ../rules/directory { Place, PlaceId }
import ../rules/night { time_text }
import ../rules/prospects { Search }
import ../rules/ranking { Call }
import ../rules/wording
import ../tonight
import ./answer { AnswerForm }
import ./controls { Card }

// `call` turns to none if the place goes out of reach during the call. The card stays, so that what
// they said can still be noted for the next arrival.
pub view CallCard(search: Search, id: PlaceId, call: Call?) {
  live place = id.details()

  <Card eyebrow={if call is none { "Too late" } else { "Call now" }} title={@place.name}>
    if call is some(planned) {
      <Briefing search={search} place={@place} call={planned}/>
    } else {
      <p class="alert danger" role="alert">
        "They can no longer get there before intake closes at {time_text(@place.closes)}. "
        "If you got through, note what was said for the next arrival."
      </p>
    }
    <AnswerForm place={id} party={search.party} is_in_reach={call is not none}/>
  </Card>
}

view Briefing(search: Search, place: Place, call: Call) {
  <p class="phone"><Icon name={icons.phone}/>{place.phone}</p>
  <p class="muted why">{wording.case_for(call, tonight.ledger)}</p>
  <dl class="facts">
    <div><dt>"Trip"</dt><dd>{wording.trip_text(call.trip)}</dd></div>
    <div class.soon={wording.is_urgent(call)}>
      <dt>"In reach until"</dt><dd>{time_text(call.in_reach_until)}</dd>
    </div>
    <div><dt>"Intake closes"</dt><dd>{time_text(place.closes)}</dd></div>
  </dl>
  <blockquote>{wording.script(search, tonight.ledger.held(place.id))}</blockquote>
  if wording.checks_text(place, search.replies) is some(rules) {
    <p class="needs-check">
      <strong>"Needs a check: {rules}. "</strong>
      "Tell your guests the rule, or hand them the phone. They needn't tell you."
    </p>
  }
}
