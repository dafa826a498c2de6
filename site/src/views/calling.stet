// The card for one phone call.
import icons { Icon }
import ../rules/fit
import ../rules/night { span_text, time_text }
import ../rules/prospects { Search }
import ../rules/ranking { Call }
import ../rules/wording
import ../tonight
import ./controls { Card }

pub view CallCard(search: Search, call: Call) {
  live place = call.place.place()

  <Card eyebrow="Call now" title={@place.name}>
    <p class="phone"><Icon name={icons.phone}/>{@place.phone}</p>
    <dl class="facts">
      <div><dt>"Trip"</dt><dd>{wording.trip_text(call.trip)}</dd></div>
      <div class.soon={wording.is_urgent(call.trip)}>
        <dt>"Leave by"</dt><dd>{time_text(call.trip.leave_by)}</dd>
      </div>
      <div><dt>"Intake closes"</dt><dd>{time_text(@place.closes)}</dd></div>
    </dl>
    <blockquote>{wording.script(search.party, tonight.ledger.held(call.place))}</blockquote>
    if wording.checks_text(@place, search.replies) is some(rules) {
      <p class="needs-check">
        <strong>"Needs a check: {rules}. "</strong>
        "Tell them the rule, or hand them the phone. They don't have to tell you."
      </p>
    }
  </Card>
}
