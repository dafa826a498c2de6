// Shows an earlier question again, so that its answer can be changed.
import ../rules/arrival { Arrival }
import ../rules/commands { Command }
import ../rules/party { Party }
import ../rules/travel { Travel }
import ../tonight
import ./asking { PartyCard, QuestionCard, TravelCard }
import ./party_bar { Correction }

pub view Correcting(guest: Arrival, answer: Correction, on.close) {
  live hold = if guest.notes.stage is :held(id) { some(id) } else { none }
  live holder = if @hold is some(id) { tonight.ledger.holds.get(id)?.place.details() } else { none }

  fn change(command: Command) {
    proved require command is not :split(..)

    on.close()
    tonight.perform([command])
  }

  fn recount(party: Party, travel: Travel?) {
    id = @hold else return change(:recount(party, travel))
    way = travel else panic("a party that has beds has said how it travels")

    // The same answers leave nothing to save, or for Undo to take back.
    if party == guest.party and guest.notes.travel == way { return on.close() }
    change(:change_hold(id, party, way))
  }

  match answer {
    :party => <PartyCard
      key={guest.notes.travel}
      eyebrow="Change an answer"
      intro={
        if @holder is some(place) {
          "Call {place.name} on {place.phone} to tell them"
        } else {
          "If the people change, any personal questions that matter will be asked again."
        }
      }
      start={guest.party}
      travel={guest.notes.travel}
      is_by_phone={guest.caller is not none}
      hold={@hold}
      on.done={recount(value.0, value.1)}
    />
    :travel => <TravelCard
      starts_slow={guest.starts_slow()}
      chosen={guest.notes.travel?.mode}
      on.done={change(:travel(value))}
    />
    :reply(question) => <QuestionCard
      question={question}
      reason="They can change their answer, or take it back."
      chosen={guest.notes.replies.to(question)}
      on.done={change(:reply(question, value))}
    />
  }
  <button class="ghost" on.click={on.close()}>"Leave it as it was"</button>
}
