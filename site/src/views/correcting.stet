// Shows an earlier question again, so that its answer can be changed.
import ../rules/arrival { Arrival }
import ../rules/commands { Command }
import ../rules/party { Party }
import ../rules/travel { Travel }
import ../tonight
import ./asking { QuestionCard, TravelCard }
import ./party_bar { Correction }
import ./party_form { ChangeHoldCard, RecountCard }

pub view Correcting(arrival: Arrival, answer: Correction, on.close) {
  fn change(command: Command) {
    proved require command is not :split(..)

    on.close()
    tonight.perform([command])
  }

  fn change_hold(id: Int, party: Party, way: Travel) {
    // The same answers leave nothing to save, or for Undo to take back.
    if party == arrival.party and arrival.notes.travel == way { return on.close() }
    change(:change_hold(id, party, way))
  }

  match answer {
    :party => if arrival.notes.stage is :held(id) {
      <ChangeHoldCard
        key={arrival.notes.travel}
        arrival={arrival}
        hold={id}
        on.done={change_hold(id, value.0, value.1)}
      />
    } else {
      <RecountCard
        key={arrival.notes.travel}
        arrival={arrival}
        on.done={change(:recount(value.0, value.1))}
      />
    }
    :travel => <TravelCard
      starts_slow={arrival.starts_slow()}
      chosen={arrival.notes.travel?.mode}
      on.done={change(:travel(value))}
    />
    :reply(question) => <QuestionCard
      question={question}
      reason="They can change their answer, or take it back."
      chosen={arrival.notes.replies.to(question)}
      on.done={change(:reply(question, value))}
    />
  }
  <button class="ghost" on.click={on.close()}>"Leave it as it was"</button>
}
