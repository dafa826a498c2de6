// Shows an earlier question again, so that its answer can be changed.
import ../rules/arrival { Arrival }
import ../rules/commands { Command }
import ../tonight
import ./asking { PartyCard, QuestionCard, TravelCard }
import ./party_bar { Correction }

pub view Correcting(guest: Arrival, answer: Correction, on.close) {
  fn change(command: Command) {
    proved require command is not :split(..)

    on.close()
    tonight.perform([command])
  }

  match answer {
    :party => <PartyCard
      eyebrow="Change an answer"
      intro="If the people change, any personal questions that matter will be asked again."
      start={guest.party}
      is_by_phone={guest.caller is not none}
      on.done={change(:recount(value))}
    />
    :travel => <TravelCard
      starts_slow={guest.notes.travel?.is_slow else false}
      chosen={guest.notes.travel?.mode}
      on.done={change(:travel(value))}
    />
    :reply(question) => <QuestionCard
      question={question}
      reason="They can change their answer, or take it back."
      chosen={guest.notes.replies.to(question)}
      on.done={change(:reply(question, value))}
    />
  }
  <button class="ghost" on.click={on.close()}>"Leave it as it was"</button>
}
