// What's known about the party that's being helped.
import icons { Icon }
import ../rules/arrival { Arrival }
import ../rules/questions { Question }
import ../rules/step { Step }
import ../tonight { perform }
import ./asking { mode_icon }

// An answer that the coordinator has gone back to.
pub type Correction = party | travel | reply(Question)

pub view PartyBar(arrival: Arrival, next: Step, on.correct: Correction) {
  live has_beds = arrival.notes.stage is :held(_)

  <section class="bar" aria-label="This party">
    if arrival.caller is some(caller) {
      <p class="caller">
        <Icon name={icons.map_pin}/>
        "Arrival {caller.guest} is on the phone from {caller.at.details().name}, "
        "{arrival.corner().text()}."
      </p>
    }
    <div class="chips">
      <Chip
        icon={icons.users}
        label={arrival.party.text()}
        disabled={next is :overdue(_) or not arrival.is_together()}
        on.click={on.correct(:party)}
      />
      if arrival.notes.travel is some(way) {
        <Chip
          icon={mode_icon(way.mode)}
          label={if way.is_slow { "{way.mode.label}, slow walk" } else { "{way.mode.label}" }}
          disabled={@has_beds}
          on.click={on.correct(:travel)}
        />
      }
      for question in Question.all {
        match arrival.notes.replies.to(question) {
          :unasked => {}
          :declined => <Chip
            icon={icons.eye_off}
            label="{question.topic}: not said"
            disabled={@has_beds}
            on.click={on.correct(:reply(question))}
          />
          :told(fact) => <Chip
            icon={icons.check}
            label={fact.summary}
            disabled={@has_beds}
            on.click={on.correct(:reply(question))}
          />
        }
      }
    </div>
    if not arrival.waiting.is_empty() {
      <p class="waiting">
        <span>
          "Still to help: {arrival.waiting.reversed().map(group => group.party.text()).join("; ")}"
        </span>
        if not @has_beds {
          <button class="link" on.click={perform([:rejoin])}>"Bring them back together"</button>
        }
      </p>
    }
  </section>
}

view Chip(icon: icons.Drawing, label: Str, ...button) {
  <button class="chip" aria-label="Change: {label}" ...><Icon name={icon}/>{label}</button>
}
