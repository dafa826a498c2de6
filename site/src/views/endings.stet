// The cards that end a search, with a bed or without one.
import ../rules/arrival { Arrival }
import ../rules/directory { PlaceId }
import ../rules/night { time_text }
import ../rules/prospects { Search }
import ../tonight { perform }
import ./controls { Card }
import ./doubts { Doubt }
import ./last_tries { LastTries }
import ./paper { Paper }

fn release_beds(arrival: Arrival) {
  if arrival.notes.stage is :held(id) { perform([:release(id)]) }
}

pub view SendCard(arrival: Arrival) {
  <Card eyebrow="Beds held" title="They have somewhere to sleep">
    if arrival.notes.stage is :held(id) { <Doubt hold={id}/> }
    if tonight.handout is some(written) { <Paper written={written}/> }
    <FinishButton arrival={arrival} label="They're on their way"/>
    <button class="link" on.click={release_beds(arrival)}>"They won't go. Release the beds"</button>
  </Card>
}

pub view OverdueCard(arrival: Arrival, place: PlaceId) {
  live whereabouts = if arrival.caller is none { "here" } else { "there" }

  <Card eyebrow="Too late to set out" title="Have they left for {place.details().name}?">
    <p class="alert danger" role="alert">
      "If they're still {@whereabouts}, don't send them. They can no longer count on getting there "
      "before intake closes at {time_text(place.details().closes)}."
    </p>
    if arrival.notes.stage is :held(id) { <Doubt hold={id}/> }
    <button class="choice" on.click={release_beds(arrival)}>
      "They're still {@whereabouts}. Release the beds"
    </button>
    <button class="choice" on.click={perform([:finish])}>"They left in time"</button>
  </Card>
}

pub view NoBedCard(arrival: Arrival, search: Search) {
  <Card eyebrow="No bed found" title="They can still get in from the cold">
    <LastTries arrival={arrival} search={search}/>
    if tonight.handout is some(written) {
      <Paper written={written}/>
      <FinishButton arrival={arrival} label="They're on their way"/>
    } else if search.is_by_phone() {
      <p class="alert warning">
        "They can't reach even the warming room. Send the night outreach van, "
        "{directory.outreach_phone}, to {search.from.text()}."
      </p>
      <FinishButton arrival={arrival} label="They're waiting for the van"/>
    } else {
      <p class="alert warning">
        "They can't reach even the warming room while it's open. Let them wait inside, and call "
        "the night outreach van on {directory.outreach_phone}."
      </p>
      <FinishButton arrival={arrival} label="They're waiting inside"/>
    }
  </Card>
}

view FinishButton(arrival: Arrival, label: Str) {
  <button class="primary large" on.click={perform([:finish])}>
    {label}
    if not arrival.waiting.is_empty() { ". Help the others" }
  </button>
}
