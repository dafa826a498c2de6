// Takes down what a place said on the phone.
import ../entered_count
import ../rules/directory { PlaceId }
import ../rules/ledger { Beds }
import ../rules/party { Party, beds_text }
import ../tonight { perform }
import ./count_picker { CountPicker }
import ./splitting { SplitDialog }

pub view AnswerForm(place: PlaceId, party: Party, is_in_reach: Bool) {
  <div class="answer">
    <h2>"What did they say?"</h2>
    <CountPicker/>
    <div class="outcome" aria-live="polite">
      if entered_count.shown.beds is some(beds) {
        <HoldOrCallOn place={place} party={party} free={beds} is_in_reach={is_in_reach}/>
      }
    </div>
    <div class="others">
      <button class="choice" on.click={perform([:hear(place, :beds(0))])}>"They're full"</button>
      <button class="choice" on.click={perform([:hear(place, :no_answer)])}>"No answer"</button>
      <button class="choice" on.click={perform([:hear(place, :refused)])}>"Not this party"</button>
    </div>
    <button
      class={if is_in_reach { "link" } else { "primary large" }}
      on.click={perform([:pass_over(place)])}
    >
      if is_in_reach { "Skip this place" } else { "Go to the next call" }
    </button>
  </div>
}

view HoldOrCallOn(place: PlaceId, party: Party, free: Beds, is_in_reach: Bool) {
  if not is_in_reach { return }
  if free >= party.beds() {
    <button class="primary large" on.click={perform([:hold(place, free)])}>
      "They'll hold {beds_text(party.beds())}"
    </button>
    <p class="muted">"That leaves {beds_text(free - party.beds())} there for the next arrival."</p>
  } else {
    <button class="primary large" on.click={perform([:hear(place, :beds(free))])}>
      if party.beds() > 1 { "Keep them together, and call on" } else { "Call on" }
    </button>
    <p class="muted">"That's {beds_text(party.beds() - free)} short."</p>
    if free > 0 and party.adults > 1 { <SplitOffer place={place} party={party} free={free}/> }
  }
}

view SplitOffer(place: PlaceId, party: Party, free: Beds) {
  var is_open = false

  <button on.click={@is_open = true}>"Ask if some of them want the {beds_text(free)}…"</button>
  if @is_open {
    <SplitDialog
      party={party}
      title="Who takes the {beds_text(free)} at {place.details().name}?"
      first={Party { adults: 1, children: min(party.children, free - 1), pets: party.pets }}
      then={[:hold(place, free)]}
      on.close={@is_open = false}
    />
  }
}
