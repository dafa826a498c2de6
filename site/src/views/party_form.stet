// The three cards that ask who the party is: as they come, when they change, and when they change
// with beds held.
import icons
import ../rules/arrival { Arrival }
import ../rules/directory
import ../rules/party { Party, beds_text }
import ../rules/party_form { PartyForm }
import ../rules/travel { Travel }
import ../tonight
import ./asking { ModeGrid, SlowWalk }
import ./controls { Card, Stepper }

pub view WelcomeCard(is_first: Bool, on.done: Party) {
  var form = PartyForm(if is_first { Party { adults: 2, pets: 1 } } else { Party { adults: 1 } })

  <Card eyebrow="{directory.home_name} is full tonight" title="Who's at the door?">
    <p class="muted">
      if is_first {
        "A couple with a dog need somewhere to sleep. Answer for them, or for anyone else, and "
        "you'll be told who to call first."
      } else {
        "What the places told you earlier is remembered, so this should be quicker."
      }
    </p>
    <Fields form={edit @form}/>
    <button class="primary large" on.click={on.done(@form.party)}>
      "Find {beds_text(@form.party.beds())}"
    </button>
  </Card>
}

pub view RecountCard(arrival: Arrival, on.done: (Party, Travel?)) {
  var form = PartyForm(arrival.party, travel: arrival.notes.travel)

  <Card eyebrow="Change an answer" title={title_for(arrival)}>
    <p class="muted">
      "If the people change, any personal questions that matter will be asked again."
    </p>
    <Fields form={edit @form}/>
    <button
      class="primary large"
      disabled={@form.needs_a_mode()}
      on.click={on.done((@form.party, @form.travel()))}
    >
      "Find {beds_text(@form.party.beds())}"
    </button>
  </Card>
}

pub view ChangeHoldCard(arrival: Arrival, hold: Int, on.done: (Party, Travel)) {
  var form = PartyForm(arrival.party, travel: arrival.notes.travel)
  live problem = if @form.travel() is some(way) {
    tonight.refusal_of([:change_hold(hold, @form.party, way)])
  } else {
    none
  }

  fn confirm() {
    way = @form.travel() else panic("the button is off until they've said how they travel")
    on.done((@form.party, way))
  }

  place = tonight.ledger.holds.get(hold)?.place.details() else return

  <Card eyebrow="Change an answer" title={title_for(arrival)}>
    <p class="muted">"Call {place.name} on {place.phone} to tell them"</p>
    <Fields form={edit @form}/>
    if @problem is some(refusal) {
      <p class="alert warning" role="alert">
        "{refusal.text()} The hold is still for {arrival.party.text()}. To look again for this "
        "party, release the beds first."
      </p>
    }
    <button
      class="primary large"
      disabled={@form.needs_a_mode() or @problem is not none}
      on.click={confirm()}
    >
      "Change to {beds_text(@form.party.beds())}"
    </button>
  </Card>
}

fn title_for(arrival: Arrival) -> Str {
  if arrival.caller is none { "Who's at the door?" } else { "Who's on the phone?" }
}

view Fields(edit form: PartyForm) {
  live party = @form.party

  <Stepper
    label="Adults"
    icon={icons.user}
    count={@party.adults}
    least={1}
    on.step={@form.recount(Party { ..@party, adults: @party.adults + value })}
  />
  <Stepper
    label="Children"
    icon={icons.baby}
    count={@party.children}
    on.step={@form.recount(Party { ..@party, children: @party.children + value })}
  />
  <Stepper
    label="Pets"
    icon={icons.dog}
    count={@party.pets}
    on.step={@form.recount(Party { ..@party, pets: @party.pets + value })}
  />
  <small class="muted">"A service animal isn't a pet, so leave it out of the count."</small>
  if @form.asks_travel() {
    <ModeGrid question="How will they travel?" chosen={@form.mode()} on.choose={@form.pick(value)}/>
    <SlowWalk is_ticked={@form.is_slow()} on.change={@form.tick(value)}/>
  }
  if @form.needs_a_mode() {
    <p class="alert" role="status">"The driver may have gone, so ask how they'll travel now."</p>
  }
}
