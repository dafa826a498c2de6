// Splitting a party. Nothing else on the page gives the command to split, and this gives it only
// when the coordinator confirms that the party chose to.
import icons
import widgets/dialog
import ../rules/arrival { Arrival }
import ../rules/commands { Command }
import ../rules/party { Party }
import ../rules/travel { Mode }
import ../tonight
import ./asking { ModeGrid }
import ./controls { Stepper }

// `first` is who's offered as the first group, and `then` is done for them along with the split.
pub view SplitDialog(party: Party, title: Str, first: Party, then: [Command] = [], on.close) {
  var adults = first.adults
  var children = first.children
  var pets = first.pets
  var mode: Mode? = none

  live going = Party { adults: @adults, children: @children, pets: @pets }
  live commands = [Command.split(@going, @mode)] + then
  live problem = tonight.refusal_of(@commands)

  fn confirm() {
    all = @commands
    on.close()
    tonight.split_by_choice(all)
  }

  <dialog.Dialog aria-label={title} on.close={on.close()}>
    <div class="stack">
      <h2>{title}</h2>
      <p class="muted">
        "Do this only if they choose it themselves. Each group keeps an adult, and you'll help "
        "the second straight after the first."
      </p>
      <Stepper
        label="Adults"
        icon={icons.user}
        count={@adults}
        least={1}
        most={party.adults - 1}
        on.step={@adults += value}
      />
      if party.children > 0 {
        <Stepper
          label="Children"
          icon={icons.baby}
          count={@children}
          most={party.children}
          on.step={@children += value}
        />
      }
      if party.pets > 0 {
        <Stepper
          label="Pets"
          icon={icons.dog}
          count={@pets}
          most={party.pets}
          on.step={@pets += value}
        />
      }
      <dl class="groups">
        <div><dt>"First"</dt><dd>{@going.text()}</dd></div>
        <div><dt>"Second"</dt><dd>{party.without(@going)?.text() else ""}</dd></div>
      </dl>
      if tonight.arrival?.has_car() == true {
        <ModeGrid
          question="How will the first group travel?"
          chosen={@mode}
          on.choose={@mode = value}
        />
      }
      if @problem is some(refusal) and refusal != :needs_a_mode {
        <p class="alert warning" role="alert">{refusal.text()}</p>
      }
      <footer class="row">
        <button autofocus on.click={on.close()}>"Stay together"</button>
        <button class="primary" disabled={@problem is not none} on.click={confirm()}>
          "They choose to split"
        </button>
      </footer>
    </div>
  </dialog.Dialog>
}

// Opens the dialog for a party that's free to split.
pub view SplitButton(arrival: Arrival, children: view(), ...button) {
  var is_open = false

  if arrival.party.adults == 1 or arrival.notes.stage is :held(_) { return }
  <button on.click={@is_open = true} ...>children()</button>
  if @is_open {
    <SplitDialog
      party={arrival.party}
      title="Who should be helped first?"
      first={Party { adults: 1 }}
      on.close={@is_open = false}
    />
  }
}
