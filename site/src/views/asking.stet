// The cards that ask the party something.
import icons { Icon }
import ../rules/party { Party, beds_text }
import ../rules/questions { Question, Reply }
import ../rules/travel { Mode, Travel }
import ../tonight
import ./controls { Card, Stepper }

// `hold` is theirs, if they already have beds.
pub view PartyCard(
  eyebrow: Str,
  intro: Str,
  start: Party,
  is_by_phone: Bool = false,
  hold: Int? = none,
  on.done: Party,
) {
  var adults = start.adults
  var children = start.children
  var pets = start.pets
  live counted = Party { adults: @adults, children: @children, pets: @pets }
  live problem = if hold is some(id) {
    tonight.refusal_of([:change_hold(id, @counted)])
  } else {
    none
  }

  <Card
    eyebrow={eyebrow}
    title={if is_by_phone { "Who's on the phone?" } else { "Who's at the door?" }}
  >
    <p class="muted">{intro}</p>
    <Stepper label="Adults" icon={icons.user} count={edit @adults} least={1}/>
    <Stepper label="Children" icon={icons.baby} count={edit @children}/>
    <Stepper label="Pets" icon={icons.dog} count={edit @pets}/>
    <small class="muted">"A service animal isn't a pet, so leave it out of the count."</small>
    if @problem is some(refusal) {
      <p class="alert warning" role="alert">
        "{refusal.text()} The hold is still for {start.text()}. To look again for this party, "
        "release the beds first."
      </p>
    }
    <button class="primary large" disabled={@problem is not none} on.click={on.done(@counted)}>
      if hold is none { "Find " } else { "Change to " }
      {beds_text(@counted.beds())}
    </button>
  </Card>
}

pub fn mode_icon(mode: Mode) -> icons.Drawing {
  match mode {
    :foot => icons.footprints
    :bus => icons.bus
    :taxi => icons.car_taxi_front
    :car => icons.car
  }
}

pub view TravelCard(starts_slow: Bool, chosen: Mode? = none, on.done: Travel) {
  var is_slow = starts_slow

  <Card eyebrow="Ask them" title="How can you get there?">
    <label>
      <input type="checkbox" checked={edit @is_slow}/>
      "Allow for a slow walk"
      <small>"For a wheelchair, a cane, small children or heavy bags."</small>
    </label>
    <div class="stack" style.gap=".5rem">
      <ModeButtons chosen={chosen} on.choose={on.done(Travel { mode: value, is_slow: @is_slow })}/>
    </div>
  </Card>
}

pub view ModeButtons(chosen: Mode?, on.choose: Mode) {
  for mode in Mode.all {
    <button class="choice" aria-pressed={chosen == mode} on.click={on.choose(mode)}>
      <Icon name={mode_icon(mode)}/>
      {mode.label}
    </button>
  }
}

pub view QuestionCard(question: Question, reason: Str, chosen: Reply, on.done: Reply) {
  <Card eyebrow="Ask them, if they're willing" title={question.wording}>
    <p class="muted">{reason}</p>
    <div class="stack" style.gap=".5rem">
      for fact in question.choices() {
        <button class="choice" aria-pressed={chosen == :told(fact)} on.click={on.done(:told(fact))}>
          {fact.label}
        </button>
      }
      <button class="choice quiet" aria-pressed={chosen == :declined} on.click={on.done(:declined)}>
        "They'd rather not say"
      </button>
    </div>
    <small class="muted">
      "Declining never rules a place out. It's just marked as needing a check."
    </small>
  </Card>
}
