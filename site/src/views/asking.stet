// The cards that ask the party something.
import icons { Icon }
import ../rules/party { Party, beds_text }
import ../rules/questions { Question, Reply }
import ../rules/travel { Mode, Travel }
import ../tonight
import ./controls { Card, Stepper }

// `travel` is how they've said that they'll go, and `hold` is theirs if they already have beds.
pub view PartyCard(
  eyebrow: Str,
  intro: Str,
  start: Party,
  travel: Travel? = none,
  is_by_phone: Bool = false,
  hold: Int? = none,
  on.done: (Party, Travel?),
) {
  var adults = start.adults
  var children = start.children
  var pets = start.pets
  live counted = Party { adults: @adults, children: @children, pets: @pets }

  // A car may leave with any adult, so it counts only while there are as many as when it was given.
  var given_mode = travel?.mode
  var adults_when_given = start.adults
  live mode = if @given_mode == :car and @adults < @adults_when_given { none } else { @given_mode }

  // A first child ticks the slow walk, until the box is next pressed.
  var was_ticked = travel?.is_slow == true
  var had_children = start.children > 0
  live is_slow = @was_ticked or (@children > 0 and not @had_children)

  live way = @mode.map(chosen => Travel { mode: chosen, is_slow: @is_slow })
  live needs_a_mode = travel is not none and @mode is none
  live problem = if hold is some(id) and @way is some(shown) {
    tonight.refusal_of([:change_hold(id, @counted, shown)])
  } else {
    none
  }

  task forget_children {
    run while @children == 0

    @had_children = false
  }

  fn pick(chosen: Mode) {
    @given_mode = chosen
    @adults_when_given = @adults
  }

  fn tick(is_ticked: Bool) {
    @was_ticked = is_ticked
    @had_children = @children > 0
  }

  <Card
    eyebrow={eyebrow}
    title={if is_by_phone { "Who's on the phone?" } else { "Who's at the door?" }}
  >
    <p class="muted">{intro}</p>
    <Stepper label="Adults" icon={icons.user} count={edit @adults} least={1}/>
    <Stepper label="Children" icon={icons.baby} count={edit @children}/>
    <Stepper label="Pets" icon={icons.dog} count={edit @pets}/>
    <small class="muted">"A service animal isn't a pet, so leave it out of the count."</small>
    if travel is not none {
      <ModeGrid question="How will they travel?" chosen={@mode} on.choose={pick(value)}/>
      <SlowWalk is_ticked={@is_slow} on.change={tick(value)}/>
    }
    if @needs_a_mode {
      <p class="alert" role="status">"The driver may have gone, so ask how they'll travel now."</p>
    }
    if @problem is some(refusal) {
      <p class="alert warning" role="alert">
        "{refusal.text()} The hold is still for {start.text()}. To look again for this party, "
        "release the beds first."
      </p>
    }
    <button
      class="primary large"
      disabled={@needs_a_mode or @problem is not none}
      on.click={on.done((@counted, @way))}
    >
      if hold is none { "Find " } else { "Change to " }
      {beds_text(@counted.beds())}
    </button>
  </Card>
}

pub fn mode_icon(mode: Mode) -> icons.Drawing {
  match mode {
    :foot => icons.footprints
    :bus => icons.bus
    :taxi => icons.car_taxi_front
    :car => icons.car
  }
}

pub view TravelCard(starts_slow: Bool, chosen: Mode? = none, on.done: Travel) {
  var is_slow = starts_slow

  <Card eyebrow="Ask them" title="How can you get there?">
    <SlowWalk is_ticked={@is_slow} on.change={@is_slow = value}/>
    <div class="stack" style.gap=".5rem">
      <ModeButtons chosen={chosen} on.choose={on.done(Travel { mode: value, is_slow: @is_slow })}/>
    </div>
  </Card>
}

view SlowWalk(is_ticked: Bool, on.change: Bool) {
  <label>
    <input type="checkbox" checked={is_ticked} on.change={on.change(checked)}/>
    "Allow for a slow walk"
    <small>"For a wheelchair, a cane, small children or heavy bags."</small>
  </label>
}

// The ways of traveling, as one part of a larger form.
pub view ModeGrid(question: Str, chosen: Mode?, on.choose: Mode) {
  <fieldset>
    <legend>{question}</legend>
    <div class="modes"><ModeButtons chosen={chosen} on.choose={on.choose(value)}/></div>
  </fieldset>
}

view ModeButtons(chosen: Mode?, on.choose: Mode) {
  for mode in Mode.all {
    <button class="choice" aria-pressed={chosen == mode} on.click={on.choose(mode)}>
      <Icon name={mode_icon(mode)}/>
      {mode.label}
    </button>
  }
}

pub view QuestionCard(question: Question, reason: Str, chosen: Reply, on.done: Reply) {
  <Card eyebrow="Ask them, if they're willing" title={question.wording}>
    <p class="muted">{reason}</p>
    <div class="stack" style.gap=".5rem">
      for fact in question.choices() {
        <button class="choice" aria-pressed={chosen == :told(fact)} on.click={on.done(:told(fact))}>
          {fact.label}
        </button>
      }
      <button class="choice quiet" aria-pressed={chosen == :declined} on.click={on.done(:declined)}>
        "They'd rather not say"
      </button>
    </div>
    <small class="muted">
      "Declining never rules a place out. It's just marked as needing a check."
    </small>
  </Card>
}
