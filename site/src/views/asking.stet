// The cards that ask the party something.
import icons { Icon }
import ../rules/questions { Question, Reply }
import ../rules/travel { Mode, Travel }
import ./controls { Card }

pub fn mode_icon(mode: Mode) -> icons.Drawing {
  match mode {
    :foot => icons.footprints
    :bus => icons.bus
    :taxi => icons.car_taxi_front
    :car => icons.car
  }
}

pub view TravelCard(starts_slow: Bool, chosen: Mode? = none, on.done: Travel) {
  var is_slow = starts_slow

  <Card eyebrow="Ask them" title="How can you get there?">
    <SlowWalk is_ticked={@is_slow} on.change={@is_slow = value}/>
    <div class="stack" style.gap=".5rem">
      <ModeButtons chosen={chosen} on.choose={on.done(Travel { mode: value, is_slow: @is_slow })}/>
    </div>
  </Card>
}

pub view SlowWalk(is_ticked: Bool, on.change: Bool) {
  <label>
    <input type="checkbox" checked={is_ticked} on.change={on.change(checked)}/>
    "Allow for a slow walk"
    <small>"For a wheelchair, a cane, small children or heavy bags."</small>
  </label>
}

// The ways of traveling, as one part of a larger form.
pub view ModeGrid(question: Str, chosen: Mode?, on.choose: Mode) {
  <fieldset>
    <legend>{question}</legend>
    <div class="modes"><ModeButtons chosen={chosen} on.choose={on.choose(value)}/></div>
  </fieldset>
}

view ModeButtons(chosen: Mode?, on.choose: Mode) {
  for mode in Mode.all {
    <button class="choice" aria-pressed={chosen == mode} on.click={on.choose(mode)}>
      <Icon name={mode_icon(mode)}/>
      {mode.label}
    </button>
  }
}

pub view QuestionCard(question: Question, reason: Str, chosen: Reply, on.done: Reply) {
  <Card eyebrow="Ask them, if they're willing" title={question.wording}>
    <p class="muted">{reason}</p>
    <div class="stack" style.gap=".5rem">
      for fact in question.choices() {
        <button class="choice" aria-pressed={chosen == :told(fact)} on.click={on.done(:told(fact))}>
          {fact.label}
        </button>
      }
      <button class="choice quiet" aria-pressed={chosen == :declined} on.click={on.done(:declined)}>
        "They'd rather not say"
      </button>
    </div>
    <small class="muted">
      "Declining never rules a place out. It's just marked as needing a check."
    </small>
  </Card>
}
