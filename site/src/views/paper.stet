// Draws a slip, which can be printed or copied.
import icons { Icon }
import widgets/toasts
import ../rules/night { time_text }
import ../rules/slip { Destination, Slip }

action copy_slip(text: Text) {
  skip if running

  if await Clipboard.write(text) {
    toasts.show("The directions were copied.", kind: :success)
  } else {
    toasts.show("This browser wouldn't copy the directions.", kind: :error)
  }
}

pub view Paper(written: Slip) {
  live first = written.first

  if written.vouchers() > 0 {
    <p class="vouchers">
      <Icon name={icons.car_taxi_front}/>
      "Give them {written.vouchers().with_noun("taxi voucher", "taxi vouchers")}"
    </p>
  }
  <article class="paper light" aria-label="Directions">
    <header>
      <h2>{@first.name}</h2>
      <p class="address">{@first.address()}</p>
      <p class="promise">{written.promise}</p>
    </header>
    <dl class="times">
      <div><dt>"Leave by"</dt><dd>{time_text(@first.trip.leave_by)}</dd></div>
      <div><dt>"Go now, arrive"</dt><dd>{time_text(@first.trip.arrives)}</dd></div>
      <div><dt>"Intake closes"</dt><dd>{time_text(@first.closes)}</dd></div>
    </dl>
    if written.start() is some(start) { <p class="start">{start}</p> }
    <Steps to={@first}/>
    if written.if_turned_away() is some(advice) { <p class="call-us">{advice}</p> }
    <div class="fallback">
      if written.fallback is some(second) {
        <h3>"If that falls through: {second.name}"</h3>
        <p class="address">{second.address()}</p>
        <p>{second.fallback_advice()}</p>
        <Steps to={second}/>
      }
      <p class="last-resort">{slip.last_resort}</p>
    </div>
  </article>
  <div class="row tools">
    <button on.click={Window.print()}><Icon name={icons.printer}/>"Print"</button>
    <button on.click={copy_slip(written.text())}>
      <Icon name={icons.copy_icon}/>"Copy as a message"
    </button>
  </div>
}

view Steps(to: Destination) {
  <ol>
    for i, step in to.steps() key i { <li>{step}</li> }
  </ol>
  if to.checks is some(rules) { <p class="check">"Needs a check: {rules}."</p> }
}
