// The places in the order that they'd be called, each with a bar for the time that its door has
// left, and then those that are set aside, with the reason.
import ../rules/board { InPlay, SetAside }
import ../rules/directory { PlaceId }
import ../rules/night { Minute, span_text, time_text }
import ../rules/wording
import ../tonight { perform }

// The bars cover this much of the night, from now.
const minutes_shown = 200

live current = tonight.step?.place()
live can_choose = tonight.search is not none and tonight.step is not some(:send(_) | :overdue(_))

fn percent_along(time: Minute) -> F64 {
  F64((time - tonight.now).clamp(0, minutes_shown)) * 100.0 / F64(minutes_shown)
}

pub view CallOrder() {
  live is_ranked = tonight.search is not none

  <section class="panel order">
    <header>
      <h2>
        if @is_ranked { "Order of calls" } else { "Doors still open" }
      </h2>
      <p class="legend muted" aria-hidden="true">
        if @is_ranked { <i class="trip"></i> "The trip" }
        <i class="open"></i>
        "Time until intake closes"
      </p>
    </header>
    if tonight.board.in_play.is_empty() {
      <p class="muted">"There's nobody left to call just now."</p>
    }
    <ol class="in-play" class.ranked={@is_ranked}>
      for row in tonight.board.in_play { <PlaceRow row={row}/> }
    </ol>
    if not tonight.board.set_aside.is_empty() {
      <h3 class="muted">"Set aside"</h3>
      <ul class="set-aside">
        for row in tonight.board.set_aside { <SetAsideRow row={row}/> }
      </ul>
    }
  </section>
}

view PlaceRow(row: InPlay) {
  live place = row.place.details()
  live news = wording.news(tonight.ledger, row.place)

  <li class.current={@current == row.place}>
    <div class="about">
      <strong>{@place.name}</strong>
      <small>
        if row.call is some(call) {
          "{@news else wording.chance_text(call.chance)} · {wording.trip_text(call.trip)}"
        } else {
          {@news else "Closes in {span_text(@place.closes - tonight.now)}"}
        }
      </small>
      if tonight.search is some(search)
          and wording.checks_text(@place, search.replies) is some(rules) {
        if @place.needs.any(need => search.replies.to(need.question) == :declined) {
          <small class="check">"Needs a check: {rules}"</small>
        } else {
          <small>"Not asked yet: {rules}"</small>
        }
      }
    </div>
    <div class="bar" aria-hidden="true">
      <i
        class="open"
        class.ends={percent_along(@place.closes) < 100.0}
        style.width="{percent_along(@place.closes)}%"
      ></i>
      if row.call is some(call) {
        <i class="trip" style.width="{percent_along(call.trip.arrives)}%"></i>
      }
    </div>
    <span class="closes" class.soon={row.call is some(call) and wording.is_urgent(call)}>
      <span class="sr-only">"Closes at "</span>
      <time>{time_text(@place.closes)}</time>
    </span>
    if @can_choose and @current != row.place { <ChooseButton place={row.place} label="Call"/> }
  </li>
}

view SetAsideRow(row: SetAside) {
  <li>
    <div class="about">
      <span>{row.place.details().name}</span>
      <small>{wording.obstacle_text(row.why)}</small>
    </div>
    if @can_choose and row.why.allows_call() { <ChooseButton place={row.place} label="Try again"/> }
  </li>
}

view ChooseButton(place: PlaceId, label: Str) {
  <button
    class="small"
    aria-label="{label}: {place.details().name}"
    on.click={perform([:choose(place)])}
  >
    {label}
  </button>
}
