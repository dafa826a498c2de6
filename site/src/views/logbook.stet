// The night so far: the beds that are held, and everything that was said.
import router
import widgets/dialog
import ../rules/ledger { Hold }
import ../rules/night { time_text }
import ../rules/party { beds_text }
import ../tonight

action ask_to_release(id: Int, hold: Hold) {
  skip if running

  place = hold.place.details()
  is_listed = tonight.on_their_way.any(row => row.id == id)
  caution = if is_listed { " The party will count as never arrived." } else { "" }
  is_sure = await dialog.confirm(
    "Give back {beds_text(hold.party.beds())} at {place.name}?",
    detail: "Call {place.phone} to tell them. The beds will count as free for the next arrival."
      + caution,
    accept: "Release",
  )
  if is_sure and tonight.ledger.holds.get(id) == hold { tonight.perform([:release(id)]) }
}

action ask_to_start_over() {
  skip if running

  is_sure = await dialog.confirm(
    "Start a new night?",
    detail: "This forgets every call, every held bed and everyone who's on their way or waiting, "
      + "and sets the clock back to nine.",
    accept: "Forget tonight",
    is_destructive: true,
  )
  if is_sure {
    tonight.start_new_night()
    router.push("/")
  }
}

pub view Logbook() {
  live holds = tonight.ledger.holds.map((id, hold) => (id, hold)).sorted_by(((id, _)) => -id)

  <main class="flow">
    <header>
      <hgroup>
        <h1>"Tonight"</h1>
        <p>
          "What the places said is kept until morning. Personal answers go when the party does."
        </p>
      </hgroup>
      <button on.click={ask_to_start_over()}>"Start a new night"</button>
    </header>
    <dl class="stats">
      <div><dt>"Arrivals"</dt><dd>"{tonight.guests}"</dd></div>
      <div><dt>"Beds held"</dt><dd>"{@holds.sum(((_, hold)) => hold.party.beds())}"</dd></div>
      <div>
        <dt>"Checked in"</dt>
        <dd>"{tonight.log.sum(entry => entry.event.people_who(:got_in))}"</dd>
      </div>
      <div>
        <dt>"Never arrived"</dt>
        <dd>"{tonight.log.sum(entry => entry.event.people_who(:never_came))}"</dd>
      </div>
      <div>
        <dt>"Left without a bed"</dt>
        <dd>"{tonight.log.sum(entry => entry.event.people_without_beds())}"</dd>
      </div>
    </dl>
    <div class="columns">
      <section>
        <h2>"Beds held"</h2>
        if @holds.is_empty() { <p class="empty">"No beds are held just now."</p> }
        <ul class="list holds">
          for (id, hold) in @holds key id {
            <HoldRow hold={hold} on.release={ask_to_release(id, hold)}/>
          }
        </ul>
      </section>
      <section>
        <h2>"Log"</h2>
        if tonight.log.is_empty() { <p class="empty">"Each call will be noted here."</p> }
        <ul class="list log">
          for i, entry in tonight.log.reversed() key i {
            <li>
              <div>
                {entry.event.text()}<small>"{time_text(entry.at)} · Arrival {entry.guest}"</small>
              </div>
            </li>
          }
        </ul>
      </section>
    </div>
  </main>
}

view HoldRow(hold: Hold, on.release) {
  live title = "{beds_text(hold.party.beds())} at {hold.place.details().name}"

  <li>
    <div>
      <strong>{@title}</strong>
      <small>"Arrival {hold.guest} · {hold.party.text()} · due from {time_text(hold.due)}"</small>
    </div>
    <button class="small" aria-label="Release {@title}" on.click={on.release()}>"Release"</button>
  </li>
}
