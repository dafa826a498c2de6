// The parties that have left for held beds, each listed until it's known what became of it.
import ../rules/away { Expected }
import ../rules/directory { PlaceId }
import ../rules/night { time_text }
import ../rules/party { Party }
import ../tonight { perform }

pub view OnTheirWay() {
  if tonight.on_their_way.is_empty() { return }
  <section class="panel away">
    <h2>"On their way"</h2>
    <ul>
      for row in tonight.on_their_way { <ExpectedRow row={row}/> }
    </ul>
  </section>
}

view ExpectedRow(row: Expected) {
  live hold = row.hold

  <Row guest={@hold.guest} party={@hold.party} place={@hold.place}>
    <p class="state">
      <span>"Due at {time_text(row.due)}"</span>
      if row.is_late(tonight.now) { <strong class="late">"Late: call to check"</strong> }
    </p>
    <div class="row actions">
      <button class="small" on.click={perform([:follow_up(row.id, :got_in)])}>"They got in"</button>
      <button class="small" on.click={perform([:follow_up(row.id, :never_came)])}>
        "They never came"
      </button>
    </div>
  </Row>
}

// Every row's buttons have the same words, so the group's name says whose they are.
view Row(guest: Int, party: Party, place: PlaceId, children: view()) {
  live who = "Arrival {guest} · {party.text()}"
  live door = place.details()

  <li>
    <div class="party" role="group" aria-label="{@who} · {@door.name}">
      <p class="about">
        <strong>{@who}</strong>
        <small>"{@door.name} · {@door.phone}"</small>
      </p>
      children()
    </div>
  </li>
}
