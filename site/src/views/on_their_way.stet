// The parties that have left for held beds, each listed until it's known what became of it.
import widgets/dialog
import ../rules/away { Expected, Stranded }
import ../rules/commands { Reason }
import ../rules/directory { PlaceId }
import ../rules/night { time_text }
import ../rules/party { Party, beds_text }
import ../tonight { perform }
import ./doubts { Doubt }

pub view OnTheirWay() {
  if tonight.stranded.is_empty() and tonight.on_their_way.is_empty() { return }
  <section class="panel away">
    <h2>"On their way"</h2>
    <ul>
      for row in tonight.stranded { <StrandedRow row={row}/> }

      // Undo can give a hold's id to another party, which mustn't inherit an open dialog.
      for row in tonight.on_their_way { <ExpectedRow key={row.hold} row={row}/> }
    </ul>
  </section>
}

view StrandedRow(row: Stranded) {
  <Row guest={row.guest} party={row.party} place={row.at}>
    <p class="state"><strong class="waiting">"Waiting at {row.at.details().name}"</strong></p>
    <div class="row actions">
      <button
        class="small primary"
        disabled={tonight.arrival is not none}
        on.click={perform([:help(row.id)])}
      >
        "Help them now"
      </button>
      if tonight.arrival is not none { <small>"Someone else is being helped."</small> }
    </div>
  </Row>
}

view ExpectedRow(row: Expected) {
  var is_asking_why = false
  live hold = row.hold

  <Row guest={@hold.guest} party={@hold.party} place={@hold.place}>
    <p class="state">
      <span>"Due at {time_text(row.due)}"</span>
      if row.is_late(tonight.now) { <strong class="late">"Late: call to check"</strong> }
    </p>
    <Doubt hold={row.id}/>
    <div class="row actions">
      <button class="small" on.click={perform([:follow_up(row.id, :got_in)])}>"They got in"</button>
      <button class="small" on.click={perform([:follow_up(row.id, :never_came)])}>
        "They never came"
      </button>
      <button class="small" on.click={@is_asking_why = true}>"They were turned away"</button>
    </div>
    if @is_asking_why { <WhyDialog row={row} on.close={@is_asking_why = false}/> }
  </Row>
}

// Nothing is recorded until there's a reason, since that decides what becomes of the beds.
view WhyDialog(row: Expected, on.close) {
  live title = "Why did {row.hold.place.details().name} turn them away?"

  fn answer(reason: Reason) {
    on.close()
    perform([:follow_up(row.id, :turned_away(reason))])
  }

  <dialog.Dialog aria-label={@title} on.close={on.close()}>
    <div class="stack">
      <h2>{@title}</h2>
      <p class="muted">
        "This ends the hold on {beds_text(row.hold.party.beds())} for {row.hold.party.text()}."
      </p>
      <button class="choice" on.click={answer(:not_this_party)}>"Not this party"</button>
      <button class="choice" on.click={answer(:no_beds)}>"No beds after all"</button>
      <footer class="row"><button autofocus on.click={on.close()}>"Cancel"</button></footer>
    </div>
  </dialog.Dialog>
}

// Every row's buttons have the same words, so the group's name says whose they are.
view Row(guest: Int, party: Party, place: PlaceId, children: view()) {
  live who = "Arrival {guest} · {party.text()}"
  live door = place.details()

  <li>
    <div class="party" role="group" aria-label="{@who} · {@door.name}">
      <p class="about">
        <strong>{@who}</strong>
        <small>"{@door.name} · {@door.phone}"</small>
      </p>
      children()
    </div>
  </li>
}
