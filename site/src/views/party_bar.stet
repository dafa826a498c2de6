// What's known about the party that's being helped.
import ../rules/arrival { Arrival }
import ../rules/party { Party }
import ../tonight { perform }
import ./splitting { SplitDialog }

pub view PartyBar(guest: Arrival) {
  var is_splitting = false
  live has_beds = guest.notes.stage is :held(_)

  <section class="bar" aria-label="This party">
    <div class="chips">
      <strong>{guest.party.text()}</strong>
      if not @has_beds and guest.party.adults > 1 {
        <button class="ghost small" on.click={@is_splitting = true}>"Split up…"</button>
      }
    </div>
    if not guest.waiting.is_empty() {
      <p class="waiting">
        <span>
          "Still to help: {guest.waiting.reversed().map(group => group.party.text()).join("; ")}"
        </span>
        if not @has_beds {
          <button class="link" on.click={perform([:rejoin])}>"Bring them back together"</button>
        }
      </p>
    }
  </section>
  if @is_splitting and guest.party.adults > 1 {
    <SplitDialog
      key={guest.party}
      party={guest.party}
      title="Who should be helped first?"
      first={Party { adults: 1 }}
      on.close={@is_splitting = false}
    />
  }
}
