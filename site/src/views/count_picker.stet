// The count of free beds on the call's card.
import ../entered_count
import ../rules/count { advice }
import ../rules/ledger { Beds }
import ../rules/party { beds_text }

const quick_counts: List<Beds> = [1, 2, 3, 4, 5, 6]

pub view CountPicker() {
  <div class="counts" role="group" aria-label="Beds free">
    <span class="muted">"Beds free"</span>
    for count in quick_counts {
      <button
        type="button"
        class="choice"
        aria-label="{beds_text(count)} free"
        aria-pressed={entered_count.shown.beds == count}
        on.click={entered_count.enter("{count}")}
      >
        "{count}"
      </button>
    }
    <input
      inputmode="numeric"
      aria-label="Another number"
      placeholder="7+"
      aria-invalid={entered_count.shown.is_unreadable()}
      value={entered_count.shown.text}
      on.input={entered_count.enter(value)}
    />
    if entered_count.shown.is_unreadable() { <p role="alert">{advice}</p> }
  </div>
}
