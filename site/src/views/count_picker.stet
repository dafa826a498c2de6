// The count of free beds on the call's card.
import ../rules/count { advice }
import ../rules/ledger { Beds }
import ../rules/party { beds_text }
import ../tonight

const quick_counts: List<Beds> = [1, 2, 3, 4, 5, 6]

pub view CountPicker() {
  <div class="counts" role="group" aria-label="Beds free">
    <span class="muted">"Beds free"</span>
    for count in quick_counts {
      <button
        type="button"
        class="choice"
        aria-label="{beds_text(count)} free"
        aria-pressed={tonight.count.beds == count}
        on.click={tonight.enter_count("{count}")}
      >
        "{count}"
      </button>
    }
    <input
      inputmode="numeric"
      aria-label="Another number"
      placeholder="7+"
      aria-invalid={tonight.count.is_unreadable()}
      value={tonight.count.text}
      on.input={tonight.enter_count(value)}
    />
    if tonight.count.is_unreadable() { <p role="alert">{advice}</p> }
  </div>
}
