// The count of free beds on the call's card. It outlives the card, so that tonight.stet can pass it
// on to the desk with whatever is done next.
import ../rules/ledger { Beds }
import ../rules/party { beds_text }

const quick_counts: List<Beds> = [1, 2, 3, 4, 5, 6]

pub var free: Beds? = none

pub fn clear() { @free = none }

pub view CountPicker() {
  <div class="counts" role="group" aria-label="Beds free">
    <span class="muted">"Beds free"</span>
    for count in quick_counts {
      <button
        type="button"
        class="choice"
        aria-label="{beds_text(count)} free"
        aria-pressed={@free == count}
        on.click={@free = count}
      >
        "{count}"
      </button>
    }
    <input inputmode="numeric" aria-label="Another number" placeholder="7+" value={edit @free}/>
  </div>
}
