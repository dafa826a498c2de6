// The count of free beds on the call's card. It outlives the card, so that tonight.stet can pass it
// on to the desk with whatever is done next.
import ../rules/ledger { Beds }
import ../rules/party { beds_text }

const quick_counts: List<Beds> = [1, 2, 3, 4, 5, 6]

pub var free: Beds? = none

// A count that the desk already has though it's still on the card, and the size of the log by then.
data PassedOn { free: Beds?, log_size: Int }

var passed_on: PassedOn? = none

pub live fresh = if @passed_on is some(passed) and passed.free == @free { none } else { @free }

pub fn clear() {
  @free = none
  @passed_on = none
}

pub fn mark_passed_on(log_size: Int) { @passed_on = PassedOn { free: @free, log_size } }

// Undo has cut the log back to this size, which may have taken the count from the desk again.
pub fn rewind(log_size: Int) {
  if @passed_on is some(passed) and log_size < passed.log_size { @passed_on = none }
}

pub view CountPicker() {
  <div class="counts" role="group" aria-label="Beds free">
    <span class="muted">"Beds free"</span>
    for count in quick_counts {
      <button
        type="button"
        class="choice"
        aria-label="{beds_text(count)} free"
        aria-pressed={@free == count}
        on.click={@free = count}
      >
        "{count}"
      </button>
    }
    <input inputmode="numeric" aria-label="Another number" placeholder="7+" value={edit @free}/>
  </div>
}
