// The warning on a hold whose place has since said that it has no beds.
import ../tonight

pub view Doubt(hold: Int) {
  if not tonight.holds_in_doubt.has(hold) { return }

  place = tonight.ledger.holds.get(hold)?.place.details() else return

  <p class="alert warning doubt" role="alert">
    "{place.name} has since said it has no beds. Call {place.phone} to check."
  </p>
}
